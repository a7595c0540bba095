// What a sample is, for claims to refer to. None of this is built, and it calls none of the code
// that it's used to judge.
import ./records { Ids, Record }

// Whether a sample takes the first before the second. Copies of one record tie.
pub spec fn is_below(first: Record, second: Record) -> Bool {
  first.priority < second.priority or (first.priority == second.priority and first.id < second.id)
}

// No record is there twice, and each is below all those after it.
pub spec fn is_ascending(list: [Record]) -> Bool {
  every j in 0..list.size {
    every i in 0..j { is_below(list[i], list[j]) }
  }
}

// Whether `kept` is this record, or a copy that counts in its place.
pub spec fn stands_for(kept: Record, record: Record) -> Bool {
  kept.priority == record.priority and kept.id == record.id and kept.payload >= record.payload
}

pub spec fn covers(list: [Record], record: Record) -> Bool {
  any kept in list { stands_for(kept, record) }
}

// `taken` has some of the population, in order, and whatever it leaves out is above all of them.
pub spec fn is_lowest(taken: [Record], population: [Record]) -> Bool {
  is_ascending(taken)
    and (every record in taken { population.has(record) })
    and every record in population {
      covers(taken, record) or every lower in taken { is_below(lower, record) }
    }
}

// `taken` has all of the population, in order, apart from the copies that don't count.
pub spec fn is_whole(taken: [Record], population: [Record]) -> Bool {
  is_lowest(taken, population) and every record in population { covers(taken, record) }
}

// A sample is the lowest `size` records, or all of them if there are fewer.
pub spec fn is_sample(taken: [Record], size: Int, population: [Record]) -> Bool {
  (taken.size == size and is_lowest(taken, population))
    or (taken.size < size and is_whole(taken, population))
}

// The population's different records, from the lowest up.
pub spec fn ranked(population: [Record]) -> [Record] {
  opaque

  claim is_whole(result, population)

  newest = population.last() else return []
  earlier = ranked(population[..population.size - 1])
  if covers(earlier, newest) { return earlier }
  earlier.filter(record => is_below(record, newest))
    + [newest]
    + earlier.filter(record => is_below(newest, record))
}

pub spec fn sample_of(population: [Record], size: Int) -> [Record] {
  claim if size >= 0 { is_sample(result, size, population) }

  all = ranked(population)
  all[..min(max(size, 0), all.size)]
}

pub spec fn without(population: [Record], excluded: Ids) -> [Record] {
  claim if excluded.is_empty() { result == population }

  population.filter(record => not excluded.has(record.id))
}

// The population has more than `keep` different records, and too few of the lowest `keep` are left
// to fill the sample.
pub spec fn outruns(population: [Record], excluded: Ids, size: Int, keep: Int) -> Bool {
  ranked(population).size > keep and without(sample_of(population, keep), excluded).size < size
}

// The lists may differ in their order, and in how often they repeat a record.
pub spec fn has_same_records(first: [Record], second: [Record]) -> Bool {
  (every record in first { second.has(record) }) and every record in second { first.has(record) }
}

// A smaller sample is the start of a larger one, and two of one size are equal, whatever order the
// records came in.
pub proof fn samples_are_nested(
  small: [Record],
  small_size: Int,
  large: [Record],
  large_size: Int,
  population: [Record],
  reordered: [Record],
) {
  require has_same_records(population, reordered), small_size <= large_size
  require is_sample(small, small_size, population), is_sample(large, large_size, reordered)
  claim small.is_prefix_of(large)
  claim if small_size == large_size { small == large }

  lowest_agree(small, large, population, min(small.size, large.size))
  if large.size < small.size { prove covers(large, small[large.size]) }
  if small.size < large.size and small.size < small_size { prove covers(small, large[small.size]) }
}

pub proof fn lowest_are_ranked_first(taken: [Record], population: [Record]) {
  about is_lowest(taken, population), ranked(population)

  require is_lowest(taken, population)

  claim taken.is_prefix_of(ranked(population))
  claim if is_whole(taken, population) { taken == ranked(population) }

  all = ranked(population)
  beyond = taken.size + all.size + 1
  samples_are_nested(taken, taken.size, all, beyond, population, population)
  if is_whole(taken, population) {
    samples_are_nested(taken, beyond, all, beyond, population, population)
  }
}

proof fn lowest_agree(first: [Record], second: [Record], population: [Record], count: Int) {
  require is_lowest(first, population), is_lowest(second, population)
  require 0 <= count <= min(first.size, second.size)
  claim every i in 0..count { first[i] == second[i] }

  if count > 0 { lowest_agree(first, second, population, count - 1) }
}

// Leaving out some IDs doesn't change the order of the rest, or which of their copies count.
pub proof fn unlisted_keep_their_order(population: [Record], excluded: Ids) {
  about ranked(without(population, excluded))

  claim ranked(without(population, excluded)) == without(ranked(population), excluded)

  prove is_ascending(without(ranked(population), excluded))
  prove is_whole(without(ranked(population), excluded), without(population, excluded))
}

pub proof fn unlisted_are_nested(start: [Record], whole: [Record], excluded: Ids) {
  about without(start, excluded), without(whole, excluded)

  require start.is_prefix_of(whole)

  claim without(start, excluded).is_prefix_of(without(whole, excluded))
}

pub proof fn lowest_unlisted_are_ranked_first(
  taken: [Record],
  population: [Record],
  excluded: Ids,
) {
  about without(taken, excluded), without(population, excluded)

  require taken.is_prefix_of(ranked(population))

  claim without(taken, excluded).is_prefix_of(ranked(without(population, excluded)))
}

// With a list too, a smaller sample is the start of a larger one, and two of one size are equal.
// Neither the order of the records nor that of the list matters.
pub proof fn samples_of_unlisted_are_nested(
  small_size: Int,
  large_size: Int,
  population: [Record],
  reordered: [Record],
  excluded: Ids,
  relisted: Ids,
) {
  require has_same_records(population, reordered), 0 <= small_size <= large_size
  require every id: List<u8> { excluded.has(id) == relisted.has(id) }

  spec small = sample_of(without(population, excluded), small_size)
  spec large = sample_of(without(reordered, relisted), large_size)
  claim small.is_prefix_of(large)
  claim if small_size == large_size { small == large }

  samples_are_nested(
    small,
    small_size,
    large,
    large_size,
    without(population, excluded),
    without(reordered, relisted),
  )
}
