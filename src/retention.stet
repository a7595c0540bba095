// What a store has to hold of the records that have arrived in a category, and why that's enough.
// None of this is built.
import ./records { Ids, Priority, Record }
import ./sampling { covers, is_below, is_lowest, is_whole, outruns, ranked, sample_of, without }

// `held` has only records that arrived, and all of those that are below the threshold. A threshold
// is the priority of one that arrived.
pub spec fn holds(held: [Record], arrived: [Record], threshold: Priority?) -> Bool {
  (every record in held { arrived.has(record) })
    and (every record in arrived { covers(held, record) or is_surplus(record, threshold) })
    and if threshold is some(limit) {
      any record in arrived { record.priority == limit }
    }
}

// A store's threshold also has `keep` different records below it.
pub spec fn retains(held: [Record], arrived: [Record], threshold: Priority?, keep: Int) -> Bool {
  holds(held, arrived, threshold)
    and if threshold is some(limit) { has_below(limit, keep, arrived) }
}

// The population has at least `count` different records below this priority.
pub spec fn has_below(priority: Priority, count: Int, population: [Record]) -> Bool {
  count <= 0 or (ranked(population).get(count - 1) is some(last) and last.priority < priority)
}

pub spec fn is_surplus(record: Record, threshold: Priority?) -> Bool {
  threshold is some(limit) and record.priority >= limit
}

pub spec fn tighter(first: Priority?, second: Priority?) -> Priority? {
  if first is some(a) and second is some(b) { min(a, b) } else { first else second }
}

// The population has this priority, and at least `rank` different ones below it.
pub spec fn has_rank(priority: Priority, rank: Int, population: [Record]) -> Bool {
  decreases max(rank, 0)

  (any record in population { record.priority == priority })
    and (rank <= 0 or any lower in population {
      lower.priority < priority and has_rank(lower.priority, rank - 1, population)
    })
}

// What has been discarded makes no difference to a sample of up to `keep` records.
pub proof fn enough_is_retained(
  held: [Record],
  arrived: [Record],
  threshold: Priority?,
  keep: Int,
  size: Int,
) {
  about retains(held, arrived, threshold, keep), sample_of(arrived, size)

  require retains(held, arrived, threshold, keep), keep >= 0, size >= 0

  claim if size <= keep or threshold is none { sample_of(held, size) == sample_of(arrived, size) }
  claim (ranked(arrived).size > keep) == (threshold is not none or ranked(held).size > keep)

  if threshold is some(limit) {
    lowest = ranked(arrived)[..keep]
    prove every record in lowest { covers(held, record) }
    prove every record in lowest { held.has(record) }
    prove is_lowest(lowest, held)
  } else {
    prove is_whole(ranked(held), arrived)
  }
}

// Nor does it to a sample that leaves some IDs out, if the lowest `keep` records can still fill it.
pub proof fn enough_unlisted_are_retained(
  held: [Record],
  arrived: [Record],
  threshold: Priority?,
  keep: Int,
  size: Int,
  excluded: Ids,
) {
  about retains(held, arrived, threshold, keep), outruns(arrived, excluded, size, keep)

  require retains(held, arrived, threshold, keep), keep >= 0, size >= 0

  claim if not outruns(arrived, excluded, size, keep) {
    sample_of(without(held, excluded), size) == sample_of(without(arrived, excluded), size)
  }

  enough_is_retained(held, arrived, threshold, keep, keep)
  sampling.lowest_unlisted_are_ranked_first(sample_of(arrived, keep), held, excluded)
  sampling.lowest_unlisted_are_ranked_first(sample_of(arrived, keep), arrived, excluded)
}

pub proof fn rank_is_a_position(priority: Priority, rank: Int, population: [Record]) {
  require rank >= 0, has_rank(priority, rank, population)
  claim rank < ranked(population).size
  claim every i in 0..rank { ranked(population)[i].priority < priority }
  claim ranked(population)[rank].priority <= priority

  if rank > 0
      and population.first_where(
        lower => lower.priority < priority and has_rank(lower.priority, rank - 1, population)
      ) is some(lower) {
    rank_is_a_position(lower.priority, rank - 1, population)
  }
}

pub proof fn rank_only_grows(priority: Priority, count: Int, fewer: [Record], more: [Record]) {
  about has_below(priority, count, fewer), has_below(priority, count, more)

  require has_below(priority, count, fewer), every record in fewer { more.has(record) }

  claim has_below(priority, count, more)

  if count > 0 { more_records_rank_lower(fewer, more, count - 1) }
}

// More records can only lower the one that's at a given position.
pub proof fn more_records_rank_lower(fewer: [Record], more: [Record], at: Int) {
  require 0 <= at < ranked(fewer).size, every record in fewer { more.has(record) }
  claim at < ranked(more).size and not is_below(ranked(fewer)[at], ranked(more)[at])

  if at > 0 { more_records_rank_lower(fewer, more, at - 1) }
  prove covers(ranked(more), ranked(fewer)[at])
}

// Below the threshold, a record has the same position among those held as among all that arrived.
pub proof fn ranks_agree(held: [Record], arrived: [Record], threshold: Priority?, at: Int) {
  require holds(held, arrived, threshold), at >= 0
  claim if ranked(held).get(at) is some(record) and not is_surplus(record, threshold) {
    ranked(arrived).get(at) == record
  }

  claim if ranked(arrived).get(at) is some(record) and not is_surplus(record, threshold) {
    ranked(held).get(at) == record
  }

  if at < ranked(held).size { more_records_rank_lower(held, arrived, at) }
  if ranked(arrived).get(at) is some(last) and not is_surplus(last, threshold) {
    lowest = ranked(arrived)[..at + 1]
    prove every record in lowest { covers(held, record) }
    prove every record in lowest { held.has(record) }
    prove is_lowest(lowest, held)
  }
}

// The first record that a store has discarded is still held, or else has the threshold's priority.
pub proof fn first_discard_is_known(
  held: [Record],
  arrived: [Record],
  threshold: Priority?,
  keep: Int,
) {
  about retains(held, arrived, threshold, keep), ranked(held)

  require retains(held, arrived, threshold, keep), keep >= 1

  claim if ranked(held).get(keep) is some(record) and not is_surplus(record, threshold) {
    ranked(arrived).get(keep) == record
  } else {
    ranked(arrived).get(keep)?.priority == threshold
  }

  ranks_agree(held, arrived, threshold, keep)
}

// Two stores together hold all that's below the tighter of their thresholds.
pub proof fn holdings_add_up(
  held: [Record],
  arrived: [Record],
  threshold: Priority?,
  other_held: [Record],
  other_arrived: [Record],
  other_threshold: Priority?,
) {
  require holds(held, arrived, threshold), holds(other_held, other_arrived, other_threshold)
  claim holds(held + other_held, arrived + other_arrived, tighter(threshold, other_threshold))
}
