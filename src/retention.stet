// What a store has to hold of the records that have arrived in a category, and why that's enough.
// None of this is built.
import ./records { Priority, Record }
import ./sampling { covers, is_below, is_lowest, is_whole, ranked, sample_of }

// `held` has only records that arrived, and all of those that are below the threshold. A threshold
// is the priority of one that arrived, with `keep` different ones below it.
pub spec fn retains(held: [Record], arrived: [Record], threshold: Priority?, keep: Int) -> Bool {
  (every record in held { arrived.has(record) })
    and (every record in arrived { covers(held, record) or is_surplus(record, threshold) })
    and if threshold is some(limit) { has_rank(limit, keep, arrived) }
}

pub spec fn is_surplus(record: Record, threshold: Priority?) -> Bool {
  threshold is some(limit) and record.priority >= limit
}

// The population has this priority, and at least `rank` different ones below it.
pub spec fn has_rank(priority: Priority, rank: Int, population: [Record]) -> Bool {
  decreases max(rank, 0)

  (any record in population { record.priority == priority })
    and (rank <= 0 or any lower in population {
      lower.priority < priority and has_rank(lower.priority, rank - 1, population)
    })
}

// What has been discarded makes no difference to a sample of up to `keep` records.
pub proof fn enough_is_retained(
  held: [Record],
  arrived: [Record],
  threshold: Priority?,
  keep: Int,
  size: Int,
) {
  about retains(held, arrived, threshold, keep), sample_of(arrived, size)

  require retains(held, arrived, threshold, keep), keep >= 0, size >= 0

  claim if size <= keep or threshold is none { sample_of(held, size) == sample_of(arrived, size) }
  claim (ranked(arrived).size > keep) == (threshold is not none or ranked(held).size > keep)

  if threshold is some(limit) {
    rank_is_a_position(limit, keep, arrived)
    lowest = ranked(arrived)[..keep]
    prove every record in lowest { record.priority < limit }
    prove every record in lowest { held.has(record) }
    prove is_lowest(lowest, held)
  } else {
    prove is_whole(ranked(held), arrived)
  }
}

proof fn rank_is_a_position(priority: Priority, rank: Int, population: [Record]) {
  require rank >= 0, has_rank(priority, rank, population)
  claim rank < ranked(population).size
  claim every i in 0..rank { ranked(population)[i].priority < priority }
  claim ranked(population)[rank].priority <= priority

  if rank > 0
      and population.first_where(
        lower => lower.priority < priority and has_rank(lower.priority, rank - 1, population)
      ) is some(lower) {
    rank_is_a_position(lower.priority, rank - 1, population)
  }
}

pub proof fn rank_only_grows(priority: Priority, rank: Int, fewer: [Record], more: [Record]) {
  about has_rank(priority, rank, fewer), has_rank(priority, rank, more)

  require has_rank(priority, rank, fewer), every record in fewer { more.has(record) }

  claim has_rank(priority, rank, more)

  if rank > 0
      and fewer.first_where(
        lower => lower.priority < priority and has_rank(lower.priority, rank - 1, fewer)
      ) is some(lower) {
    rank_only_grows(lower.priority, rank - 1, fewer, more)
  }
}
