// What a store knows about one category, and which of its records it admits.
import bytes { Bytes }
import ./records { Priority }

// The store holds every record of the category whose priority is below `threshold`, and no other.
// There's no threshold until the category has had more records than the store keeps.
pub type Category {
  pub readonly seen: Size = 0,
  pub readonly threshold: Priority? = none,
  pub readonly unranked: Size = 0,  // records admitted since the summaries were last ranked
}
  // A threshold never loosens. If it did, a sample would skip the records that it had turned away.
  claim every method {
    every priority: Priority {
      if @admits(priority) { (old self).admits(priority) }
    }
  }

pub Category is Bytes

pub fn Category.new() -> Category { Category {} }

pub fn Category.admits(self, priority: Priority) -> Bool {
  if @threshold is some(threshold) { priority < threshold } else { true }
}

// Counts a record, and returns whether it's admitted.
pub fn Category.arrive(edit self, priority: Priority) -> Bool {
  claim @seen == old @seen + 1 and @threshold == old @threshold
  claim result == (@threshold is none or @threshold is some(threshold) and priority < threshold)

  @seen += 1
  if not @admits(priority) { return false }
  @unranked += 1
  true
}

// Ranking reads about `keep` entries, so it waits until an eighth as many records have come in.
// That holds its cost to about nine entries for each admitted record.
pub fn Category.is_due_for_ranking(self, live_records: Int, keep: Int) -> Bool {
  live_records > keep and @unranked * 8 >= keep
}

// Takes the outcome of a ranking: the lowest priority that a sample can't need, if there's one.
pub fn Category.tighten(edit self, first_surplus: Priority?) {
  claim @seen == old @seen
  claim every priority: Priority {
    @admits(priority)
      == ((old self).admits(priority)
        and if first_surplus is some(limit) { priority < limit } else { true })
  }

  if first_surplus is some(priority) and @admits(priority) { @threshold = priority }
  @unranked = 0
}

// Takes in what another store knows about this category.
pub fn Category.absorb(edit self, other: Category) {
  @seen += other.seen
  @tighten(other.threshold)
}
