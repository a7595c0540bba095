// The terms in which the search for discarded records is proved.
part of discards

// All that a store with this keep has discarded.
pub spec fn discarded_from(arrived: [Record], keep: Int) -> [Record] {
  all = ranked(arrived)
  all[min(max(keep, 0), all.size)..]
}

pub spec fn Place.is_past(self, record: Record) -> Bool {
  record.priority < @priority or (record.priority == @priority and record.id < @id)
}

pub spec fn Place.marks(self, record: Record) -> Bool {
  @priority == record.priority and (@id == record.id or @id.is_empty())
}

// This threshold admits every record that the place is past.
pub spec fn Place.is_within(self, threshold: Priority) -> Bool {
  @priority < threshold or (@priority == threshold and @id.is_empty())
}

// `found` marks the first record that a store has discarded, or is none if it has kept them all.
pub spec fn begin_at(found: Place?, arrived: [Record], threshold: Priority?, keep: Int) -> Bool {
  place = found else return ranked(arrived).size <= keep and threshold is none
  ranked(arrived).get(keep) is some(first)
    and place.marks(first)
    and if threshold is some(limit) { place.is_within(limit) }
}

// `found` marks this store's first discarded record, whatever records it may have been given.
pub spec fn marks_first_discard(
  found: Place?,
  manifest: Manifest,
  contents: Contents,
  name: Str,
) -> Bool {
  every arrived: List<Record> {
    if manifest.retains(contents, name, arrived) {
      begin_at(found, arrived, manifest.threshold(name), manifest.keep)
    }
  }
}
