// The terms and lemmas with which a pool's steps are proved.
part of pool

// What a pool has of one category.
spec data Share {
  keep: Int,
  seen: Int,
  held: List<Record>,
  threshold: Priority?,
  lowest_discard: Place?,
}

spec fn Pool.share(self, contents: Contents, name: Str) -> Share {
  Share {
    keep: @keep,
    seen: @categories.get(name)?.seen else 0,
    held: contents.stored(runs.of(@runs), name),
    threshold: @categories.get(name)?.threshold,
    lowest_discard: @lowest_discards.get(name)?.place,
  }
}

// Whether the share is as it should be, if its inputs have had and discarded these records.
spec fn Share.is_right(self, arrived: [Record], discarded: [Record]) -> Bool {
  @seen == arrived.size
    and holds(@held, arrived, @threshold)
    and @has_a_sound_threshold(arrived)
    and @accounts_for(discarded, arrived)
    and if @lowest_discard is some(place) {
      any record in discarded { place.marks(record) }
    }
}

// The threshold leaves a whole sample, or else all that's below the lowest discard.
spec fn Share.has_a_sound_threshold(self, arrived: [Record]) -> Bool {
  limit = @threshold else return true
  has_below(limit, @keep, arrived) or (@lowest_discard is some(place) and place.is_within(limit))
}

// No record that the sample might need was discarded below the lowest discard.
spec fn Share.accounts_for(self, discarded: [Record], arrived: [Record]) -> Bool {
  every record in discarded {
    is_spare(record, @keep, arrived)
      or (@lowest_discard is some(place) and not place.is_past(record))
  }
}

// Whether it's what one store would have to hold and count, had it been given these records.
spec fn Share.is_like_a_store(self, arrived: [Record]) -> Bool {
  @seen == arrived.size and retention.retains(@held, arrived, @threshold, @keep)
}

// The lowest `keep` of the population are all below this record, so none of them is a copy of it.
spec fn is_spare(record: Record, keep: Int, population: [Record]) -> Bool {
  ranked(population).get(keep - 1) is some(last) and is_below(last, record)
}

spec fn lower(first: Place?, second: Place?) -> Place? {
  claim every limit: Priority {
    if (first is some(a) and a.is_within(limit)) or (second is some(b) and b.is_within(limit)) {
      result is some(place) and place.is_within(limit)
    }
  }

  if first is some(a) and second is some(b) {
    if a <= b { a } else { b }
  } else {
    first else second
  }
}

// `now` is right for all that `was` is, along with all that this input has had and discarded.
spec fn has_joined(now: Share, was: Share, input: Manifest, contents: Contents, name: Str) -> Bool {
  opaque

  every arrived: List<Record> {
    every discarded: List<Record> {
      every added: List<Record> {
        if was.is_right(arrived, discarded) and input.retains(contents, name, added) {
          now.is_right(arrived + added, discarded + discards.discarded_from(added, input.keep))
        }
      }
    }
  }
}

proof fn joining_is_safe(
  now: Share,
  was: Share,
  input: Manifest,
  contents: Contents,
  name: Str,
  found: Place?,
) {
  require now.keep == was.keep, was.keep >= 1, now.seen == was.seen + input.seen(name)
  require now.held == was.held + contents.stored(input.runs, name)
  require now.threshold == tighter(was.threshold, input.threshold(name))
  require now.lowest_discard == lower(was.lowest_discard, found)
  require if input.keep < was.keep {
    discards.marks_first_discard(found, input, contents, name)
  } else {
    found is none
  }

  claim has_joined(now, was, input, contents, name)

  prove every arrived: List<Record> {
    every discarded: List<Record> {
      every added: List<Record> {
        if was.is_right(arrived, discarded) and input.retains(contents, name, added) {
          now.is_right(arrived + added, discarded + discards.discarded_from(added, input.keep))
        }
      }
    }
  } by {
    // Together they hold all that's below the tighter threshold.
    retention.holdings_add_up(
      was.held,
      arrived,
      was.threshold,
      contents.stored(input.runs, name),
      added,
      input.threshold(name),
    )
    spares_stay_spare(arrived, arrived + added, was.keep)
    spares_stay_spare(added, arrived + added, was.keep)
    if input.keep >= was.keep and input.threshold(name) is some(limit) {
      prove has_below(limit, was.keep, added)
    }

    if found is some(place) {
      prove every record in discards.discarded_from(added, input.keep) {
        not is_below(record, ranked(added)[input.keep])
      }

      prove every record in discards.discarded_from(added, input.keep) { not place.is_past(record) }
    }
  }
}

proof fn spares_stay_spare(fewer: [Record], more: [Record], keep: Int) {
  require keep >= 1, every record in fewer { more.has(record) }
  claim every record: Record {
    if is_spare(record, keep, fewer) { is_spare(record, keep, more) }
  }

  claim every limit: Priority {
    if has_below(limit, keep, fewer) { has_below(limit, keep, more) }
  }

  if ranked(fewer).size >= keep { retention.more_records_rank_lower(fewer, more, keep - 1) }
}

// `written` and `now` are all that a sample of `keep` can need of `held` and the threshold `was`.
spec fn is_trim_of(
  written: [Record],
  now: Priority?,
  held: [Record],
  was: Priority?,
  keep: Int,
) -> Bool {
  opaque

  (every record in written { held.has(record) })
    and (every record in held { covers(written, record) or is_surplus(record, now) })
    and (now == was
      or (now is some(limit)
        and now == tighter(was, now)
        and has_below(limit, keep, held)
        and any record in held { record.priority == limit }))
}

proof fn nothing_needs_no_trim(
  written: [Record],
  now: Priority?,
  held: [Record],
  was: Priority?,
  keep: Int,
) {
  about is_trim_of(written, now, held, was, keep)

  require written.is_empty(), held.is_empty(), now == was

  claim is_trim_of(written, now, held, was, keep)
}

proof fn stopping_is_safe(
  written: [Record],
  now: Priority?,
  held: [Record],
  was: Priority?,
  keep: Int,
) {
  about is_trim_of(written, now, held, was, keep)

  require keep >= 1, written.is_prefix_of(ranked(held))
  require now == tighter(was, ranked(held).get(written.size)?.priority)
  require if ranked(held).get(written.size) is some(next) {
    is_surplus(next, was)
      or (written.size >= keep and written[written.size - 1].priority < next.priority)
  }

  claim is_trim_of(written, now, held, was, keep)

  prove every record in held { covers(written, record) or is_surplus(record, now) }
}

// This share is right for whatever the earlier one was, and like a store if that was.
spec fn Share.can_replace(self, earlier: Share) -> Bool {
  every arrived: List<Record> {
    (if earlier.is_like_a_store(arrived) { @is_like_a_store(arrived) })
      and every discarded: List<Record> {
        if earlier.is_right(arrived, discarded) { @is_right(arrived, discarded) }
      }
  }
}

proof fn merging_is_safe(
  now: Share,
  was: Share,
  unmerged: [Record],
  chosen: [Record],
  written: [Record],
) {
  require now.keep == was.keep, now.seen == was.seen, now.lowest_discard == was.lowest_discard
  require was.held == unmerged + chosen, now.held == unmerged + written
  require is_trim_of(written, now.threshold, chosen, was.threshold, was.keep)

  claim now.can_replace(was)
}

// Whether the share holds a whole sample below all that its inputs discarded.
spec fn Share.has_enough(self) -> Bool {
  if @lowest_discard is some(place) {
    ranked(@held).get(@keep - 1) is some(last) and place.is_past(last)
  }
}

spec fn Share.is_complete(self) -> Bool {
  every arrived: List<Record> {
    every discarded: List<Record> {
      if @is_right(arrived, discarded) {
        @is_like_a_store(arrived) and every record in discarded { is_spare(record, @keep, arrived) }
      }
    }
  }
}

spec fn Share.needs_a_discard(self) -> Bool {
  every arrived: List<Record> {
    every discarded: List<Record> {
      if @is_right(arrived, discarded) {
        any record in discarded { not has_below(record.priority, @keep, arrived) }
      }
    }
  }
}

proof fn enough_decides(share: Share) {
  about share.has_enough()

  require share.keep >= 1

  claim if share.has_enough() { share.is_complete() } else { share.needs_a_discard() }

  prove every arrived: List<Record> {
    if holds(share.held, arrived, share.threshold) {
      ranked(share.held).get(share.keep - 1) == ranked(arrived).get(share.keep - 1)
        or (share.threshold is some(limit)
          and not has_below(limit, share.keep, arrived)
          and not has_below(limit, share.keep, share.held))
    }
  } by {
    retention.ranks_agree(share.held, arrived, share.threshold, share.keep - 1)
  }
}
