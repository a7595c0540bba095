// The terms and lemmas with which a cut is proved.
part of thresholds

spec fn are_reading(readers: [EntryReader], stored_runs: [Run], category: Str) -> Bool {
  readers.size == stored_runs.size and every i, reader in readers {
    reader.cursor.run_key == stored_runs[i].key()
      and reader.cursor.category == category
      and reader.cursor.end == stored_runs[i].live_count(category)
      and reader.cursor.at <= reader.cursor.end
  }
}

// The first `count` entries of this source have been ranked. If it has another, that's its one
// head.
spec fn has_passed(readers: [EntryReader], heads: [Head], source: Int, count: Int) -> Bool {
  cursor = readers.get(source)?.cursor else return false
  waiting = heads.count(head => head.source == source)
  cursor.at == count + waiting and waiting == Int(count < cursor.end)
}

spec fn have_passed(readers: [EntryReader], heads: [Head], live: [Amount]) -> Bool {
  live.size == readers.size
    and (every head in heads { 0 <= head.source < readers.size })
    and every i in 0..live.size { has_passed(readers, heads, i, live[i].records) }
}

// Each head has the priority that its reader read last.
spec fn are_last_read(heads: [Head], readers: [EntryReader], contents: Contents) -> Bool {
  every head in heads {
    readers.get(head.source) is some(reader)
      and contents.last_read(reader.cursor)?.priority == head.entry.priority
  }
}

// The ranking has counted only priorities that are stored, and nothing in `live` is above them all.
spec fn Ranking.has_kept(
  self,
  live: [Amount],
  contents: Contents,
  stored_runs: [Run],
  category: Str,
) -> Bool {
  live.size == stored_runs.size
    and (if @highest is some(highest) {
      has_rank(highest, @count - 1, contents.stored(stored_runs, category))
    })
    and every i in 0..live.size {
      every at in 0..live[i].records {
        contents.live(stored_runs[i], category).get(at) is some(record)
          and @highest is some(highest)
          and record.priority <= highest
      }
    }
}

// The head that was popped is its run's next record, and no run has a lower one left to rank.
proof fn head_is_next(
  head: Head,
  other_heads: [Head],
  readers: [EntryReader],
  live: [Amount],
  stored_runs: [Run],
  category: Str,
) {
  require are_reading(readers, stored_runs, category),
    have_passed(readers, other_heads + [head], live)
  require is_minimum(head, other_heads, is_earlier)
  claim 0 <= head.source < live.size
    and readers[head.source].cursor.at == live[head.source].records + 1
  claim every other in other_heads { other.source != head.source }
  claim every contents: Contents {
    if are_last_read(other_heads + [head], readers, contents) {
      contents.live(stored_runs[head.source], category).get(live[head.source].records)
          is some(record)
        and record.priority == head.entry.priority
        and contents.stored(stored_runs, category).has(record)
        and every i in 0..live.size {
          if contents.live(stored_runs[i], category).get(live[i].records) is some(next) {
            next.priority >= head.entry.priority
          }
        }
    }
  }

  prove every i in 0..live.size {
    live[i].records == readers[i].cursor.end
      or any other in other_heads + [head] { other.source == i }
  }
}

spec fn is_without_surplus(kept: [Record], all: [Record], first_surplus: Priority?) -> Bool {
  every record: Record {
    kept.has(record) == (all.has(record) and not is_surplus(record, first_surplus))
  }
}

proof fn cuts_drop_the_surplus(
  contents: Contents,
  cut: [Run],
  whole: [Run],
  category: Str,
  first_surplus: Priority?,
) {
  require cut.size == whole.size
  require every i, run in cut {
    run.key() == whole[i].key()
      and is_cut_at(contents.live(whole[i], category), run.live_count(category), first_surplus)
  }

  claim is_without_surplus(
    contents.stored(cut, category),
    contents.stored(whole, category),
    first_surplus,
  )
}

// `now` is `was` with this cut made in one category.
spec fn has_made_cut(now: Manifest, was: Manifest, name: Str, cut: Cut) -> Bool {
  now.keep == was.keep
    and now.next_run == was.next_run
    and (every category: Text { now.seen(category) == was.seen(category) })
    and now.threshold(name) == tighter(was.threshold(name), cut.first_surplus)
    and now.runs.size == was.runs.size
    and (every i, run in now.runs {
      run.key() == was.runs[i].key() and run.live_count(name) == cut.live.get(i)?.records
    })
    and every other: Text {
      other == name
        or (are_alike(now.runs, was.runs, other) and now.threshold(other) == was.threshold(other))
    }
}

proof fn a_right_cut_is_safe(
  now: Manifest,
  was: Manifest,
  name: Str,
  cut: Cut,
  contents: Contents,
) {
  require has_made_cut(now, was, name, cut), cut.is_right(contents, was.runs, name, was.keep)
  claim now.can_replace(was, contents)
  claim every record in contents.stored(now.runs, name) {
    not is_surplus(record, cut.first_surplus)
  }

  cuts_drop_the_surplus(contents, now.runs, was.runs, name, cut.first_surplus)
  prove every arrived: List<Record> {
    if was.retains(contents, name, arrived) { now.retains(contents, name, arrived) }
  } by {
    if cut.first_surplus is some(surplus) {
      retention.rank_is_a_position(surplus, was.keep, contents.stored(was.runs, name))
      retention.rank_only_grows(surplus, was.keep, contents.stored(was.runs, name), arrived)
    }
  }
}
