// Tightens a category's threshold from the summaries of its runs.
//
// A summary lists every priority, and not just a histogram of them, because a record that arrives
// twice may be in two runs. Adding up histograms would count it twice, and tighten too far.
part proofs/thresholds

import ./contents { Contents, are_alike }
import ./manifest { Manifest, SampleSize }
import ./records { Priority, Record }
import ./retention { has_rank, is_surplus, tighter }
import ./runs { Amount, Entry, EntryReader, OpenRun, Run }

// Goes through priorities from the lowest up, and keeps the first `keep` different ones.
type Ranking {
  keep: SampleSize,
  count: Int = 0,
  highest: Priority? = none,
  kept: ProofOnly<List<Priority>> = proof_only([]),
}
  claim @count == @kept.size and @count <= @keep and @highest == @kept.last()
  claim every i in 0..@kept.size {
    every j in i + 1..@kept.size { @kept[i] < @kept[j] }
  }

fn Ranking.keeps(edit self, priority: Priority) -> Bool {
  require if @highest is some(highest) { priority >= highest }

  // A priority is surplus when, and only when, `keep` different ones are below it.
  claim result == ((old @kept).count(lower => lower < priority) < @keep)
  claim @kept
    == if result and not (old @kept).has(priority) { old @kept + [priority] } else { old @kept }
  claim @keep == old @keep

  if @highest == priority { return true }
  if @count == @keep { return false }
  @count += 1
  @highest = priority
  @kept = proof_only(@kept + [priority])
  true
}

// The next entry of the run at position `source`.
type Head { entry: Entry, source: Int }

fn is_earlier(first: Head, second: Head) -> Bool { first.entry.priority < second.entry.priority }

fn read_head(edit heads: Heap<Head>, edit readers: [EntryReader], source: Int) {
  entry = readers[source].next() else return
  heads.push(Head { entry, source }, is_earlier)
}

// `live` says how much of each run is below `first_surplus`.
data Cut { first_surplus: Priority?, live: List<Amount> }

fn find_cut(open_runs: [OpenRun], category: Str, keep: SampleSize) -> Cut {
  claim if succeeds and result.first_surplus is some(surplus) {
    last Ranking.keeps(ranking, priority) returned false
      and priority == surplus
      and ranking.keep == keep
  }

  claim every contents: Contents {
    if succeeds and contents.match_files() {
      result.is_right(contents, runs.of(open_runs), category, keep)
    }
  }

  spec stored_runs = runs.of(open_runs)
  var readers = open_runs.map(run => run.entries(category)), heads = Heap<Head>()
  for source in 0..readers.size {
    invariant are_reading(readers, stored_runs, category) and is_heap(heads.items(), is_earlier)
    invariant every head in heads.items() { 0 <= head.source < source }
    invariant every i in 0..source { has_passed(readers, heads.items(), i, 0) }
    invariant every i in source..readers.size { readers[i].cursor.at == 0 }
    invariant every contents: Contents {
      if contents.match_files() { are_last_read(heads.items(), readers, contents) }
    }

    read_head(edit heads, edit readers, source)
  }

  var ranking = Ranking { keep }, live = List.filled(open_runs.size, Amount {})
  while heads.pop(is_earlier) is some(head) {
    invariant are_reading(readers, stored_runs, category) and is_heap(heads.items(), is_earlier)
    invariant have_passed(readers, heads.items(), live) and ranking.keep == keep
    invariant every contents: Contents {
      if contents.match_files() {
        are_last_read(heads.items(), readers, contents)
          and ranking.has_kept(live, contents, stored_runs, category)
      }
    }

    // With the head put back, the readers are where they were.
    prove have_passed(readers, heads.items() + [head], live)

    // The heap gave up its lowest head.
    prove is_minimum(head, heads.items(), is_earlier)
    proof head_is_next(head, heads.items(), readers, live, stored_runs, category)
    if not ranking.keeps(head.entry.priority) {
      return Cut { first_surplus: head.entry.priority, live }
    }

    live[head.source].add(head.entry)
    read_head(edit heads, edit readers, head.source)
  }

  Cut { first_surplus: none, live }
}

// Each run is cut just where the surplus begins, which is above `keep` different priorities.
spec fn Cut.is_right(
  self,
  contents: Contents,
  stored_runs: [Run],
  category: Str,
  keep: Int,
) -> Bool {
  @live.size == stored_runs.size
    and (every i, run in stored_runs {
      is_cut_at(contents.live(run, category), @live[i].records, @first_surplus)
    })
    and if @first_surplus is some(surplus) {
      has_rank(surplus, keep, contents.stored(stored_runs, category))
    }
}

// The surplus records are just those from position `count` on.
spec fn is_cut_at(section: [Record], count: Int, first_surplus: Priority?) -> Bool {
  count <= section.size
    and every at, record in section { is_surplus(record, first_surplus) == (at >= count) }
}

// Lowers the threshold as far as is safe, and drops the tails that are at or above it. No file
// changes. `open_runs` are the manifest's runs, in its order.
pub fn tighten(edit manifest: Manifest, open_runs: [OpenRun], name: Str) {
  require open_runs.size == manifest.runs.size
  proved require are_alike(runs.of(open_runs), manifest.runs, name)

  // No category loses a record that it should hold, and no threshold is tighter than is safe.
  claim every contents: Contents {
    if succeeds and contents.match_files() { manifest.can_replace(old manifest, contents) }
  }

  // A new threshold leaves no record at or above it.
  claim every contents: Contents {
    if succeeds
        and contents.match_files()
        and manifest.threshold(name) != (old manifest).threshold(name) {
      every record in contents.stored(manifest.runs, name) {
        not is_surplus(record, manifest.threshold(name))
      }
    }
  }

  claim every other: Text {
    other == name or are_alike(manifest.runs, old manifest.runs, other)
  }

  spec start = manifest
  cut = find_cut(open_runs, name, manifest.keep)
  prove every contents: Contents {
    if contents.match_files() { cut.is_right(contents, start.runs, name, start.keep) }
  }

  edit category = manifest.categories.get(name) else panic("only a seen category is ranked")
  category.tighten(cut.first_surplus)
  for i, edit run in manifest.runs { run.drop_tail(name, cut.live[i]) }

  prove has_made_cut(manifest, start, name, cut)
  prove every contents: Contents {
    if contents.match_files() {
      manifest.can_replace(start, contents)
        and every record in contents.stored(manifest.runs, name) {
          not is_surplus(record, cut.first_surplus)
        }
    }
  } by {
    a_right_cut_is_safe(manifest, start, name, cut, contents)
  }
}
