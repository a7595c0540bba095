// Tightens a category's threshold from the summaries of its runs.
//
// A summary lists every priority, and not just a histogram of them, because a record that arrives
// twice may be in two runs. Adding up histograms would count it twice, and tighten too far.
import ./manifest { Manifest, SampleSize }
import ./records { Priority }
import ./runs { Amount, Entry, EntryReader, OpenRun }

// Goes through priorities from the lowest up, and keeps the first `keep` different ones.
type Ranking {
  keep: SampleSize,
  count: Int = 0,
  highest: Priority? = none,
  kept: ProofOnly<List<Priority>> = proof_only([]),
}
  claim @count == @kept.size and @count <= @keep and @highest == @kept.last()
  claim every i in 0..@kept.size {
    every j in i + 1..@kept.size { @kept[i] < @kept[j] }
  }

fn Ranking.keeps(edit self, priority: Priority) -> Bool {
  require if @highest is some(highest) { priority >= highest }

  // A priority is surplus when, and only when, `keep` different ones are below it.
  claim result == ((old @kept).count(lower => lower < priority) < @keep)
  claim @kept
    == if result and not (old @kept).has(priority) { old @kept + [priority] } else { old @kept }
  claim @keep == old @keep

  if @highest == priority { return true }
  if @count == @keep { return false }
  @count += 1
  @highest = priority
  @kept = proof_only(@kept + [priority])
  true
}

// The next entry of the run at position `source`.
type Head { entry: Entry, source: Int }

fn is_earlier(first: Head, second: Head) -> Bool { first.entry.priority < second.entry.priority }

fn read_head(edit heads: Heap<Head>, edit readers: [EntryReader], source: Int) {
  entry = readers[source].next() else return
  heads.push(Head { entry, source }, is_earlier)
}

// `live` says how much of each run is below `first_surplus`.
data Cut { first_surplus: Priority?, live: List<Amount> }

fn find_cut(open_runs: [OpenRun], category: Str, keep: SampleSize) -> Cut {
  claim if succeeds and result.first_surplus is some(surplus) {
    last Ranking.keeps(ranking, priority) returned false
      and priority == surplus
      and ranking.keep == keep
  }

  var readers = open_runs.map(run => run.entries(category)), heads = Heap<Head>()
  for source in 0..readers.size { read_head(edit heads, edit readers, source) }

  var ranking = Ranking { keep }, live = List.filled(open_runs.size, Amount {})
  while heads.pop(is_earlier) is some(head) {
    if not ranking.keeps(head.entry.priority) {
      return Cut { first_surplus: head.entry.priority, live }
    }

    live[head.source].add(head.entry)
    read_head(edit heads, edit readers, head.source)
  }

  Cut { first_surplus: none, live }
}

// Lowers the threshold as far as is safe, and drops the tails that are at or above it. No file
// changes. `open_runs` are the manifest's runs, in its order.
pub fn tighten(edit manifest: Manifest, open_runs: [OpenRun], name: Str) {
  require open_runs.size == manifest.runs.size

  cut = find_cut(open_runs, name, manifest.keep)
  edit category = manifest.categories.get(name) else panic("only a seen category is ranked")
  category.tighten(cut.first_surplus)
  for i, edit run in manifest.runs { run.drop_tail(name, cut.live[i]) }
}
