// Decides which runs to rewrite. A rewrite merges its runs into one, without their dropped tails or
// their repeats, so it changes no sample.
import ./manifest { Manifest }
import ./runs { Run }

// Runs of about the same size are merged once there are this many. So a record is rewritten once
// for each eightfold growth of its run, and few files are open at a time.
const runs_per_tier = 8

fn is_mostly_surplus(run: Run) -> Bool { run.written.bytes > 2 * run.live_bytes() }

fn tier(run: Run) -> Int {
  var level = 0, rest = run.written.bytes
  while rest >= runs_per_tier {
    level += 1
    rest /= runs_per_tier
  }

  level
}

// Returns the runs to merge next, which is no runs once the store is in shape.
pub fn next_rewrite(all_runs: [Run]) -> List<Run> {
  // Rewriting doesn't stop while more than half of any run is dropped tails.
  claim if result.is_empty() {
    every run in all_runs { run.written.bytes - run.live_bytes() <= run.live_bytes() }
  }

  claim every run in result {
    any other in all_runs { identical(run, other) }
  }

  surplus = all_runs.filter(is_mostly_surplus)
  if not surplus.is_empty() { return surplus }
  for _, peers in all_runs.group_by(tier) {
    if peers.size >= runs_per_tier { return peers }
  }

  []
}

// A ranking leaves about `keep` different records in a category, so what it has far beyond that is
// repeats. They're in different runs, and only a merge of all the runs is sure to remove them. That
// writes every record again, so it also has to free most of the bytes.
pub fn is_mostly_repeats(manifest: Manifest) -> Bool {
  var live = 0, needed = 0
  for name, _ in manifest.categories {
    records = manifest.live_records(name)
    live += records
    needed += min(records, manifest.keep)
  }

  if live <= 2 * needed { return false }
  live_bytes = manifest.runs.sum(run => run.live_bytes())
  live_bytes > 2 * manifest.categories.keys().sum(name => needed_bytes(manifest, name))
}

// The manifest doesn't say which records are the repeats. So this takes `keep` records from the
// sections with the largest ones, which keeps small repeats from making large records look spare.
fn needed_bytes(manifest: Manifest, category: Str) -> Int {
  amounts = manifest.runs.filter_map(run => run.sections.get(category)?.live)
  var bytes = 0, room = manifest.keep
  for amount in amounts.sorted_by(amount => -amount.bytes / amount.records) {
    taken = min(amount.records, room)
    bytes += amount.bytes.mul_div(taken, amount.records, :up) else panic("a section has records")
    room -= taken
  }

  bytes
}

// Where to begin a merge of the latest runs, given their sizes. A run that's over twice the size of
// all the later ones is left out, or a combine would write all that it has again at every merge.
pub fn first_worth_merging(sizes: [Int]) -> Size {
  var later = sizes.sum()
  for at, size in sizes {
    later -= size
    if size <= 2 * later { return at }
  }

  max(sizes.size - 1, 0)
}
