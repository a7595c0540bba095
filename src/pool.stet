// The records and counts of several stores, taken as one. A store holds every record that's below
// its threshold, so together they hold every one that's below the lowest of their thresholds.
import ./categories { Category }
import ./discards { Place }
import ./manifest { SampleSize }
import ./merge { Merge }
import ./records { Priority }
import ./runs { OpenRun }
import ./store { Draft, Snapshot }

pub data NeedsDiscarded { input: Text, category: Text, keep: SampleSize }

type Discard { place: Place, input: Text }

pub type Pool {
  pub readonly keep: SampleSize,
  pub readonly categories: Map<Text, Category> = Map(),
  pub readonly runs: List<OpenRun> = [],
  lowest_discards: Map<Text, Discard> = Map(),  // by category, of the inputs that keep fewer
}

pub fn Pool.new(keep: SampleSize) -> Pool { Pool { keep } }

pub fn Pool.add(edit self, input: Str, take snapshot: Snapshot) {
  for name, category in snapshot.manifest.categories {
    @categories.get_or_insert(name, Category()).absorb(category)

    // An input that keeps enough has a whole sample of its own below any record that it discarded.
    if snapshot.manifest.keep < @keep
        and discards.first_in(snapshot, name) is some(place)
        and not (@lowest_discards.get(name) is some(lowest) and lowest.place <= place) {
      @lowest_discards[name] = Discard { place, input }
    }
  }

  @runs.append(snapshot.into_runs())
}

// This has to wait for the last input, whose records may fill the sample below the others'
// discards.
pub fn Pool.approve(self) {
  for category, discard in @lowest_discards {
    if not discards.has_enough_below(@runs, category, discard.place, @keep) {
      fail NeedsDiscarded { input: discard.input, category, keep: @keep }
    }
  }
}

// Replaces the pool's runs with one in the draft, which has only what a sample can need.
pub fn Pool.merge_into(edit self, edit draft: Draft) {
  merged = draft.replace_run((edit writer) => {
    write_lowest(edit writer, edit @categories, @runs, @keep)
  })

  @runs = [merged]
}

fn write_lowest(
  edit writer: runs.Writer,
  edit categories: Map<Text, Category>,
  open_runs: [OpenRun],
  keep: SampleSize,
) {
  for name, edit category in categories {
    add_lowest(edit writer, edit category, open_runs, name, keep)
    writer.end_section(name)
  }
}

// Adds the lowest `keep` records, and tightens the threshold to the next. A threshold can't part
// records of one priority, so any that tie with the last are added too.
fn add_lowest(
  edit writer: runs.Writer,
  edit category: Category,
  open_runs: [OpenRun],
  name: Str,
  keep: SampleSize,
) {
  var merge = Merge(open_runs, name), count = 0, highest: Priority = 0
  while merge.next() is some(record) {
    if not category.admits(record.priority) or (count >= keep and record.priority > highest) {
      return category.tighten(record.priority)
    }

    writer.add(record)
    count += 1
    highest = record.priority
  }
}
