// The records and counts of several stores, taken as one. A store holds every record that's below
// its threshold, so together they hold every one that's below the lowest of their thresholds.
part proofs/pool

import ./categories { Category }
import ./contents { Contents }
import ./discards { Place }
import ./drafts { Draft }
import ./manifest { Manifest, SampleSize }
import ./merge { Merge }
import ./records { Priority, Record }
import ./retention { has_below, holds, is_surplus, tighter }
import ./runs { OpenRun }
import ./sampling { covers, is_below, ranked }
import ./store { Snapshot }

pub data NeedsDiscarded { input: Text, category: Text, keep: SampleSize }

type Discard { place: Place, input: Text }

pub type Pool {
  pub readonly keep: SampleSize,
  pub readonly categories: Map<Text, Category> = Map(),
  pub readonly runs: List<OpenRun> = [],
  lowest_discards: Map<Text, Discard> = Map(),  // by category, of the inputs that keep fewer
}

pub fn Pool.new(keep: SampleSize) -> Pool {
  claim result.keep == keep and every contents: Contents {
    every name: Text { result.share(contents, name).is_right([], []) }
  }

  Pool { keep }
}

pub fn Pool.add(edit self, input: Str, take snapshot: Snapshot) {
  // The pool still has all that it should, with this input's arrivals and discards added.
  claim every contents: Contents {
    every name: Text {
      if succeeds and contents.match_files() {
        has_joined(
          @share(contents, name),
          (old self).share(contents, name),
          snapshot.manifest,
          contents,
          name,
        )
      }
    }
  }

  spec start = self
  spec manifest = snapshot.manifest

  // An input that keeps enough has a whole sample of its own below any record that it discarded.
  places = if snapshot.manifest.keep < @keep {
    discards.first_places(snapshot)
  } else {
    Map<Text, Place>()
  }

  note_discards(edit @lowest_discards, input, places)
  absorb_all(edit @categories, snapshot.manifest.categories)
  @runs.append(snapshot.into_runs())
  prove identical(runs.of(@runs), runs.of(start.runs) + manifest.runs)
  prove every contents: Contents {
    every name: Text {
      @share(contents, name).held
        == start.share(contents, name).held + contents.stored(manifest.runs, name)
    }
  }

  prove every contents: Contents {
    every name: Text {
      if contents.match_files() {
        has_joined(@share(contents, name), start.share(contents, name), manifest, contents, name)
      }
    }
  } by {
    joining_is_safe(
      @share(contents, name),
      start.share(contents, name),
      manifest,
      contents,
      name,
      places.get(name),
    )
  }
}

fn note_discards(edit lowest: Map<Text, Discard>, input: Str, places: Map<Text, Place>) {
  claim every name: Text {
    lowest.get(name)?.place == lower((old lowest).get(name)?.place, places.get(name))
  }

  for name, place in places {
    if lowest.get(name) is some(discard) and discard.place <= place { continue }
    lowest[name] = Discard { place, input }
  }
}

fn absorb_all(edit categories: Map<Text, Category>, added: Map<Text, Category>) {
  claim every name: Text {
    (categories.get(name)?.seen else 0)
        == ((old categories).get(name)?.seen else 0) + (added.get(name)?.seen else 0)
      and categories.get(name)?.threshold
        == tighter((old categories).get(name)?.threshold, added.get(name)?.threshold)
  }

  for name, category in added { categories.get_or_insert(name, Category()).absorb(category) }
}

// This has to wait for the last input, whose records may fill the sample below the unmerged'
// discards.
pub fn Pool.approve(self) {
  // An approved pool is like a store that saw it all, and its samples have nothing that was
  // discarded.
  claim every contents: Contents {
    every name: Text {
      if succeeds and contents.match_files() { @share(contents, name).is_complete() }
    }
  }

  // A refusal names a category whose sample would reach the priority of a discarded record.
  claim if fails NeedsDiscarded(refusal) {
    every contents: Contents {
      if contents.match_files() { @share(contents, refusal.category).needs_a_discard() }
    }
  }

  for category, discard in @lowest_discards {
    invariant every contents: Contents {
      every name: Text {
        if contents.match_files() and not _rest.has(name) { @share(contents, name).has_enough() }
      }
    }

    if not discards.has_enough_below(@runs, category, discard.place, @keep) {
      fail NeedsDiscarded { input: discard.input, category, keep: @keep }
    }
  }
}

// Replaces the pool's runs from position `first` on with one in the draft, which has only what a
// sample can need.
pub fn Pool.merge_into(edit self, edit draft: Draft, first: Size) {
  require first <= @runs.size
  claim every contents: Contents {
    every name: Text {
      if succeeds and contents.match_files() {
        @share(contents, name).can_replace((old self).share(contents, name))
      }
    }
  }

  spec start = self
  chosen = @runs.split_off(first)
  spec unmerged = runs.of(@runs)
  prove identical(runs.of(start.runs), unmerged + runs.of(chosen))
  merged = draft.replace_run((edit writer) => {
    write_lowest(edit writer, edit @categories, chosen, @keep)
  })

  spec run = merged.run
  @runs.push(merged)
  prove identical(runs.of(@runs), unmerged + [run])
  prove every contents: Contents {
    every name: Text {
      start.share(contents, name).held
        == contents.stored(unmerged, name) + contents.stored(runs.of(chosen), name)
    }
  }

  prove every contents: Contents {
    every name: Text {
      @share(contents, name).held == contents.stored(unmerged, name) + contents.live(run, name)
    }
  } by {
    // Without these steps, the proof needs a long search.
    prove @share(contents, name).held == contents.stored(unmerged + [run], name)
    prove contents.stored([run], name) == contents.live(run, name)
  }

  prove every contents: Contents {
    every name: Text {
      if contents.match_files() {
        last runs.Writer.finish(writer) returned _
          and contents.live(run, name) == writer.written(name)
      }
    }
  }

  // The new run has all that a sample can need of the chosen ones.
  prove every contents: Contents {
    every name: Text {
      if contents.match_files() {
        is_trim_of(
          contents.live(run, name),
          @share(contents, name).threshold,
          contents.stored(runs.of(chosen), name),
          start.share(contents, name).threshold,
          @keep,
        )
      }
    }
  }

  prove every contents: Contents {
    every name: Text {
      if contents.match_files() {
        @share(contents, name).can_replace(start.share(contents, name))
      }
    }
  } by {
    merging_is_safe(
      @share(contents, name),
      start.share(contents, name),
      contents.stored(unmerged, name),
      contents.stored(runs.of(chosen), name),
      contents.live(run, name),
    )
  }
}

fn write_lowest(
  edit writer: runs.Writer,
  edit categories: Map<Text, Category>,
  open_runs: [OpenRun],
  keep: SampleSize,
) {
  proved require writer.added.is_empty() and every name: Text { writer.written(name).is_empty() }
  claim every name: Text {
    categories.get(name)?.seen == (old categories).get(name)?.seen
  }

  claim every contents: Contents {
    every name: Text {
      if succeeds and contents.match_files() {
        is_trim_of(
          writer.written(name),
          categories.get(name)?.threshold,
          contents.stored(runs.of(open_runs), name),
          (old categories).get(name)?.threshold,
          keep,
        )
      }
    }
  }

  names = categories_in(open_runs)
  for name in names {
    invariant every other: Text {
      if _rest.has(other) or not names.has(other) {
        writer.written(other).is_empty()
          and categories.get(other)?.threshold == (old categories).get(other)?.threshold
      }
    }

    invariant every contents: Contents {
      every other: Text {
        if contents.match_files() and names.has(other) and not _rest.has(other) {
          is_trim_of(
            writer.written(other),
            categories.get(other)?.threshold,
            contents.stored(runs.of(open_runs), other),
            (old categories).get(other)?.threshold,
            keep,
          )
        }
      }
    }

    edit category = categories.get(name) else panic("a run's categories have been seen")
    add_lowest(edit writer, edit category, open_runs, name, keep)
    writer.end_section(name)
  }
}

fn categories_in(open_runs: [OpenRun]) -> Set<Text> {
  claim every contents: Contents {
    every name: Text {
      result.has(name) or contents.stored(runs.of(open_runs), name).is_empty()
    }
  }

  var names = Set<Text>()
  for open_run in open_runs {
    for name, _ in open_run.run.sections { names.add(name) }
  }

  names
}

// Adds the lowest `keep` records, and tightens the threshold to the next. A threshold can't part
// records of one priority, so any that tie with the last are added too.
fn add_lowest(
  edit writer: runs.Writer,
  edit category: Category,
  open_runs: [OpenRun],
  name: Str,
  keep: SampleSize,
) {
  proved require writer.added.is_empty()
  claim category.seen == old category.seen
    and every other: Text { writer.written(other) == (old writer).written(other) }
  claim every contents: Contents {
    if succeeds and contents.match_files() {
      is_trim_of(
        writer.added,
        category.threshold,
        contents.stored(runs.of(open_runs), name),
        old category.threshold,
        keep,
      )
    }
  }

  var merge = Merge(open_runs, name), count = 0, highest: Priority = 0
  while merge.next() is some(record) {
    invariant writer.added == merge.given and count == merge.given.size
    invariant if merge.given.last() is some(last) { highest == last.priority }
    invariant every contents: Contents {
      if contents.match_files() { merge.is_sound(contents) }
    }

    if not category.admits(record.priority) or (count >= keep and record.priority > highest) {
      return category.tighten(record.priority)
    }

    writer.add(record)
    count += 1
    highest = record.priority
  }
}
