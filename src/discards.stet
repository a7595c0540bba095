// Finds where a store's discarded records begin, and whether a larger sample would reach them.
part proofs/discards

import ./contents { Contents }
import ./manifest { Manifest, SampleSize }
import ./merge { Merge }
import ./records { Priority, Record }
import ./retention { is_surplus }
import ./runs { OpenRun }
import ./sampling { covers, ranked }
import ./store { Snapshot }

// Where a record comes in a sample's order. If only its priority is known, the ID is empty, which
// is before every real one.
pub data Place { priority: Priority, id: List<u8> }

pub Place is Ordered

fn Place.is_above(self, record: Record) -> Bool {
  if @priority != record.priority { @priority > record.priority } else { @id > record.id }
}

// Where each category's discarded records begin. One that has discarded nothing is left out.
pub fn first_places(snapshot: Snapshot) -> Map<Text, Place> {
  claim every contents: Contents {
    every name: Text {
      if succeeds and contents.match_files() {
        marks_first_discard(result.get(name), snapshot.manifest, contents, name)
      }
    }
  }

  var places = Map<Text, Place>()
  for name, _ in snapshot.manifest.categories {
    invariant every other: Text {
      if places.has(other) {
        snapshot.manifest.categories.has(other) and not _rest.has(other)
      }
    }

    invariant every contents: Contents {
      every other: Text {
        if contents.match_files() and not _rest.has(other) {
          marks_first_discard(places.get(other), snapshot.manifest, contents, other)
        }
      }
    }

    if first_place(snapshot, name) is some(place) { places[name] = place }
  }

  places
}

// The place of the record that follows the category's lowest `keep`. It may still be in a run, if
// records have come in since the last ranking. Otherwise it's the one that set the threshold.
fn first_place(snapshot: Snapshot, name: Str) -> Place? {
  claim every contents: Contents {
    if succeeds and contents.match_files() {
      marks_first_discard(result, snapshot.manifest, contents, name)
    }
  }

  category = snapshot.manifest.category(name)
  var merge = Merge(snapshot.runs, name), count = 0
  while merge.next() is some(record) and category.admits(record.priority) {
    invariant count == merge.given.size and count <= snapshot.manifest.keep
    invariant every contents: Contents {
      if contents.match_files() { merge.is_sound(contents) }
    }

    if count == snapshot.manifest.keep { return Place { priority: record.priority, id: record.id } }
    count += 1
  }

  Place { priority: try category.threshold, id: [] }
}

// Whether the runs have `size` different records of the category below this place.
pub fn has_enough_below(open_runs: [OpenRun], name: Str, place: Place, size: SampleSize) -> Bool {
  claim every contents: Contents {
    if succeeds and contents.match_files() {
      result
        == (ranked(contents.stored(runs.of(open_runs), name)).get(size - 1) is some(last)
          and place.is_past(last))
    }
  }

  var merge = Merge(open_runs, name)
  for count in 0..size {
    invariant count == merge.given.size and every record in merge.given { place.is_past(record) }
    invariant every contents: Contents {
      if contents.match_files() { merge.is_sound(contents) }
    }

    record = merge.next() else return false
    if not place.is_above(record) { return false }
  }

  true
}
