// Finds where a store's discarded records begin, and whether a larger sample would reach them.
import ./manifest { SampleSize }
import ./merge { Merge }
import ./records { Priority, Record }
import ./runs { OpenRun }
import ./store { Snapshot }

// Where a record comes in a sample's order. If only its priority is known, the ID is empty, which
// is before every real one.
pub data Place { priority: Priority, id: List<u8> }

pub Place is Ordered

fn Place.is_above(self, record: Record) -> Bool {
  if @priority != record.priority { @priority > record.priority } else { @id > record.id }
}

// The place of the record that follows the category's lowest `keep`. It may still be in a run, if
// records have come in since the last ranking. Otherwise it's the one that set the threshold.
pub fn first_in(snapshot: Snapshot, name: Str) -> Place? {
  category = snapshot.manifest.category(name)
  var merge = Merge(snapshot.runs, name), count = 0
  while merge.next() is some(record) and category.admits(record.priority) {
    if count == snapshot.manifest.keep { return Place { priority: record.priority, id: record.id } }
    count += 1
  }

  Place { priority: try category.threshold, id: [] }
}

// Whether the runs have `size` different records of the category below this place.
pub fn has_enough_below(open_runs: [OpenRun], name: Str, place: Place, size: SampleSize) -> Bool {
  var merge = Merge(open_runs, name)
  for _ in 0..size {
    record = merge.next() else return false
    if not place.is_above(record) { return false }
  }

  true
}
