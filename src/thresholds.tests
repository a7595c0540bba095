import io
import system { FakeDisk }
import ./categories { Category }
import ./manifest { Manifest, SampleSize }
import ./records { Priority, Record }
import ./runs { OpenRun }

with Fs, Disk, FileInfo, FileControl = FakeDisk.new()

// Writes a run for each list of priorities, and tightens. The bodies are emptied first, since only
// the summaries may be read. Returns the threshold, and how many records each run has left.
fn tightened(keep: SampleSize, priorities: [List<Priority>]) -> (Priority?, List<Int>) {
  io.remove_tree("s")
  io.make_folders("s")
  var manifest = Manifest { seed: 0, keep, categories: Map.of_pairs([("a", Category())]) }
  for number, run_priorities in priorities {
    var writer = runs.Writer.create(io.Folder.open_to_edit("s"), 0, number)
    for i, priority in run_priorities { writer.add(Record { priority, id: [u8(i)], payload: [] }) }
    writer.end_section("a")
    manifest.runs.push(writer.finish())
    io.save("s/{runs.bodies_name(number)}", "")
  }

  open_runs = manifest.runs.map(run => OpenRun.open(:at("s"), 0, run))
  tighten(edit manifest, open_runs, "a")
  (manifest.category("a").threshold, manifest.runs.map(run => Int(run.section("a").live.records)))
}

test "the threshold is the first priority that no sample needs" {
  expect tightened(3, [[10, 40, 50], [20, 30, 60], [70]]) == (some(40), [1, 2, 0])
}

test "a record that's in several runs takes one place" {
  expect tightened(3, [[10, 20], [10, 20], [10, 30]]) == (none, [2, 2, 2])
  expect tightened(2, [[10, 20], [10, 20], [10, 30]]) == (some(30), [2, 2, 1])
}

test "records with the same priority stay or go together" {
  expect tightened(1, [[10, 10, 20, 20]]) == (some(20), [2])
}

test "the lowest and the highest priority" {
  top = u64.max_value()
  expect tightened(1, [[0, top]]) == (some(top), [1])
  expect tightened(2, [[0, top]]) == (none, [2])
}
