import io
import system { FakeDisk }
import ./blocks
import ./records { Record }

with Fs, Disk, FileInfo, FileControl = FakeDisk.new()

const seed = 42

fn write_run(number: Size, sections: [(Text, List<Record>)]) -> Run {
  var writer = Writer.create(io.Folder.open_to_edit("."), seed, number)
  for (category, section) in sections {
    for record in section { writer.add(record) }
    writer.end_section(category)
  }

  writer.finish()
}

fn read_section(run: Run, category: Str) -> List<Record> {
  open_run = OpenRun.open(:at("."), seed, run)
  var reader = open_run.records(category), found = List<Record>()
  while reader.next() is some(record) { found.push(record) }
  found
}

test "each category reads back as it was written" (walk: List<Record>, sit: List<Record>) {
  sections: List<(Text, List<Record>)> = [
    ("walk", records.in_run_order(walk)),
    ("sit", records.in_run_order(sit)),
  ]

  run = write_run(1, sections)
  for (category, written) in sections { expect read_section(run, category) == written }
}

// The proofs take this for granted, as `Contents.match_files`. Generated records are too short to
// need a second byte for a size, and too few to fill a block of the summary.
test "long records and long sections read back, and the summary alone has their priorities" {
  sizes = [0, 127, 128, 16_383, 16_384, 70_000]
  written = List.filled_by(4000, i => Record {
    priority: u64(i) << 52,
    id: List.filled(sizes.get(i - 3) else 1, u8(i % 251)),
    payload: List.filled(sizes.get(i) else 2, u8(i % 241)),
  })

  run = write_run(1, [("sit", three_records()), ("walk", written)])
  expect read_section(run, "walk") == written

  open_run = OpenRun.open(:at("."), seed, run)
  var reader = open_run.entries("walk"), priorities = List<Priority>()
  while reader.next() is some(entry) { priorities.push(entry.priority) }
  expect priorities == written.map(record => record.priority)
}

fn three_records() -> List<Record> {
  List.filled_by(3, i => Record { priority: u64(i), id: [u8(i)], payload: [1, 2] })
}

test "a dropped tail isn't read" {
  var run = write_run(1, [("walk", three_records())])
  edit section = run.sections.get("walk") else panic("it was written")
  expect section.live == Amount { records: 3, bytes: 39 } and run.written == section.live

  section.live.records = 2
  expect read_section(run, "walk") == three_records()[..2]
}

test "another run's file isn't taken for this one's" {
  run = write_run(1, [("walk", three_records())])
  _ = write_run(2, [("walk", three_records())])
  io.rename("run-2.bodies", "run-1.bodies")
  expect read_section(run, "walk") fails blocks.Damaged { .. }
}

test number_in {
  "run-12.summary"    => 12
  "run-12.bodies"     => 12
  "run-012.bodies"    => none
  "run-12.bodies.bak" => none
  "manifest"          => none
}
