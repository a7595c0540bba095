import system { FakeDisk }
import ./locations { Location }
import ./records { Record }
import ./store { Snapshot, Store }

with Fs, Disk, FileInfo, FileControl = FakeDisk.new()

data GaveUp {}

fn write_run(edit draft: Draft) -> Manifest {
  written = draft.replace_run((edit writer) => {
    writer.add(Record { priority: 1, id: ['1'], payload: List.filled(5000, u8('x')) })
    writer.end_section("walk")
  })

  Manifest { seed: 7, keep: 3, runs: [written.run], next_run: written.run.number + 1 }
}

fn create_with_a_run() {
  create_store("s", 7, 3, (edit draft) => write_run(edit draft))
}

test "a draft is no store until it's finished, and then has only its last run" {
  create_store("s", 7, 3, (edit draft) => {
    _ = write_run(edit draft)
    expect store.load_manifest("s") fails Problem.not_a_store
    write_run(edit draft)
  })

  expect io.list_names("s") == ["manifest", "run-2.bodies", "run-2.summary"]
  Snapshot.open("s").runs[0].check_stamp()
}

test "a draft that fails leaves nothing but a folder that was there before" {
  had_folder = each(false, true)
  if had_folder { io.make_folders("s") }
  expect create_store("s", 7, 3, (edit draft) => {
    _ = write_run(edit draft)
    fail GaveUp {}
  }) fails GaveUp {}

  expect io.exists("s") == had_folder and Location.at("s").names().is_empty()
}

test "a killed draft takes no lines, and is cleared away even if it has filled the disk" {
  Fs.write_file("s/{mark_name}", "")
  Fs.write_file("s/run-4.bodies", "x".repeat(20_000))
  expect Store.open("s") fails Problem.not_a_store
  expect store.create("s", 7, 3) fails Problem.not_empty

  Fs.free_bytes = 0
  create_with_a_run()
  expect io.list_names("s") == ["manifest", "run-1.bodies", "run-1.summary"]
}

test "a draft clears away no store, damaged store or other file" {
  (names, problem) = each(
    ("manifest run-1.bodies", Problem.exists),
    ("manifest manifest.combining run-1.bodies", Problem.exists),
    ("run-1.bodies", Problem.not_empty),
    ("manifest.combining notes run-1.bodies", Problem.not_empty),
  )

  for name in names.words() { Fs.write_file("s/{name}", "kept") }
  files = copy Fs.files
  expect create_with_a_run() fails Problem(found) and found == problem
  expect Fs.files == files
}
