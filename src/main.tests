// The tests in end_to_end/ run the real main on a simulated machine, with a file for each subject.
// This file has the helpers and the stores that several of them use.
import io
import server/scenarios { CommandResult, main_host, run_command, write_file }

pub fn with_tool(scene: fn()) { scenarios.run(main, autostart: false, scene) }

// Runs a command that has to succeed, and returns what it prints.
pub fn output_of(arguments: Str, input: Str = "") -> Text {
  result = run_command(arguments, input: input)
  expect result.exit_code == 0
  result.stdout
}

pub fn failure(exit_code: Int, message: Str) -> CommandResult {
  CommandResult { exit_code, stderr: "sampler: {message}\n" }
}

// Does to the machine's files what another program might.
pub fn meddle(change: fn() fails io.Error) {
  main_host().run_function(() => change() catch e { panic("{e}") })
}

pub fn files_in(folder: Str) -> List<(Text, List<u8>)> {
  main_host().run_function(() => {
    io.list_names("./{folder}").map(name => (name, io.read("./{folder}/{name}"))) catch e {
      panic("{e}")
    }
  })
}

// With seed 0, the IDs 1 to 6 have their priorities in this order.
pub const by_priority: List<Text> = ["6", "3", "1", "4", "2", "5"]

pub fn ids_below(end: Size) -> List<Text> { List.filled_by(end, id => "{id}") }

pub fn lines_of(category: Str, ids: [Text]) -> Text {
  ids.map(id => "{category}\t{id}\tdata {id}\n").join("")
}

// Makes the store s, in which "walk" has had more records than are kept and "sit" hasn't.
pub fn fill_store() {
  _ = output_of("init s --keep 3")
  _ = output_of("add s", lines_of("walk", ["1", "2", "3", "4"]) + lines_of("sit", ["1"]))
  _ = output_of("add s", lines_of("walk", ["3", "4", "5", "6"]))
}

// In the store that `fill_store` makes, this batch tightens a threshold and causes a rewrite.
pub fn more_lines() -> Text { lines_of("sit", ids_below(12)) }

// Makes a store that keeps 16 records, and has had the IDs 0 to 15. The repeat causes a ranking, so
// that none is due when the next record comes.
pub fn fill_to_keep(folder: Str) {
  _ = output_of("init {folder} --keep 16")
  _ = output_of("add {folder}", lines_of("walk", ids_below(16)))
  _ = output_of("add {folder}", lines_of("walk", ["0"]))
}

// Gives that store a 17th ID. It has then discarded a record, which is still on disk.
pub fn add_unranked_record(folder: Str) {
  _ = output_of("add {folder}", lines_of("walk", ["16"]))
  expect output_of("stats {folder}").ends_with("walk\t18\t18\tnone\n")
}

// The first version wrote this store, with --keep 3 and --seed 7. Never make it again: it shows
// that a change to the checksums or the layout hasn't locked anyone out of their sample.
const first_store = embed "golden/store/"

pub fn write_first_store(folder: Str) {
  for (name, contents) in first_store { write_file("{folder}/{name}", contents) }
}

// The lines that it took, from the source "log".
pub fn first_store_log() -> Text {
  lines_of("walk", ["1", "2", "3", "4"]) + lines_of("sit", ["1"])
}
