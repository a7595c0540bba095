// The tests in end_to_end/ run the real main on a simulated machine, with a file for each subject.
// This file has the helpers and the stores that several of them use.
import file_details
import io
import sim
import server/scenarios {
  CommandResult, main_host, read_file, run_command, start_command, wait, write_file,
}

pub fn with_tool(scene: fn()) { scenarios.run(main, autostart: false, scene) }

// Runs a command that has to succeed, and returns what it prints.
pub fn output_of(arguments: Str, input: Str = "") -> Text {
  result = run_command(arguments, input: input)
  expect result.exit_code == 0
  result.stdout
}

pub fn failure(exit_code: Int, message: Str) -> CommandResult {
  CommandResult { exit_code, stderr: "sampler: {message}\n" }
}

// Does to the machine's files what another program might.
pub fn meddle(change: fn() fails io.Error) {
  main_host().run_function(() => change() catch e { panic("{e}") })
}

pub fn files_in(folder: Str) -> List<(Text, List<u8>)> {
  main_host().run_function(() => {
    io.list_names("./{folder}").map(name => (name, io.read("./{folder}/{name}"))) catch e {
      panic("{e}")
    }
  })
}

// With seed 0, the IDs 1 to 6 have their priorities in this order.
pub const by_priority: List<Text> = ["6", "3", "1", "4", "2", "5"]

pub fn ids_below(end: Size) -> List<Text> { List.filled_by(end, id => "{id}") }

pub fn lines_of(category: Str, ids: [Text]) -> Text {
  ids.map(id => "{category}\t{id}\tdata {id}\n").join("")
}

// Makes the store s, in which "walk" has had more records than are kept and "sit" hasn't.
pub fn fill_store() {
  _ = output_of("init s --keep 3")
  _ = output_of("add s", lines_of("walk", ["1", "2", "3", "4"]) + lines_of("sit", ["1"]))
  _ = output_of("add s", lines_of("walk", ["3", "4", "5", "6"]))
}

// In the store that `fill_store` makes, this batch tightens a threshold and causes a rewrite.
pub fn more_lines() -> Text { lines_of("sit", ids_below(12)) }

// Makes a store that keeps 16 records, and has had the IDs 0 to 15. The repeat causes a ranking, so
// that none is due when the next record comes.
pub fn fill_to_keep(folder: Str) {
  _ = output_of("init {folder} --keep 16")
  _ = output_of("add {folder}", lines_of("walk", ids_below(16)))
  _ = output_of("add {folder}", lines_of("walk", ["0"]))
}

// Gives that store a 17th ID. It has then discarded a record, which is still on disk.
pub fn add_unranked_record(folder: Str) {
  _ = output_of("add {folder}", lines_of("walk", ["16"]))
  expect output_of("stats {folder}").ends_with("walk\t18\t18\tnone\n")
}

// The first version wrote this store, with --keep 3 and --seed 7. Never make it again: it shows
// that a change to the checksums or the layout hasn't locked anyone out of their sample.
const first_store = embed "golden/store/"

pub fn write_first_store(folder: Str) {
  for (name, contents) in first_store { write_file("{folder}/{name}", contents) }
}

// The lines that it took, from the source "log".
pub fn first_store_log() -> Text {
  lines_of("walk", ["1", "2", "3", "4"]) + lines_of("sit", ["1"])
}

test "a new store remembers its settings" with scenarios {
  with_tool(() => {
    expect run_command("init s --keep 3 --seed 18446744073709551615") == CommandResult {}
    expect output_of("stats s").starts_with("keep\t3\nseed\t18446744073709551615\n")
  })
}

test "init overwrites nothing" with scenarios {
  with_tool(() => {
    _ = output_of("init s --keep 3")
    _ = output_of("add s", "a\t1\tx\n")
    stats = output_of("stats s")
    other_settings = failure(2, "there's a store here already, with other settings")
    expect run_command("init s --keep 4") == other_settings
    expect run_command("init s --keep 3 --seed 1") == other_settings
    expect run_command("init s --keep 3") == CommandResult {}
    expect output_of("stats s") == stats

    write_file("papers/draft", "text")
    expect run_command("init papers --keep 4") == failure(2, "a new store needs an empty folder")
    expect read_file("papers/draft") == "text"
  })
}

test "a wrong command line, a missing store and a damaged manifest" with scenarios {
  with_tool(() => {
    expect run_command("init s --keep 0").exit_code == 2
    expect run_command("stats s") == failure(2, "there's no store here")
    write_file("s/manifest", "something else")
    expect run_command("stats s") == failure(4, "s/manifest is damaged")
  })
}

test "compact leaves one run with no surplus, and the same sample" with scenarios {
  with_tool(() => {
    fill_store()
    _ = output_of("add s", lines_of("sit", ["1"]))
    sample = run_command("export s -n 3")

    expect run_command("compact s") == CommandResult {}
    expect run_command("export s -n 3") == sample
    stats = output_of("stats s")
    expect stats.contains("runs\t1\n")
      and stats.contains("sit\t2\t1\t")
      and stats.contains("walk\t8\t3\t")
  })
}

test "a store from the first version can be read, resumed and compacted" with scenarios {
  with_tool(() => {
    write_first_store("s")
    expect output_of("export s -n 3") == lines_of("sit", ["1"]) + lines_of("walk", ["1", "3", "2"])

    _ = output_of("add s --source log", first_store_log() + lines_of("walk", ["5", "6"]))
    _ = output_of("compact s")
    expect run_command("export s -n 3") == CommandResult {
      stdout: lines_of("sit", ["1"]) + lines_of("walk", ["1", "5", "3"]),
      stderr: "category\tseen\tsampled\nsit\t1\t1\nwalk\t6\t3\n",
    }
  })
}

test "a store can be read through links in its folder, or with no right to list it" with scenarios {
  with_tool(() => {
    fill_store()
    sample = run_command("export s -n 3")
    meddle(() => {
      for name in io.list_names("s") {
        io.rename("s/{name}", "s/real-{name}")
        file_details.make_symlink_below(io.Folder.open_to_edit("s"), name, "real-{name}")
      }

      file_details.chmod("s", 0o111)
    })

    expect run_command("export s -n 3") == sample
  })
}

test "a store whose runs are reached by links in its folder can be written" with scenarios {
  prefix = each(0..3)
  with_tool(() => {
    fill_store()
    sample = run_command("export s -n 3")
    meddle(() => {
      io.make_folders("s/far")
      io.rename("s/run-1.bodies", "s/far/bodies")
      targets: List<Path> = ["far/bodies", "./far/bodies", "/here/s/far/bodies"]
      file_details.make_symlink(targets[prefix], "s/run-1.bodies")
    })

    expect run_command("compact s") == CommandResult {}
    expect run_command("export s -n 3") == sample
  })
}

test "an add leaves alone a store that takes its folder's name" with scenarios {
  with_tool(() => {
    _ = output_of("init lab --keep 3")
    _ = output_of("add lab", "walk\t1\tx\n")
    adding = start_command("add lab")
    wait(1s)
    meddle(() => io.rename("lab", "old"))
    _ = output_of("init lab --keep 3")
    _ = output_of("add lab", "fall\t1\tx\n")

    adding.type_text("walk\t2\tx\n")
    adding.close_input()
    expect adding.wait_for_exit(1s) == 0
    expect output_of("export lab -n 3") == "fall\t1\tx\n"
    expect output_of("export old -n 3") == "walk\t1\tx\nwalk\t2\tx\n"
  })
}

test "an add whose store was deleted says so, and doesn't empty the next one" with scenarios {
  with_tool(() => {
    _ = output_of("init lab --keep 3")
    adding = start_command("add lab")
    wait(1s)
    meddle(() => io.remove_tree("lab"))
    _ = output_of("init lab --keep 5 --seed 3")
    _ = output_of("add lab", "fall\t1\tx\n")

    adding.signal(:term)
    exit_code = adding.wait_for_exit(1s)
    expect output_of("export lab -n 3") == "fall\t1\tx\n"
    expect exit_code == 2
    expect adding.stderr()
      == "sampler: the store was removed or replaced while it was being written\n"
  })
}

type Takeover = moved | relinked | deleted

// Gives the name s to the store t. Unless it's deleted, what had that name is then called "first".
fn Takeover.happen(self) {
  meddle(() => {
    match self {
      :moved => io.rename("s", "first")
      :relinked => io.remove("s")
      :deleted => io.remove_tree("s")
    }

    if self is :relinked { file_details.make_symlink("t", "s") } else { io.rename("t", "s") }
  })
}

table Writing     | arguments: Str             | has_store: Bool {
  init            | "init s --keep 3"          | false
  add             | "add s in"                 | true
  compact         | "compact s"                | true
  combine         | "combine s input"          | false
  refused_combine | "combine s input --keep 9" | false
}

// Starts afresh, with the folder s for the command to write, and the store t to take its name.
fn Writing.prepare(self, takeover: Takeover) {
  meddle(() => for name in io.list_names(".") { io.remove_tree("./{name}") })
  if @has_store { fill_store() } else { meddle(() => io.make_folders("s")) }
  write_file("in", more_lines())
  for folder in ["t", "input"] {
    _ = output_of("init {folder} --keep 3")
    _ = output_of("add {folder}", lines_of("fall", by_priority))
  }

  if takeover is :relinked {
    meddle(() => {
      io.rename("s", "first")
      file_details.make_symlink("first", "s")
    })
  }
}

fn answers_of(folder: Str) -> List<CommandResult> {
  [run_command("export {folder} -n 3"), run_command("stats {folder}")]
}

test "whenever another store takes its name, a writer changes only the one that it began with"
    with scenarios {
  set_time_limit(120s)
  (writing, takeover) = (each(Writing.all), each(Takeover.all))
  with_tool(() => {
    writing.prepare(takeover)
    (before, undisturbed, after) =
      (answers_of("s"), run_command(writing.arguments), answers_of("s"))
    var operation = 0
    loop {
      operation += 1
      writing.prepare(takeover)
      files = files_in("t")

      // This turns away a command that only begins once t has the name.
      holder = start_command("add t")
      wait(1s)
      (result, has_happened) = sim.pause_at_file_operation(
        operation,
        1m,
        () => run_command(writing.arguments),
        _ => takeover.happen(),
      )

      holder.signal(:kill)
      _ = holder.wait_for_exit(1s)
      if has_happened is none { break }

      expect files_in("s") == files
      if takeover is :deleted {
        expect result == undisturbed or (result.exit_code == 2 and not result.stderr.is_empty())
      } else if result.stderr.contains("another command") {
        expect result.exit_code == 2 and answers_of("first") == before
      } else {
        expect result == undisturbed and answers_of("first") == after
      }
    }

    expect operation > 1
  })
}

test "an add leaves alone a store that's copied over its own" with scenarios {
  (is_emptied, input) = (each(false, true), each("", "walk\t9\tx\n"))
  with_tool(() => {
    Writing.add.prepare(:moved)
    adding = start_command("add s")
    wait(1s)
    if is_emptied {
      meddle(() => for name in io.list_names("s") { io.remove("s/{name}") })
    }

    for (name, contents) in files_in("t") { write_file("s/{name}", contents) }
    files = files_in("s")

    adding.type_text(input)
    adding.close_input()
    expect adding.wait_for_exit(1s) == 2 and files_in("s") == files
  })
}
