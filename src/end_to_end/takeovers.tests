// A writer's store is moved, deleted or copied over, and another takes its place.
import file_details
import io
import sim
import server/scenarios { CommandResult, run_command, start_command, wait, write_file }
import ../main {
  by_priority, files_in, fill_store, lines_of, meddle, more_lines, output_of, with_tool,
}

type Takeover = moved | relinked | deleted

// Gives the name s to the store t. Unless it's deleted, what had that name is then called "first".
fn Takeover.happen(self) {
  meddle(() => {
    match self {
      :moved => io.rename("s", "first")
      :relinked => io.remove("s")
      :deleted => io.remove_tree("s")
    }

    if self is :relinked { file_details.make_symlink("t", "s") } else { io.rename("t", "s") }
  })
}

table Writing     | arguments: Str             | has_store: Bool {
  init            | "init s --keep 3"          | false
  add             | "add s in"                 | true
  compact         | "compact s"                | true
  combine         | "combine s input"          | false
  refused_combine | "combine s input --keep 9" | false
}

// Starts afresh, with the folder s for the command to write, and the store t to take its name.
fn Writing.prepare(self, takeover: Takeover) {
  meddle(() => for name in io.list_names(".") { io.remove_tree("./{name}") })
  if @has_store { fill_store() } else { meddle(() => io.make_folders("s")) }
  write_file("in", more_lines())
  for folder in ["t", "input"] {
    _ = output_of("init {folder} --keep 3")
    _ = output_of("add {folder}", lines_of("fall", by_priority))
  }

  if takeover is :relinked {
    meddle(() => {
      io.rename("s", "first")
      file_details.make_symlink("first", "s")
    })
  }
}

fn answers_of(folder: Str) -> List<CommandResult> {
  [run_command("export {folder} -n 3"), run_command("stats {folder}")]
}

test "an add leaves alone a store that takes its folder's name" with scenarios {
  with_tool(() => {
    _ = output_of("init lab --keep 3")
    _ = output_of("add lab", "walk\t1\tx\n")
    adding = start_command("add lab")
    wait(1s)
    meddle(() => io.rename("lab", "old"))
    _ = output_of("init lab --keep 3")
    _ = output_of("add lab", "fall\t1\tx\n")

    adding.type_text("walk\t2\tx\n")
    adding.close_input()
    expect adding.wait_for_exit(1s) == 0
    expect output_of("export lab -n 3") == "fall\t1\tx\n"
    expect output_of("export old -n 3") == "walk\t1\tx\nwalk\t2\tx\n"
  })
}

test "an add whose store was deleted says so, and doesn't empty the next one" with scenarios {
  with_tool(() => {
    _ = output_of("init lab --keep 3")
    adding = start_command("add lab")
    wait(1s)
    meddle(() => io.remove_tree("lab"))
    _ = output_of("init lab --keep 5 --seed 3")
    _ = output_of("add lab", "fall\t1\tx\n")

    adding.signal(:term)
    exit_code = adding.wait_for_exit(1s)
    expect output_of("export lab -n 3") == "fall\t1\tx\n"
    expect exit_code == 2
    expect adding.stderr()
      == "sampler: the store was removed or replaced while it was being written\n"
  })
}

test "an add leaves alone a store that's copied over its own" with scenarios {
  (is_emptied, input) = (each(false, true), each("", "walk\t9\tx\n"))
  with_tool(() => {
    Writing.add.prepare(:moved)
    adding = start_command("add s")
    wait(1s)
    if is_emptied {
      meddle(() => for name in io.list_names("s") { io.remove("s/{name}") })
    }

    for (name, contents) in files_in("t") { write_file("s/{name}", contents) }
    files = files_in("s")

    adding.type_text(input)
    adding.close_input()
    expect adding.wait_for_exit(1s) == 2 and files_in("s") == files
  })
}

test "whenever another store takes its name, a writer changes only the one that it began with"
    with scenarios {
  set_time_limit(120s)
  (writing, takeover) = (each(Writing.all), each(Takeover.all))
  with_tool(() => {
    writing.prepare(takeover)
    (before, undisturbed, after) =
      (answers_of("s"), run_command(writing.arguments), answers_of("s"))
    var operation = 0
    loop {
      operation += 1
      writing.prepare(takeover)
      files = files_in("t")

      // This turns away a command that only begins once t has the name.
      holder = start_command("add t")
      wait(1s)
      (result, has_happened) = sim.pause_at_file_operation(
        operation,
        1m,
        () => run_command(writing.arguments),
        _ => takeover.happen(),
      )

      holder.signal(:kill)
      _ = holder.wait_for_exit(1s)
      if has_happened is none { break }

      expect files_in("s") == files
      if takeover is :deleted {
        expect result == undisturbed or (result.exit_code == 2 and not result.stderr.is_empty())
      } else if result.stderr.contains("another command") {
        expect result.exit_code == 2 and answers_of("first") == before
      } else {
        expect result == undisturbed and answers_of("first") == after
      }
    }

    expect operation > 1
  })
}
