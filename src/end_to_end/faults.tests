// A store stays whole through kills, power cuts, failing disks and commands that overlap.
import server/scenarios {
  CommandResult, check_all_or_nothing, check_concurrent, read_file, run_command, write_file,
}
import ../main { by_priority, fill_store, lines_of, more_lines, output_of, with_tool }

const reads: List<Text> = ["export s -n 3 --counts /dev/stdout"]

table Concurrent | arguments: Str {
  add            | "add s in"
  compact        | "compact s"
  export         | "export s -n 3 --counts /dev/stdout"
}

test "whatever fails, init makes a whole store or can be run again" with scenarios {
  with_tool(() => {
    simulate(() => _ = run_command("init s --keep 3"))
    expect run_command("init s --keep 3") == CommandResult {}
    expect output_of("stats s").starts_with("keep\t3\n")
  })
}

test "whatever fails, a command happens completely or not at all" with scenarios {
  command = each("add s in --source in", "compact s")
  with_tool(() => {
    fill_store()
    write_file("in", more_lines())
    check_all_or_nothing(command, reads: reads)
  })
}

test "whatever fails in a long add, the store holds the first lines, and resumes" with scenarios {
  ids: List<Text> = ["1", "2", "3", "4", "5", "6"]
  with_tool(() => {
    _ = output_of("init s --keep 2")
    write_file("in", lines_of("walk", ids))
    result = simulate(() => run_command("add s in --source in --memory 400"))

    // The count has to come from the same command as the sample, since a power cut between two
    // commands may undo a save that had failed.
    export = run_command("export s -n 2")
    expect export.exit_code == 0
    seen = export.stderr.lines().get(1)?.split('\t').get(1)?.to_int() else 0
    if result.exit_code == 0 { expect seen == 6 }
    lowest = by_priority.filter(id => ids[..seen].has(id))
    expect export.stdout == lines_of("walk", lowest.first_items(2))

    _ = output_of("add s in --source in")
    expect run_command("export s -n 2") == CommandResult {
      stdout: lines_of("walk", by_priority[..2]),
      stderr: "category\tseen\tsampled\nwalk\t6\t2\n",
    }
  })
}

test "add removes the runs that a crash left, and no other file" with scenarios {
  with_tool(() => {
    _ = output_of("init s --keep 3")
    for name in ["run-1.bodies", "run-9.summary", "run-9.txt"] { write_file("s/{name}", "left") }
    _ = output_of("add s", "a\t1\tx\n")
    expect read_file("s/run-1.bodies") != "left" and read_file("s/run-9.summary") is none
    expect read_file("s/run-9.txt") == "left"
  })
}

test "two commands at once act as if one ran after the other" with scenarios {
  (first, second) = (each(Concurrent.all), each(Concurrent.all))
  with_tool(() => {
    fill_store()
    write_file("in", more_lines())
    check_concurrent(first.arguments, second.arguments, reads: reads, busy: ["another command"])
  })
}
