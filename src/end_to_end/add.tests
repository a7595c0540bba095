// The add command: what it counts and stores, when it saves, and how it resumes a source.
import unix { SignalKind }
import server/scenarios { CommandResult, run_command, start_command, wait, write_file }
import ../main { by_priority, failure, lines_of, output_of, with_tool }

test "add counts each category, and a repeat is stored once in its run" with scenarios {
  with_tool(() => {
    _ = output_of("init s --keep 3")
    write_file("in", "walk\t1\tx\nsit\t1\ty\nwalk\t1\tx\n")
    expect run_command("add s in") == CommandResult {}
    expect run_command("add s", input: "walk\t2\tno line feed") == CommandResult {}
    expect output_of("stats s")
      == "keep\t3\nseed\t0\nseen\t4\nrejected\t0\nruns\t2\n\n"
        + "category\tseen\tstored\tthreshold\nsit\t1\t1\tnone\nwalk\t3\t2\tnone\n"
  })
}

test "a bad line is reported and counted, and the others are added" with scenarios {
  with_tool(() => {
    _ = output_of("init s --keep 3")
    expect run_command("add s", input: "a\t1\tx\na\t\tx\na\t2\tx\n")
      == failure(1, "line 2: the ID is empty")
    expect output_of("stats s").contains("seen\t2\nrejected\t1\n")
  })
}

test "once there's a threshold, a record above it is counted and not stored" with scenarios {
  with_tool(() => {
    _ = output_of("init s --keep 3")
    _ = output_of("add s", lines_of("walk", by_priority[..5]))
    expect output_of("stats s").ends_with("walk\t5\t3\t4b08d0a44f1bfb70\n")

    _ = output_of("add s", lines_of("walk", by_priority[3..]))
    expect output_of("stats s").ends_with("walk\t8\t3\t4b08d0a44f1bfb70\n")
    expect output_of("stats s").contains("runs\t1\n")
  })
}

test "a batch is sealed when it reaches --memory" with scenarios {
  with_tool(() => {
    _ = output_of("init s --keep 9")
    _ = output_of(
      "add s --memory 1K",
      List.filled_by(6, id => "a\t{id}\t{"x".repeat(400)}\n").join(""),
    )
    expect output_of("stats s").contains("runs\t3\n")
    expect run_command("add s --memory lots").exit_code == 2
  })
}

test "a quiet stream is saved on time, and can be exported while it's open" with scenarios {
  with_tool(() => {
    _ = output_of("init s --keep 3")
    adding = start_command("add s --save-every 5s")
    adding.type_text("a\t1\tx\na\t2\tha")
    wait(4s)
    expect output_of("export s -n 3") == ""
    wait(2s)
    expect output_of("export s -n 3") == "a\t1\tx\n"
    expect run_command("add s") == failure(2, "another command is writing to this store")

    adding.type_text("lf\n")
    adding.close_input()
    expect adding.wait_for_exit(1s) == 0
    expect output_of("export s -n 3").contains("a\t2\thalf\n")
  })
}

test "a signal saves the whole lines that have been read" with scenarios {
  (signal, exit_code) = each((SignalKind.int, 130), (SignalKind.term, 143), (SignalKind.hup, 129))
  with_tool(() => {
    _ = output_of("init s --keep 3")
    adding = start_command("add s")
    adding.type_text("a\t1\tx\na\t2\tha")
    wait(1s)
    adding.signal(signal)
    expect adding.wait_for_exit(1s) == exit_code
    expect output_of("export s -n 3") == "a\t1\tx\n"
  })
}

test "a line that's cut short isn't added when the input ends along with a signal" with scenarios {
  with_tool(() => {
    _ = output_of("init s --keep 3")
    adding = start_command("add s")
    adding.type_text("a\t1\tx\na\t2\tha")
    wait(1s)
    exit_code = simulate(only: [], () => {
      adding.close_input()
      adding.signal(:int)
      adding.wait_for_exit(1m)
    })

    expect exit_code == 130
    expect output_of("export s -n 3") == "a\t1\tx\n"
  })
}

test "a named source's lines are counted once, however often it's added" with scenarios {
  with_tool(() => {
    _ = output_of("init s --keep 3")
    first = "a\t1\tx\nbad\n"
    expect run_command("add s --source log", input: first).exit_code == 1
    expect run_command("add s --source log", input: first) == CommandResult {}
    expect run_command("add s --source log", input: first + "a\t2\tha")
      == failure(1, "line 3: it has no line feed yet, so it's left for the next add")
    expect output_of("stats s").contains("seen\t1\nrejected\t1\nruns\t1\nsource\tlog\t2\n")

    _ = output_of("add s --source log", first + "a\t2\thalf\n")
    _ = output_of("add s --source other", "a\t1\tx\n")
    expect output_of("stats s").contains("seen\t3\nrejected\t1\n")
    expect output_of("export s -n 3").contains("a\t2\thalf\n")
  })
}

test "a different or shorter input isn't taken for a known source" with scenarios {
  input = each("a\t1\tx\na\t7\tx\na\t3\tx\n", "a\t1\tx\n", "")
  with_tool(() => {
    _ = output_of("init s --keep 3")
    _ = output_of("add s --source log", "a\t1\tx\na\t2\tx\n")
    stats = output_of("stats s")
    expect run_command("add s --source log", input: input)
      == failure(2, "the input doesn't begin with the 2 lines that this source had before")
    expect output_of("stats s") == stats
  })
}

test "a signal among a source's earlier lines doesn't set its progress back" with scenarios {
  with_tool(() => {
    _ = output_of("init s --keep 3")
    _ = output_of("add s --source log", "a\t1\tx\na\t2\tx\n")
    stats = output_of("stats s")
    adding = start_command("add s --source log")
    adding.type_text("a\t1\tx\n")
    wait(1s)
    adding.signal(:int)
    expect adding.wait_for_exit(1s) == 130
    expect output_of("stats s") == stats
  })
}

test "a log with a byte-order mark, a bad line, a repeat and a cut end gives an exact sample"
    with scenarios {
  later_lines = "walk\t11\tw11\nwalk\t\tno id\nfall\t4\t0.5\t0.7\r\nwalk\t5\tw5\nfall\t2\t\n"
    + "walk\t1\tw1\nwalk\t11\tz11\nfall\t1\tcut"
  with_tool(() => {
    write_file("log.tsv", "\u{feff}walk\t3\tw3\n{later_lines}")
    write_file("other.tsv", "\u{feff}walk\t3\tx3\n{later_lines}\n")
    expect run_command("init lab --keep 2 --seed 7") == CommandResult {}
    expect run_command("add lab log.tsv --source rig") == CommandResult {
      exit_code: 1,
      stderr: "sampler: line 3: the ID is empty\n"
        + "sampler: line 9: it has no line feed yet, so it's left for the next add\n",
    }

    expect run_command("add lab other.tsv --source rig")
      == failure(2, "the input doesn't begin with the 8 lines that this source had before")
    expect run_command("init lab --keep 3 --seed 7")
      == failure(2, "there's a store here already, with other settings")
    expect run_command("compact lab") == CommandResult {}
    expect output_of("stats lab")
      == "keep\t2\nseed\t7\nseen\t7\nrejected\t1\nruns\t1\nsource\trig\t8\n\n"
        + "category\tseen\tstored\tthreshold\nfall\t2\t2\tnone\nwalk\t5\t2\t3617dd5c2c0bc400\n"
    expect run_command("export lab --size 3")
      == failure(3, "refused: walk has discarded all but its lowest 2")
    expect run_command("export lab --size 3 --category fall") == CommandResult {
      stdout: "fall\t2\t\nfall\t4\t0.5\t0.7\r\n",
      stderr: "category\tseen\tsampled\nfall\t2\t2\nwalk\t5\t0\n",
    }
  })
}
