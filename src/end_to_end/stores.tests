// Making and compacting a store, and opening one that's old or has links in it.
import file_details
import io
import server/scenarios { CommandResult, read_file, run_command, write_file }
import ../main {
  failure, fill_store, first_store_log, lines_of, meddle, output_of, with_tool, write_first_store,
}

test "a new store remembers its settings" with scenarios {
  with_tool(() => {
    expect run_command("init s --keep 3 --seed 18446744073709551615") == CommandResult {}
    expect output_of("stats s").starts_with("keep\t3\nseed\t18446744073709551615\n")
  })
}

test "init overwrites nothing" with scenarios {
  with_tool(() => {
    _ = output_of("init s --keep 3")
    _ = output_of("add s", "a\t1\tx\n")
    stats = output_of("stats s")
    other_settings = failure(2, "there's a store here already, with other settings")
    expect run_command("init s --keep 4") == other_settings
    expect run_command("init s --keep 3 --seed 1") == other_settings
    expect run_command("init s --keep 3") == CommandResult {}
    expect output_of("stats s") == stats

    write_file("papers/draft", "text")
    expect run_command("init papers --keep 4") == failure(2, "a new store needs an empty folder")
    expect read_file("papers/draft") == "text"
  })
}

test "a wrong command line, a missing store and a damaged manifest" with scenarios {
  with_tool(() => {
    expect run_command("init s --keep 0").exit_code == 2
    expect run_command("stats s") == failure(2, "there's no store here")
    write_file("s/manifest", "something else")
    expect run_command("stats s") == failure(4, "s/manifest is damaged")
  })
}

test "compact leaves one run with no surplus, and the same sample" with scenarios {
  with_tool(() => {
    fill_store()
    _ = output_of("add s", lines_of("sit", ["1"]))
    sample = run_command("export s -n 3")

    expect run_command("compact s") == CommandResult {}
    expect run_command("export s -n 3") == sample
    stats = output_of("stats s")
    expect stats.contains("runs\t1\n")
      and stats.contains("sit\t2\t1\t")
      and stats.contains("walk\t8\t3\t")
  })
}

test "a store from the first version can be read, resumed and compacted" with scenarios {
  with_tool(() => {
    write_first_store("s")
    expect output_of("export s -n 3") == lines_of("sit", ["1"]) + lines_of("walk", ["1", "3", "2"])

    _ = output_of("add s --source log", first_store_log() + lines_of("walk", ["5", "6"]))
    _ = output_of("compact s")
    expect run_command("export s -n 3") == CommandResult {
      stdout: lines_of("sit", ["1"]) + lines_of("walk", ["1", "5", "3"]),
      stderr: "category\tseen\tsampled\nsit\t1\t1\nwalk\t6\t3\n",
    }
  })
}

test "a store can be read through links in its folder, or with no right to list it" with scenarios {
  with_tool(() => {
    fill_store()
    sample = run_command("export s -n 3")
    meddle(() => {
      for name in io.list_names("s") {
        io.rename("s/{name}", "s/real-{name}")
        file_details.make_symlink_below(io.Folder.open_to_edit("s"), name, "real-{name}")
      }

      file_details.chmod("s", 0o111)
    })

    expect run_command("export s -n 3") == sample
  })
}

test "a store whose runs are reached by links in its folder can be written" with scenarios {
  prefix = each(0..3)
  with_tool(() => {
    fill_store()
    sample = run_command("export s -n 3")
    meddle(() => {
      io.make_folders("s/far")
      io.rename("s/run-1.bodies", "s/far/bodies")
      targets: List<Path> = ["far/bodies", "./far/bodies", "/here/s/far/bodies"]
      file_details.make_symlink(targets[prefix], "s/run-1.bodies")
    })

    expect run_command("compact s") == CommandResult {}
    expect run_command("export s -n 3") == sample
  })
}
