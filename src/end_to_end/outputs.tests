// Where an export's sample and counts go, and what's left there when it fails.
import server/scenarios { main_host, read_file, run_command, start_command, write_file }
import ../main { by_priority, failure, fill_store, lines_of, output_of, with_tool }

test "an output can't overwrite the store or the other output" with scenarios {
  with_tool(() => {
    fill_store()
    in_store = failure(2, "an output can't be inside the store")
    expect run_command("export s -n 1 -o s/manifest") == in_store
    expect run_command("export s -n 1 --counts ./s/manifest") == in_store
    expect run_command("export s -n 1 -o out --counts ./out")
      == failure(2, "--out and --counts are the same file")
  })
}

test "counts that share a stream with the sample come after it" with scenarios {
  with_tool(() => {
    fill_store()
    apart = run_command("export s -n 2")
    expect output_of("export s -n 2 --counts /dev/stdout") == apart.stdout + apart.stderr
  })
}

test "a reader that goes away ends the tool quietly" with scenarios {
  command = each("stats s", "export s -n 3")
  with_tool(() => {
    fill_store()
    process = start_command(command)
    process.close_output()
    expect process.wait_for_exit(1m) == 141 and process.stderr() == ""
  })
}

test "an export that can't write one of its files leaves the other as it was" with scenarios {
  outputs = each(
    "-o old --counts missing/counts",
    "-o old --counts folder",
    "-o missing/out --counts old",
    "-o folder --counts old",
  )

  with_tool(() => {
    fill_store()
    write_file("folder/file", "")
    write_file("old", "earlier")
    expect run_command("export s -n 2 {outputs}").exit_code == 2
    expect read_file("old") == "earlier"
  })
}

test "an export with no room for its sample leaves the counts as they were" with scenarios {
  with_tool(() => {
    fill_store()
    for file in ["out", "counts"] { write_file(file, "earlier") }
    main_host().edit_disk(disk => disk.max_file_size = 50)  // The counts would fit.
    expect run_command("export s -n 3 -o out --counts counts") == failure(2, "out: it's too large")
    expect read_file("out") == "earlier" and read_file("counts") == "earlier"
  })
}

test "whatever fails in an export, each file is whole and a new sample has its counts"
    with scenarios {
  sample = lines_of("sit", ["1"]) + lines_of("walk", by_priority[..2])
  counts = "category\tseen\tsampled\nsit\t1\t1\nwalk\t8\t2\n"
  with_tool(() => {
    fill_store()
    for file in ["a/out", "b/counts"] { write_file(file, "earlier") }
    result = simulate(() => run_command("export s -n 2 -o a/out --counts b/counts"))

    if result.exit_code == 0 or read_file("a/out") != "earlier" {
      expect read_file("a/out") == sample and read_file("b/counts") == counts
    } else {
      expect read_file("b/counts") == "earlier" or read_file("b/counts") == counts
    }
  })
}
