// The combine command: what it makes, what it refuses, and what it leaves after a failure.
import file_details
import io
import sim
import server/scenarios {
  CommandResult, check_all_or_nothing, check_concurrent, main_host, read_file_bytes, run_command,
  start_command, wait, write_file,
}
import ../main {
  add_unranked_record, by_priority, failure, files_in, fill_store, fill_to_keep, first_store_log,
  ids_below, lines_of, meddle, more_lines, output_of, with_tool, write_first_store,
}

// With seed 7, walk's IDs are in the order 11, 1, 5, 9, 3, and a has discarded 3.
const rig_a_log = "walk\t8\ta8\nwalk\t11\ta11\nwalk\t3\ta3\nwalk\t5\tz5\nfall\t4\ta4\n"
const rig_b_log = "walk\t12\tb12\nwalk\t6\tb6\nwalk\t5\tb5\nwalk\t9\tb9\nwalk\t1\tb1\nsit\t7\tb7\n"

fn fill_rigs() {
  _ = output_of("init a --keep 2 --seed 7")
  _ = output_of("add a --source rig-a", rig_a_log)
  _ = output_of("init b --keep 3 --seed 7")
  _ = output_of("add b", rig_b_log)
}

// Leaves in "all" what a combine does that's killed just before its last step.
fn leave_unfinished_combine() {
  _ = output_of("combine all b")
  meddle(() => io.rename("all/manifest", "all/manifest.combining"))
}

test "a combined store is like one that took every line, and needs no input" with scenarios {
  order = each("a b", "b a")
  with_tool(() => {
    fill_rigs()
    _ = output_of("init one --keep 2 --seed 7")
    _ = output_of("add one --source rig-a", rig_a_log)
    _ = output_of("add one", rig_b_log)
    for folder in ["a", "b", "one", "one"] { _ = run_command("add {folder}", input: "bad\n") }
    _ = output_of("compact one")

    expect run_command("combine all {order}") == CommandResult {}
    main_host().edit_disk(disk => {
      disk.files.retain((path, _) => not path.starts_with("a/") and not path.starts_with("b/"))
    })

    expect output_of("stats all") == output_of("stats one")
    for size in 1..=3 {
      expect run_command("export all -n {size}") == run_command("export one -n {size}")
    }
  })
}

test "empty stores combine into an empty store" with scenarios {
  with_tool(() => {
    for folder in ["a", "b"] { _ = output_of("init {folder} --keep 3") }
    _ = output_of("combine all a b")
    expect files_in("all") == files_in("a")
  })
}

test "a store from the first version can be combined, and its source resumed" with scenarios {
  with_tool(() => {
    for folder in ["s", "t"] { write_first_store(folder) }

    expect run_command("combine both s t")
      == failure(2, "t: s also has the source log (see --drop-sources)")
    _ = output_of("combine both s t --drop-sources")
    expect not output_of("stats both").contains("source")

    _ = output_of("combine all both s")
    _ = output_of("add all --source log", first_store_log() + lines_of("walk", ["5", "6"]))
    expect run_command("export all -n 3") == CommandResult {
      stdout: lines_of("sit", ["1"]) + lines_of("walk", ["1", "5", "3"]),
      stderr: "category\tseen\tsampled\nsit\t3\t1\nwalk\t14\t3\n",
    }
  })
}

test "an input may be read-only, or in the middle of an add" with scenarios {
  with_tool(() => {
    fill_rigs()
    _ = output_of("combine earlier a b")
    meddle(() => {
      for name in io.list_names("a") { file_details.chmod("a/{name}", 0o444) }
      file_details.chmod("a", 0o555)
    })

    expect run_command("compact a").exit_code == 2
    adding = start_command("add b")
    adding.type_text("sit\t8\tnot saved yet\n")
    wait(1s)
    expect run_command("combine all a b") == CommandResult {}
    expect run_command("export all -n 2") == run_command("export earlier -n 2")

    adding.close_input()
    expect adding.wait_for_exit(1s) == 0
  })
}

test "a combine of many stores makes a few file operations for each" with scenarios {
  stores = List.filled_by(200, number => "in/{number}")
  with_tool(() => {
    _ = output_of("init one --keep 3")
    _ = output_of("add one", lines_of("walk", by_priority))
    for (name, contents) in files_in("one") {
      for folder in stores { write_file("{folder}/{name}", contents) }
    }

    (result, overrun) = sim.pause_at_file_operation(
      50 * stores.size,
      1m,
      () => run_command("combine all {stores.join(" ")}"),
      _ => true,
    )

    expect result == CommandResult {} and overrun is none
    expect output_of("export all -n 3") == output_of("export one -n 3")
  })
}

test "two full stores fill a larger keep, until it needs a discarded record" with scenarios {
  with_tool(() => {
    fill_rigs()
    expect run_command("combine all a b --keep 5")
      == failure(3, "refused: a has discarded one of the lowest 5 in walk")
    expect run_command("add all") == failure(2, "there's no store here")

    expect run_command("combine all b a --keep 4") == CommandResult {}
    expect run_command("add all --source rig-a", input: rig_a_log + "fall\t2\tlate\n")
      == CommandResult {}
    expect run_command("export all --size 4") == CommandResult {
      stdout: "fall\t2\tlate\nfall\t4\ta4\nsit\t7\tb7\n"
        + "walk\t11\ta11\nwalk\t1\tb1\nwalk\t5\tz5\nwalk\t9\tb9\n",
      stderr: "category\tseen\tsampled\nfall\t2\t2\nsit\t1\t1\nwalk\t9\t4\n",
    }
  })
}

test "one input can be shrunk, or enlarged if it has discarded nothing" with scenarios {
  with_tool(() => {
    _ = output_of("init s --keep 3")
    _ = output_of("add s", lines_of("walk", by_priority[..3]))
    expect run_command("combine none s --keep 0").exit_code == 2

    _ = output_of("combine large s --keep {Int.max_value()}")
    _ = output_of("add large", lines_of("walk", by_priority[3..]))
    expect output_of("export large -n 9") == lines_of("walk", by_priority)

    _ = output_of("combine small s --keep 2")
    expect output_of("export small -n 2") == lines_of("walk", by_priority[..2])
    expect run_command("export small -n 3").exit_code == 3
    expect run_command("combine again small --keep 3").exit_code == 3
  })
}

test "a record is discarded even if it's still on disk, or another input kept it" with scenarios {
  is_compacted = each(false, true)
  with_tool(() => {
    fill_to_keep("a")
    add_unranked_record("a")
    if is_compacted { _ = output_of("compact a") }
    _ = output_of("init b --keep 17")
    _ = output_of("add b", lines_of("walk", ids_below(17)))

    expect run_command("combine all b a --keep 17")
      == failure(3, "refused: a has discarded one of the lowest 17 in walk")
  })
}

test "a mistaken combine names the folder, and changes nothing" with scenarios {
  (arguments, message) = each(
    ("all a other", "other: its seed is 8, but that of a is 7"),
    ("all a papers", "papers: there's no store here"),
    ("all a nowhere", "nowhere: there's no store here"),
    ("all a papers/draft", "papers/draft: there's no store here"),
    ("all a b b/../a", "b/../a: it's already an input, as a"),
    ("b a b", "b: the new store can't be the input b, or inside it"),
    ("b/all a b", "b/all: the new store can't be the input b, or inside it"),
    ("other a b", "other: there's a store here already"),
    ("papers a b", "papers: a new store needs an empty folder"),
    ("damaged a b", "damaged: a new store needs an empty folder"),
  )

  folders: List<Text> = ["a", "b", "other", "papers", "damaged"]
  with_tool(() => {
    fill_rigs()
    _ = output_of("init other --keep 2 --seed 8")
    for file in ["papers/draft", "damaged/run-1.bodies"] { write_file(file, "text") }
    files = folders.map(folder => files_in(folder))

    expect run_command("combine {arguments}") == failure(2, message)
    expect folders.map(folder => files_in(folder)) == files
    expect run_command("stats all") == failure(2, "there's no store here")
  })
}

test "a mistake is reported ahead of a refusal" with scenarios {
  arguments = each("b a", "all a nowhere", "all a a", "all a twin")
  with_tool(() => {
    fill_rigs()
    _ = output_of("combine twin a")
    expect run_command("combine {arguments} --keep 9").exit_code == 2
  })
}

test "damage in an input stops a combine, which works once that's mended" with scenarios {
  file = each("s/manifest", "s/run-3.summary", "s/run-3.bodies")
  with_tool(() => {
    fill_store()
    _ = output_of("compact s")
    whole = read_file_bytes(file) else panic("compact wrote run 3")

    write_file(file, whole.reversed())
    expect run_command("combine all s") == failure(4, "{file} is damaged")
    main_host().edit_disk(disk => _ = disk.files.swap_remove(file))
    expect run_command("combine all s") == failure(4, "{file} is damaged")
    expect run_command("export all -n 1") == failure(2, "there's no store here")

    write_file(file, whole)
    _ = output_of("combine all s")
    expect run_command("export all -n 3") == run_command("export s -n 3")
  })
}

test "a combined store that has lost its manifest isn't taken for an unfinished one"
    with scenarios {
  with_tool(() => {
    fill_rigs()
    leave_unfinished_combine()
    expect run_command("combine more all") == failure(2, "all: there's no store here")

    _ = output_of("combine all a b")
    main_host().edit_disk(disk => _ = disk.files.swap_remove("all/manifest"))
    files = files_in("all")
    expect run_command("combine all a b").exit_code == 2 and files_in("all") == files
    expect run_command("stats all") == failure(4, "all/manifest is damaged")
  })
}

test "whatever fails, a combine happens completely or not at all" with scenarios {
  with_tool(() => {
    fill_rigs()
    check_all_or_nothing("combine all a b --keep 4", reads: [
      "export all -n 4 --counts /dev/stdout",
    ])
  })
}

test "whatever fails, a combine changes no input, and is complete or can be run again"
    with scenarios {
  (keep, is_second_try) = (each(4, 5), each(false, true))
  command = "combine all a b --keep {keep}"
  with_tool(() => {
    fill_rigs()
    if is_second_try { leave_unfinished_combine() }
    outcome = run_command("combine reference a b --keep {keep}")
    sample = run_command("export reference -n 4")
    files = (files_in("a"), files_in("b"))

    result = simulate(() => run_command(command))
    if result.exit_code != 0 and run_command("add all").exit_code != 0 {
      expect run_command("export all -n 1").exit_code == 2
      expect run_command(command) == outcome
    }

    expect run_command("export all -n 4") == sample
    expect (files_in("a"), files_in("b")) == files
  })
}

test "a combine can overlap a writer of its input, or a rival for its folder" with scenarios {
  other = each("add s in", "compact s", "combine all t", "init all --keep 9")
  (first, second) = each(("combine all s t", other), (other, "combine all s t"))
  with_tool(() => {
    fill_store()
    _ = output_of("init t --keep 4")
    write_file("in", more_lines())
    check_concurrent(
      first,
      second,
      reads: ["export all -n 3 --counts /dev/stdout", "stats all"],
      busy: ["another command"],
    )
  })
}
