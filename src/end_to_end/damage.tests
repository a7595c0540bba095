// Damage is reported, and no command makes it worse.
import server/scenarios { main_host, read_file, read_file_bytes, run_command, write_file }
import ../main { failure, files_in, fill_store, lines_of, more_lines, output_of, with_tool }

// Makes a store in which runs are added, cut and replaced, and returns each manifest that it had.
fn manifests_of_new_store(folder: Str) -> List<List<u8>> {
  _ = output_of("init {folder} --keep 3")
  List.filled_by(6, step => {
    _ = output_of("add {folder}", lines_of("walk", ["{step + 1}"]))
    if step == 2 { _ = output_of("compact {folder}") }
    read_file_bytes("{folder}/manifest") else panic("a store has a manifest")
  })
}

test "a damaged or missing run is reported, and no sample is saved" with scenarios {
  file = each("s/run-3.summary", "s/run-3.bodies")
  with_tool(() => {
    fill_store()
    _ = output_of("compact s")
    whole = read_file_bytes(file) else panic("compact wrote run 3")
    damaged = failure(4, "{file} is damaged")
    for at in 0..whole.size by 3 {
      var changed = copy whole
      changed[at] ^= 1
      for contents in [changed, copy whole[..at]] {
        write_file(file, contents)
        expect run_command("export s -n 3 -o out") == damaged and read_file("out") is none
      }
    }

    expect run_command("compact s") == damaged
    main_host().edit_disk(disk => _ = disk.files.swap_remove(file))
    expect run_command("export s -n 3") == damaged
  })
}

test "an add that meets a damaged summary leaves the store as it was" with scenarios {
  with_tool(() => {
    fill_store()
    _ = output_of("compact s")
    sample = run_command("export s -n 3")
    whole = read_file_bytes("s/run-3.summary") else panic("compact wrote run 3")

    write_file("s/run-3.summary", whole.reversed())
    expect run_command("add s", input: more_lines()) == failure(4, "s/run-3.summary is damaged")
    write_file("s/run-3.summary", whole)
    expect run_command("export s -n 3") == sample
  })
}

test "a run from a store with the same settings isn't taken for this one's" with scenarios {
  files: List<Text> = ["run-1.bodies", "run-1.summary"]
  with_tool(() => {
    for folder in ["s", "t"] {
      _ = output_of("init {folder} --keep 3")
      _ = output_of("add {folder}", "walk\t1\tfrom {folder}\n")
    }

    for file in files {
      write_file("s/{file}", read_file_bytes("t/{file}") else panic("add wrote run 1"))
      expect run_command("export s -n 1") == failure(4, "s/{file} is damaged")
    }
  })
}

test "a store that has lost its manifest is damaged, and its runs are left alone" with scenarios {
  command = each("init s --keep 3", "add s", "export s -n 1", "compact s", "stats s")
  with_tool(() => {
    fill_store()
    _ = output_of("compact s")
    bodies = read_file_bytes("s/run-3.bodies") else panic("compact wrote run 3")
    main_host().edit_disk(disk => _ = disk.files.swap_remove("s/manifest"))

    expect run_command(command) == failure(4, "s/manifest is damaged")
    expect read_file_bytes("s/run-3.bodies") == bodies and read_file("s/manifest") is none
  })
}

test "a file, or a folder with no runs, isn't taken for a damaged store" with scenarios {
  (command, path) = (each("add", "compact", "stats"), each("papers", "papers/run-1.txt"))
  with_tool(() => {
    write_file("papers/run-1.txt", "text")
    expect run_command("{command} {path}") == failure(2, "there's no store here")
  })
}

// A copy that was made during an add can look like this, and so can a store that was half restored.
test "a manifest whose runs are gone doesn't cost the store the runs that it has" with scenarios {
  command = each("add s", "compact s")
  with_tool(() => {
    fill_store()
    earlier = read_file_bytes("s/manifest") else panic("a store has a manifest")
    _ = output_of("compact s")
    latest = read_file_bytes("s/manifest") else panic("a store has a manifest")
    sample = run_command("export s -n 3")

    write_file("s/manifest", earlier)
    expect run_command(command).exit_code == 4
    write_file("s/manifest", latest)
    expect run_command("export s -n 3") == sample
  })
}

test "no command changes a store whose runs aren't those of its manifest" with scenarios {
  (owner, step) = (each("s", "t"), each(0..6))
  with_tool(() => {
    own = manifests_of_new_store("s")
    manifests = if owner == "s" { own } else { manifests_of_new_store(owner) }
    write_file("s/manifest", manifests[step])
    files = files_in("s")

    // The compacted run lasts to the end, so step 2's manifest is a sound, earlier store.
    exit_code = if owner == "s" and step is 2 | 5 { 0 } else { 4 }
    for command in ["export s -n 3", "add s", "compact s"] {
      expect run_command(command).exit_code == exit_code
      if exit_code == 4 { expect files_in("s") == files }
    }
  })
}
