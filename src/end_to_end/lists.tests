// Exports that leave out the IDs in a list, with --exclude.
import server/scenarios { CommandResult, read_file, run_command, write_file }
import ../main {
  add_unranked_record, by_priority, failure, files_in, fill_to_keep, lines_of, output_of, with_tool,
}

// Makes the store lab, and bad.txt, which lists the ID 1. With seed 7, walk's lowest five IDs are
// 11, 1, 5, 9 and 3, so it has discarded 6.
fn fill_lab() {
  _ = output_of("init lab --keep 5 --seed 7")
  _ = output_of(
    "add lab",
    "walk\t3\tw3\nwalk\t5\tw5\nfall\t4\tf4\nwalk\t1\tw1\nsit\t1\ts1\nwalk\t6\tw6\n"
      + "fall\t1\tf1\nwalk\t11\tw11\nwalk\t9\tw9\nfall\t2\tf2\nwalk\t1\tz1\n",
  )

  write_file("bad.txt", "1\n")
}

test "the next-lowest records replace the listed ones, for that export alone" with scenarios {
  with_tool(() => {
    fill_lab()
    files = files_in("lab")
    expect run_command("export lab --size 2 --exclude bad.txt") == CommandResult {
      stdout: "fall\t2\tf2\nfall\t4\tf4\nwalk\t11\tw11\nwalk\t5\tw5\n",
      stderr: "category\tseen\tsampled\nfall\t3\t2\nsit\t1\t0\nwalk\t7\t2\n",
    }

    write_file("sheet.txt", "\u{feff}11\r\n\r\n99\r\n99\r\n05\r\n2")
    expect run_command("export lab --size 2 --exclude sheet.txt") == CommandResult {
      stdout: "fall\t1\tf1\nfall\t4\tf4\nsit\t1\ts1\nwalk\t1\tz1\nwalk\t5\tw5\n",
      stderr: "category\tseen\tsampled\nfall\t3\t2\nsit\t1\t1\nwalk\t7\t2\n",
    }

    expect files_in("lab") == files
    expect run_command("export lab --size 2") == CommandResult {
      stdout: "fall\t1\tf1\nfall\t2\tf2\nsit\t1\ts1\nwalk\t11\tw11\nwalk\t1\tz1\n",
      stderr: "category\tseen\tsampled\nfall\t3\t2\nsit\t1\t1\nwalk\t7\t2\n",
    }
  })
}

test "a category that has too few unlisted records gives them all, to any output" with scenarios {
  command = "export lab --size 3 --category fall --exclude bad.txt"
  sample = "fall\t2\tf2\nfall\t4\tf4\n"
  counts = "category\tseen\tsampled\nfall\t3\t2\nsit\t1\t0\nwalk\t7\t0\n"
  with_tool(() => {
    fill_lab()
    expect run_command(command) == CommandResult { stdout: sample, stderr: counts }
    expect run_command("{command} --out out --counts counts") == CommandResult {}
    expect read_file("out") == sample and read_file("counts") == counts

    _ = output_of("export lab -n 9 -c sit --exclude bad.txt -o out")
    expect read_file("out") == ""
  })
}

test "a second list adds to the first" with scenarios {
  with_tool(() => {
    fill_lab()
    write_file("more.txt", "\u{feff}11")
    expect output_of("export lab -n 2 -c walk --exclude bad.txt --exclude more.txt")
      == "walk\t5\tw5\nwalk\t9\tw9\n"
  })
}

test "a list that's empty, or has no ID that arrived, changes no answer" with scenarios {
  list = each("", "\u{feff}\r\n", "99\n01\n1 \nwalk\nw1\n98\n")
  with_tool(() => {
    fill_lab()
    write_file("list", list)
    for size in 1..=6 {
      expect run_command("export lab -n {size} --exclude list")
        == run_command("export lab -n {size}")
    }
  })
}

test "a list that needs a discarded record is refused before any output" with scenarios {
  outputs = each("", " -o out --counts counts")
  with_tool(() => {
    fill_lab()
    expect output_of("export lab -n 4 -c walk --exclude bad.txt")
      == "walk\t11\tw11\nwalk\t5\tw5\nwalk\t9\tw9\nwalk\t3\tw3\n"
    expect run_command("export lab -n 5 --exclude bad.txt{outputs}")
      == failure(3, "refused: walk has discarded all but its lowest 5")
    expect read_file("out") is none and read_file("counts") is none
  })
}

test "a discarded record takes no listed one's place, even while it's on disk" with scenarios {
  is_compacted = each(false, true)
  with_tool(() => {
    fill_to_keep("s")
    add_unranked_record("s")
    if is_compacted { _ = output_of("compact s") }

    write_file("list", by_priority[0])
    expect output_of("export s -n 15 --exclude list")
      == output_of("export s -n 16").replace(lines_of("walk", by_priority[..1]), "")
    expect run_command("export s -n 16 --exclude list")
      == failure(3, "refused: walk has discarded all but its lowest 16")
  })
}

// The store can't tell that 6 is all that it discarded.
test "listing the discarded IDs too doesn't lift a refusal" with scenarios {
  with_tool(() => {
    fill_lab()
    write_file("list", "1\n6\n")
    expect run_command("export lab -n 5 --exclude list").exit_code == 3
  })
}

test "a list that has a tab or can't be read is named, ahead of a refusal" with scenarios {
  (size, outputs) = (each(2, 6), each("", " -o out --counts counts"))
  (file, reason) = each(
    ("tabs.txt", "line 2: an ID can't have a tab"),
    ("missing.txt", "no such file or folder"),
    ("papers", "it's a folder"),
  )

  with_tool(() => {
    fill_lab()
    write_file("tabs.txt", "11\nwalk\t5\n")
    write_file("papers/draft", "text")
    expect run_command("export lab --size {size} --exclude {file}{outputs}")
      == failure(2, "{file}: {reason}")
    expect read_file("out") is none and read_file("counts") is none
  })
}

test "a list in UTF-16, with no line feeds or joined from two sheets is a mistake" with scenarios {
  outputs = each("", " -o out --counts counts")
  (file, contents, reason) = each(
    (
      "wide.txt",
      "1\u{0}1\u{0}\r\u{0}\n\u{0}1\u{0}\r\u{0}\n\u{0}",
      "line 1: an ID can't have a NUL byte",
    ),
    ("mac.txt", "11\r1\r", "line 1: an ID can't have a carriage return"),
    ("joined.txt", "\u{feff}11\r\n\u{feff}1\r\n", "line 2: an ID can't have a byte-order mark"),
  )

  with_tool(() => {
    fill_lab()
    write_file("sheet.txt", "\u{feff}11\r\n")
    write_file(file, contents)
    expect run_command("export lab --size 2 --exclude sheet.txt --exclude {file}{outputs}")
      == failure(2, "{file}: {reason}")
    expect read_file("out") is none and read_file("counts") is none
  })
}

test "an output can't replace a list" with scenarios {
  with_tool(() => {
    fill_lab()
    write_file("sheet.txt", "\u{feff}11\r\n")
    export = "export lab --size 2 --exclude sheet.txt --exclude bad.txt"
    expect run_command("{export} --out ./bad.txt --counts counts")
      == failure(2, "bad.txt: an output would overwrite this list")
    expect run_command("{export} --out out --counts sheet.txt")
      == failure(2, "sheet.txt: an output would overwrite this list")

    expect read_file("out") is none and read_file("counts") is none
    expect run_command(export) == CommandResult {
      stdout: "fall\t2\tf2\nfall\t4\tf4\nwalk\t5\tw5\nwalk\t9\tw9\n",
      stderr: "category\tseen\tsampled\nfall\t3\t2\nsit\t1\t0\nwalk\t7\t2\n",
    }
  })
}

test "whatever fails, an export goes by all of its list or saves no sample" with scenarios {
  out = each("out", "list")
  list = "11\n" + "never arrived\n".repeat(6000) + "1\n"  // This takes several reads.
  with_tool(() => {
    fill_lab()
    for file in ["out", "list"] { write_file(file, list) }
    result = simulate(() => run_command("export lab -n 2 -c walk --exclude list -o {out}"))
    expect read_file("list") == list
    if result.exit_code == 0 or read_file(out) != list {
      expect read_file(out) == "walk\t5\tw5\nwalk\t9\tw9\n"
    }
  })
}
