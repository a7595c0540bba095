// Which records and counts an export gives, and when it's refused.
import server/scenarios { CommandResult, read_file, run_command }
import ../main {
  add_unranked_record, by_priority, failure, fill_store, fill_to_keep, lines_of, output_of,
  with_tool,
}

test "export prints each category's lowest priorities, and the counts" with scenarios {
  with_tool(() => {
    fill_store()
    for size in 1..=3 {
      expect run_command("export s --size {size}") == CommandResult {
        stdout: lines_of("sit", ["1"]) + lines_of("walk", by_priority[..size]),
        stderr: "category\tseen\tsampled\nsit\t1\t1\nwalk\t8\t{size}\n",
      }
    }
  })
}

test "export writes files, and can be limited to some categories" with scenarios {
  with_tool(() => {
    fill_store()
    expect run_command("export s -n 2 -c walk -o out --counts counts") == CommandResult {}
    expect read_file("out") == lines_of("walk", by_priority[..2])
    expect read_file("counts") == "category\tseen\tsampled\nsit\t1\t0\nwalk\t8\t2\n"
    expect run_command("export s -n 2 -c run")
      == failure(2, "the store hasn't seen the category run")
  })
}

test "categories come once each and in order, however they're asked for" with scenarios {
  with_tool(() => {
    fill_store()
    expect output_of("export s -n 2 -c walk -c sit -c walk") == output_of("export s -n 2")
  })
}

test "the counts on standard error name a category just as the sample does" with scenarios {
  with_tool(() => {
    _ = output_of("init s --keep 3")
    _ = output_of("add s", "walk\r\t1\tx\n")
    expect run_command("export s -n 1") == CommandResult {
      stdout: "walk\r\t1\tx\n",
      stderr: "category\tseen\tsampled\nwalk\r\t1\t1\n",
    }
  })
}

test "a request that needs discarded records is refused before any output" with scenarios {
  with_tool(() => {
    fill_store()
    refusal = failure(3, "refused: walk has discarded all but its lowest 3")
    expect run_command("export s -n 4") == refusal
    expect run_command("export s -n 4 -o out") == refusal and read_file("out") is none
    expect output_of("export s -n 4 -c sit") == lines_of("sit", ["1"])
  })
}

test "a refusal doesn't wait for the threshold to tighten" with scenarios {
  with_tool(() => {
    fill_to_keep("s")
    expect output_of("export s -n 17").lines().size == 16

    add_unranked_record("s")
    expect run_command("export s -n 17").exit_code == 3
  })
}
