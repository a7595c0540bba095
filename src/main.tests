// These tests run the real main on a simulated machine.
import server/scenarios { CommandResult, read_file, run_command, write_file }

fn with_tool(scene: fn()) { scenarios.run(main, autostart: false, scene) }

// Runs a command that has to succeed, and returns what it prints.
fn output_of(arguments: Str, input: Str = "") -> Text {
  result = run_command(arguments, input: input)
  expect result.exit_code == 0
  result.stdout
}

fn failure(exit_code: Int, message: Str) -> CommandResult {
  CommandResult { exit_code, stderr: "sampler: {message}\n" }
}

test "a new store remembers its settings" with scenarios {
  with_tool(() => {
    expect run_command("init s --keep 3 --seed 18446744073709551615") == CommandResult {}
    expect output_of("stats s").starts_with("keep\t3\nseed\t18446744073709551615\n")
  })
}

test "init overwrites nothing" with scenarios {
  with_tool(() => {
    _ = output_of("init s --keep 3")
    expect run_command("init s --keep 4") == failure(2, "a new store needs an empty folder")
    expect output_of("stats s").starts_with("keep\t3\n")

    write_file("papers/draft", "text")
    expect run_command("init papers --keep 4") == failure(2, "a new store needs an empty folder")
    expect read_file("papers/draft") == "text"
  })
}

test "a wrong command line, a missing store and a damaged manifest" with scenarios {
  with_tool(() => {
    expect run_command("init s --keep 0").exit_code == 2
    expect run_command("stats s") == failure(2, "there's no store here")
    write_file("s/manifest", "something else")
    expect run_command("stats s") == failure(4, "s/manifest is damaged")
  })
}
