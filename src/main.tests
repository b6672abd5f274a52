// These tests run the real main on a simulated machine.
import server/scenarios { CommandResult, run_command, start_command }

fn with_tool(scene: fn()) { scenarios.run(main, autostart: false, scene) }

fn is_refused(result: CommandResult, message: Str) -> Bool {
  result.exit_code == 2 and result.stdout == "" and result.stderr.contains(message)
}

test "between prints a key" with scenarios {
  with_tool(() => {
    expect run_command("between") == CommandResult { stdout: "n\n" }
    expect run_command("between --after n") == CommandResult { stdout: "t\n" }
    expect run_command("between --before n") == CommandResult { stdout: "g\n" }
    expect run_command("between --after b --before c") == CommandResult { stdout: "bn\n" }
  })
}

test "between refuses neighbors with no room, and what isn't a key" with scenarios {
  with_tool(() => {
    expect is_refused(run_command("between --after c --before b"), "has to sort earlier")
    expect is_refused(run_command("between --after b --before b"), "has to sort earlier")
    expect is_refused(run_command("between --after b --before ba"), "not end in a")
  })
}

test "lost output is reported" with scenarios {
  with_tool(() => {
    process = start_command("between")
    process.close_output()
    expect process.wait_for_exit(1m) == 3
  })
}
