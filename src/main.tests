// Helpers that run the real main on a simulated machine, and the tests of `between` and of lost
// output. Each other feature's tests have a file in end_to_end/.
import server/scenarios { CommandResult, run_command, start_command, write_file }

pub fn with_tool(scene: fn()) { scenarios.run(main, autostart: false, scene) }

pub fn is_refused(result: CommandResult, message: Str) -> Bool {
  result.exit_code == 2 and result.stdout == "" and result.stderr.contains(message)
}

// Runs a command with an export in notes.csv.
pub fn run_on(export: Str, arguments: Str, input: Str = "") -> CommandResult {
  write_file("notes.csv", export)
  run_command(arguments, input: input)
}

pub fn convert(export: Str, options: Str = "") -> CommandResult {
  run_on(export, "convert notes.csv {options}")
}

pub fn replay(export: Str, session: Str, options: Str = "") -> CommandResult {
  run_on(export, "replay - --from notes.csv {options}", input: session)
}

test "between prints a key" with scenarios {
  with_tool(() => {
    expect run_command("between") == CommandResult { stdout: "n\n" }
    expect run_command("between --after n") == CommandResult { stdout: "t\n" }
    expect run_command("between --before n") == CommandResult { stdout: "g\n" }
    expect run_command("between --after b --before c") == CommandResult { stdout: "bn\n" }
    expect run_command("between --after bzz --before cb") == CommandResult { stdout: "c\n" }
  })
}

test "between refuses neighbors with no room, and what isn't a key" with scenarios {
  with_tool(() => {
    expect is_refused(run_command("between --after c --before b"), "has to sort earlier")
    expect is_refused(run_command("between --after b --before b"), "has to sort earlier")
    expect is_refused(run_command("between --after b --before ba"), "not end in a")
  })
}

test "lost output is reported" with scenarios {
  with_tool(() => {
    process = start_command("between")
    process.close_output()
    expect process.wait_for_exit(1m) == 3
  })
}
