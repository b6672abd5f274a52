// These tests run the real main on a simulated machine.
import server/scenarios { CommandResult, run_command, start_command, write_file }

fn with_tool(scene: fn()) { scenarios.run(main, autostart: false, scene) }

fn is_refused(result: CommandResult, message: Str) -> Bool {
  result.exit_code == 2 and result.stdout == "" and result.stderr.contains(message)
}

test "between prints a key" with scenarios {
  with_tool(() => {
    expect run_command("between") == CommandResult { stdout: "n\n" }
    expect run_command("between --after n") == CommandResult { stdout: "t\n" }
    expect run_command("between --before n") == CommandResult { stdout: "g\n" }
    expect run_command("between --after b --before c") == CommandResult { stdout: "bn\n" }
  })
}

test "between refuses neighbors with no room, and what isn't a key" with scenarios {
  with_tool(() => {
    expect is_refused(run_command("between --after c --before b"), "has to sort earlier")
    expect is_refused(run_command("between --after b --before b"), "has to sort earlier")
    expect is_refused(run_command("between --after b --before ba"), "not end in a")
  })
}

test "lost output is reported" with scenarios {
  with_tool(() => {
    process = start_command("between")
    process.close_output()
    expect process.wait_for_exit(1m) == 3
  })
}

test "convert keeps the order that the user saw, with ties in the order of their rows"
    with scenarios {
  with_tool(() => {
    write_file("old.csv", "id,position\nzoo,2048\n\"milk, eggs\",1024\nbank,2048\n")
    expect run_command("convert old.csv")
      == CommandResult { stdout: "id,key\n\"milk, eggs\",f\nzoo,n\nbank,v\n" }
    expect run_command("convert -", input: "id,position\n") == CommandResult { stdout: "id,key\n" }
  })
}

// With so few positions, ties are common. Some are spelled in two ways.
table Spelling  | text: Str             | rank: Int {
  negative      | "-1e300"              | 0
  minus_zero    | "-0"                  | 1
  zero          | "0.0"                 | 1
  tiny          | "5e-324"              | 2
  one           | "1"                   | 3
  rounds_to_one | "1.00000000000000001" | 3
  after_one     | "1.0000000000000002"  | 4
}

test "convert agrees with a simple model" (positions: List<Spelling>) with scenarios {
  var input = "id,position\n", expected = List<Text>()
  for row, position in positions { input.add("{-row},{position.text}\n") }
  for rank in 0..=4 {
    for row, position in positions {
      if position.rank == rank { expected.push("{-row}") }
    }
  }

  with_tool(() => {
    output = run_command("convert -", input: input).stdout
    rows = output.lines()[1..].map(line => line.cut(','))
    expect rows.map(row => Text(row.0)) == expected
    for at in 1..rows.size { expect (rows[at - 1].1 else "") < (rows[at].1 else "") }
  })
}

test "convert says what's wrong with its input" with scenarios {
  with_tool(() => {
    write_file("twice.csv", "id,position\na,1\na,2\n")
    expect run_command("convert twice.csv")
      == CommandResult { exit_code: 2, stderr: "room: twice.csv:3: there's already a note a\n" }
    expect is_refused(run_command("convert missing.csv"), "no such file")
    expect is_refused(run_command("convert -", input: [0xff]), "isn't UTF-8")
  })
}
