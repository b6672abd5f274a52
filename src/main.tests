// These tests run the real main on a simulated machine.
import server/scenarios { CommandResult, run_command, start_command, write_file }
import ./crowded
import ./end_to_end/chains { read_chains }
import ./ties_model { tie_warning, warning_for }

pub fn with_tool(scene: fn()) { scenarios.run(main, autostart: false, scene) }

pub fn is_refused(result: CommandResult, message: Str) -> Bool {
  result.exit_code == 2 and result.stdout == "" and result.stderr.contains(message)
}

// Runs a command with an export in notes.csv.
pub fn run_on(export: Str, arguments: Str, input: Str = "") -> CommandResult {
  write_file("notes.csv", export)
  run_command(arguments, input: input)
}

pub fn convert(export: Str, options: Str = "") -> CommandResult {
  run_on(export, "convert notes.csv {options}")
}

pub fn replay(export: Str, session: Str, options: Str = "") -> CommandResult {
  run_on(export, "replay - --from notes.csv {options}", input: session)
}

test "between prints a key" with scenarios {
  with_tool(() => {
    expect run_command("between") == CommandResult { stdout: "n\n" }
    expect run_command("between --after n") == CommandResult { stdout: "t\n" }
    expect run_command("between --before n") == CommandResult { stdout: "g\n" }
    expect run_command("between --after b --before c") == CommandResult { stdout: "bn\n" }
    expect run_command("between --after bzz --before cb") == CommandResult { stdout: "c\n" }
  })
}

test "between refuses neighbors with no room, and what isn't a key" with scenarios {
  with_tool(() => {
    expect is_refused(run_command("between --after c --before b"), "has to sort earlier")
    expect is_refused(run_command("between --after b --before b"), "has to sort earlier")
    expect is_refused(run_command("between --after b --before ba"), "not end in a")
  })
}

test "lost output is reported" with scenarios {
  with_tool(() => {
    process = start_command("between")
    process.close_output()
    expect process.wait_for_exit(1m) == 3
  })
}

test "replay reports the storage of a session with no collision" with scenarios {
  with_tool(() => {
    write_file("session", "add a last\nadd b last\nmove b first\n")
    expect run_command("replay session") == CommandResult {
      stdout: """
        Replayed 3 edits, leaving 2 notes.

        No old position collided, and both versions showed the same order throughout.

        Storage: the new keys take 2 bytes, where old positions take 16 bytes.
          A key averages 1.0 bytes, and the longest has 1.

        """,
    }

    expect run_command("replay session --keys") == CommandResult { stdout: "id,key\nb,g\na,n\n" }
    expect run_command("replay -").stdout
      .ends_with("no notes are left, so the keys take 0 bytes.\n")
  })
}

test "storage counts every letter of the final keys" with scenarios {
  with_tool(() => {
    // The longest keys aren't at either end. The removed note and the moved one's first key are
    // gone.
    write_file(
      "session",
      """
        add a first
        add b first
        add c first
        add d first
        add e first
        add f first
        add g first
        add h after g
        remove g
        add i after h
        move c first
        """,
    )
    expect run_command("replay session --keys").stdout
      == "id,key\nc,amx\nh,amyn\ni,amyt\nf,amz\ne,an\nd,b\nb,g\na,n\n"
    expect run_command("replay session").stdout.ends_with("""
      Storage: the new keys take 19 bytes, where old positions take 64 bytes.
        A key averages 2.4 bytes, and the longest has 4.

      """)
  })
}

test "storage counts the converted keys of notes that no edit touched" with scenarios {
  // 626 is the fewest notes whose keys need three letters.
  var export = "id,position\n"
  for number in 0..626 { export.add("{number},{number}\n") }

  with_tool(() => {
    expect replay(export, "").stdout.ends_with("""
      Storage: the new keys take 1,878 bytes, where old positions take 5,008 bytes.
        A key averages 3.0 bytes, and the longest has 3.

      """)
  })
}

test "replay reports a collision that the user didn't see" with scenarios {
  with_tool(() => {
    result = replay("id,position\na,1e20\n", "add b last")
    expect result.exit_code == 0 and result.stdout.contains("Every tie fell the right way")
    expect result.stdout.contains("isn't after a (100000000000000000000).")
  })
}

test "a collision at the top of the list names the note that it should be before" with scenarios {
  with_tool(() => {
    expect replay("id,position\na,1e20\n", "add b first") == CommandResult {
      exit_code: 1,
      stdout: """
        Replayed 1 edit, leaving 2 notes.

        Collision at line 1: add b first
          Its old position is 100000000000000000000, which isn't before a (100000000000000000000).
          No earlier edit narrowed the gap.

        First wrongly ordered note: b, at line 1
          It belongs in place 1, but the old app shows it in place 2, after a.

        Storage: the new keys take 2 bytes, where old positions take 16 bytes.
          A key averages 1.0 bytes, and the longest has 1.

        """,
    }
  })
}

test "a note that wrongly shows at the top isn't said to be after another" with scenarios {
  with_tool(() => {
    export = "id,position\na,-1.5e308\nz,-1e308\n"
    result = replay(export, "add b before z")
    expect result.exit_code == 1 and result.stdout.contains("Its old position is -Infinity,")
    expect result.stdout.contains("It belongs in place 2, but the old app shows it in place 1.\n")
  })
}

test "replay reports the first wrongly ordered note, and goes on with the keys" with scenarios {
  with_tool(() => {
    export = "id,position\nmilk,7\nbrown bread,7\n"
    write_file("session", "add eggs after milk\nadd jam after eggs\n")
    expect run_on(export, "replay session --from notes.csv") == CommandResult {
      exit_code: 1,
      stdout: """
        Replayed 2 edits, leaving 4 notes.

        Collision at line 1: add eggs after milk
          Its old position is 7, which isn't between milk (7) and 'brown bread' (7).
          No earlier edit narrowed the gap.

        First wrongly ordered note: eggs, at line 1
          It belongs in place 2, but the old app shows it in place 3, after 'brown bread'.

        Storage: the new keys take 4 bytes, where old positions take 32 bytes.
          A key averages 1.0 bytes, and the longest has 1.

        """,
      stderr: tie_warning("notes.csv:3", "brown bread", "milk", 2),
    }

    expect run_on(export, "replay session --from notes.csv --keys") == CommandResult {
      exit_code: 1,
      stdout: "id,key\nmilk,h\neggs,n\njam,q\nbrown bread,t\n",
      stderr: tie_warning("notes.csv:3", "brown bread", "milk", 2),
    }
  })
}

test "replay lists each edit that led to a collision once" with scenarios {
  with_tool(() => {
    export = "id,position\na,1\nz,1.0000000000000004\n"
    session = "add b after a\nadd y last\nadd c after a\nadd d after a\n"
    expect replay(export, session).stdout.contains("""
      Collision at line 3: add c after a
        Its old position is 1, which isn't between a (1) and b (1.0000000000000002).
        These edits narrowed the gap:
          line 1: add b after a (halved a gap of 4.440892098500626e-16)

      Collision at line 4: add d after a
        Its old position is 1, which isn't between a (1) and c (1).
        These edits narrowed the gap:
          line 3 and its causes, as above

      """)
  })
}

test "a later collision refers back to the causes that it shares with an earlier one"
    with scenarios {
  with_tool(() => {
    export = "id,position\na,1\nz,1.0000000000000009\n"
    session = "add b after a\nadd c after a\nadd d after a\nadd e after b\nadd f before z\n"
    expect replay(export, session).stdout.contains("""
      Collision at line 3: add d after a
        Its old position is 1, which isn't between a (1) and c (1.0000000000000002).
        These edits narrowed the gap:
          line 1: add b after a (halved a gap of 8.881784197001252e-16)
          line 2: add c after a (halved a gap of 4.440892098500626e-16)

      Collision at line 5: add f before z
        Its old position is 1.0000000000000009, which isn't between e (1.0000000000000007) and z (1.0000000000000009).
        These edits narrowed the gap:
          line 1 and its causes, as above
          line 4: add e after b (halved a gap of 4.440892098500626e-16)

      """)
  })
}

const jam_is_oldest = "id,position\njam,0.0\nmilk,1024.0\nbread,1024.000000000001\n"

test "a moved note keeps its age, so it shows above a younger one that it ties with"
    with scenarios {
  session = "add tea after milk\nadd oil after milk\nmove jam after milk\n"
  with_tool(() => {
    expect replay(jam_is_oldest, session) == CommandResult {
      exit_code: 1,
      stdout: """
        Replayed 3 edits, leaving 5 notes.

        Collision at line 3: move jam after milk
          Its old position is 1024, which isn't between milk (1024) and oil (1024.0000000000002).
          These edits narrowed the gap:
            line 1: add tea after milk (halved a gap of 9.094947017729282e-13)
            line 2: add oil after milk (halved a gap of 4.547473508864641e-13)

        First wrongly ordered note: jam, at line 3
          It belongs in place 2, but the old app shows it in place 1.

        Storage: the new keys take 5 bytes, where old positions take 40 bytes.
          A key averages 1.0 bytes, and the longest has 1.

        """,
    }
  })
}

test "a note that's removed and added again is the youngest" with scenarios {
  session = """
    add tea after milk
    add oil after milk
    remove jam
    add jam after milk
    add rice after milk
    """
  with_tool(() => {
    expect replay(jam_is_oldest, session) == CommandResult {
      exit_code: 1,
      stdout: """
        Replayed 5 edits, leaving 6 notes.

        Collision at line 4: add jam after milk
          Its old position is 1024, which isn't between milk (1024) and oil (1024.0000000000002).
          These edits narrowed the gap:
            line 1: add tea after milk (halved a gap of 9.094947017729282e-13)
            line 2: add oil after milk (halved a gap of 4.547473508864641e-13)

        Collision at line 5: add rice after milk
          Its old position is 1024, which isn't between milk (1024) and jam (1024).
          These edits narrowed the gap:
            line 4 and its causes, as above

        First wrongly ordered note: rice, at line 5
          It belongs in place 2, but the old app shows it in place 3, after jam.

        Storage: the new keys take 7 bytes, where old positions take 48 bytes.
          A key averages 1.2 bytes, and the longest has 2.

        """,
    }
  })
}

test "the report leads to every cause of each collision, and spells out no edit twice"
    with scenarios {
  session = crowded.session(each(0..100), crowded.mixed)
  collisions = session.model.collisions
  with_tool(() => {
    report = replay(session.export(), session.text()).stdout
    expect read_chains(report)
      == collisions.map(found => found.causes.map(cause => cause.change.line) + [found.line])

    for cause in collisions.flat_map(found => found.causes) {
      spelled = "line {cause.change.line}: {cause.change}"
      expect report.contains("Collision at {spelled}\n")
        or report.contains("    {spelled} (halved a gap of {cause.gap})\n")
    }
  })
}

test "the command makes every edit, and reports the storage of the keys that it prints"
    with scenarios {
  session = crowded.session(each(0..40), crowded.mixed)
  with_tool(() => {
    rows = replay(session.export(), session.text(), "--keys").stdout
      .lines()[1..]
      .map(line => line.split(',').map(cell => Text(cell)))
    expect rows.map(row => row[0]) == session.model.meant
    for at in 1..rows.size { expect rows[at - 1][1] < rows[at][1] }

    result = replay(session.export(), session.text())
    warning = warning_for("notes.csv", session.rows)
    expect (result.exit_code, result.stderr)
      == (if session.model.wrong_line is none { 0 } else { 1 }, warning)
    expect result.stdout.starts_with(
      "Replayed {session.edits.size} edits, leaving {rows.size} note"
    )

    if rows.is_empty() {
      expect result.stdout.ends_with("no notes are left, so the keys take 0 bytes.\n")
      return
    }

    letters = rows.map(row => row[1]).join("").size
    longest = rows.sorted_by(row => row[1].size)[rows.size - 1][1].size
    expect result.stdout.contains("the new keys take {letters} byte")
    expect result.stdout.contains("where old positions take {8 * rows.size} bytes.")
    expect result.stdout.ends_with("the longest has {longest}.\n")
  })
}

test "an id can't send an escape code to the terminal through the report" with scenarios {
  with_tool(() => {
    report = replay("id,position\n\x1b[2J,1e20\n", "add b first").stdout
    expect report.contains("[2J") and not report.has(0x1b)
  })
}

test "a bad line refuses the session even after a wrong order" with scenarios {
  with_tool(() => {
    options = each("", "--keys")
    expect replay("id,position\na,7\nz,7\n", "add b after a\nremove c", options)
      == CommandResult { exit_code: 2, stderr: "room: -:2: there's no note c\n" }
  })
}

test "a line that isn't an edit is named before an earlier edit that can't be made" with scenarios {
  with_tool(() => {
    result = run_command("replay -", input: "add milk first\nremove tea\ndrag milk\n")
    expect is_refused(result, "-:3: expected add NOTE SPOT")
  })
}

test "ids that differ only in case or spaces are different notes" with scenarios {
  with_tool(() => {
    export = "id,position\na,7\nA,7\n a,7\n"
    session = "remove A\nadd 'a ' before ' a'"
    expect replay(export, session, "--keys").stdout == "id,key\na,f\na ,n\n a,v\n"
    expect replay(export, session).stdout.contains("First wrongly ordered note: 'a ', at line 2\n")
  })
}

test "replay says what's wrong with its input" with scenarios {
  with_tool(() => {
    write_file("session", "add a last\n\nmove a after b\n")
    expect run_command("replay session")
      == CommandResult { exit_code: 2, stderr: "room: session:3: there's no note b\n" }
    expect is_refused(
      run_command("replay -", input: "add a last\nadd a first"),
      "-:2: there's already a note a\n",
    )
    expect is_refused(
      run_command("replay -", input: "add a after a"),
      "-:1: a can't go beside itself\n",
    )
    expect is_refused(run_command("replay -", input: "drag a"), "-:1: expected add NOTE SPOT")
    expect is_refused(run_command("replay - --from -"), "only one of the files")
  })
}

test "a session whose comment hides an edit behind a lone CR is refused" with scenarios {
  with_tool(() => {
    write_file("session.txt", "add milk first\n# Monday\radd tea first\n")
    expect run_command("replay session.txt") == CommandResult {
      exit_code: 2,
      stderr: "room: session.txt:2: a CR isn't followed by an LF\n",
    }
  })
}

test "a session may have CRLF, and a CR inside a quoted word" with scenarios {
  with_tool(() => {
    write_file("session.txt", "# Monday\r\nadd milk first\r\nadd \"green\rtea\" last\r\n")
    expect run_command("replay session.txt --keys")
      == CommandResult { stdout: "id,key\nmilk,n\n\"green\rtea\",t\n" }
  })
}

test "a CR between two apostrophes is part of an id" with scenarios {
  with_tool(() => {
    expect run_command("replay - --keys", input: "add Ann's first\radd Bob's last\n")
      == CommandResult { stdout: "id,key\n\"Anns first\radd Bobs\",n\n" }
  })
}

test "a piped export can't be the session too, under another name" with scenarios {
  files = each("- --from /dev/stdin", "/dev/stdin --from -")
  with_tool(() => {
    expect run_command("replay {files}", input: "id,position\nmilk,1024\n") == CommandResult {
      exit_code: 2,
      stderr: "room: only one of the files can be standard input\n",
    }
  })
}
