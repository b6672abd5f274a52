// What `replay` reports of one list: first its collisions and wrong order, and then its storage.
import server/scenarios { CommandResult, run_command, write_file }
import ../crowded
import ../main { replay, run_on, with_tool }
import ../ties_model { tie_warning, warning_for }
import ./chains { read_chains }

test "replay reports a collision that the user didn't see" with scenarios {
  with_tool(() => {
    result = replay("id,position\na,1e20\n", "add b last")
    expect result.exit_code == 0 and result.stdout.contains("Every tie fell the right way")
    expect result.stdout.contains("isn't after a (100000000000000000000).")
  })
}

test "a collision at the top of the list names the note that it should be before" with scenarios {
  with_tool(() => {
    expect replay("id,position\na,1e20\n", "add b first") == CommandResult {
      exit_code: 1,
      stdout: """
        Replayed 1 edit, leaving 2 notes.

        Collision at line 1: add b first
          Its old position is 100000000000000000000, which isn't before a (100000000000000000000).
          No earlier edit narrowed the gap.

        First wrongly ordered note: b, at line 1
          It belongs in place 1, but the old app shows it in place 2, after a.

        Storage: the new keys take 2 bytes, where old positions take 16 bytes.
          A key averages 1.0 bytes, and the longest has 1.

        """,
    }
  })
}

test "a note that wrongly shows at the top isn't said to be after another" with scenarios {
  with_tool(() => {
    export = "id,position\na,-1.5e308\nz,-1e308\n"
    result = replay(export, "add b before z")
    expect result.exit_code == 1 and result.stdout.contains("Its old position is -Infinity,")
    expect result.stdout.contains("It belongs in place 2, but the old app shows it in place 1.\n")
  })
}

test "replay reports the first wrongly ordered note, and goes on with the keys" with scenarios {
  with_tool(() => {
    export = "id,position\nmilk,7\nbrown bread,7\n"
    write_file("session", "add eggs after milk\nadd jam after eggs\n")
    expect run_on(export, "replay session --from notes.csv") == CommandResult {
      exit_code: 1,
      stdout: """
        Replayed 2 edits, leaving 4 notes.

        Collision at line 1: add eggs after milk
          Its old position is 7, which isn't between milk (7) and 'brown bread' (7).
          No earlier edit narrowed the gap.

        First wrongly ordered note: eggs, at line 1
          It belongs in place 2, but the old app shows it in place 3, after 'brown bread'.

        Storage: the new keys take 4 bytes, where old positions take 32 bytes.
          A key averages 1.0 bytes, and the longest has 1.

        """,
      stderr: tie_warning("notes.csv:3", "brown bread", "milk", 2),
    }

    expect run_on(export, "replay session --from notes.csv --keys") == CommandResult {
      exit_code: 1,
      stdout: "id,key\nmilk,h\neggs,n\njam,q\nbrown bread,t\n",
      stderr: tie_warning("notes.csv:3", "brown bread", "milk", 2),
    }
  })
}

const jam_is_oldest = "id,position\njam,0.0\nmilk,1024.0\nbread,1024.000000000001\n"

test "a moved note keeps its age, so it shows above a younger one that it ties with"
    with scenarios {
  session = "add tea after milk\nadd oil after milk\nmove jam after milk\n"
  with_tool(() => {
    expect replay(jam_is_oldest, session) == CommandResult {
      exit_code: 1,
      stdout: """
        Replayed 3 edits, leaving 5 notes.

        Collision at line 3: move jam after milk
          Its old position is 1024, which isn't between milk (1024) and oil (1024.0000000000002).
          These edits narrowed the gap:
            line 1: add tea after milk (halved a gap of 9.094947017729282e-13)
            line 2: add oil after milk (halved a gap of 4.547473508864641e-13)

        First wrongly ordered note: jam, at line 3
          It belongs in place 2, but the old app shows it in place 1.

        Storage: the new keys take 5 bytes, where old positions take 40 bytes.
          A key averages 1.0 bytes, and the longest has 1.

        """,
    }
  })
}

test "a note that's removed and added again is the youngest" with scenarios {
  session = """
    add tea after milk
    add oil after milk
    remove jam
    add jam after milk
    add rice after milk
    """
  with_tool(() => {
    expect replay(jam_is_oldest, session) == CommandResult {
      exit_code: 1,
      stdout: """
        Replayed 5 edits, leaving 6 notes.

        Collision at line 4: add jam after milk
          Its old position is 1024, which isn't between milk (1024) and oil (1024.0000000000002).
          These edits narrowed the gap:
            line 1: add tea after milk (halved a gap of 9.094947017729282e-13)
            line 2: add oil after milk (halved a gap of 4.547473508864641e-13)

        Collision at line 5: add rice after milk
          Its old position is 1024, which isn't between milk (1024) and jam (1024).
          These edits narrowed the gap:
            line 4 and its causes, as above

        First wrongly ordered note: rice, at line 5
          It belongs in place 2, but the old app shows it in place 3, after jam.

        Storage: the new keys take 7 bytes, where old positions take 48 bytes.
          A key averages 1.2 bytes, and the longest has 2.

        """,
    }
  })
}

test "replay lists each edit that led to a collision once" with scenarios {
  with_tool(() => {
    export = "id,position\na,1\nz,1.0000000000000004\n"
    session = "add b after a\nadd y last\nadd c after a\nadd d after a\n"
    expect replay(export, session).stdout.contains("""
      Collision at line 3: add c after a
        Its old position is 1, which isn't between a (1) and b (1.0000000000000002).
        These edits narrowed the gap:
          line 1: add b after a (halved a gap of 4.440892098500626e-16)

      Collision at line 4: add d after a
        Its old position is 1, which isn't between a (1) and c (1).
        These edits narrowed the gap:
          line 3 and its causes, as above

      """)
  })
}

test "a later collision refers back to the causes that it shares with an earlier one"
    with scenarios {
  with_tool(() => {
    export = "id,position\na,1\nz,1.0000000000000009\n"
    session = "add b after a\nadd c after a\nadd d after a\nadd e after b\nadd f before z\n"
    expect replay(export, session).stdout.contains("""
      Collision at line 3: add d after a
        Its old position is 1, which isn't between a (1) and c (1.0000000000000002).
        These edits narrowed the gap:
          line 1: add b after a (halved a gap of 8.881784197001252e-16)
          line 2: add c after a (halved a gap of 4.440892098500626e-16)

      Collision at line 5: add f before z
        Its old position is 1.0000000000000009, which isn't between e (1.0000000000000007) and z (1.0000000000000009).
        These edits narrowed the gap:
          line 1 and its causes, as above
          line 4: add e after b (halved a gap of 4.440892098500626e-16)

      """)
  })
}

test "the report leads to every cause of each collision, and spells out no edit twice"
    with scenarios {
  session = crowded.session(each(0..100), crowded.mixed)
  collisions = session.model.collisions
  with_tool(() => {
    report = replay(session.export(), session.text()).stdout
    expect read_chains(report)
      == collisions.map(found => found.causes.map(cause => cause.change.line) + [found.line])

    for cause in collisions.flat_map(found => found.causes) {
      spelled = "line {cause.change.line}: {cause.change}"
      expect report.contains("Collision at {spelled}\n")
        or report.contains("    {spelled} (halved a gap of {cause.gap})\n")
    }
  })
}

test "an id can't send an escape code to the terminal through the report" with scenarios {
  with_tool(() => {
    report = replay("id,position\n\x1b[2J,1e20\n", "add b first").stdout
    expect report.contains("[2J") and not report.has(0x1b)
  })
}

test "replay reports the storage of a session with no collision" with scenarios {
  with_tool(() => {
    write_file("session", "add a last\nadd b last\nmove b first\n")
    expect run_command("replay session") == CommandResult {
      stdout: """
        Replayed 3 edits, leaving 2 notes.

        No old position collided, and both versions showed the same order throughout.

        Storage: the new keys take 2 bytes, where old positions take 16 bytes.
          A key averages 1.0 bytes, and the longest has 1.

        """,
    }

    expect run_command("replay session --keys") == CommandResult { stdout: "id,key\nb,g\na,n\n" }
    expect run_command("replay -").stdout
      .ends_with("no notes are left, so the keys take 0 bytes.\n")
  })
}

test "storage counts every letter of the final keys" with scenarios {
  with_tool(() => {
    // The longest keys aren't at either end. The removed note and the moved one's first key are
    // gone.
    write_file(
      "session",
      """
        add a first
        add b first
        add c first
        add d first
        add e first
        add f first
        add g first
        add h after g
        remove g
        add i after h
        move c first
        """,
    )
    expect run_command("replay session --keys").stdout
      == "id,key\nc,amx\nh,amyn\ni,amyt\nf,amz\ne,an\nd,b\nb,g\na,n\n"
    expect run_command("replay session").stdout.ends_with("""
      Storage: the new keys take 19 bytes, where old positions take 64 bytes.
        A key averages 2.4 bytes, and the longest has 4.

      """)
  })
}

test "storage counts the converted keys of notes that no edit touched" with scenarios {
  // 626 is the fewest notes whose keys need three letters.
  var export = "id,position\n"
  for number in 0..626 { export.add("{number},{number}\n") }

  with_tool(() => {
    expect replay(export, "").stdout.ends_with("""
      Storage: the new keys take 1,878 bytes, where old positions take 5,008 bytes.
        A key averages 3.0 bytes, and the longest has 3.

      """)
  })
}

test "the command makes every edit, and reports the storage of the keys that it prints"
    with scenarios {
  session = crowded.session(each(0..40), crowded.mixed)
  with_tool(() => {
    rows = replay(session.export(), session.text(), "--keys").stdout
      .lines()[1..]
      .map(line => line.split(',').map(cell => Text(cell)))
    expect rows.map(row => row[0]) == session.model.meant
    for at in 1..rows.size { expect rows[at - 1][1] < rows[at][1] }

    result = replay(session.export(), session.text())
    warning = warning_for("notes.csv", session.rows)
    expect (result.exit_code, result.stderr)
      == (if session.model.wrong_line is none { 0 } else { 1 }, warning)
    expect result.stdout.starts_with(
      "Replayed {session.edits.size} edits, leaving {rows.size} note"
    )

    if rows.is_empty() {
      expect result.stdout.ends_with("no notes are left, so the keys take 0 bytes.\n")
      return
    }

    letters = rows.map(row => row[1]).join("").size
    longest = rows.sorted_by(row => row[1].size)[rows.size - 1][1].size
    expect result.stdout.contains("the new keys take {letters} byte")
    expect result.stdout.contains("where old positions take {8 * rows.size} bytes.")
    expect result.stdout.ends_with("the longest has {longest}.\n")
  })
}
