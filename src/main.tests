// These tests run the real main on a simulated machine.
import server/scenarios { CommandResult, run_command, start_command, write_file }
import ./crowded
import ./ties_model { tie_warning, warning_for }

pub fn with_tool(scene: fn()) { scenarios.run(main, autostart: false, scene) }

pub fn is_refused(result: CommandResult, message: Str) -> Bool {
  result.exit_code == 2 and result.stdout == "" and result.stderr.contains(message)
}

// Runs a command with an export in notes.csv.
pub fn run_on(export: Str, arguments: Str, input: Str = "") -> CommandResult {
  write_file("notes.csv", export)
  run_command(arguments, input: input)
}

pub fn convert(export: Str, options: Str = "") -> CommandResult {
  run_on(export, "convert notes.csv {options}")
}

pub fn replay(export: Str, session: Str, options: Str = "") -> CommandResult {
  run_on(export, "replay - --from notes.csv {options}", input: session)
}

test "between prints a key" with scenarios {
  with_tool(() => {
    expect run_command("between") == CommandResult { stdout: "n\n" }
    expect run_command("between --after n") == CommandResult { stdout: "t\n" }
    expect run_command("between --before n") == CommandResult { stdout: "g\n" }
    expect run_command("between --after b --before c") == CommandResult { stdout: "bn\n" }
    expect run_command("between --after bzz --before cb") == CommandResult { stdout: "c\n" }
  })
}

test "between refuses neighbors with no room, and what isn't a key" with scenarios {
  with_tool(() => {
    expect is_refused(run_command("between --after c --before b"), "has to sort earlier")
    expect is_refused(run_command("between --after b --before b"), "has to sort earlier")
    expect is_refused(run_command("between --after b --before ba"), "not end in a")
  })
}

test "lost output is reported" with scenarios {
  with_tool(() => {
    process = start_command("between")
    process.close_output()
    expect process.wait_for_exit(1m) == 3
  })
}

test "replay reports the storage of a session with no collision" with scenarios {
  with_tool(() => {
    write_file("session", "add a last\nadd b last\nmove b first\n")
    expect run_command("replay session") == CommandResult {
      stdout: """
        Replayed 3 edits, leaving 2 notes.

        No old position collided, and both versions showed the same order throughout.

        Storage: the new keys take 2 bytes, where old positions take 16 bytes.
          A key averages 1.0 bytes, and the longest has 1.

        """,
    }

    expect run_command("replay session --keys") == CommandResult { stdout: "id,key\nb,g\na,n\n" }
    expect run_command("replay -").stdout
      .ends_with("no notes are left, so the keys take 0 bytes.\n")
  })
}

test "storage counts every letter of the final keys" with scenarios {
  with_tool(() => {
    // The longest keys aren't at either end. The removed note and the moved one's first key are
    // gone.
    write_file(
      "session",
      """
        add a first
        add b first
        add c first
        add d first
        add e first
        add f first
        add g first
        add h after g
        remove g
        add i after h
        move c first
        """,
    )
    expect run_command("replay session --keys").stdout
      == "id,key\nc,amx\nh,amyn\ni,amyt\nf,amz\ne,an\nd,b\nb,g\na,n\n"
    expect run_command("replay session").stdout.ends_with("""
      Storage: the new keys take 19 bytes, where old positions take 64 bytes.
        A key averages 2.4 bytes, and the longest has 4.

      """)
  })
}

test "storage counts the converted keys of notes that no edit touched" with scenarios {
  // 626 is the fewest notes whose keys need three letters.
  var export = "id,position\n"
  for number in 0..626 { export.add("{number},{number}\n") }

  with_tool(() => {
    expect replay(export, "").stdout.ends_with("""
      Storage: the new keys take 1,878 bytes, where old positions take 5,008 bytes.
        A key averages 3.0 bytes, and the longest has 3.

      """)
  })
}

test "replay reports a collision that the user didn't see" with scenarios {
  with_tool(() => {
    result = replay("id,position\na,1e20\n", "add b last")
    expect result.exit_code == 0 and result.stdout.contains("Every tie fell the right way")
    expect result.stdout.contains("isn't after a (100000000000000000000).")
  })
}

test "a collision at the top of the list names the note that it should be before" with scenarios {
  with_tool(() => {
    expect replay("id,position\na,1e20\n", "add b first") == CommandResult {
      exit_code: 1,
      stdout: """
        Replayed 1 edit, leaving 2 notes.

        Collision at line 1: add b first
          Its old position is 100000000000000000000, which isn't before a (100000000000000000000).
          No earlier edit narrowed the gap.

        First wrongly ordered note: b, at line 1
          It belongs in place 1, but the old app shows it in place 2, after a.

        Storage: the new keys take 2 bytes, where old positions take 16 bytes.
          A key averages 1.0 bytes, and the longest has 1.

        """,
    }
  })
}

test "a note that wrongly shows at the top isn't said to be after another" with scenarios {
  with_tool(() => {
    export = "id,position\na,-1.5e308\nz,-1e308\n"
    result = replay(export, "add b before z")
    expect result.exit_code == 1 and result.stdout.contains("Its old position is -Infinity,")
    expect result.stdout.contains("It belongs in place 2, but the old app shows it in place 1.\n")
  })
}

test "replay reports the first wrongly ordered note, and goes on with the keys" with scenarios {
  with_tool(() => {
    export = "id,position\nmilk,7\nbrown bread,7\n"
    write_file("session", "add eggs after milk\nadd jam after eggs\n")
    expect run_on(export, "replay session --from notes.csv") == CommandResult {
      exit_code: 1,
      stdout: """
        Replayed 2 edits, leaving 4 notes.

        Collision at line 1: add eggs after milk
          Its old position is 7, which isn't between milk (7) and 'brown bread' (7).
          No earlier edit narrowed the gap.

        First wrongly ordered note: eggs, at line 1
          It belongs in place 2, but the old app shows it in place 3, after 'brown bread'.

        Storage: the new keys take 4 bytes, where old positions take 32 bytes.
          A key averages 1.0 bytes, and the longest has 1.

        """,
      stderr: tie_warning("notes.csv:3", "brown bread", "milk", 2),
    }

    expect run_on(export, "replay session --from notes.csv --keys") == CommandResult {
      exit_code: 1,
      stdout: "id,key\nmilk,h\neggs,n\njam,q\nbrown bread,t\n",
      stderr: tie_warning("notes.csv:3", "brown bread", "milk", 2),
    }
  })
}

test "replay lists each edit that led to a collision once" with scenarios {
  with_tool(() => {
    export = "id,position\na,1\nz,1.0000000000000004\n"
    session = "add b after a\nadd y last\nadd c after a\nadd d after a\n"
    expect replay(export, session).stdout.contains("""
      Collision at line 3: add c after a
        Its old position is 1, which isn't between a (1) and b (1.0000000000000002).
        These edits narrowed the gap:
          line 1: add b after a (halved a gap of 4.440892098500626e-16)

      Collision at line 4: add d after a
        Its old position is 1, which isn't between a (1) and c (1).
        These edits narrowed the gap:
          line 3 and its causes, as above

      """)
  })
}

test "a later collision refers back to the causes that it shares with an earlier one"
    with scenarios {
  with_tool(() => {
    export = "id,position\na,1\nz,1.0000000000000009\n"
    session = "add b after a\nadd c after a\nadd d after a\nadd e after b\nadd f before z\n"
    expect replay(export, session).stdout.contains("""
      Collision at line 3: add d after a
        Its old position is 1, which isn't between a (1) and c (1.0000000000000002).
        These edits narrowed the gap:
          line 1: add b after a (halved a gap of 8.881784197001252e-16)
          line 2: add c after a (halved a gap of 4.440892098500626e-16)

      Collision at line 5: add f before z
        Its old position is 1.0000000000000009, which isn't between e (1.0000000000000007) and z (1.0000000000000009).
        These edits narrowed the gap:
          line 1 and its causes, as above
          line 4: add e after b (halved a gap of 4.440892098500626e-16)

      """)
  })
}

const jam_is_oldest = "id,position\njam,0.0\nmilk,1024.0\nbread,1024.000000000001\n"

test "a moved note keeps its age, so it shows above a younger one that it ties with"
    with scenarios {
  session = "add tea after milk\nadd oil after milk\nmove jam after milk\n"
  with_tool(() => {
    expect replay(jam_is_oldest, session) == CommandResult {
      exit_code: 1,
      stdout: """
        Replayed 3 edits, leaving 5 notes.

        Collision at line 3: move jam after milk
          Its old position is 1024, which isn't between milk (1024) and oil (1024.0000000000002).
          These edits narrowed the gap:
            line 1: add tea after milk (halved a gap of 9.094947017729282e-13)
            line 2: add oil after milk (halved a gap of 4.547473508864641e-13)

        First wrongly ordered note: jam, at line 3
          It belongs in place 2, but the old app shows it in place 1.

        Storage: the new keys take 5 bytes, where old positions take 40 bytes.
          A key averages 1.0 bytes, and the longest has 1.

        """,
    }
  })
}

test "a note that's removed and added again is the youngest" with scenarios {
  session = """
    add tea after milk
    add oil after milk
    remove jam
    add jam after milk
    add rice after milk
    """
  with_tool(() => {
    expect replay(jam_is_oldest, session) == CommandResult {
      exit_code: 1,
      stdout: """
        Replayed 5 edits, leaving 6 notes.

        Collision at line 4: add jam after milk
          Its old position is 1024, which isn't between milk (1024) and oil (1024.0000000000002).
          These edits narrowed the gap:
            line 1: add tea after milk (halved a gap of 9.094947017729282e-13)
            line 2: add oil after milk (halved a gap of 4.547473508864641e-13)

        Collision at line 5: add rice after milk
          Its old position is 1024, which isn't between milk (1024) and jam (1024).
          These edits narrowed the gap:
            line 4 and its causes, as above

        First wrongly ordered note: rice, at line 5
          It belongs in place 2, but the old app shows it in place 3, after jam.

        Storage: the new keys take 7 bytes, where old positions take 48 bytes.
          A key averages 1.2 bytes, and the longest has 2.

        """,
    }
  })
}

// The number at the start of a text.
fn line_number(text: Str) -> Int {
  text[..text.skip(0, ascii_set("0123456789"))].to_int() else panic("{text} has no line number")
}

// Reads a report as a person would, by looking up each "as above". Returns the lines of each
// collision's causes, followed by its own.
fn read_chains(report: Str) -> List<List<Int>> {
  var chains = List<List<Int>>(), chain_by_line = Map<Int, List<Int>>()
  for paragraph in report.split_text("\n\n") {
    heading = paragraph.strip_prefix("Collision at line ") else continue
    var chain = List<Int>()
    causes = paragraph.lines().filter_map(line => line.strip_prefix("    line "))
    for entry in causes + [heading.lines()[0]] {
      line = line_number(entry)
      if entry.ends_with("as above") {
        chain += chain_by_line.get(line) else panic("line {line} isn't above")
      } else {
        if chain_by_line.has(line) { panic("line {line} is spelled out twice") }
        chain.push(line)
        chain_by_line[line] = chain
      }
    }

    chains.push(chain)
  }

  chains
}

test "the report leads to every cause of each collision, and spells out no edit twice"
    with scenarios {
  session = crowded.session(each(0..100), crowded.mixed)
  collisions = session.model.collisions
  with_tool(() => {
    report = replay(session.export(), session.text()).stdout
    expect read_chains(report)
      == collisions.map(found => found.causes.map(cause => cause.change.line) + [found.line])

    for cause in collisions.flat_map(found => found.causes) {
      spelled = "line {cause.change.line}: {cause.change}"
      expect report.contains("Collision at {spelled}\n")
        or report.contains("    {spelled} (halved a gap of {cause.gap})\n")
    }
  })
}

test "the command makes every edit, and reports the storage of the keys that it prints"
    with scenarios {
  session = crowded.session(each(0..40), crowded.mixed)
  with_tool(() => {
    rows = replay(session.export(), session.text(), "--keys").stdout
      .lines()[1..]
      .map(line => line.split(',').map(cell => Text(cell)))
    expect rows.map(row => row[0]) == session.model.meant
    for at in 1..rows.size { expect rows[at - 1][1] < rows[at][1] }

    result = replay(session.export(), session.text())
    warning = warning_for("notes.csv", session.rows)
    expect (result.exit_code, result.stderr)
      == (if session.model.wrong_line is none { 0 } else { 1 }, warning)
    expect result.stdout.starts_with(
      "Replayed {session.edits.size} edits, leaving {rows.size} note"
    )

    if rows.is_empty() {
      expect result.stdout.ends_with("no notes are left, so the keys take 0 bytes.\n")
      return
    }

    letters = rows.map(row => row[1]).join("").size
    longest = rows.sorted_by(row => row[1].size)[rows.size - 1][1].size
    expect result.stdout.contains("the new keys take {letters} byte")
    expect result.stdout.contains("where old positions take {8 * rows.size} bytes.")
    expect result.stdout.ends_with("the longest has {longest}.\n")
  })
}

test "an id can't send an escape code to the terminal through the report" with scenarios {
  with_tool(() => {
    report = replay("id,position\n\x1b[2J,1e20\n", "add b first").stdout
    expect report.contains("[2J") and not report.has(0x1b)
  })
}

test "a bad line refuses the session even after a wrong order" with scenarios {
  with_tool(() => {
    options = each("", "--keys")
    expect replay("id,position\na,7\nz,7\n", "add b after a\nremove c", options)
      == CommandResult { exit_code: 2, stderr: "room: -:2: there's no note c\n" }
  })
}

test "a line that isn't an edit is named before an earlier edit that can't be made" with scenarios {
  with_tool(() => {
    result = run_command("replay -", input: "add milk first\nremove tea\ndrag milk\n")
    expect is_refused(result, "-:3: expected add NOTE SPOT")
  })
}

test "ids that differ only in case or spaces are different notes" with scenarios {
  with_tool(() => {
    export = "id,position\na,7\nA,7\n a,7\n"
    session = "remove A\nadd 'a ' before ' a'"
    expect replay(export, session, "--keys").stdout == "id,key\na,f\na ,n\n a,v\n"
    expect replay(export, session).stdout.contains("First wrongly ordered note: 'a ', at line 2\n")
  })
}

test "replay says what's wrong with its input" with scenarios {
  with_tool(() => {
    write_file("session", "add a last\n\nmove a after b\n")
    expect run_command("replay session")
      == CommandResult { exit_code: 2, stderr: "room: session:3: there's no note b\n" }
    expect is_refused(
      run_command("replay -", input: "add a last\nadd a first"),
      "-:2: there's already a note a\n",
    )
    expect is_refused(
      run_command("replay -", input: "add a after a"),
      "-:1: a can't go beside itself\n",
    )
    expect is_refused(run_command("replay -", input: "drag a"), "-:1: expected add NOTE SPOT")
    expect is_refused(run_command("replay - --from -"), "only one of the files")
  })
}

test "a drop doesn't collide with a note in another list" with scenarios {
  export = """
    id,notebook,position
    milk,home,1024
    plan,work,1024
    tea,home,2048
    call,work,2048
    """
  session = """
    add jam after milk
    move plan before tea
    move call first in trip
    """
  with_tool(() => {
    expect replay(export, session, "--by notebook") == CommandResult {
      stdout: """
        Replayed 3 edits, leaving 5 notes in 3 lists.

        Lists with a wrong order: 0 of 3.

        Storage: the new keys take 5 bytes, where old positions take 40 bytes.
          A key averages 1.0 bytes, and the longest has 1.

        """,
    }
  })
}

test "replay --by --keys prints the lists in the order that they began" with scenarios {
  export = """
    id,notebook,position
    milk,home,1024
    plan,work,1024
    tea,home,2048
    call,work,2048
    map,trip,1024
    """
  session = """
    add idea last in ""
    move plan after milk
    move tea first
    move call first in "some day"
    move map last in work
    remove milk
    add milk before map
    """
  with_tool(() => {
    expect replay(export, session, "--by notebook --keys") == CommandResult {
      stdout: """
        id,list,key
        tea,home,d
        plan,home,n
        milk,work,g
        map,work,n
        idea,,n
        call,some day,n

        """,
    }
  })
}

test "each list that collided has its own collisions and verdict" with scenarios {
  export = """
    id,notebook,position
    milk,home,1024
    bread,home,1024.000000000001
    map,trip,1024
    plan,work,1024
    call,work,1024
    pen,shop,1024
    ink,shop,1024.0000000000002
    """
  session = """
    add tea after milk
    add memo after plan
    add jam after milk
    add pad after pen
    add tent last in trip
    add note after plan
    add rice before tea
    """
  with_tool(() => {
    expect replay(export, session, "--by notebook") == CommandResult {
      exit_code: 1,
      stdout: """
        Replayed 7 edits, leaving 14 notes in 4 lists.

        List home:
        Collision at line 7: add rice before tea
          Its old position is 1024.0000000000005, which isn't between jam (1024.0000000000002) and tea (1024.0000000000005).
          These edits narrowed the gap:
            line 1: add tea after milk (halved a gap of 9.094947017729282e-13)
            line 3: add jam after milk (halved a gap of 4.547473508864641e-13)

        First wrongly ordered note: rice, at line 7
          It belongs in place 3, but the old app shows it in place 4, after tea.

        List work:
        Collision at line 2: add memo after plan
          Its old position is 1024, which isn't between plan (1024) and call (1024).
          No earlier edit narrowed the gap.

        First wrongly ordered note: memo, at line 2
          It belongs in place 2, but the old app shows it in place 3, after call.

        List shop:
        Collision at line 4: add pad after pen
          Its old position is 1024, which isn't between pen (1024) and ink (1024.0000000000002).
          No earlier edit narrowed the gap.

        Every tie fell the right way, so both versions showed the same order throughout.

        Lists with a wrong order: 2 of 4, first work at line 2.

        Storage: the new keys take 14 bytes, where old positions take 112 bytes.
          A key averages 1.0 bytes, and the longest has 1.

        """,
      stderr: tie_warning("notes.csv:6", "call", "plan", 5),
    }
  })
}

test "a move from another list is reported as a move, as a collision and as a cause"
    with scenarios {
  export = """
    id,notebook,position
    milk,home,1024.0
    bread,home,1024.0000000000005
    plan,work,5.0
    call,work,6.0
    """
  session = "move plan after milk\nmove call after milk\n"
  with_tool(() => {
    expect replay(export, session, "--by notebook") == CommandResult {
      stdout: """
        Replayed 2 edits, leaving 4 notes in 2 lists.

        List home:
        Collision at line 2: move call after milk
          Its old position is 1024, which isn't between milk (1024) and plan (1024.0000000000002).
          These edits narrowed the gap:
            line 1: move plan after milk (halved a gap of 4.547473508864641e-13)

        Every tie fell the right way, so both versions showed the same order throughout.

        Lists with a wrong order: 0 of 2.

        Storage: the new keys take 4 bytes, where old positions take 32 bytes.
          A key averages 1.0 bytes, and the longest has 1.

        """,
    }
  })
}

test "a note that leaves a stopped list is judged in its new one" with scenarios {
  export = """
    id,notebook,position
    a,home,1024
    b,home,1024
    p,work,1024.0000000000002
    q,work,1024.0000000000007
    far,old stuff,100000000000000000000
    """
  session = """
    add c after a
    add d last in home
    add e after p
    move d after e
    move a last in "old stuff"
    """
  with_tool(() => {
    expect replay(export, session, "--by notebook") == CommandResult {
      exit_code: 1,
      stdout: """
        Replayed 5 edits, leaving 8 notes in 3 lists.

        List home:
        Collision at line 1: add c after a
          Its old position is 1024, which isn't between a (1024) and b (1024).
          No earlier edit narrowed the gap.

        First wrongly ordered note: c, at line 1
          It belongs in place 2, but the old app shows it in place 3, after b.

        List work:
        Collision at line 4: move d after e
          Its old position is 1024.0000000000005, which isn't between e (1024.0000000000005) and q (1024.0000000000007).
          These edits narrowed the gap:
            line 3: add e after p (halved a gap of 4.547473508864641e-13)

        First wrongly ordered note: d, at line 4
          It belongs in place 3, but the old app shows it in place 2, after p.

        List 'old stuff':
        Collision at line 5: move a last in 'old stuff'
          Its old position is 100000000000000000000, which isn't after far (100000000000000000000).
          No earlier edit narrowed the gap.

        First wrongly ordered note: a, at line 5
          It belongs in place 2, but the old app shows it in place 1.

        Lists with a wrong order: 3 of 3, first home at line 1.

        Storage: the new keys take 8 bytes, where old positions take 64 bytes.
          A key averages 1.0 bytes, and the longest has 1.

        """,
      stderr: tie_warning("notes.csv:3", "b", "a", 2),
    }
  })
}

test "without --from there are no lists at first, and an emptied list still counts" with scenarios {
  with_tool(() => {
    expect run_command("replay - --by notebook") == CommandResult {
      stdout: """
        Replayed 0 edits, leaving 0 notes in 0 lists.

        Lists with a wrong order: 0 of 0.

        Storage: no notes are left, so the keys take 0 bytes.

        """,
    }

    expect run_command("replay - --by notebook", input: "add a last in home\nremove a").stdout
      .starts_with(
        "Replayed 2 edits, leaving 0 notes in 1 list.\n\nLists with a wrong order: 0 of 1."
      )
  })
}

test "a list's name is quoted, and can't send an escape code to the terminal" with scenarios {
  with_tool(() => {
    export = "id,notebook,position\na,,1e20\nb,\x1b[2J,1e20\n"
    report = replay(export, "add c first in \"\"\nadd d before b", "--by notebook").stdout
    expect report.contains("List '':\nCollision at line 1: add c first in ''\n")
    expect report.contains("Lists with a wrong order: 2 of 2, first '' at line 1.\n")
    expect report.contains("[2J") and not report.has(0x1b)
  })
}

test "replay says what's wrong with its lists" with scenarios {
  with_tool(() => {
    export = "id,notebook,position\nmilk,home,1024\nplan,work,1024\ntea,home,2048\ncall,work,2048\n"
    expect is_refused(
      run_command("replay - --by notebook", input: "add milk first in home\nadd tea last\n"),
      "-:2: tea is new, so it needs first in LIST or last in LIST\n",
    )
    expect is_refused(
      replay(export, "add jam first in home\n"),
      "-:1: expected add NOTE SPOT, move NOTE SPOT or remove NOTE, "
        + "where SPOT is first, last, after NOTE or before NOTE\n",
    )
    expect is_refused(
      replay(export, "add jam first in", "--by notebook"),
      "last in LIST, after NOTE",
    )
    expect is_refused(replay(export, "", "--by folder"), "column called folder")
    expect is_refused(run_command("replay - --from - --by notebook"), "only one of the files")
    column = each("id", "position")
    expect is_refused(run_command("replay - --by {column}"), "can't be id or position")
  })
}

test "replay --by prints the model's lists, and each one's causes and wrong order" with scenarios {
  session = crowded.lists_session(each(0..40))
  models = session.model.lists
  wrong_lines = models.filter_map((_, list) => list.wrong_line)
  with_tool(() => {
    keys = replay(session.export(), session.text(), "--by notebook --keys")
    rows = keys.stdout.lines()[1..].map(line => line.cut_last(','))
    expect rows.map(row => Text(row.0))
      == models.keys().flat_map(name => models[name].meant.map(id => "{id},{name}"))

    result = replay(session.export(), session.text(), "--by notebook")
    exit_code: u8 = if wrong_lines.is_empty() { 0 } else { 1 }
    expect (result.exit_code, keys.exit_code) == (exit_code, exit_code)
    expect result.stdout.contains("Lists with a wrong order: {wrong_lines.size} of {models.size}")
    if wrong_lines.min() is some(line) {
      expect result.stdout.contains("at line {line}.\n\nStorage")
    }

    letters = rows.sum(row => (row.1 else "").size)
    expect result.stdout.contains(
      if rows.is_empty() { "no notes are left" } else { "the new keys take {letters} byte" }
    )

    sections = result.stdout.split_text("\nList ").list()[1..]
    collided = models.values().filter(list => not list.collisions.is_empty())
    expect sections.size == collided.size
    for at, list in collided {
      expect read_chains(sections[at].cut('\n').1 else "")
        == list.collisions.map(found => found.causes.map(cause => cause.change.line) + [found.line])
      for found in list.collisions {
        expect sections[at].contains("at line {found.line}: {session.edits[found.line - 1]}\n")
      }
    }
  })
}

test "a session whose comment hides an edit behind a lone CR is refused" with scenarios {
  with_tool(() => {
    write_file("session.txt", "add milk first\n# Monday\radd tea first\n")
    expect run_command("replay session.txt") == CommandResult {
      exit_code: 2,
      stderr: "room: session.txt:2: a CR isn't followed by an LF\n",
    }
  })
}

test "a session may have CRLF, and a CR inside a quoted word" with scenarios {
  with_tool(() => {
    write_file("session.txt", "# Monday\r\nadd milk first\r\nadd \"green\rtea\" last\r\n")
    expect run_command("replay session.txt --keys")
      == CommandResult { stdout: "id,key\nmilk,n\n\"green\rtea\",t\n" }
  })
}

test "a CR between two apostrophes is part of an id" with scenarios {
  with_tool(() => {
    expect run_command("replay - --keys", input: "add Ann's first\radd Bob's last\n")
      == CommandResult { stdout: "id,key\n\"Anns first\radd Bobs\",n\n" }
  })
}

test "a piped export can't be the session too, under another name" with scenarios {
  files = each("- --from /dev/stdin", "/dev/stdin --from -")
  with_tool(() => {
    expect run_command("replay {files}", input: "id,position\nmilk,1024\n") == CommandResult {
      exit_code: 2,
      stderr: "room: only one of the files can be standard input\n",
    }
  })
}
