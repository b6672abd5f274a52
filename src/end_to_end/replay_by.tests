// `replay --by`, which keeps lists apart.
import server/scenarios { CommandResult, run_command }
import ../crowded
import ../main { is_refused, replay, with_tool }
import ../ties_model { tie_warning }
import ./chains { read_chains }

test "a drop doesn't collide with a note in another list" with scenarios {
  export = """
    id,notebook,position
    milk,home,1024
    plan,work,1024
    tea,home,2048
    call,work,2048
    """
  session = """
    add jam after milk
    move plan before tea
    move call first in trip
    """
  with_tool(() => {
    expect replay(export, session, "--by notebook") == CommandResult {
      stdout: """
        Replayed 3 edits, leaving 5 notes in 3 lists.

        Lists with a wrong order: 0 of 3.

        Storage: the new keys take 5 bytes, where old positions take 40 bytes.
          A key averages 1.0 bytes, and the longest has 1.

        """,
    }
  })
}

test "replay --by --keys prints the lists in the order that they began" with scenarios {
  export = """
    id,notebook,position
    milk,home,1024
    plan,work,1024
    tea,home,2048
    call,work,2048
    map,trip,1024
    """
  session = """
    add idea last in ""
    move plan after milk
    move tea first
    move call first in "some day"
    move map last in work
    remove milk
    add milk before map
    """
  with_tool(() => {
    expect replay(export, session, "--by notebook --keys") == CommandResult {
      stdout: """
        id,list,key
        tea,home,d
        plan,home,n
        milk,work,g
        map,work,n
        idea,,n
        call,some day,n

        """,
    }
  })
}

test "each list that collided has its own collisions and verdict" with scenarios {
  export = """
    id,notebook,position
    milk,home,1024
    bread,home,1024.000000000001
    map,trip,1024
    plan,work,1024
    call,work,1024
    pen,shop,1024
    ink,shop,1024.0000000000002
    """
  session = """
    add tea after milk
    add memo after plan
    add jam after milk
    add pad after pen
    add tent last in trip
    add note after plan
    add rice before tea
    """
  with_tool(() => {
    expect replay(export, session, "--by notebook") == CommandResult {
      exit_code: 1,
      stdout: """
        Replayed 7 edits, leaving 14 notes in 4 lists.

        List home:
        Collision at line 7: add rice before tea
          Its old position is 1024.0000000000005, which isn't between jam (1024.0000000000002) and tea (1024.0000000000005).
          These edits narrowed the gap:
            line 1: add tea after milk (halved a gap of 9.094947017729282e-13)
            line 3: add jam after milk (halved a gap of 4.547473508864641e-13)

        First wrongly ordered note: rice, at line 7
          It belongs in place 3, but the old app shows it in place 4, after tea.

        List work:
        Collision at line 2: add memo after plan
          Its old position is 1024, which isn't between plan (1024) and call (1024).
          No earlier edit narrowed the gap.

        First wrongly ordered note: memo, at line 2
          It belongs in place 2, but the old app shows it in place 3, after call.

        List shop:
        Collision at line 4: add pad after pen
          Its old position is 1024, which isn't between pen (1024) and ink (1024.0000000000002).
          No earlier edit narrowed the gap.

        Every tie fell the right way, so both versions showed the same order throughout.

        Lists with a wrong order: 2 of 4, first work at line 2.

        Storage: the new keys take 14 bytes, where old positions take 112 bytes.
          A key averages 1.0 bytes, and the longest has 1.

        """,
      stderr: tie_warning("notes.csv:6", "call", "plan", 5),
    }
  })
}

test "a move from another list is reported as a move, as a collision and as a cause"
    with scenarios {
  export = """
    id,notebook,position
    milk,home,1024.0
    bread,home,1024.0000000000005
    plan,work,5.0
    call,work,6.0
    """
  session = "move plan after milk\nmove call after milk\n"
  with_tool(() => {
    expect replay(export, session, "--by notebook") == CommandResult {
      stdout: """
        Replayed 2 edits, leaving 4 notes in 2 lists.

        List home:
        Collision at line 2: move call after milk
          Its old position is 1024, which isn't between milk (1024) and plan (1024.0000000000002).
          These edits narrowed the gap:
            line 1: move plan after milk (halved a gap of 4.547473508864641e-13)

        Every tie fell the right way, so both versions showed the same order throughout.

        Lists with a wrong order: 0 of 2.

        Storage: the new keys take 4 bytes, where old positions take 32 bytes.
          A key averages 1.0 bytes, and the longest has 1.

        """,
    }
  })
}

test "a note that leaves a stopped list is judged in its new one" with scenarios {
  export = """
    id,notebook,position
    a,home,1024
    b,home,1024
    p,work,1024.0000000000002
    q,work,1024.0000000000007
    far,old stuff,100000000000000000000
    """
  session = """
    add c after a
    add d last in home
    add e after p
    move d after e
    move a last in "old stuff"
    """
  with_tool(() => {
    expect replay(export, session, "--by notebook") == CommandResult {
      exit_code: 1,
      stdout: """
        Replayed 5 edits, leaving 8 notes in 3 lists.

        List home:
        Collision at line 1: add c after a
          Its old position is 1024, which isn't between a (1024) and b (1024).
          No earlier edit narrowed the gap.

        First wrongly ordered note: c, at line 1
          It belongs in place 2, but the old app shows it in place 3, after b.

        List work:
        Collision at line 4: move d after e
          Its old position is 1024.0000000000005, which isn't between e (1024.0000000000005) and q (1024.0000000000007).
          These edits narrowed the gap:
            line 3: add e after p (halved a gap of 4.547473508864641e-13)

        First wrongly ordered note: d, at line 4
          It belongs in place 3, but the old app shows it in place 2, after p.

        List 'old stuff':
        Collision at line 5: move a last in 'old stuff'
          Its old position is 100000000000000000000, which isn't after far (100000000000000000000).
          No earlier edit narrowed the gap.

        First wrongly ordered note: a, at line 5
          It belongs in place 2, but the old app shows it in place 1.

        Lists with a wrong order: 3 of 3, first home at line 1.

        Storage: the new keys take 8 bytes, where old positions take 64 bytes.
          A key averages 1.0 bytes, and the longest has 1.

        """,
      stderr: tie_warning("notes.csv:3", "b", "a", 2),
    }
  })
}

test "without --from there are no lists at first, and an emptied list still counts" with scenarios {
  with_tool(() => {
    expect run_command("replay - --by notebook") == CommandResult {
      stdout: """
        Replayed 0 edits, leaving 0 notes in 0 lists.

        Lists with a wrong order: 0 of 0.

        Storage: no notes are left, so the keys take 0 bytes.

        """,
    }

    expect run_command("replay - --by notebook", input: "add a last in home\nremove a").stdout
      .starts_with(
        "Replayed 2 edits, leaving 0 notes in 1 list.\n\nLists with a wrong order: 0 of 1."
      )
  })
}

test "a list's name is quoted, and can't send an escape code to the terminal" with scenarios {
  with_tool(() => {
    export = "id,notebook,position\na,,1e20\nb,\x1b[2J,1e20\n"
    report = replay(export, "add c first in \"\"\nadd d before b", "--by notebook").stdout
    expect report.contains("List '':\nCollision at line 1: add c first in ''\n")
    expect report.contains("Lists with a wrong order: 2 of 2, first '' at line 1.\n")
    expect report.contains("[2J") and not report.has(0x1b)
  })
}

test "replay says what's wrong with its lists" with scenarios {
  with_tool(() => {
    export = "id,notebook,position\nmilk,home,1024\nplan,work,1024\ntea,home,2048\ncall,work,2048\n"
    expect is_refused(
      run_command("replay - --by notebook", input: "add milk first in home\nadd tea last\n"),
      "-:2: tea is new, so it needs first in LIST or last in LIST\n",
    )
    expect is_refused(
      replay(export, "add jam first in home\n"),
      "-:1: expected add NOTE SPOT, move NOTE SPOT or remove NOTE, "
        + "where SPOT is first, last, after NOTE or before NOTE\n",
    )
    expect is_refused(
      replay(export, "add jam first in", "--by notebook"),
      "last in LIST, after NOTE",
    )
    expect is_refused(replay(export, "", "--by folder"), "column called folder")
    expect is_refused(run_command("replay - --from - --by notebook"), "only one of the files")
    column = each("id", "position")
    expect is_refused(run_command("replay - --by {column}"), "can't be id or position")
  })
}

test "replay --by prints the model's lists, and each one's causes and wrong order" with scenarios {
  session = crowded.lists_session(each(0..40))
  models = session.model.lists
  wrong_lines = models.filter_map((_, list) => list.wrong_line)
  with_tool(() => {
    keys = replay(session.export(), session.text(), "--by notebook --keys")
    rows = keys.stdout.lines()[1..].map(line => line.cut_last(','))
    expect rows.map(row => Text(row.0))
      == models.keys().flat_map(name => models[name].meant.map(id => "{id},{name}"))

    result = replay(session.export(), session.text(), "--by notebook")
    exit_code: u8 = if wrong_lines.is_empty() { 0 } else { 1 }
    expect (result.exit_code, keys.exit_code) == (exit_code, exit_code)
    expect result.stdout.contains("Lists with a wrong order: {wrong_lines.size} of {models.size}")
    if wrong_lines.min() is some(line) {
      expect result.stdout.contains("at line {line}.\n\nStorage")
    }

    letters = rows.sum(row => (row.1 else "").size)
    expect result.stdout.contains(
      if rows.is_empty() { "no notes are left" } else { "the new keys take {letters} byte" }
    )

    sections = result.stdout.split_text("\nList ").list()[1..]
    collided = models.values().filter(list => not list.collisions.is_empty())
    expect sections.size == collided.size
    for at, list in collided {
      expect read_chains(sections[at].cut('\n').1 else "")
        == list.collisions.map(found => found.causes.map(cause => cause.change.line) + [found.line])
      for found in list.collisions {
        expect sections[at].contains("at line {found.line}: {session.edits[found.line - 1]}\n")
      }
    }
  })
}
