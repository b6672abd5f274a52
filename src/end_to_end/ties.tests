// The warning about notes that tie in an export.
import server/scenarios { CommandResult, start_command }
import ../main { convert, replay, run_on, with_tool }
import ../ties_model { tie_warning, warning_for }
import ./drawn { DrawnRow, by_option, export_of, meaning_of }

test "convert warns of a tie, which rounding may have made" with scenarios {
  with_tool(() => {
    expect convert("id,position\nbread,1024.0\nmilk,1024.0\n") == CommandResult {
      stdout: "id,key\nbread,h\nmilk,t\n",
      stderr: "room: notes.csv:3: milk ties with bread (line 2). "
        + "If the export rounded its positions, the order may be wrong\n",
    }

    expect convert("id,position\nbread,1024.0000000000005\nmilk,1024.0\n")
      == CommandResult { stdout: "id,key\nmilk,h\nbread,t\n" }
  })
}

test "replay warns of the topmost tie in the first list that has one" with scenarios {
  export = """
    id,notebook,position
    milk,home,1024
    memo,work,2048
    bill,work,2048
    plan,work,1024
    tea,home,2048
    call,work,1024
    """
  with_tool(() => {
    expect replay(export, "add jam after milk\n", "--by notebook") == CommandResult {
      stdout: """
        Replayed 1 edit, leaving 7 notes in 2 lists.

        Lists with a wrong order: 0 of 2.

        Storage: the new keys take 7 bytes, where old positions take 56 bytes.
          A key averages 1.0 bytes, and the longest has 1.

        """,
      stderr: tie_warning("notes.csv:7", "call", "plan", 5),
    }
  })
}

// Rounding can only change an order by making a tie, so no wrong order passes in silence.
test "every command that reads an export warns just when two notes of a list tie" (
  rows: List<DrawnRow>,
  has_lists: Bool,
) with scenarios {
  export = export_of(rows.map(row => DrawnRow { ..row, key: none }))
  warning = warning_for("notes.csv", meaning_of(rows, has_lists))
  with_tool(() => {
    for command in ["convert", "convert --keep key", "replay - --from", "replay - --keys --from"] {
      result = run_on(export, "{command} notes.csv {by_option(has_lists)}")
      expect (result.exit_code, result.stderr) == (0, warning)
    }
  })
}

test "a warning takes one line, and gives the lines at which the rows begin" with scenarios {
  with_tool(() => {
    expect convert("id,position\n\n\"brown\nbread\",0\nmilk,-0\n").stderr
      == tie_warning("notes.csv:5", "milk", "brown\\x0abread", 3)
  })
}

test "a tie is warned of if the output is lost, but not if the run is refused" with scenarios {
  with_tool(() => {
    expect convert("id,position\na,1\nb,1\nb,2\n")
      == CommandResult { exit_code: 2, stderr: "room: notes.csv:4: there's already a note b\n" }
    expect replay("id,notebook,position\na,,1\nb,,1\n", "remove c", "--by notebook")
      == CommandResult { exit_code: 2, stderr: "room: -:1: there's no note c\n" }

    process = start_command("convert notes.csv")
    process.close_output()
    expect process.wait_for_exit(1m) == 3
    expect process.stderr().starts_with(tie_warning("notes.csv:3", "b", "a", 2))
  })
}
