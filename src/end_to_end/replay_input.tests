// How `replay` reads a session, and what it refuses.
import server/scenarios { CommandResult, run_command, write_file }
import ../main { is_refused, replay, with_tool }

test "replay says what's wrong with its input" with scenarios {
  with_tool(() => {
    write_file("session", "add a last\n\nmove a after b\n")
    expect run_command("replay session")
      == CommandResult { exit_code: 2, stderr: "room: session:3: there's no note b\n" }
    expect is_refused(
      run_command("replay -", input: "add a last\nadd a first"),
      "-:2: there's already a note a\n",
    )
    expect is_refused(
      run_command("replay -", input: "add a after a"),
      "-:1: a can't go beside itself\n",
    )
    expect is_refused(run_command("replay -", input: "drag a"), "-:1: expected add NOTE SPOT")
    expect is_refused(run_command("replay - --from -"), "only one of the files")
  })
}

test "a bad line refuses the session even after a wrong order" with scenarios {
  with_tool(() => {
    options = each("", "--keys")
    expect replay("id,position\na,7\nz,7\n", "add b after a\nremove c", options)
      == CommandResult { exit_code: 2, stderr: "room: -:2: there's no note c\n" }
  })
}

test "a line that isn't an edit is named before an earlier edit that can't be made" with scenarios {
  with_tool(() => {
    result = run_command("replay -", input: "add milk first\nremove tea\ndrag milk\n")
    expect is_refused(result, "-:3: expected add NOTE SPOT")
  })
}

test "ids that differ only in case or spaces are different notes" with scenarios {
  with_tool(() => {
    export = "id,position\na,7\nA,7\n a,7\n"
    session = "remove A\nadd 'a ' before ' a'"
    expect replay(export, session, "--keys").stdout == "id,key\na,f\na ,n\n a,v\n"
    expect replay(export, session).stdout.contains("First wrongly ordered note: 'a ', at line 2\n")
  })
}

test "a session whose comment hides an edit behind a lone CR is refused" with scenarios {
  with_tool(() => {
    write_file("session.txt", "add milk first\n# Monday\radd tea first\n")
    expect run_command("replay session.txt") == CommandResult {
      exit_code: 2,
      stderr: "room: session.txt:2: a CR isn't followed by an LF\n",
    }
  })
}

test "a session may have CRLF, and a CR inside a quoted word" with scenarios {
  with_tool(() => {
    write_file("session.txt", "# Monday\r\nadd milk first\r\nadd \"green\rtea\" last\r\n")
    expect run_command("replay session.txt --keys")
      == CommandResult { stdout: "id,key\nmilk,n\n\"green\rtea\",t\n" }
  })
}

test "a CR between two apostrophes is part of an id" with scenarios {
  with_tool(() => {
    expect run_command("replay - --keys", input: "add Ann's first\radd Bob's last\n")
      == CommandResult { stdout: "id,key\n\"Anns first\radd Bobs\",n\n" }
  })
}

test "a piped export can't be the session too, under another name" with scenarios {
  files = each("- --from /dev/stdin", "/dev/stdin --from -")
  with_tool(() => {
    expect run_command("replay {files}", input: "id,position\nmilk,1024\n") == CommandResult {
      exit_code: 2,
      stderr: "room: only one of the files can be standard input\n",
    }
  })
}
