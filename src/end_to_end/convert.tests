// `convert`, with and without `--by`.
import server/scenarios { CommandResult, run_command }
import ../main { convert, is_refused, with_tool }
import ../ties_model { tie_warning, warning_for }
import ./drawn { DrawnRow, ListName, export_of, id_at, meaning_of }

test "convert keeps the order that the user saw, with ties in the order of their rows"
    with scenarios {
  with_tool(() => {
    export = "id,position\nzoo,2048\n\"milk, eggs\",1024\nbank,2048\n"
    expect convert(export) == CommandResult {
      stdout: "id,key\n\"milk, eggs\",f\nzoo,n\nbank,v\n",
      stderr: tie_warning("notes.csv:4", "bank", "zoo", 2),
    }

    expect run_command("convert -", input: "id,position\n") == CommandResult { stdout: "id,key\n" }
  })
}

test "convert finds its columns by name, and compares positions as numbers" with scenarios {
  with_tool(() => {
    expect run_command("convert -", input: "position,id\n0,tea\n-1e3,\"milk, eggs\"\n-0,rice\n")
      == CommandResult {
        stdout: "id,key\n\"milk, eggs\",f\ntea,n\nrice,v\n",
        stderr: tie_warning("-:4", "rice", "tea", 2),
      }
  })
}

test "convert agrees with a simple model" (rows: List<DrawnRow>) with scenarios {
  var expected = List<Text>()
  for rank in 0..=4 {
    for at, row in rows {
      if row.position.rank == rank { expected.push(id_at(at)) }
    }
  }

  with_tool(() => {
    printed = convert(export_of(rows)).stdout.lines()[1..].map(line => line.cut(','))
    expect printed.map(cells => Text(cells.0)) == expected
    for at in 1..printed.size { expect (printed[at - 1].1 else "") < (printed[at].1 else "") }
  })
}

test "convert says what's wrong with its input" with scenarios {
  with_tool(() => {
    expect convert("id,position\na,1\na,2\n")
      == CommandResult { exit_code: 2, stderr: "room: notes.csv:3: there's already a note a\n" }
    expect is_refused(run_command("convert missing.csv"), "no such file")
    expect is_refused(run_command("convert -", input: [0xff]), "isn't UTF-8")
  })
}

test "convert --by prints each list in its own order" with scenarios {
  export = """
    id,title,notebook,position
    plan,Plan,work,2048
    tea,Tea,"home, old",1024
    idea,Idea,,5
    call,Call,work,1024
    milk,Milk,"home, old",1024
    memo,Memo,Work,1024
    bill,Bill,work,3072
    """
  with_tool(() => {
    expect convert(export, "--by notebook") == CommandResult {
      stdout: """
        id,list,key
        call,work,f
        plan,work,n
        bill,work,v
        tea,"home, old",h
        milk,"home, old",t
        idea,,n
        memo,Work,n

        """,
      stderr: tie_warning("notes.csv:6", "milk", "tea", 3),
    }

    expect run_command("convert - --by notebook", input: "id,notebook,position\n")
      == CommandResult { stdout: "id,list,key\n" }
    expect run_command("convert - --by ''", input: ",id,position\nhome,a,1\n")
      == CommandResult { stdout: "id,list,key\na,home,n\n" }
  })
}

test "each list converts to just the keys that it would get alone" (rows: List<DrawnRow>)
    with scenarios {
  var alone = Map<ListName, Text>()
  for at, row in rows {
    alone.get_or_insert(row.list, drawn.header).add(row.line(at))
  }

  with_tool(() => {
    var expected = "id,list,key\n"
    for list, export in alone {
      output = convert(export).stdout
      for line in output.lines()[1..] { expected.add(line.replace(",", ",{list.text},") + "\n") }
    }

    warning = warning_for("notes.csv", meaning_of(rows, has_lists: true))
    expect convert(export_of(rows), "--by notebook")
      == CommandResult { stdout: expected, stderr: warning }
  })
}

test "convert --by names a column that it can't use" with scenarios {
  with_tool(() => {
    export = "id,notebook,position,tag,tag\nmilk,home,1,a,b\nmilk,work,1,a,b\n"
    expect is_refused(convert(export, "--by folder"), ":1: there's no column called folder")
    expect is_refused(run_command("convert - --by folder"), ":1: there's no column called folder")
    expect is_refused(convert(export, "--by Notebook"), "no column called Notebook")
    expect is_refused(convert(export, "--by tag"), ":1: two columns are called tag")
    column = each("id", "position")
    expect is_refused(convert(export, "--by {column}"), "can't be id or position")
  })
}

test "an id can't be in two lists" with scenarios {
  with_tool(() => {
    expect is_refused(
      run_command("convert - --by notebook", input: "id,notebook,position\na,home,1\na,work,1\n"),
      "-:3: there's already a note a\n",
    )
  })
}
