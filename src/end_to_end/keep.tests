// `convert --keep`: first the keys that it keeps and fills in, and then its refusals.
import random
import server/scenarios { CommandResult }
import ../exports { Row }
import ../keeping_model
import ../main { convert, is_refused, replay, with_tool }
import ../ties_model { tie_warning, warning_for }
import ./drawn { DrawnRow, ListName, Spelling, TightKey, by_option, export_of, id_at, meaning_of }

const groceries = "id,position,key\nmilk,1024,e\nbread,2048,k\ntea,3072,q\nrice,4096,w\njam,2560,\n"

fn key_to_empty(line: Int, id: Str, key: Str) -> Text {
  "room: notes.csv:{line}: empty the key of {id}, since {key} doesn't fit its place\n"
}

fn refusal_of(named: [Row]) -> CommandResult {
  lines = named.map(
    note => key_to_empty(note.line, note.id, "{note.stored else panic("it's named for its key")}")
  )
  CommandResult { exit_code: 2, stderr: lines.join("") }
}

test "convert keeps stored keys, but only with --keep" with scenarios {
  with_tool(() => {
    expect convert(groceries, "--keep key")
      == CommandResult { stdout: "id,key\nmilk,e\nbread,k\njam,n\ntea,q\nrice,w\n" }
    expect convert(groceries)
      == CommandResult { stdout: "id,key\nmilk,d\nbread,i\njam,n\ntea,s\nrice,x\n" }
    expect convert("id,position,key\n", "--keep key") == CommandResult { stdout: "id,key\n" }
  })
}

test "convert --keep fills each run of empty cells from the top down" with scenarios {
  export = """
    sort_key,id,position
    w,rice,3072
    e,milk,1024
    f,bread,2048
    ,oil,0
    ,salt,-1024
    ,jam,1536
    ,tea,1280
    ,figs,4096
    ,eggs,5120
    """
  with_tool(() => {
    expect convert(export, "--keep sort_key") == CommandResult {
      stdout: "id,key\nsalt,c\noil,d\nmilk,e\ntea,en\njam,et\nbread,f\nrice,w\nfigs,y\neggs,z\n",
    }
  })
}

test "convert --keep works list by list" with scenarios {
  export = """
    id,notebook,position,key
    milk,home,1024,h
    plan,work,1024,h
    tea,home,2048,t
    call,work,2048,t
    map,trip,2048,
    jam,home,1024,
    memo,work,3072,
    tent,trip,1024,
    boots,trip,3072,
    """
  with_tool(() => {
    expect convert(export, "--by notebook --keep key") == CommandResult {
      stdout: """
        id,list,key
        milk,home,h
        jam,home,n
        tea,home,t
        plan,work,h
        call,work,t
        memo,work,w
        tent,trip,f
        map,trip,n
        boots,trip,v

        """,
      stderr: tie_warning("notes.csv:7", "jam", "milk", 2),
    }

    // Without --by they're one list, in which the keys repeat.
    expect convert(export, "--keep key") == CommandResult {
      exit_code: 2,
      stderr: key_to_empty(3, "plan", "h") + key_to_empty(5, "call", "t"),
    }
  })
}

// About half of the notes have a key that fits their place, until some of them are dragged.
fn partly_stored(seed: Int, lists: [ListName]) -> List<DrawnRow> {
  var rng = random.new(seed)
  var rows = List.filled_by(rng.below(TightKey.all.size + 1), _ => DrawnRow {
    list: lists[rng.below(lists.size)],
    position: Spelling.all[rng.below(Spelling.all.size)],
  })

  shown = List.filled_by(rows.size, at => at).sorted_by(at => rows[at].position.rank)
  for place, at in shown {
    if rng.below(2) == 0 { rows[at].key = TightKey.all[place] }
  }

  for edit row in rows {
    if rng.below(10) == 0 { row.position = Spelling.all[rng.below(Spelling.all.size)] }
    if rng.below(20) == 0 { row.key = TightKey.all[rng.below(TightKey.all.size)] }
  }

  rows
}

test "convert --keep agrees with a model, and gives the same again once its keys are stored"
    with scenarios {
  has_lists = each(false, true)
  rows = partly_stored(each(0..100), if has_lists { ListName.all[..3] } else { [ListName.home] })
  notes = meaning_of(rows, has_lists)
  options = "{by_option(has_lists)} --keep key"
  with_tool(() => {
    result = convert(export_of(rows), options)
    var expected = if has_lists { "id,list,key\n" } else { "id,key\n" }, printed = Map<Text, Text>()
    for shown in keeping_model.shown_by_list(notes) {
      keys = keeping_model.keys_for(shown) else {
        expect result == refusal_of(keeping_model.notes_to_empty(notes))
        return
      }

      for at, note in shown {
        expected.add("{note.id},{if has_lists { "{note.list}," } else { "" }}{keys[at]}\n")
        printed[note.id] = keys[at]
      }
    }

    expect result == CommandResult { stdout: expected, stderr: warning_for("notes.csv", notes) }

    stored = List.filled_by(rows.size, at => rows[at].line_with_key(at, printed[id_at(at)]))
    expect convert(drawn.header + stored.join(""), options) == result
  })
}

test "convert --keep needs just one key emptied when two notes change places" with scenarios {
  with_tool(() => {
    expect convert(groceries.replace("milk,1024", "milk,2800"), "--keep key")
      == CommandResult { exit_code: 2, stderr: key_to_empty(2, "milk", "e") }

    expect convert(groceries.replace("milk,1024,e", "milk,2800,"), "--keep key")
      == CommandResult { stdout: "id,key\nbread,k\njam,n\nmilk,o\ntea,q\nrice,w\n" }
  })
}

test "convert --keep names just the last note once it's dragged to the top" with scenarios {
  export = "id,position,key\nmilk,1024,e\nbread,2048,k\ntea,3072,q\nrice,0,w\n"
  with_tool(() => {
    expect convert(export, "--keep key") == CommandResult {
      exit_code: 2,
      stderr: "room: notes.csv:5: empty the key of rice, since w doesn't fit its place\n",
    }
  })
}

test "convert --keep names the keys to empty in all lists, and keeps the highest that it can"
    with scenarios {
  export = """
    id,notebook,position,key
    milk,home,2048,h
    tea,home,1024,t
    plan,work,3072,e
    memo,work,3500,
    call,work,4096,k
    bill,work,1024,q
    idea,work,2048,w
    """
  with_tool(() => {
    expect convert(export, "--by notebook --keep key") == CommandResult {
      exit_code: 2,
      stderr: key_to_empty(2, "milk", "h")
        + key_to_empty(4, "plan", "e")
        + key_to_empty(6, "call", "k"),
    }
  })
}

test "a refusal names the fewest keys, and emptying just those lets the export convert"
    with scenarios {
  has_lists = each(false, true)
  var rng = random.new(each(0..60))

  // With few keys, repeats are common, and so are several choices that are as small.
  few_keys: List<TightKey?> = [none, :b, :bab, :bb, :c, :n, :z]
  rows = List.filled_by(12, _ => DrawnRow {
    list: ListName.all[if has_lists { rng.below(3) } else { 0 }],
    position: Spelling.all[rng.below(Spelling.all.size)],
    key: few_keys[rng.below(few_keys.size)],
  })

  named = keeping_model.notes_to_empty(meaning_of(rows, has_lists))
  named_at = named.map(note => note.line - 2)
  options = "{by_option(has_lists)} --keep key"
  with_tool(() => {
    if not named.is_empty() {
      expect convert(export_of(rows), options) == refusal_of(named)
    }

    var emptied = copy rows
    for at in named_at { emptied[at].key = none }
    expect convert(export_of(emptied), options).exit_code == 0

    for at in named_at {
      var all_but_one = copy emptied
      all_but_one[at] = rows[at]
      expect convert(export_of(all_but_one), options).exit_code == 2
    }
  })
}

test "an export that's bad in another way is refused for that alone" with scenarios {
  with_tool(() => {
    expect convert("id,position,key\na,1,w\nb,2,e\nc,3,N\n", "--keep key") == CommandResult {
      exit_code: 2,
      stderr: "room: notes.csv:4: the key must be letters from a to z, and not end in a\n",
    }
  })
}

test "convert --keep names a cell or a column that it can't use" with scenarios {
  with_tool(() => {
    expect is_refused(
      convert("id,position,key\nmilk,1024,e\nbread,2048,ka\ntea,3072,\n", "--keep key"),
      "notes.csv:3: the key must be",
    )
    expect is_refused(
      convert(groceries, "--keep sort_key"),
      ":1: there's no column called sort_key",
    )
    expect is_refused(convert("id,key,position,key\n", "--keep key"), "two columns are called key")
    expect is_refused(convert(groceries, "--by key --keep key"), "--keep can't be the --by column")
    column = each("id", "position")
    result = convert("id,position\nbread,1024\nmilk,2048\n", "--keep {column}")
    expect is_refused(result, "--keep") and is_refused(result, "can't be id or position")
  })
}

test "replay doesn't take --keep" with scenarios {
  with_tool(() => {
    expect is_refused(replay(groceries, "", "--keep key"), "--keep")
  })
}
