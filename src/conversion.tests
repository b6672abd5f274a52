fn rows_of(lines: [Str]) -> List<Row> {
  exports.parse("id,list,position,key\n" + lines.join("\n"), "list", "key")
}

fn shown(board: Board) -> Text { board.notes.map(note => "{note.id}={note.key}").join(" ") }

fn ids_to_empty(rows: List<Row>) -> Text {
  _ = converted_by_list(rows) catch refusal { return refusal.to_empty.map(row => row.id).join(" ") }
  ""
}

test "a key stays with its note when the rows are sorted" {
  expect shown(converted(rows_of(["C,,3,w", "B,,2,", "A,,1,e"]))) == "A=e B=n C=w"
}

test "a note that was dragged past another clashes with it" {
  rows = rows_of(["A,,9,e", "B,,2,k", "C,,3,q", "D,,4,"])
  expect converted(rows) fails KeysDontFit { .. }
  expect ids_to_empty(rows) == "A"
}

test "in a tie, the older note's key has to sort first" {
  expect shown(converted(rows_of(["A,,0,e", "B,,-0,", "C,,0,w"]))) == "A=e B=n C=w"
  rows = rows_of(["A,,0,w", "B,,-0,e"])
  expect converted(rows) fails KeysDontFit { .. }
  expect ids_to_empty(rows) == "B"
}

test "lists may use the same keys, but a note that brings one into a list clashes" {
  boards = converted_by_list(rows_of(["P,work,1,h", "A,home,1,h", "X,,1,", "Q,work,2,", "Y,,2,"]))
  expect boards.map((name, board) => "{name}: {shown(board)}")
    == ["work: P=h Q=q", "home: A=h", ": X=h Y=t"]
  rows = rows_of(["P,work,1,h", "A,home,1,h", "B,work,2,h"])
  expect converted_by_list(rows) fails KeysDontFit { .. }
  expect ids_to_empty(rows) == "B"
}
