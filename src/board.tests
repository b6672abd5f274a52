fn board_after(session: Str) -> Board {
  var board = Board.converted(OldBoard.of([]))
  for change in sessions.parse(session) { _ = board.apply(change.id, change.action) }
  board
}

fn keys_after(session: Str) -> Text {
  board_after(session).notes.map(note => "{note.id}={note.key}").join(" ")
}

const three = "add A last\nadd B last\nadd C last\n"

test "an edit gives only its own note a new key" {
  expect keys_after(three) == "A=n B=t C=w"
  expect keys_after(three + "add D before B") == "A=n D=q B=t C=w"
  expect keys_after(three + "move C first") == "C=g A=n B=t"
  expect keys_after(three + "move A after B") == "B=t A=u C=w"
  expect keys_after(three + "move A last") == "B=t C=w A=y"
  expect keys_after(three + "remove B") == "A=n C=w"
}

test "a note can be dropped where it already is" {
  expect keys_after(three + each("move B after A", "move B before C")) == "A=n B=r C=w"
  expect keys_after("add A first\nmove A last") == "A=n"
}

test "an edit that names the wrong notes is refused" {
  expect board_after(three + "add B first") fails Refusal.duplicate("B")
  expect board_after(
    three + each("move D first", "remove D", "move A after D")
  ) fails Refusal.missing("D")
  expect board_after(three + "move B before B") fails Refusal.beside_itself("B")
}
