// The notes are named A, B, C and so on.
fn board_at(positions: [Position]) -> OldBoard {
  OldBoard.of(List.filled_by(positions.size, at => Row {
    id: "{Char('A' + u8(at))}",
    position: positions[at],
  }))
}

fn OldBoard.shown(self) -> Text { @notes.map(note => note.id).join("") }

// Unless it's given a serial, a new note is the youngest.
fn OldBoard.drop_note(edit self, id: Str, from: Size?, to: Size, serial: Int = 99) -> Placement {
  require Step { id, from, to }.fits(@notes.size)

  @apply(Step { id, from, to }, serial) else panic("the note wasn't removed")
}

test "a moved note goes halfway between the notes that are left" {
  var board = board_at([1.0, 2.0, 4.0])
  placed = board.drop_note("A", from: 0, to: 1)
  expect placed.note.position == 3.0 and not placed.collides() and board.shown() == "BAC"
  expect board.apply(Step { id: "B", from: 0, to: none }, 99) is none
  expect board.shown() == "AC"
}

test "a new note that ties with the previous one collides, but shows in the right place" {
  var board = board_at([1.0, 1.0000000000000002])
  expect board.drop_note("N", from: none, to: 1).collides()
  expect board.shown() == "ANB"
}

test "a moved note keeps its age, so the same tie goes against it" {
  var board = board_at([0.0, 1.0, 1.0000000000000002])
  expect board.drop_note("A", from: 0, to: 1).collides()
  expect board.shown() == "ABC"
}

test "a note that's dropped into an old tie shows after all of it" {
  var board = board_at([5.0, 5.0, 5.0])
  expect board.drop_note("N", from: none, to: 1).collides()
  expect board.shown() == "ABCN"
}

test "a note that's new to the board ties by the age that it's given" {
  var board = board_at([5.0, 5.0])
  expect board.drop_note("N", from: none, to: 1, serial: -1).collides()
  expect board.shown() == "NAB"
}

test "a midpoint that overflows collides" {
  var board = board_at([1e308, 1.5e308])
  expect board.drop_note("N", from: none, to: 1).collides()
  expect board.shown() == "ABN"
}
