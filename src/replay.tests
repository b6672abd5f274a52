import ./crowded { Spacing }
import ./exports { Row }
import ./gestures { Gesture }
import ./model { Model, ModelNote }

fn replayed(rows: [Row], session: Str) -> Replay {
  require Set.of(rows.map(row => row.id)).size == rows.size

  var replay = Replay.new(OldBoard.of(rows))
  for change in sessions.parse(session) {
    replay.apply(change, change.action, rows.size + change.line)
  }

  replay
}

// Two notes, and then notes that are each dropped just after the top one.
fn crowding(count: Int) -> Text {
  var session = "add top last\nadd bottom last\n"
  for number in 1..=count { session.add("add n{number} after top\n") }
  session
}

expect replayed([], crowding(52)).collisions.is_empty()

test "the 53rd note in one gap collides, and the 54th shows in the wrong place" {
  expect replayed([], crowding(53)).misplaced is none

  replay = replayed([], crowding(100))
  expect replay.collisions.map(collision => collision.change.id) == ["n53", "n54"]
  expect replay.misplaced == Misplaced {
    change: Edit { line: 56, id: "n54", action: :add(:after("top")) },
    meant_at: 1,
    shown_at: 2,
    shown_after: "n53",
  }

  expect replay.board.notes.size == 102 and replay.board.notes[1].id == "n100"
}

// The lines of the edits that led to a collision.
pub fn lines_behind(replay: Replay, collision: Collision) -> List<Int> {
  replay.history.causes(collision.drop, Set()).map(index => replay.history.drops[index].change.line)
}

// The lines of the edits that led to the first collision.
fn cause_lines(rows: [Row], session: Str) -> List<Int> {
  replay = replayed(rows, session)
  lines_behind(replay, replay.collisions[0])
}

expect cause_lines([], crowding(53)) == List.filled_by(52, at => at + 3)

// The positions of A and Z leave room for this many halvings.
fn with_room(halvings: Int) -> List<Row> {
  [Row { id: "A", position: 1.0 }, Row { id: "Z", position: 1.0 + F64.epsilon().ldexp(halvings) }]
}

test "edits in other gaps aren't causes" {
  session = "add b after A\nadd x last\nadd y after b\nadd c after A\nadd d after A"
  expect cause_lines(with_room(2), session) == [1, 4]
}

test "two notes that keep swapping places use up the gap" {
  session = "add b after A\nmove Z after A\nmove b after A\nmove Z after A"
  expect cause_lines(with_room(3), session) == [1, 2, 3]
}

test "an edit whose narrowing was undone isn't a cause" {
  session = "add b after A\nadd c after A\nremove b\nadd d after c\nadd e after c\nadd f after c"
  expect cause_lines(with_room(3), session + "\nadd g after c") == [1, 4, 5, 6]
}

// Notes whose positions are this many floats above 1.
fn floats_apart(notes: [(Str, u8)]) -> List<Row> {
  notes.map(((id, floats)) => Row { id, position: 1.0 + F64.epsilon() * F64(floats) })
}

test "edits are still causes once their gap has joined an old tie" {
  rows = floats_apart([("A", 0), ("X", 9), ("M", 0), ("Z", 8)])
  narrowing = "add b after M\nadd c after M\nadd d after M\n"
  replay = replayed(rows, narrowing + "move X after A\nremove M\nadd y after X")
  expect replay.collisions.map(collision => lines_behind(replay, collision)) == [[], [1, 2, 3]]
}

test "one late drop in a small gap doesn't hide the edits that used up the wide one beside it" {
  rows = floats_apart([("A", 0), ("M", 4), ("Z", 68)])
  narrowing = List.filled_by(6, at => "add n{at} after M\n").join("")
  joining = "add b after A\n" + each("remove M", "move M last")
  session = narrowing + joining + "\nadd c after b\nadd d after c"
  expect cause_lines(rows, session) == [1, 2, 3, 4, 5, 9]
}

test "no edit is blamed for an overflow" {
  rows = [Row { id: "A", position: 0.0 }, Row { id: "Z", position: 1.7e308 }]
  expect cause_lines(rows, "add b after A\nadd c after b").is_empty()
}

test "each collision has the causes that the model gives it" {
  session = crowded.session(each(0..300), crowded.mixed, each(Spacing.all))
  replay = replayed(session.rows, session.text())
  expect replay.collisions.map(
    collision => (collision.change.line, lines_behind(replay, collision))
  )
    == session.model.collisions.map(
      collision => (collision.line, collision.causes.map(cause => cause.change.line))
    )
}

// How wide the gap that holds a note's spot was after a line, in a session that only adds notes.
// It's none while that spot was at an end.
fn gap_after(model: Model, id: Str, line: Int) -> F64? {
  notes = model.meant.filter_map(each => model.oldest_first.first_where(note => note.id == each))
  at = notes.find_where(note => note.id == id) else panic("no note is removed")
  low = try notes[..at].last_where(note => (note.line else 0) <= line)
  high = try notes[at + 1..].first_where(note => (note.line else 0) <= line)
  high.position - low.position
}

// This follows no chain of edits, so it can't share a mistake about one with the code or the model.
test "while notes are only added, the causes are just the edits that made the gap smaller" {
  session = crowded.session(each(0..100), [:add])
  replay = replayed(session.rows, session.text())
  for collision in replay.collisions {
    var narrowing = List<Int>()
    for line in 1..collision.change.line {
      before = gap_after(session.model, collision.change.id, line - 1) else continue
      after = gap_after(session.model, collision.change.id, line) else continue
      if after < before { narrowing.push(line) }
    }

    expect lines_behind(replay, collision) == narrowing
  }
}

// The distance between the nearest notes on each side of a stretch that has none inside it.
fn room_around(notes: [ModelNote], low: F64, high: F64) -> F64 {
  positions = notes.map(note => note.position)
  (positions.filter(position => position >= high).min() else F64.infinity())
    - (positions.filter(position => position <= low).max() else -F64.infinity())
}

// The most room that a stretch had before an edit took some for good, or 0 if none did by line
// `end`.
fn room_before_squeeze(session: crowded.Session<Model>, low: F64, high: F64, end: Int) -> F64 {
  var model = Model.new(session.rows), most = 0.0
  for change in session.edits.filter(change => change.line <= end) {
    room = room_around(model.oldest_first.filter(note => note.id != change.id), low, high)
    if room >= most { most = 0.0 }
    _ = model.apply(change)
    is_squeezed = room.is_finite() and room_around(model.oldest_first, low, high) < room
    if is_squeezed and change.line < end { most = max(most, room) }
  }

  most
}

// This looks only at positions, so it too can't share a mistake about which gap has which causes.
test "whatever is moved or removed, the causes account for all the room that a collision lost" {
  session = crowded.session(each(0..300), crowded.mixed, each(Spacing.all))
  replay = replayed(session.rows, session.text())
  for collision in replay.collisions {
    low = collision.placed.previous?.position else continue
    high = collision.placed.next?.position else continue
    if low == high { continue }  // A tie is on the edge of two gaps, so it has no one spot.
    causes = replay.history.causes(collision.drop, Set())
    gaps = causes.filter_map(index => replay.history.drops[index].gap) + [high - low]
    expect gaps[0] >= room_before_squeeze(session, low, high, collision.change.line)

    // No step is missing. At worst, a midpoint rounds to leave one float out of three.
    for at in 1..gaps.size { expect gaps[at - 1] / 3.0 <= gaps[at] < gaps[at - 1] }
  }
}

// Most of these have little room left, so that short sessions collide.
table Start | position: F64 {
  negative  | -1.0
  one       | 1.0
  one_up    | 1.0000000000000002
  four_up   | 1.0000000000000009
  large     | 1e20
  huge      | 1.7e308
}

test "a replay agrees with a simple model" (starts: [Start; 4], gestures: List<Gesture>) {
  rows = List.filled_by(4, at => Row { id: "{at}", position: starts[at].position })
  var replay = Replay.new(OldBoard.of(rows))
  var model = Model.new(rows)
  for line, gesture in gestures {
    change = gesture.as_edit(line)
    serial = rows.size + line
    if model.apply(change) {
      replay.apply(change, change.action, serial)
    } else {
      expect replay.apply(change, change.action, serial) fails _
    }

    expect replay.board.notes.sorted_by(note => "{note.key}").map(note => note.id) == model.meant
    expect replay.collisions.map(collision => collision.change.line)
      == model.collisions.map(collision => collision.line)
    expect replay.misplaced?.change.line == model.wrong_line
    if model.wrong_line == line {
      expect replay.original.notes.map(note => note.id) == model.shown()
      expect replay.misplaced?.shown_at == model.shown().find(change.id)
      expect replay.misplaced?.meant_at == model.meant.find(change.id)
    }
  }
}
