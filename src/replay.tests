import ./model { Model }
import ./old_board { Row }
import ./sessions { Action, Spot }

fn replayed(rows: [Row], session: Str) -> Replay {
  var replay = Replay.new(OldBoard.of(rows))
  for change in sessions.parse(session) { replay.apply(change) }
  replay
}

// Two notes, and then notes that are each dropped just after the top one.
fn crowding(count: Int) -> Text {
  var session = "add top last\nadd bottom last\n"
  for number in 1..=count { session.add("add n{number} after top\n") }
  session
}

expect replayed([], crowding(52)).collisions.is_empty()

test "the 53rd note in one gap collides, and the 54th shows in the wrong place" {
  expect replayed([], crowding(53)).misplaced is none

  replay = replayed([], crowding(100))
  expect replay.collisions.map(collision => collision.change.id) == ["n53", "n54"]
  expect replay.misplaced == Misplaced {
    change: Edit { line: 56, id: "n54", action: :add(:after("top")) },
    meant_at: 1,
    shown_at: 2,
    shown_after: "n53",
  }

  expect replay.board.notes.size == 102 and replay.board.notes[1].id == "n100"
}

// The lines of the edits that led to the first collision.
fn cause_lines(rows: [Row], session: Str) -> List<Int> {
  replay = replayed(rows, session)
  causes = replay.history.causes(replay.collisions[0].drop, Set())
  causes.map(index => replay.history.drops[index].change.line)
}

expect cause_lines([], crowding(53)) == List.filled_by(52, at => at + 3)

// The positions of A and Z leave room for this many halvings.
fn with_room(halvings: Int) -> List<Row> {
  [Row { id: "A", position: 1.0 }, Row { id: "Z", position: 1.0 + F64.epsilon().ldexp(halvings) }]
}

test "edits in other gaps aren't causes" {
  session = "add b after A\nadd x last\nadd y after b\nadd c after A\nadd d after A"
  expect cause_lines(with_room(2), session) == [1, 4]
}

test "two notes that keep swapping places use up the gap" {
  session = "add b after A\nmove Z after A\nmove b after A\nmove Z after A"
  expect cause_lines(with_room(3), session) == [1, 2, 3]
}

test "an edit whose narrowing was undone isn't a cause" {
  session = "add b after A\nadd c after A\nremove b\nadd d after c\nadd e after c\nadd f after c"
  expect cause_lines(with_room(3), session + "\nadd g after c") == [1, 4, 5, 6]
}

test "no edit is blamed for an overflow" {
  rows = [Row { id: "A", position: 0.0 }, Row { id: "Z", position: 1.7e308 }]
  expect cause_lines(rows, "add b after A\nadd c after b").is_empty()
}

// Most of these have little room left, so that short sessions collide.
table Start | position: F64 {
  negative  | -1.0
  one       | 1.0
  one_up    | 1.0000000000000002
  four_up   | 1.0000000000000009
  large     | 1e20
  huge      | 1.7e308
}

type Pick = Int where 0 <= it < 6
type Verb = add | move | remove
type Side = first | last | after | before
data Gesture { verb: Verb, note: Pick, side: Side, anchor: Pick }

fn Gesture.as_edit(self, line: Int) -> Edit {
  spot: Spot = match @side {
    :first => :first
    :last => :last
    :after => :after("{@anchor}")
    :before => :before("{@anchor}")
  }

  action: Action = match @verb {
    :add => :add(spot)
    :move => :move(spot)
    :remove => :remove
  }

  Edit { line, id: "{@note}", action }
}

test "a replay agrees with a simple model" (starts: [Start; 4], gestures: List<Gesture>) {
  rows = List.filled_by(4, at => Row { id: "{at}", position: starts[at].position })
  var replay = Replay.new(OldBoard.of(rows))
  var model = Model.new(rows)
  for line, gesture in gestures {
    change = gesture.as_edit(line)
    if model.apply(change) { replay.apply(change) } else { expect replay.apply(change) fails _ }
    expect replay.board.notes.sorted_by(note => "{note.key}").map(note => note.id) == model.meant
    expect replay.collisions.map(collision => collision.change.line) == model.collision_lines
    expect replay.misplaced?.change.line == model.wrong_line
    if model.wrong_line == line {
      expect replay.original.notes.map(note => note.id) == model.shown()
      expect replay.misplaced?.shown_at == model.shown().find(change.id)
      expect replay.misplaced?.meant_at == model.meant.find(change.id)
    }
  }
}
