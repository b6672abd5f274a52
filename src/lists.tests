import ./crowded
import ./gestures { Gesture, ListPick }
import ./lists_model { ListsModel }
import ./replay { lines_behind }

fn replayed(rows: [Row], session: Str) -> Lists {
  require Set.of(rows.map(row => row.id)).size == rows.size

  var lists = Lists.of(rows)
  for change in sessions.parse(session, has_lists: true) {
    lists.apply(change, rows.size + change.line)
  }

  lists
}

fn Lists.shown(self) -> Text {
  @replays
    .map((name, replay) => "{name}:" + replay.board.notes.map(note => note.id).join(""))
    .join(" ")
}

// Only the list called tie has no room between its notes.
const start: List<Row> = [
  Row { id: "A", position: 1024.0, list: "home" },
  Row { id: "P", position: 7.0, list: "tie" },
  Row { id: "B", position: 2048.0, list: "home" },
  Row { id: "Q", position: 7.0, list: "tie" },
]

test "a spot decides its note's list" {
  expect replayed(start, "move A last").shown() == "home:BA tie:PQ"
  expect replayed(start, "move A last in home").shown() == "home:BA tie:PQ"
  expect replayed(start, "move A first in tie").shown() == "home:B tie:APQ"
  expect replayed(start, "move Q before B\nadd C after P").shown() == "home:AQB tie:PC"
}

test "a list lasts from its first mention, even once it's emptied" {
  session = "add a last in y\nmove a last in x\nmove a last in ''\nadd b first in y"
  expect replayed([], session).shown() == "y:b x: :a"
}

test "an edit that names the wrong notes, or no list for a new one, is refused" {
  expect replayed(start, "add A first in tie") fails Refusal.duplicate("A")
  expect replayed(
    start,
    each("move D first in home", "remove D", "move A after D"),
  ) fails Refusal.missing("D")
  expect replayed(start, each("move A before A", "move A after A")) fails Refusal.beside_itself("A")
  expect replayed(start, each("add C first", "add C last")) fails Refusal.no_list("C")
}

test "a note keeps its age when it changes lists" {
  expect replayed(start, "move B after P").first_wrong() is none
  expect replayed(start, "move A after P").first_wrong() == ("tie", 1)
  expect replayed(start, "remove B\nadd B last in home\nmove B after P").first_wrong() == ("tie", 3)
}

test "a note that's added to a stopped list has its age when it leaves" {
  rows = start + [Row { id: "F", position: 1e20, list: "far" }]
  session = "move A after P\nadd x last in tie\nadd y last in far\n"
  expect replayed(rows, session + "move x after F").replays["far"].misplaced is none
  expect replayed(rows, session + "move x last in far").replays["far"].misplaced?.shown_at == 1
}

fn Lists.expect_like(self, model: ListsModel) {
  expect @replays.keys() == model.lists.keys()
  for name, replay in @replays {
    list = model.lists[name]
    expect replay.board.notes.sorted_by(note => "{note.key}").map(note => note.id) == list.meant
    expect replay.misplaced?.change.line == list.wrong_line
    if list.wrong_line is none {
      expect replay.original.notes.map(note => (note.id, F64(note.position)))
        == list.oldest_first.sorted_by(note => note.position).map(note => (note.id, note.position))
    }

    expect replay.collisions.map(collision => collision.change.line)
      == list.collisions.map(collision => collision.line)
    for at, collision in replay.collisions {
      expect lines_behind(replay, collision)
        == list.collisions[at].causes.map(cause => cause.change.line)
    }
  }
}

test "crowded lists collide and stop just as the model's do" {
  session = crowded.lists_session(each(0..200))
  var lists = Lists.of(session.rows), model = ListsModel.new(session.rows)
  for change in session.edits {
    lists.apply(change, session.rows.size + change.line)
    expect model.apply(change)
    lists.expect_like(model)
  }
}

test "any edits are made or refused as in the model" (
  homes: [ListPick; 4],
  gestures: List<Gesture>,
) {
  rows = List.filled_by(4, at => Row { id: "{at}", position: 7.0, list: "{homes[at]}" })
  var lists = Lists.of(rows), model = ListsModel.new(rows)
  for line, gesture in gestures {
    change = gesture.as_edit(line)
    serial = rows.size + line
    if model.apply(change) {
      lists.apply(change, serial)
    } else {
      expect lists.apply(change, serial) fails _
    }

    lists.expect_like(model)
  }
}
