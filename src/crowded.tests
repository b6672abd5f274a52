// Makes sessions that collide many times before the old app shows a wrong order, which would end
// the search for collisions. Edits that are simply generated seldom get that far.
import random
import ./exports { Row }
import ./lists_model { ListsModel }
import ./model { Model }
import ./sessions { Action, Edit, Spot }

pub type Verb = add | move | remove
pub type Spacing = similar | lopsided

// `model` has made all of the edits.
pub data Session<M> { rows: List<Row>, edits: List<Edit>, model: M }

pub fn Session.export(self) -> Text {
  "id,notebook,position\n" + @rows.map(row => "{row.id},{row.list},{row.position}\n").join("")
}

pub fn Session.text(self) -> Text { @edits.map(change => "{change}\n").join("") }

pub const mixed: List<Verb> = [:add, :add, :add, :move, :move, :remove]

const tries = 80

// Each edit's verb is one of `verbs`. Only the last few tries may leave a note in the wrong place.
pub fn session(seed: Int, verbs: [Verb], spacing: Spacing = :similar) -> Session<Model> {
  var rng = random.new(u64(seed))
  rows = match spacing {
    :similar => crowded_rows(edit rng)
    :lopsided => lopsided_rows(edit rng)
  }

  var model = Model.new(rows), edits = List<Edit>()
  for attempt in 0..tries {
    change = random_edit(edit rng, verbs, model.meant, edits)
    var changed = model
    if not changed.apply(change) { continue }
    if changed.wrong_line is not none and attempt < tries - 10 { continue }
    if leaves_the_crowd(changed, change.id) and rng.chance(0.9) { continue }
    model = changed
    edits.push(change)
  }

  Session { rows, edits, model }
}

// Three crowded lists whose rows are interleaved, and one that an edit may start. Only the second
// half of the tries may stop a list.
pub fn lists_session(seed: Int) -> Session<ListsModel> {
  var rng = random.new(u64(seed)), rows = List<Row>()
  names: List<Text> = ["home", "", "old stuff", "new"]
  for at, list in names[..3] {
    rows += crowded_rows(edit rng).map(row => Row { ..row, id: "{row.id}{at}", list })
  }

  rng.shuffle(edit rows)
  var model = ListsModel.new(rows), edits = List<Edit>()
  for attempt in 0..2 * tries {
    var change = random_edit(edit rng, mixed, model.oldest_first, edits), changed = model
    if edit change.action is :add(:first(list) | :last(list)) | :move(:first(list) | :last(list)) {
      list = names.get(rng.below(names.size + 1))
    }

    if not changed.apply(change) { continue }
    stops_a_list = changed.lists.any((_, list) => list.wrong_line == change.line)
    if stops_a_list and attempt < tries { continue }
    if changed.lists.any((_, list) => leaves_the_crowd(list, change.id)) and rng.chance(0.8) {
      continue
    }

    model = changed
    edits.push(change)
  }

  Session { rows, edits, model }
}

// Three notes in any order, with at most 32 floats in a gap.
fn crowded_rows(edit rng: random.Rng) -> List<Row> {
  ["A", "B", "C"].map(id => Row { id, position: 1.0 + F64.epsilon() * F64(rng.below(33)) })
}

// Tight pairs of notes, with wider gaps between the pairs, as an export has after long use.
fn lopsided_rows(edit rng: random.Rng) -> List<Row> {
  var rows = List<Row>(), floats = 0
  for at, id in ["A", "B", "C", "D", "E", "F"] {
    floats += if at % 2 == 0 { 4 + rng.below(13) } else { rng.below(4) }
    rows.push(Row { id, position: 1.0 + F64.epsilon() * F64(floats) })
  }

  rows
}

// A note past an end opens a wide gap, where nothing collides for a long time.
fn leaves_the_crowd(model: Model, id: Str) -> Bool {
  model.oldest_first.any(note => note.id == id and not (1.0 <= note.position < 1.001))
}

fn random_edit(edit rng: random.Rng, verbs: [Verb], ids: [Text], earlier: [Edit]) -> Edit {
  line = earlier.size + 1
  id = rng.choice(ids) else return Edit { line, id: "n{line}", action: :add(:first(none)) }

  // Dropping beside the latest note keeps narrowing the same gap.
  anchor = if earlier.last() is some(latest) and rng.chance(0.7) {
    latest.id
  } else {
    ids[rng.below(ids.size)]
  }

  spot: Spot = match rng.below(20) {
    0 => :first(none)
    1 => :last(none)
    2..=10 => :after(anchor)
    else => :before(anchor)
  }

  match verbs[rng.below(verbs.size)] {
    :add => Edit { line, id: "n{line}", action: :add(spot) }
    :move => Edit { line, id, action: :move(spot) }
    :remove => Edit { line, id, action: :remove }
  }
}

// Tests that compare lists of collisions would pass on sessions that had none.
test "the sessions are rich in collisions with long chains of causes" {
  made = List.filled_by(100, seed => session(seed, mixed))
  expect made.sum(each => each.model.collisions.count(found => found.causes.size >= 3)) >= 100
  expect made.any(each => each.model.wrong_line is not none)
}

test "the sessions with lists are rich in collisions, and stop some lists but not others" {
  made = List.filled_by(50, seed => lists_session(seed).model.lists.values())
  collisions = made.flat_map(lists => lists.flat_map(list => list.collisions))
  expect collisions.count(found => found.causes.size >= 2) >= 50
  expect made.count(lists => lists.count(list => list.wrong_line is not none) >= 2) >= 5
  expect made.count(lists => lists.count(list => list.wrong_line is not none) == 1) >= 5
}
