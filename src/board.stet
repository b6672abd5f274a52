// Notes in the order of their text keys.
import ./exports { Row }
import ./keys { Key }
import ./old_board { OldBoard }
import ./sessions { Action, Spot }
import ./steps { Step, stepped }

pub data Note { id: Text, key: Key }

pub type Board { pub readonly notes: List<Note> }
  // Sorting by key gives exactly this order, with no ties.
  claim every j in 0..@notes.size {
    every i in 0..j { @notes[i].key.letters < @notes[j].key.letters }
  }

pub spec fn shows_same_order(board: Board, original: OldBoard) -> Bool {
  board.notes.size == original.notes.size
    and every at, note in board.notes { note.id == original.notes[at].id }
}

// An edit's claims are about the list of ids, which is easier to compare whole.
pub proof fn same_order_is_same_ids(board: Board, original: OldBoard) {
  claim shows_same_order(board, original) == (board.ids() == original.ids())
}

pub fn Board.converted(original: OldBoard) -> Board {
  claim shows_same_order(result, original)
  claim if original.has_distinct_ids() { result.has_distinct_ids() }
  claim every at, note in result.notes { note.key == keys.spread(original.notes.size)[at] }

  Board.with_keys(original, keys.spread(original.notes.size))
}

// `rising` has each note's key, in the order that the notes show.
pub fn Board.with_keys(original: OldBoard, take rising: List<Key>) -> Board {
  proved require rising.size == original.notes.size
  proved require every j in 0..rising.size {
    every i in 0..j { rising[i].letters < rising[j].letters }
  }

  claim shows_same_order(result, original)
  claim every at, note in result.notes { note.key == rising[at] }

  var notes = List<Note>()
  notes.reserve(rising.size)
  for at, key in take rising { notes.push(Note { id: original.notes[at].id, key }) }

  Board { notes }
}

// Conversion in the user's terms, without the old board's own comparison: any two rows get keys,
// and the earlier row's sorts first unless its position is greater.
pub proof fn conversion_keeps_order(rows: [Row], earlier: Int, later: Int) {
  require 0 <= earlier < later < rows.size
  claim Board.converted(OldBoard.of(rows)).notes.size == rows.size
  claim any a in Board.converted(OldBoard.of(rows)).notes {
    any b in Board.converted(OldBoard.of(rows)).notes {
      a.id == rows[earlier].id
        and b.id == rows[later].id
        and a.key.letters != b.key.letters
        and (a.key.letters < b.key.letters) == (rows[earlier].position <= rows[later].position)
    }
  }

  original = OldBoard.of(rows)
  numbered = old_board.numbered(rows)
  if original.notes.find_where(note => identical(note, numbered[earlier])) is some(i)
      and original.notes.find_where(note => identical(note, numbered[later])) is some(j) {
    // The sort leaves the two rows in the order of their positions, and keys rise with the index.
    prove i != j and (i < j) == (rows[earlier].position <= rows[later].position)
  }
}

pub type Refusal = missing(Text) | duplicate(Text) | beside_itself(Text) | no_list(Text)

pub Refusal is Shown {
  fn text(self) -> Text {
    match self {
      :missing(id) => "there's no note {id}"
      :duplicate(id) => "there's already a note {id}"
      :beside_itself(id) => "{id} can't go beside itself"
      :no_list(id) => "{id} is new, so it needs first in LIST or last in LIST"
    }
  }
}

pub spec fn Board.ids(self) -> [Text] { @notes.map(note => note.id) }

pub spec fn Board.has_distinct_ids(self) -> Bool { @notes.all_distinct(note => note.id) }

pub spec fn Board.others(self, id: Str) -> [Note] { @notes.filter(note => note.id != id) }

pub spec fn Board.has(self, id: Str) -> Bool {
  any note in @notes { note.id == id }
}

spec fn Board.has_spot(self, id: Str, spot: Spot) -> Bool {
  match spot {
    :first(_) | :last(_) => true
    :after(anchor) | :before(anchor) => anchor != id and @has(anchor)
  }
}

pub spec fn Board.allows(self, id: Str, action: Action) -> Bool {
  match action {
    :add(spot) => not @has(id) and @has_spot(id, spot)
    :move(spot) => @has(id) and @has_spot(id, spot)
    :remove => @has(id)
  }
}

pub spec fn Board.is_at(self, at: Int, spot: Spot) -> Bool {
  match spot {
    :first(_) => at == 0
    :last(_) => at == @notes.size - 1
    :after(anchor) => 0 < at <= @notes.size and @notes[at - 1].id == anchor
    :before(anchor) => 0 <= at + 1 < @notes.size and @notes[at + 1].id == anchor
  }
}

// Whether the board shows what the action asked for.
pub spec fn Board.shows(self, id: Str, action: Action) -> Bool {
  match action {
    :add(spot) | :move(spot) => any at, note in @notes { note.id == id and @is_at(at, spot) }
    :remove => not @has(id)
  }
}

pub fn Board.apply(edit self, id: Str, action: Action) -> Step {
  // An edit is refused only for the notes that it names, and never for lack of room.
  claim succeeds == old @allows(id, action)
  claim if fails { identical(self, old self) }

  // The other notes keep their keys and their order.
  claim @others(id) == old @others(id)
  claim every other: Text { other == id or @has(other) == old @has(other) }

  // No note is ever on the board twice.
  claim if old @has_distinct_ids() { @has_distinct_ids() }

  // The note is where it was dropped.
  claim if succeeds and action is :add(spot) | :move(spot) {
    result.to is some(to) and to < @notes.size and @notes[to].id == id and @is_at(to, spot)
  }

  claim if succeeds {
    result.fits(old @notes.size) and @ids() == stepped(old @ids(), result)
  }

  step = @plan(id, action)
  if step.from is some(from) { @remove(from) }
  if step.to is some(to) { @insert(to, step.id) }
  step
}

fn Board.plan(self, id: Str, action: Action) -> Step {
  from = @find(id)
  if action is :add(_) {
    if from is not none { fail Refusal.duplicate(id) }
  } else if from is none {
    fail Refusal.missing(id)
  }

  (:add(spot) | :move(spot)) = action else return Step { id, from, to: none }
  gap = @gap_at(spot, id)

  // Taking the note out closes up the gaps after it.
  Step { id, from, to: if from is some(at) and at < gap { gap - 1 } else { gap } }
}

// How many notes come before a spot.
fn Board.gap_at(self, spot: Spot, moved: Str) -> Size {
  match spot {
    :first(_) => 0
    :last(_) => @notes.size
    :after(anchor) => @find_anchor(anchor, moved) + 1
    :before(anchor) => @find_anchor(anchor, moved)
  }
}

fn Board.find_anchor(self, anchor: Str, moved: Str) -> Size {
  if anchor == moved { fail Refusal.beside_itself(moved) }
  @find(anchor) else fail Refusal.missing(anchor)
}

fn Board.find(self, id: Str) -> Size? { @notes.find_where(note => note.id == id) }

fn Board.remove(edit self, at: Size) {
  proved require at < @notes.size
  claim @notes == (old @notes).without(at)
  claim @others((old @notes)[at].id) == old @others(@notes[at].id)

  _ = @notes.remove(at)
}

fn Board.insert(edit self, at: Size, id: Str) {
  proved require at <= @notes.size
  claim @notes.size == old @notes.size + 1 and @notes[at].id == id
  claim @notes == (old @notes)[..at] + [@notes[at]] + (old @notes)[at..]
  claim @others(id) == old @others(id)

  key = keys.between(@notes.get(at - 1)?.key, @notes.get(at)?.key)
  @notes.insert(at, Note { id, key })
}
