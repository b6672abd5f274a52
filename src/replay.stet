// Makes each edit in both versions, and notes where they part.
import ./board { Board, same_order_is_same_ids, shows_same_order }
import ./history { History }
import ./old_board { OldBoard, Placement }
import ./sessions { Action, Edit }

// `drop` is its index in the history.
pub data Collision { change: Edit, placed: Placement, drop: Size }

// `change` dropped its note at `meant_at`, and the old app showed it at `shown_at`.
pub data Misplaced { change: Edit, meant_at: Size, shown_at: Size, shown_after: Text? }

// The old version stops at its first wrong order, since the rest of the session was meant for a
// list that it no longer shows. The new version goes on to the end.
pub type Replay {
  pub readonly board: Board,
  pub readonly original: OldBoard,
  pub readonly history: History = History.new(),
  pub readonly collisions: List<Collision> = [],
  pub readonly misplaced: Misplaced? = none,
}
  // An id names one note, so a claim about it can't be met by another.
  claim @board.has_distinct_ids()

  // Both versions show the same order until the old one produces a collision.
  claim if @collisions.is_empty() { shows_same_order(@board, @original) }

  // No wrong order goes unreported.
  claim if @misplaced is none { shows_same_order(@board, @original) }
  claim if @misplaced is some(wrong) {
    wrong.shown_at != wrong.meant_at and not @collisions.is_empty()
  }

  // The old app shows the reported note just where the report says.
  claim if @misplaced is some(wrong) {
    wrong.shown_at < @original.notes.size
      and @original.notes[wrong.shown_at].id == wrong.change.id
      and wrong.shown_after == @original.notes.get(wrong.shown_at - 1)?.id
  }

  claim every collision in @collisions { collision.placed.collides() }

pub fn Replay.new(take original: OldBoard) -> Replay {
  proved require original.has_distinct_ids()
  claim result.collisions.is_empty()

  // Both versions start with all of the notes, in the order that the user saw.
  claim identical(result.original, original) and shows_same_order(result.board, original)
  claim result.board.notes == Board.converted(original).notes

  Replay { board: Board.converted(original), original }
}

// `action` is this list's part in the edit, which for a move between lists is to remove the note or
// to add it. If it adds the note, `serial` is its age for ties.
pub fn Replay.apply(edit self, change: Edit, action: Action, serial: Int) {
  // Every edit that names the right notes is made, even after the old version has stopped.
  claim succeeds == old @board.allows(change.id, action)
  claim if succeeds { @board.shows(change.id, action) }
  claim if fails { identical(self, old self) }

  // The other notes keep their keys and their order.
  claim @board.others(change.id) == old @board.others(change.id)
  claim every id: Text { id == change.id or @board.has(id) == old @board.has(id) }

  // Until the old version stops, a drop is a collision unless its note shows in the right place,
  // strictly between its neighbors' positions. Nothing else is one, and none is forgotten.
  claim if succeeds
      and old @misplaced is none
      and action is not :remove
      and not (shows_same_order(@board, @original) and @original.stands_apart(change.id)) {
    @collisions.size == old @collisions.size + 1
      and identical(@collisions[..@collisions.size - 1], old @collisions[..])
      and @collisions[@collisions.size - 1].change == change
  } else {
    identical(@collisions, old @collisions)
  }

  // The report is about the first wrong order, and the edit that caused it.
  claim if old @misplaced is not none { @misplaced == old @misplaced }
  claim if old @misplaced is none and @misplaced is some(wrong) { wrong.change == change }

  // There's no false alarm: the orders really differ, and the keys put the note at `meant_at`.
  claim if old @misplaced is none and @misplaced is some(wrong) {
    not shows_same_order(@board, @original)
      and wrong.meant_at < @board.notes.size
      and @board.notes[wrong.meant_at].id == change.id
  }

  proof same_order_is_same_ids(@board, @original)
  step = @board.apply(change.id, action)
  if @misplaced is not none { return }
  if step.from is some(from) { @history.take_out(@original, from) }
  placement = @original.apply(step, serial)
  proof same_order_is_same_ids(@board, @original)
  placed = placement else return
  drop = @history.record(change, placed)
  if placed.collides() { @collisions.push(Collision { change, placed, drop }) }
  if step.to is some(meant_at) and meant_at != placed.shown_at {
    shown_after: Text? = @original.notes.get(placed.shown_at - 1)?.id
    @misplaced = Misplaced { change, meant_at, shown_at: placed.shown_at, shown_after }
  }
}
