// Notes in the order of their text keys.
import ./keys { Key }
import ./old_board { OldBoard }

pub data Note { id: Text, key: Key }

pub type Board { pub readonly notes: List<Note> }
  // Sorting by key gives exactly this order, with no ties.
  claim every j in 0..@notes.size {
    every i in 0..j { @notes[i].key.letters < @notes[j].key.letters }
  }

pub spec fn shows_same_order(board: Board, original: OldBoard) -> Bool {
  board.notes.size == original.notes.size
    and every at, note in board.notes { note.id == original.notes[at].id }
}

pub fn Board.converted(original: OldBoard) -> Board {
  claim shows_same_order(result, original)

  spread = keys.spread(original.notes.size)
  Board {
    notes: List.filled_by(spread.size, at => Note { id: original.notes[at].id, key: spread[at] }),
  }
}
