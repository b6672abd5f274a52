// Converts an export in which some notes already have keys.
import ./board { Board }
import ./old_board { Kept, OldBoard, Row }

// Two notes whose keys can't both be kept without changing the order that the user saw. That
// happens when a note is dragged in the old app after its key was stored.
pub data Clash { above: Text, above_kept: Kept, below: Text, below_kept: Kept }

pub Clash is Shown {
  fn text(self) -> Text {
    "{@below} shows below {@above} (line {@above_kept.line}), "
      + "but its key {@below_kept.key} doesn't sort after {@above_kept.key}. "
      + "Empty the key of the note that was moved"
  }
}

// The rows are one list's, in the order that their notes were made.
pub fn converted(rows: [Row]) -> Board {
  original = OldBoard.of(rows)
  Board.keeping(original, original.notes.map(note => rows[note.serial].kept?.key)) catch pair {
    fail clash(rows[original.notes[pair.above].serial], rows[original.notes[pair.below].serial])
  }
}

fn clash(above: Row, below: Row) -> Clash {
  (some(above_kept), some(below_kept)) =
    (above.kept, below.kept) else panic("only kept keys are out of order")
  Clash { above: above.id, above_kept, below: below.id, below_kept }
}

// The boards are by name, in the order that the lists began.
pub fn converted_by_list(rows: [Row]) -> Map<Text, Board> {
  var boards = Map<Text, Board>()
  for name, own_rows in rows.group_by(row => row.list) { boards[name] = converted(own_rows) }
  boards
}
