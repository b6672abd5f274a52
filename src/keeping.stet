// Converts an export in which some notes already have keys.
import ./board { Board, shows_same_order }
import ./old_board { OldBoard, Row }

// Two notes whose keys can't both be kept without changing the order that the user saw. That
// happens when a note is dragged in the old app after its key was stored.
pub data Clash { above: Row, below: Row }

pub Clash is Shown {
  fn text(self) -> Text {
    (some(above_key), some(below_key)) =
      (@above.kept, @below.kept) else panic("only kept keys are out of order")
    "{@below.id} shows below {@above.id} (line {@above.line}), "
      + "but its key {below_key} doesn't sort after {above_key}. "
      + "Empty the key of the note that was moved"
  }
}

// Whether the kept keys sort as the user saw their notes: by position, and then by row.
pub spec fn keys_fit(rows: [Row]) -> Bool {
  opaque

  every j in 0..rows.size {
    every i in 0..j {
      if rows[i].kept is some(older) and rows[j].kept is some(newer) {
        older.letters != newer.letters
          and (older.letters < newer.letters) == (rows[i].position <= rows[j].position)
      }
    }
  }
}

// The rows are one list's, in the order that their notes were made.
pub fn converted(rows: [Row]) -> Board {
  claim succeeds == keys_fit(rows)

  // The notes are in the order that the user saw, and a board's keys always sort in its order.
  claim if succeeds { shows_same_order(result, OldBoard.of(rows)) }

  // No stored key changes.
  claim if succeeds {
    every row in rows {
      any note in result.notes {
        note.id == row.id and (row.kept is none or row.kept == note.key)
      }
    }
  }

  claim if rows.all(row => row.kept is none) {
    succeeds and result.notes == Board.converted(OldBoard.of(rows)).notes
  }

  original = OldBoard.of(rows)
  Board.keeping(original, original.notes.map(note => rows[note.serial].kept)) catch pair {
    fail Clash {
      above: rows[original.notes[pair.above].serial],
      below: rows[original.notes[pair.below].serial],
    }
  }
}

// The boards are by name, in the order that the lists began.
pub fn converted_by_list(rows: [Row]) -> Map<Text, Board> {
  claim succeeds == every row in rows { keys_fit(rows.filter(other => other.list == row.list)) }
  claim if succeeds {
    every row in rows { result.has(row.list) }
  }

  // Each list gets just the keys that it would get alone.
  claim if succeeds {
    every name, board in result {
      board.notes == converted(rows.filter(row => row.list == name)).notes
    }
  }

  var boards = Map<Text, Board>()
  groups = rows.group_by(row => row.list)
  for name, own_rows in groups {
    invariant every done, _ in groups {
      _rest.has(done) or (boards.has(done) and keys_fit(groups[done]))
    }

    invariant every done, board in boards {
      groups.has(done) and converted(groups[done]) returns alone and board.notes == alone.notes
    }

    boards[name] = converted(own_rows)
  }

  boards
}

// Storing the keys that a conversion gave, with `--keep` or without, and converting again gives the
// same notes and keys.
pub proof fn converting_again_changes_nothing(rows: [Row], first: Board, stored: [Row]) {
  require rows.all_distinct(row => row.id), shows_same_order(first, OldBoard.of(rows))
  require stored.size == rows.size
  require every at, row in stored {
    row.id == rows[at].id
      and identical(row.position, rows[at].position)
      and any note in first.notes { note.id == row.id and row.kept == note.key }
  }

  claim keys_fit(stored)
  claim if converted(stored) returns again { again.notes == first.notes }

  // Keys play no part in the old order, so each note is in the same place as before.
  original = OldBoard.of(rows)
  prove identical(old_board.numbered(stored), old_board.numbered(rows))
  prove identical(OldBoard.of(stored).notes, original.notes)
  prove first.has_distinct_ids()
}
