// Notes as the old app showed them: by position, with the older note first in a tie.
import ./old_app { Position }

// A note as the old app exports it.
pub data Row { id: Text, position: Position }

// `serial` counts the notes that were made before this one.
pub data OldNote { id: Text, position: Position, serial: Int }

pub fn shows_before(a: OldNote, b: OldNote) -> Bool {
  a.position < b.position or (a.position == b.position and a.serial < b.serial)
}

pub type OldBoard { pub readonly notes: List<OldNote> }
  claim every j in 0..@notes.size {
    every i in 0..j { not shows_before(@notes[j], @notes[i]) }
  }

// The rows are in the order that their notes were made.
pub fn OldBoard.of(rows: [Row]) -> OldBoard {
  // Each row is here exactly once.
  claim is_permutation(result.notes, numbered(rows))

  var notes = numbered(rows)
  notes.sort_with((a, b) => shows_before(a, b))
  OldBoard { notes }
}

pub fn numbered(rows: [Row]) -> List<OldNote> {
  claim result.size == rows.size
  claim every at, row in rows {
    result[at].id == row.id and result[at].position == row.position and result[at].serial == at
  }

  List.filled_by(rows.size, at => OldNote {
    id: rows[at].id,
    position: rows[at].position,
    serial: at,
  })
}
