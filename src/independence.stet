// Proves that each list starts a replay with just the keys that it would get alone. None of this is
// built.
import ./board { Board }
import ./exports { Row }
import ./lists { Lists }
import ./old_board { OldBoard, OldNote }

pub proof fn list_converts_as_if_alone(rows: [Row], name: Str) {
  require rows.all_distinct(row => row.id)
  claim if Lists.of(rows).replays.get(name) is some(replay) {
    replay.board.notes == Board.converted(OldBoard.of(rows.filter(row => row.list == name))).notes
  }

  if Lists.of(rows).replays.get(name) is some(replay) {
    numbered = old_board.numbered(rows)
    own_rows = rows.filter(row => row.list == name)
    notes = numbered.filter(note => rows.get(note.serial)?.list == name)
    prove lists.starts_from(replay, rows, name)
    group_is_its_rows(rows, numbered, name, rows.size)
    gaps_in_serials_keep_the_order(own_rows, notes, replay.original)
    same_order_gets_same_keys(OldBoard.of(own_rows), replay.original)
  }
}

proof fn same_order_gets_same_keys(a: OldBoard, b: OldBoard) {
  require a.ids() == b.ids()
  claim Board.converted(a).notes == Board.converted(b).notes
}

// Whether these are the rows' notes, oldest first, though their serials may have gaps.
spec fn are_notes_of(notes: [OldNote], rows: [Row]) -> Bool {
  notes.size == rows.size
    and (every at, note in notes {
      note.id == rows[at].id and identical(note.position, rows[at].position)
    })
    and every j in 0..notes.size {
      every i in 0..j { notes[i].serial < notes[j].serial }
    }
}

proof fn group_is_its_rows(rows: [Row], numbered: [OldNote], name: Str, count: Int) {
  require 0 <= count <= rows.size, are_notes_of(numbered, rows)
  require every at, note in numbered { note.serial == at }
  claim are_notes_of(
    numbered[..count].filter(note => rows.get(note.serial)?.list == name),
    rows[..count].filter(row => row.list == name),
  )
  decreases count

  if count > 0 { group_is_its_rows(rows, numbered, name, count - 1) }
}

proof fn gaps_in_serials_keep_the_order(rows: [Row], notes: [OldNote], original: OldBoard) {
  require are_notes_of(notes, rows), is_permutation(original.notes, notes)
  claim OldBoard.of(rows).ids() == original.ids()

  numbered = old_board.numbered(rows)
  alone = OldBoard.of(rows).notes

  // Giving each note its serial among all rows leaves them sorted, and there's only one sorted
  // order.
  prove identical(numbered.map(note => notes[note.serial]), notes)
  renumbered = alone.map(note => notes[note.serial])
  permutation_sorted(original.notes, renumbered, (a, b) => old_board.shows_before(a, b))
}
