// Converts an export to keys. A note that already has one keeps it.
import ./board { Board, shows_same_order }
import ./exports { Row }
import ./fitting
import ./keys { Key }
import ./old_board { OldBoard }

// Whether the stored keys sort as the user saw their notes: by position, and then by row.
pub spec fn keys_fit(rows: [Row]) -> Bool {
  opaque

  every j in 0..rows.size {
    every i in 0..j {
      if rows[i].stored is some(older) and rows[j].stored is some(newer) {
        older.letters != newer.letters
          and (older.letters < newer.letters) == (rows[i].position <= rows[j].position)
      }
    }
  }
}

// The fewest notes whose keys have to be emptied before the rows convert, list by list and from the
// top down. A key stops fitting when a note is dragged in the old app after the keys were stored.
pub data KeysDontFit { to_empty: List<Row> }

// The rows are one list's, in the order that their notes were made.
pub fn converted(take rows: List<Row>) -> Board {
  claim succeeds == keys_fit(rows)

  // The notes are in the order that the user saw, and a board's keys always sort in its order.
  claim if succeeds { shows_same_order(result, OldBoard.of(rows)) }

  // No stored key changes.
  claim if succeeds {
    every row in rows {
      any note in result.notes {
        note.id == row.id and (row.stored is none or row.stored == note.key)
      }
    }
  }

  // The other notes get the keys that fill the gaps.
  claim if succeeds {
    every at, note in result.notes {
      note.key == keys.filled(OldBoard.of(rows).notes.map(shown => rows[shown.serial].stored))[at]
    }
  }

  claim if rows.all(row => row.stored is none) {
    succeeds and result.notes == Board.converted(OldBoard.of(rows)).notes
  }

  original = OldBoard.of(rows)
  filled = keys.filled(stored_keys(rows, original)) catch _ {
    fail KeysDontFit { to_empty: rows_to_empty(rows).map(at => rows[at]) }
  }

  drop(rows)  // This lowers the peak of memory.
  Board.with_keys(original, filled)
}

// Each note's stored key, from the top down.
fn stored_keys(rows: [Row], original: OldBoard) -> List<Key?> {
  proved require original.notes.size == rows.size
  proved require every note in original.notes { 0 <= note.serial < rows.size }
  claim result == original.notes.map(note => rows[note.serial].stored)

  // Visiting a million rows out of order is slow, and a first conversion needn't.
  if rows.all(row => row.stored is none) { return List.filled(rows.size, none) }
  original.notes.map(note => rows[note.serial].stored)
}

// The boards are by name, in the order that the lists began.
pub fn converted_by_list(take rows: List<Row>) -> Map<Text, Board> {
  claim succeeds == every row in rows { keys_fit(rows.filter(other => other.list == row.list)) }
  claim if succeeds {
    every row in rows { result.has(row.list) }
  }

  // Each list gets just the keys that it would get alone.
  claim if succeeds {
    every name, board in result {
      board.notes == converted(rows.filter(row => row.list == name)).notes
    }
  }

  var boards = Map<Text, Board>(), refusals = List<KeysDontFit>()
  spec all_rows = rows
  lists = split_by_list(rows)
  spec all_lists = lists
  for at, (name, own_rows) in take lists {
    invariant if refusals.is_empty() {
      every done in all_lists[..at] { boards.has(done.0) and keys_fit(done.1) }
    } else {
      any done in all_lists { not keys_fit(done.1) }
    }

    invariant every done, board in boards {
      converted(all_rows.filter(row => row.list == done)) returns alone
        and board.notes == alone.notes
    }

    boards[name] = converted(own_rows) catch refusal {
      refusals.push(refusal)
      continue
    }
  }

  if refusals.is_empty() { return boards }
  fail KeysDontFit { to_empty: refusals.flat_map(refusal => refusal.to_empty) }
}

// Each list's name and rows, in the order that the lists began.
fn split_by_list(take rows: List<Row>) -> List<(Text, List<Row>)> {
  claim every row in rows {
    any list in result { list.0 == row.list }
  }

  claim every list in result {
    (any row in rows { row.list == list.0 })
      and identical(list.1, rows.filter(row => row.list == list.0))
  }

  // Grouping copies every row, which one list doesn't need.
  name: Text = rows.first()?.list else return []
  if rows.all(row => row.list == name) { return [(name, rows)] }
  rows.group_by(row => row.list).into_list()
}

spec fn emptied(rows: [Row], named: [Int]) -> [Row] {
  range_list(0, rows.size)
    .map(at => Row { ..rows[at], stored: if named.has(at) { none } else { rows[at].stored } })
}

// Returns the indexes of the rows, which are one list's.
fn rows_to_empty(rows: [Row]) -> List<Int> {
  // Emptying just these keys lets the list convert, and emptying fewer wouldn't do.
  claim keys_fit(emptied(rows, result))
  claim every other: [Int] {
    if keys_fit(emptied(rows, other)) { other.size >= result.size }
  }

  shown = OldBoard.of(rows).notes.map(note => note.serial)
  stored = shown.map(at => rows[at].stored)
  left = fitting.most_that_fit(stored)
  var found = List<Int>()
  for place, at in shown {
    invariant every above in 0..place {
      left[above] is not none or stored[above] is none or found.has(shown[above])
    }

    invariant found.size + fitting.key_count(left[..place]) == fitting.key_count(stored[..place])

    if stored[place] is not none and left[place] is none { found.push(at) }
  }

  prove every other: [Int] {
    if keys_fit(emptied(rows, other)) { other.size >= found.size }
  } by {
    spec other_left = shown.map(at => emptied(rows, other)[at].stored)
    prove if keys_fit(emptied(rows, other)) { fitting.is_choice(other_left, stored) }
    each_name_empties_one_key(shown, stored, other_left, other)
  }

  found
}

proof fn each_name_empties_one_key(shown: [Int], stored: [Key?], left: [Key?], named: [Int]) {
  require shown.all_distinct(at => at), stored.size == shown.size, left.size == shown.size
  require every place, at in shown { named.has(at) or left[place] == stored[place] }
  claim fitting.key_count(stored) <= fitting.key_count(left) + named.size
  decreases named.size

  if named.is_empty() { return }
  if shown.find(named[0]) is some(place) {
    each_name_empties_one_key(shown, stored, left.with_item_at(place, stored[place]), named[1..])
  } else {
    each_name_empties_one_key(shown, stored, left, named[1..])
  }
}

// Storing the keys that a conversion gave, with `--keep` or without, and converting again gives the
// same notes and keys.
pub proof fn converting_again_changes_nothing(rows: [Row], first: Board, with_keys: [Row]) {
  require rows.all_distinct(row => row.id), shows_same_order(first, OldBoard.of(rows))
  require with_keys.size == rows.size
  require every at, row in with_keys {
    row.id == rows[at].id
      and identical(row.position, rows[at].position)
      and any note in first.notes { note.id == row.id and row.stored == note.key }
  }

  claim keys_fit(with_keys)
  claim if converted(with_keys) returns again { again.notes == first.notes }

  // Keys play no part in the old order, so each note is in the same place as before.
  original = OldBoard.of(rows)
  prove identical(old_board.numbered(with_keys), old_board.numbered(rows))
  prove identical(OldBoard.of(with_keys).notes, original.notes)
  prove first.has_distinct_ids()
}
