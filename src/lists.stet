// Notes in several lists, each with its own keys, old positions and replay.
import ./board { Board, Refusal, shows_same_order }
import ./exports { Row }
import ./old_board { OldBoard }
import ./replay { Misplaced, Replay }
import ./sessions { Action, Edit }

// The serial is kept here since a stopped list's old board doesn't take in new notes, and they may
// still move on to another list.
data Home { list: Text, serial: Int }

pub type Lists {
  pub readonly replays: Map<Text, Replay>,  // by name, in the order that the lists began
  homes: Map<Text, Home>,                   // by id, so that no edit searches the other lists
}
  // A note's home is the one list that holds it, so no note is in two.
  claim every name, replay in @replays {
    every note in replay.board.notes { @homes.get(note.id)?.list == name }
  }

  claim every id, home in @homes {
    @replays.has(home.list) and @replays[home.list].board.has(id)
  }

// The claims below look in the lists themselves, and not in `homes`.
pub spec fn Lists.holds(self, list: Str, id: Str) -> Bool {
  @replays.has(list) and @replays[list].board.has(id)
}

pub spec fn Lists.has(self, id: Str) -> Bool {
  any list, _ in @replays { @holds(list, id) }
}

pub spec fn Lists.allows(self, change: Edit) -> Bool {
  match change.action {
    :add(:first(list) | :last(list)) => not @has(change.id) and list is not none
    :add(:after(anchor) | :before(anchor)) => not @has(change.id) and @has(anchor)
    :move(:after(anchor) | :before(anchor)) =>
      @has(change.id) and anchor != change.id and @has(anchor)
    :move(:first(_) | :last(_)) | :remove => @has(change.id)
  }
}

// Whether an edit asks for its note to be in this list.
pub spec fn Lists.is_target(self, list: Str, change: Edit) -> Bool {
  (:add(spot) | :move(spot)) = change.action else return false
  match spot {
    :first(some(named)) | :last(some(named)) => list == named
    :first(none) | :last(none) => @holds(list, change.id)
    :after(anchor) | :before(anchor) => @holds(list, anchor)
  }
}

// A list keeps its first wrong order. A new one is this edit's, and the orders really differ.
pub spec fn keeps_first_wrong(replay: Replay, earlier: Misplaced?, change: Edit) -> Bool {
  if earlier is not none { return replay.misplaced == earlier }
  wrong = replay.misplaced else return true
  wrong.change == change
    and not shows_same_order(replay.board, replay.original)
    and replay.board.notes.get(wrong.meant_at)?.id == change.id
}

pub proof fn no_note_is_in_two_lists(lists: Lists, id: Str, a: Str, b: Str) {
  claim if lists.holds(a, id) and lists.holds(b, id) { a == b }
}

// The rows are in the order that their notes were made.
pub fn Lists.of(rows: [Row]) -> Lists {
  proved require rows.all_distinct(row => row.id)
  claim every row in rows { result.holds(row.list, row.id) }
  claim every name, replay in result.replays { starts_from(replay, rows, name) }

  var homes = Map<Text, Home>()
  for serial, row in rows {
    invariant every at in 0..serial {
      homes.get(rows[at].id) == Home { list: rows[at].list, serial: at }
    }

    invariant every id, home in homes {
      0 <= home.serial < serial
        and rows[home.serial].id == id
        and rows[home.serial].list == home.list
    }

    homes[row.id] = Home { list: row.list, serial }
  }

  Lists { replays: replays_of(rows), homes }
}

// Whether a replay has just this list's rows, with their ages among all rows, and converted keys.
pub spec fn starts_from(replay: Replay, rows: [Row], list: Str) -> Bool {
  opaque

  is_permutation(
    replay.original.notes,
    old_board.numbered(rows).filter(note => rows.get(note.serial)?.list == list),
  )
    and Board.converted(replay.original) returns _
    and replay.board.notes == Board.converted(replay.original).notes
}

fn replays_of(rows: [Row]) -> Map<Text, Replay> {
  proved require rows.all_distinct(row => row.id)
  claim every row in rows { result.has(row.list) and result[row.list].board.has(row.id) }
  claim every name, replay in result {
    every note in replay.board.notes {
      any row in rows { row.id == note.id and row.list == name }
    }
  }

  claim every name, replay in result { starts_from(replay, rows, name) }

  var replays = Map<Text, Replay>()
  numbered = old_board.numbered(rows)
  groups = numbered.group_by(note => rows[note.serial].list)
  for name, notes in groups {
    invariant every done, _ in groups { _rest.has(done) or replays.has(done) }
    invariant every done, replay in replays {
      groups.has(done)
        and is_permutation(replay.original.notes, groups[done])
        and shows_same_order(replay.board, replay.original)
    }

    invariant every done, replay in replays { starts_from(replay, rows, done) }

    replays[name] = Replay.new(OldBoard.sorted(notes))
  }

  replays
}

// If the edit adds a note, `new_serial` is its age for ties.
pub fn Lists.apply(edit self, change: Edit, new_serial: Int) {
  // Every edit that names the right notes is made, whichever lists have stopped.
  claim succeeds == old @allows(change)
  claim if fails { identical(self, old self) }

  // The note is in the list where it was dropped and no other, and shows at that spot.
  claim if succeeds {
    every list: Text {
      @holds(list, change.id) == (old self).is_target(list, change)
    }
  }

  claim if succeeds {
    every _, replay in @replays {
      if replay.board.has(change.id) { replay.board.shows(change.id, change.action) }
    }
  }

  // No list is lost, and the other notes keep their lists, their keys and their order.
  claim every list, before in old @replays {
    @replays.has(list) and @replays[list].board.others(change.id) == before.board.others(change.id)
  }

  // A new list has just this note.
  claim every list, replay in @replays {
    (old @replays).has(list)
      or (replay.board.has(change.id) and replay.board.others(change.id).is_empty())
  }

  // Nothing changes in a list that neither held the note nor receives it.
  claim every list, before in old @replays {
    before.board.has(change.id) or @holds(list, change.id) or identical(@replays[list], before)
  }

  claim every list, replay in @replays {
    keeps_first_wrong(replay, (old @replays).get(list)?.misplaced, change)
  }

  to = @destination(change)
  home = @homes.get(change.id)
  serial = home?.serial else new_serial
  if home is some(from) and from.list != to {
    // A move between lists removes its note from one, and adds it to the other.
    @apply_in(from.list, change, :remove, serial)
    if to is some(list) and change.action is :move(spot) {
      @apply_in(list, change, :add(spot), serial)
    }
  } else if to is some(list) {
    @apply_in(list, change, change.action, serial)
  }
}

// Makes one list's part of an edit, and starts the list if it's new.
fn Lists.apply_in(edit self, list: Str, change: Edit, action: Action, serial: Int) {
  proved require if @homes.get(change.id) is some(home) { home.list == list }
  proved require if @replays.get(list) is some(replay) {
    replay.board.allows(change.id, action)
  } else {
    action is :add(:first(_) | :last(_))
  }

  claim succeeds
  claim @replays.has(list) and @replays[list].board.shows(change.id, action)
  claim every other: Text {
    other == list or identical(@replays.get(other), (old @replays).get(other))
  }

  claim every id: Text { id == change.id or @homes.get(id) == (old @homes).get(id) }
  claim @homes.get(change.id) == if action is :remove { none } else { some(Home { list, serial }) }
  claim if (old @replays).get(list) is some(before) {
    @replays[list].board.others(change.id) == before.board.others(change.id)
  } else {
    @replays[list].board.others(change.id).is_empty()
  }

  claim keeps_first_wrong(@replays[list], (old @replays).get(list)?.misplaced, change)

  edit replay = @replays.get_or_insert_by(list, () => Replay.new(OldBoard.of([])))
  replay.apply(change, action, serial)
  if action is :remove {
    @homes.swap_remove(change.id)
  } else {
    @homes[change.id] = Home { list, serial }
  }
}

// The list that an edit puts its note in, or none if it removes it. This makes every refusal, so
// that a note never leaves one list and is then turned away from the next.
fn Lists.destination(self, change: Edit) -> Text? {
  claim succeeds == @allows(change)
  claim if succeeds { (result is none) == (change.action is :remove) }
  claim if succeeds {
    every list: Text { (result == list) == @is_target(list, change) }
  }

  id = change.id
  home = @homes.get(id)
  if change.action is :add(_) {
    if home is not none { fail Refusal.duplicate(id) }
  } else if home is none {
    fail Refusal.missing(id)
  }

  (:add(spot) | :move(spot)) = change.action else return none
  match spot {
    :first(list) | :last(list) => list else home?.list else fail Refusal.no_list(id)
    :after(anchor) | :before(anchor) => {
      if anchor == id { fail Refusal.beside_itself(id) }
      @homes.get(anchor)?.list else fail Refusal.missing(anchor)
    }
  }
}

// The list that showed a wrong order at the earliest line, and that line.
pub fn Lists.first_wrong(self) -> (Text, Int)? {
  @replays
    .filter_map((name, replay) => (name, try replay.misplaced?.change.line))
    .min_by(((_, line)) => line)
}
