// Notes in several lists, each with its own keys, old positions and replay.
import ./board { Refusal }
import ./old_board { OldBoard, Row }
import ./replay { Replay }
import ./sessions { Edit }

// The serial is kept here since a stopped list's old board doesn't take in new notes, and they may
// still move on to another list.
data Home { list: Text, serial: Int }

pub type Lists {
  pub readonly replays: Map<Text, Replay>,  // by name, in the order that the lists began
  homes: Map<Text, Home>,                   // by id, so that no edit searches the other lists
  next_serial: Int,
}

// The rows are in the order that their notes were made.
pub fn Lists.of(rows: [Row]) -> Lists {
  proved require rows.all_distinct(row => row.id)

  var replays = Map<Text, Replay>(), homes = Map<Text, Home>()
  for name, notes in old_board.numbered(rows).group_by(note => rows[note.serial].list) {
    replays[name] = Replay.new(OldBoard.sorted(notes))
  }

  for serial, row in rows { homes[row.id] = Home { list: row.list, serial } }

  Lists { replays, homes, next_serial: rows.size }
}

pub fn Lists.apply(edit self, change: Edit) {
  to = @destination(change)
  home = @homes.get(change.id)
  serial = home?.serial else @next_serial
  is_leaving = home is some(from) and from.list != to
  if home is some(from) and is_leaving { @replays[from.list].apply(change.departure(), serial) }
  if to is some(list) {
    edit replay = @replays.get_or_insert_by(list, () => Replay.new(OldBoard.of([])))
    replay.apply(if is_leaving { change.arrival() } else { change }, serial)
    @homes[change.id] = Home { list, serial }
  } else {
    @homes.swap_remove(change.id)
  }

  @next_serial += 1
}

// The list that an edit puts its note in, or none if it removes it. This makes every refusal, so
// that a note never leaves one list and is then turned away from the next.
fn Lists.destination(self, change: Edit) -> Text? {
  id = change.id
  home = @homes.get(id)
  if change.action is :add(_) {
    if home is not none { fail Refusal.duplicate(id) }
  } else if home is none {
    fail Refusal.missing(id)
  }

  (:add(spot) | :move(spot)) = change.action else return none
  match spot {
    :first | :last => change.list else home?.list else fail Refusal.no_list(id)
    :after(anchor) | :before(anchor) => {
      if anchor == id { fail Refusal.beside_itself(id) }
      @homes.get(anchor)?.list else fail Refusal.missing(anchor)
    }
  }
}

// The list that showed a wrong order at the earliest line, and that line.
pub fn Lists.first_wrong(self) -> (Text, Int)? {
  @replays
    .filter_map((name, replay) => (name, try replay.misplaced?.change.line))
    .min_by(((_, line)) => line)
}
