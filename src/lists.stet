// Notes in several lists, each with its own keys, old positions and replay.
import ./old_board { OldBoard, Row }
import ./replay { Replay }

pub type Lists {
  pub readonly replays: Map<Text, Replay>,  // by name, in the order that the lists began
}

// The rows are in the order that their notes were made.
pub fn Lists.of(rows: [Row]) -> Lists {
  proved require rows.all_distinct(row => row.id)

  var replays = Map<Text, Replay>()
  for name, notes in old_board.numbered(rows).group_by(note => rows[note.serial].list) {
    replays[name] = Replay.new(OldBoard.sorted(notes))
  }

  Lists { replays }
}
