// Replays a session's edits in order, in one list or with the lists kept apart.
import ./exports { Row }
import ./keys_csv { NamedBoard }
import ./lists { Lists }
import ./old_board { OldBoard }
import ./replay { Replay }
import ./report
import ./sessions { Edit }

// `Lists` could hold one list too, but its index of every note would slow a large replay.
type Notes = one_list(Replay) | by_list(Lists)

pub type Playback { notes: Notes, row_count: Size, edit_count: Size = 0 }

// The rows are in the order that their notes were made.
pub fn Playback.new(take rows: List<Row>, has_lists: Bool) -> Playback {
  proved require rows.all_distinct(row => row.id)

  row_count = rows.size
  if has_lists {
    return Playback { notes: :by_list(Lists.of(rows)), row_count }
  }

  original = OldBoard.of(rows)
  drop(rows)  // This lowers the peak of memory.
  Playback { notes: :one_list(Replay.new(original)), row_count }
}

pub fn Playback.apply(edit self, change: Edit) {
  // A list on its own gets the whole edit. `Lists.apply` claims as much of several.
  claim if old @notes is :one_list(before) {
    succeeds == before.board.allows(change.id, change.action)
  }

  claim if succeeds and @notes is :one_list(replay) { replay.board.shows(change.id, change.action) }

  // A new note is younger than every row, and than the notes of earlier edits.
  new_serial = @row_count + @edit_count
  match edit @notes {
    :one_list(replay) => replay.apply(change, change.action, new_serial)
    :by_list(lists) => lists.apply(change, new_serial)
  }

  @edit_count += 1
}

pub fn Playback.has_wrong_order(self) -> Bool {
  match @notes {
    :one_list(replay) => replay.misplaced is not none
    :by_list(lists) => lists.first_wrong() is not none
  }
}

pub fn Playback.write_report(self) -> Text {
  match @notes {
    :one_list(replay) => report.write(replay, @edit_count)
    :by_list(lists) => report.write_by_list(lists, @edit_count)
  }
}

pub fn Playback.write_keys(self) -> Text {
  boards: List<NamedBoard> = match @notes {
    :one_list(replay) => [NamedBoard { name: "", board: replay.board }]
    :by_list(lists) => lists.replays.map((name, replay) => NamedBoard { name, board: replay.board })
  }

  keys_csv.write(boards, has_lists: @notes is :by_list(_))
}
