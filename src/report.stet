// Says what a replay found.
import printf
import shlex
import ./history { History }
import ./old_board { OldNote }
import ./replay { Collision, Misplaced, Replay }

const position_bytes = 8

pub fn write(replay: Replay, edit_count: Size) -> Text {
  notes = counted(replay.board.notes.size, "note")
  var lines: List<Text> = ["Replayed {counted(edit_count, "edit")}, leaving {notes}.", ""]
  var listed = Set<Size>()
  for collision in replay.collisions {
    lines += collision_lines(collision) + cause_lines(collision, replay.history, edit listed) + [""]
  }

  lines += order_lines(replay) + [""] + storage_lines(replay)

  // Ids come from files, and this goes to a terminal.
  lines.map(line => "{printf.replace_control_chars(line)}\n").join("")
}

fn collision_lines(collision: Collision) -> List<Text> {
  placed = collision.placed
  neighbors = match (placed.previous, placed.next) {
    (some(previous), some(next)) => "between {with_position(previous)} and {with_position(next)}"
    (some(previous), none) => "after {with_position(previous)}"
    (none, some(next)) => "before {with_position(next)}"
    (none, none) => panic("a note with no neighbors can't collide")
  }

  [
    "Collision at line {collision.change.line}: {collision.change}",
    "  Its old position is {placed.note.position}, which isn't {neighbors}.",
  ]
}

fn with_position(note: OldNote) -> Text { "{shlex.quote(note.id)} ({note.position})" }

// Collisions often share their causes, so `listed` keeps each drop from being printed twice.
fn cause_lines(collision: Collision, history: History, edit listed: Set<Size>) -> List<Text> {
  causes = history.causes(collision.drop, listed)
  heading = if causes.is_empty() {
    "No earlier edit narrowed the gap."
  } else {
    "These edits narrowed the gap:"
  }

  var lines: List<Text> = ["  {heading}"]
  for cause in causes {
    drop = history.drops[cause]
    gap = drop.gap else panic("a cause splits a gap")
    detail = if listed.has(cause) {
      " and its causes, as above"
    } else {
      ": {drop.change} (halved a gap of {gap})"
    }

    lines.push("    line {drop.change.line}{detail}")
  }

  listed.extend(causes)
  listed.add(collision.drop)
  lines
}

fn order_lines(replay: Replay) -> List<Text> {
  if replay.misplaced is some(wrong) { return misplaced_lines(wrong) }
  if replay.collisions.is_empty() {
    ["No old position collided, and both versions showed the same order throughout."]
  } else {
    ["Every tie fell the right way, so both versions showed the same order throughout."]
  }
}

fn misplaced_lines(wrong: Misplaced) -> List<Text> {
  beside = if wrong.shown_after is some(id) { ", after {shlex.quote(id)}" } else { "" }
  [
    "First wrongly ordered note: {shlex.quote(wrong.change.id)}, at line {wrong.change.line}",
    "  It belongs in place {wrong.meant_at + 1}, "
      + "but the old app shows it in place {wrong.shown_at + 1}{beside}.",
  ]
}

fn storage_lines(replay: Replay) -> List<Text> {
  sizes = replay.board.notes.map(note => note.key.letters.size)
  longest = sizes.max() else return ["Storage: no notes are left, so the keys take 0 bytes."]
  total = sizes.sum()
  average = F64(total) / F64(sizes.size)
  [
    "Storage: the new keys take {counted(total, "byte")}, "
      + "where old positions take {counted(sizes.size * position_bytes, "byte")}.",
    "  A key averages {average.to_fixed(1)} bytes, and the longest has {longest.with_commas()}.",
  ]
}

fn counted(count: Int, noun: Str) -> Text { count.with_noun(noun, "{noun}s") }
