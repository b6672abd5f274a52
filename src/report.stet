// Says what a replay found.
import printf
import shlex
import ./history { History }
import ./lists { Lists }
import ./old_board { OldNote }
import ./replay { Collision, Misplaced, Replay }

const position_bytes = 8

pub fn write(replay: Replay, edit_count: Size) -> Text {
  sizes = key_sizes(replay)
  heading: List<Text> = ["{summary(edit_count, sizes.size)}.", ""]
  printable(heading + finding_lines(replay) + storage_lines(sizes))
}

pub fn write_by_list(lists: Lists, edit_count: Size) -> Text {
  var sizes = List<Int>(), findings = List<Text>()
  for name, replay in lists.replays {
    sizes += key_sizes(replay)
    if replay.collisions.is_empty() { continue }
    findings.push("List {shlex.quote(name)}:")
    findings += finding_lines(replay)
  }

  list_count = counted(lists.replays.size, "list")
  heading: List<Text> = ["{summary(edit_count, sizes.size)} in {list_count}.", ""]
  printable(heading + findings + [wrong_lists_line(lists), ""] + storage_lines(sizes))
}

fn summary(edit_count: Size, note_count: Size) -> Text {
  "Replayed {counted(edit_count, "edit")}, leaving {counted(note_count, "note")}"
}

// Ids and names come from files, and this goes to a terminal.
fn printable(lines: [Text]) -> Text {
  lines.map(line => "{printf.replace_control_chars(line)}\n").join("")
}

// A list's collisions and its verdict, with a blank line after each.
fn finding_lines(replay: Replay) -> List<Text> {
  var lines = List<Text>(), listed = Set<Size>()
  for collision in replay.collisions {
    lines += collision_lines(collision) + cause_lines(collision, replay.history, edit listed) + [""]
  }

  lines + order_lines(replay) + [""]
}

fn collision_lines(collision: Collision) -> List<Text> {
  placed = collision.placed
  neighbors = match (placed.previous, placed.next) {
    (some(previous), some(next)) => "between {with_position(previous)} and {with_position(next)}"
    (some(previous), none) => "after {with_position(previous)}"
    (none, some(next)) => "before {with_position(next)}"
    (none, none) => panic("a note with no neighbors can't collide")
  }

  [
    "Collision at line {collision.change.line}: {collision.change}",
    "  Its old position is {placed.note.position}, which isn't {neighbors}.",
  ]
}

fn with_position(note: OldNote) -> Text { "{shlex.quote(note.id)} ({note.position})" }

// Collisions often share their causes, so `listed` keeps each drop from being printed twice.
fn cause_lines(collision: Collision, history: History, edit listed: Set<Size>) -> List<Text> {
  causes = history.causes(collision.drop, listed)
  heading = if causes.is_empty() {
    "No earlier edit narrowed the gap."
  } else {
    "These edits narrowed the gap:"
  }

  var lines: List<Text> = ["  {heading}"]
  for cause in causes {
    drop = history.drops[cause]
    gap = drop.gap else panic("a cause splits a gap")
    detail = if listed.has(cause) {
      " and its causes, as above"
    } else {
      ": {drop.change} (halved a gap of {gap})"
    }

    lines.push("    line {drop.change.line}{detail}")
  }

  listed.extend(causes)
  listed.add(collision.drop)
  lines
}

fn order_lines(replay: Replay) -> List<Text> {
  if replay.misplaced is some(wrong) { return misplaced_lines(wrong) }
  if replay.collisions.is_empty() {
    ["No old position collided, and both versions showed the same order throughout."]
  } else {
    ["Every tie fell the right way, so both versions showed the same order throughout."]
  }
}

fn misplaced_lines(wrong: Misplaced) -> List<Text> {
  beside = if wrong.shown_after is some(id) { ", after {shlex.quote(id)}" } else { "" }
  [
    "First wrongly ordered note: {shlex.quote(wrong.change.id)}, at line {wrong.change.line}",
    "  It belongs in place {wrong.meant_at + 1}, "
      + "but the old app shows it in place {wrong.shown_at + 1}{beside}.",
  ]
}

fn wrong_lists_line(lists: Lists) -> Text {
  count = lists.replays.count((_, replay) => replay.misplaced is not none)
  first = if lists.first_wrong() is some((name, line)) {
    ", first {shlex.quote(name)} at line {line}"
  } else {
    ""
  }

  "Lists with a wrong order: {count.with_commas()} of {lists.replays.size.with_commas()}{first}."
}

fn key_sizes(replay: Replay) -> List<Int> { replay.board.notes.map(note => note.key.letters.size) }

fn storage_lines(sizes: [Int]) -> List<Text> {
  longest = sizes.max() else return ["Storage: no notes are left, so the keys take 0 bytes."]
  total = sizes.sum()
  average = F64(total) / F64(sizes.size)
  [
    "Storage: the new keys take {counted(total, "byte")}, "
      + "where old positions take {counted(sizes.size * position_bytes, "byte")}.",
    "  A key averages {average.to_fixed(1)} bytes, and the longest has {longest.with_commas()}.",
  ]
}

fn counted(count: Int, noun: Str) -> Text { count.with_noun(noun, "{noun}s") }
