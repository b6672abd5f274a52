// Notes as the old app showed them: by position, with the older note first in a tie.
import ./exports { Row }
import ./old_app { OldApp, Position }
import ./steps { Step, stepped }

// A note that was made later has a higher `serial`.
pub data OldNote { id: Text, position: Position, serial: Int }

pub fn shows_before(a: OldNote, b: OldNote) -> Bool {
  a.position < b.position or (a.position == b.position and a.serial < b.serial)
}

pub type OldBoard { pub readonly notes: List<OldNote> }
  // This spells the order out, so that a slip in `shows_before` can't change it too.
  claim every j in 0..@notes.size {
    every i in 0..j {
      @notes[i].position <= @notes[j].position
        and (@notes[i].position != @notes[j].position or @notes[i].serial <= @notes[j].serial)
    }
  }

// The rows are in the order that their notes were made.
pub fn OldBoard.of(rows: [Row]) -> OldBoard {
  // Each row is here exactly once.
  claim is_permutation(result.notes, numbered(rows))
  claim if rows.all_distinct(row => row.id) { result.has_distinct_ids() }

  OldBoard.sorted(numbered(rows))
}

pub fn OldBoard.sorted(take notes: List<OldNote>) -> OldBoard {
  claim is_permutation(result.notes, notes)
  claim if notes.all_distinct(note => note.id) { result.has_distinct_ids() }

  var shown = notes
  shown.sort_with((a, b) => shows_before(a, b))
  OldBoard { notes: shown }
}

pub fn numbered(rows: [Row]) -> List<OldNote> {
  claim result.size == rows.size
  claim every at, row in rows {
    result[at].id == row.id and result[at].position == row.position and result[at].serial == at
  }

  List.filled_by(rows.size, at => OldNote {
    id: rows[at].id,
    position: rows[at].position,
    serial: at,
  })
}

// A note with its new position, the neighbors that it was dropped between, and where it showed up.
pub data Placement { note: OldNote, previous: OldNote?, next: OldNote?, shown_at: Size }

// A position collides unless it's strictly between its neighbors'. The note may still show in the
// right place, if the tie goes its way.
pub fn Placement.collides(self) -> Bool {
  (@previous is some(previous) and @note.position <= previous.position)
    or (@next is some(next) and @note.position >= next.position)
}

pub spec fn OldBoard.ids(self) -> [Text] { @notes.map(note => note.id) }

pub spec fn OldBoard.has_distinct_ids(self) -> Bool { @notes.all_distinct(note => note.id) }

// Whether a note's position is strictly between those of the notes that show beside it. The claims
// judge `Placement.collides` by this, so the two mustn't be merged.
pub spec fn OldBoard.stands_apart(self, id: Str) -> Bool {
  every at in 1..@notes.size {
    if @notes[at - 1].id == id or @notes[at].id == id {
      @notes[at - 1].position < @notes[at].position
    }
  }
}

// Returns none if the step removes its note. A note that's new to the board gets `new_serial`. The
// claims hold whatever position Rust returns.
pub fn OldBoard.apply(edit self, step: Step, new_serial: Int) -> Placement? {
  proved require step.fits(@notes.size)
  claim (result is none) == (step.to is none)
  claim @ids() == stepped(old @ids(), Step { ..step, to: result?.shown_at })
  claim if result is some(placed) {
    placed.shown_at < @notes.size and @notes[placed.shown_at].id == step.id
  }

  claim if result is some(placed) and not placed.collides() { step.to == placed.shown_at }
  claim if result is some(placed) and step.to == placed.shown_at and @has_distinct_ids() {
    placed.collides() == not @stands_apart(step.id)
  }

  serial = if step.from is some(from) { @remove(from) } else { new_serial }
  to = try step.to
  @insert(to, step.id, serial)
}

// Returns the note's serial.
fn OldBoard.remove(edit self, at: Size) -> Int {
  proved require at < @notes.size
  claim @ids() == (old @ids()).without(at)

  @notes.remove(at).serial
}

fn OldBoard.insert(edit self, to: Size, id: Str, serial: Int) -> Placement {
  proved require to <= @notes.size
  claim result.shown_at <= old @notes.size
  claim @ids() == (old @ids())[..result.shown_at] + [id] + (old @ids())[result.shown_at..]
  claim result.collides() or result.shown_at == to
  claim if result.shown_at == to and @has_distinct_ids() {
    result.collides() == not @stands_apart(id)
  }

  previous: OldNote? = @notes.get(to - 1)
  next: OldNote? = @notes.get(to)
  note = OldNote { id, position: OldApp.position(previous?.position, next?.position), serial }
  shown_at = @notes.partition_point(other => shows_before(other, note))
  @notes.insert(shown_at, note)
  Placement { note, previous, next, shown_at }
}
