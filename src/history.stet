// Remembers which edit left each gap between old positions, to trace a collision to its causes.
//
// A gap was left by the edit that placed the later of its two notes. That edit split a gap which
// another had left, and so on, back to a step at an end or to the starting positions.
import ./old_board { Placement }
import ./sessions { Edit }

// An edit that gave a note a position. `gap` is the distance between its neighbors, or none at an
// end. `cause` is the index of the latest drop in its chain that split a wider gap, so a drop that
// didn't help to narrow this one is left out.
pub data Drop { change: Edit, gap: F64?, cause: Size? }

pub type History { pub readonly drops: List<Drop> = [], latest_by_serial: Map<Int, Size> = Map() }

pub fn History.new() -> History { History {} }

// Returns the index of the new drop.
pub fn History.record(edit self, change: Edit, placed: Placement) -> Size {
  var drop = Drop { change, gap: none, cause: none }
  if placed.previous is some(previous) and placed.next is some(next) {
    gap = next.position - previous.position
    later = [previous.serial, next.serial].filter_map(serial => @latest_by_serial.get(serial)).max()
    drop.gap = gap

    // A midpoint that overflows has nothing to do with the size of the gap.
    if placed.note.position.is_finite() { drop.cause = @first_wider(later, gap) }
  }

  index = @drops.size
  @latest_by_serial[placed.note.serial] = index
  @drops.push(drop)
  index
}

fn History.first_wider(self, start: Size?, gap: F64) -> Size? {
  var index = try start
  while (try @drops[index].gap) <= gap { index = try @drops[index].cause }
  index
}

// The indexes of the drops that narrowed this one's gap, earliest first. It goes no further back
// than a drop that's already known, which is then the first in the list.
pub fn History.causes(self, index: Size, known: Set<Size>) -> List<Size> {
  var causes = List<Size>(), next = @drops[index].cause
  while next is some(cause) {
    causes.push(cause)
    next = if known.has(cause) { none } else { @drops[cause].cause }
  }

  causes.reversed()
}
