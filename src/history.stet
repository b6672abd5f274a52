// Remembers which edit left each gap between old positions, to trace a collision to its causes.
//
// That edit split a gap which another had left, and so on, back to a step at an end or to the
// starting positions. Taking a note out joins two gaps, which may each have such a chain.
import ./old_board { OldBoard, Placement }
import ./sessions { Edit }

// An edit that gave a note a position. `gap` is the distance between its neighbors, or none at an
// end. `cause` is the index of the latest drop in its chain that split a wider gap, so a drop that
// didn't help to narrow this one is left out. `first` is the index of the chain's first drop.
pub data Drop { change: Edit, gap: F64?, cause: Size?, first: Size }

pub type History {
  pub readonly drops: List<Drop> = [],
  latest_after: Map<Int, Size> = Map(),  // the drop that left the gap after a note, by its serial
}

pub fn History.new() -> History { History {} }

// Returns the index of the new drop.
pub fn History.record(edit self, change: Edit, placed: Placement) -> Size {
  index = @drops.size
  var drop = Drop { change, gap: none, cause: none, first: index }
  if placed.previous is some(previous) and placed.next is some(next) {
    gap = next.position - previous.position
    drop.gap = gap

    // A midpoint that overflows has nothing to do with the size of the gap.
    if placed.note.position.is_finite() {
      drop.cause = @first_wider(@latest_after.get(previous.serial), gap)
    }

    if drop.cause is some(cause) { drop.first = @drops[cause].first }
    @latest_after[previous.serial] = index
    @latest_after[placed.note.serial] = index
  }

  @drops.push(drop)
  index
}

// Joins the gaps around a note that's about to leave the board. The chain that began with the wider
// gap is kept, since it accounts for more of the lost room. Keeping both would make a sweep through
// a list take quadratic time and memory.
pub fn History.take_out(edit self, board: OldBoard, at: Size) {
  following = @latest_after.swap_remove(board.notes[at].serial)
  previous = board.notes.get(at - 1) else return
  preceding = @latest_after.swap_remove(previous.serial)
  next = board.notes.get(at + 1) else return
  gap = next.position - previous.position
  chains = [preceding, following].filter_map(latest => @first_wider(latest, gap))
  kept = chains.max_by(latest => (@first_gap(latest), latest)) else return
  @latest_after[previous.serial] = kept
}

fn History.first_gap(self, latest: Size) -> F64 {
  @drops[@drops[latest].first].gap else panic("a chain's drops split gaps")
}

fn History.first_wider(self, start: Size?, gap: F64) -> Size? {
  var index = try start
  while (try @drops[index].gap) <= gap { index = try @drops[index].cause }
  index
}

// The indexes of the drops that narrowed this one's gap, earliest first. It goes no further back
// than a drop that's already known, which is then the first in the list.
pub fn History.causes(self, index: Size, known: Set<Size>) -> List<Size> {
  var causes = List<Size>(), next = @drops[index].cause
  while next is some(cause) {
    causes.push(cause)
    next = if known.has(cause) { none } else { @drops[cause].cause }
  }

  causes.reversed()
}
