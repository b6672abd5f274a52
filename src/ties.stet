// Finds notes that tie in an export. If it rounded their positions, the old app may have shown them
// the other way round.
import ./exports { Row }
import ./old_app { Position }

// The indexes of two rows.
pub data Tie { above: Size, below: Size }

spec fn is_tie(rows: [Row], a: Int, b: Int) -> Bool {
  0 <= a < rows.size
    and 0 <= b < rows.size
    and a != b
    and rows[a].list == rows[b].list
    and rows[a].position == rows[b].position
}

// The topmost two notes that tie, in the first list that has a tie.
pub fn first(rows: [Row]) -> Tie? {
  claim if result is some(tie) {
    is_tie(rows, tie.above, tie.below)
  } else {
    every a in 0..rows.size {
      every b in 0..rows.size { not is_tie(rows, a, b) }
    }
  }

  indexes = List.filled_by(rows.size, at => at)
  lists = indexes.group_by(at => rows[at].list[..])
  for _, list in lists {
    invariant every name, done in lists {
      _rest.has(name) or every a in done {
        every b in done { not is_tie(rows, a, b) }
      }
    }

    if topmost(rows, list) is some(tie) { return tie }
  }

  none
}

data Place { position: Position, row: Int }

// `list` has the indexes of one list's rows, oldest first.
fn topmost(rows: [Row], list: [Int]) -> Tie? {
  proved require list.all_distinct(at => at), every at in list { 0 <= at < rows.size }
  claim if result is some(tie) {
    list.has(tie.above)
      and list.has(tie.below)
      and tie.above != tie.below
      and rows[tie.above].position == rows[tie.below].position
  } else {
    every a in list {
      every b in list { a == b or rows[a].position != rows[b].position }
    }
  }

  // Looking positions up during the sort would take several times as long. It's stable, so the
  // older note stays above.
  var shown = list.map(at => Place { position: rows[at].position, row: at })
  shown.sort_with((a, b) => a.position < b.position)
  for at in 1..shown.size {
    invariant every j in 0..at {
      every i in 0..j { shown[i].position < shown[j].position }
    }

    if shown[at - 1].position == shown[at].position {
      return Tie { above: shown[at - 1].row, below: shown[at].row }
    }
  }

  none
}
