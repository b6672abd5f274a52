// Which tie a command should warn of. This compares every row with every other.
import ./exports { Row }

pub fn tie_warning(place: Str, below: Str, above: Str, above_line: Int) -> Text {
  "room: {place}: {below} ties with {above} (line {above_line}). "
    + "If the export rounded its positions, the order may be wrong\n"
}

// What a run that isn't refused should say of an export with a header and a line for each row.
pub fn warning_for(file: Str, rows: [Row]) -> Text {
  for list in rows.map(row => row.list) {
    for position in rows.sorted_by(row => row.position).map(row => row.position) {
      tied = List
        .filled_by(rows.size, at => at)
        .filter(at => rows[at].list == list and rows[at].position == position)
      if tied is [above, below, ..] {
        return tie_warning("{file}:{below + 2}", rows[below].id, rows[above].id, above + 2)
      }
    }
  }

  ""
}
