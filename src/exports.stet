// Reads the old app's notes from CSV, with their positions and any lists and stored keys.
import csv
import ./keys { Key }
import ./old_app { Position }

// A note as the old app exports it. `list` is empty if the lists aren't kept apart.
pub data Row {
  id: Text,
  position: Position,
  list: Text = "",
  stored: Key? = none,  // the key that it already has, which may not fit its place
  line: Int = 0,        // counts from 1 in a file
}

pub data BadExport { line: Int, problem: Text }

const expected_header = "expected a header with the columns id and position"

// Reads the columns id, position and any `list_column` and `key_column`, and ignores the others.
pub fn parse(text: Str, list_column: Str? = none, key_column: Str? = none) -> List<Row> {
  claim if succeeds { result.all_distinct(row => row.id) }

  parse_rows(text, list_column, key_column) catch csv.ParseError(e) {
    fail BadExport { line: e.line, problem: "{e.kind.message()}" }
  }
}

fn parse_rows(text: Str, list_column: Str?, key_column: Str?) -> List<Row> {
  claim if succeeds { result.all_distinct(row => row.id) }

  // A named reader would refuse other columns that share a name.
  var reader = csv.reader(text, ',')
  _ = reader.next()
  column_count = reader.row.size
  list_at = list_column.map(name => find_column(reader, name, "there's no column called {name}"))
  key_at = key_column.map(name => find_column(reader, name, "there's no column called {name}"))
  id_at = find_column(reader, "id", expected_header)
  position_at = find_column(reader, "position", expected_header)

  var rows = List<Row>(), ids = Set<Text>()
  while reader.next() {
    invariant rows.all_distinct(row => row.id)
    invariant every row in rows { ids.has(row.id) }

    line = reader.line
    if reader.row.size != column_count { fail csv.ParseError { line, kind: :wrong_cell_count } }
    id = reader.row[id_at]
    position = reader.row[position_at].trim().to_float()
      else fail BadExport { line, problem: "the position isn't a finite number" }
    if id.is_empty() { fail BadExport { line, problem: "the id is empty" } }
    if not ids.add(id) {
      fail BadExport { line, problem: "there's already a note {id}" }
    }

    rows.push(Row {
      id,
      position,
      list: if list_at is some(at) { reader.row[at] } else { "" },
      stored: if key_at is some(at) { read_key(reader.row[at], line) } else { none },
      line,
    })
  }

  rows
}

fn read_key(cell: Str, line: Int) -> Key? {
  if cell.is_empty() { return none }
  Key.read(cell) else fail BadExport { line, problem: "the key {Key.misfit}" }
}

fn find_column(header: csv.Reader, name: Str, if_missing: Str) -> Size {
  line = header.line
  if header.row.count(cell => cell == name) > 1 {
    fail BadExport { line, problem: "two columns are called {name}" }
  }

  header.row.find_where(cell => cell == name) else fail BadExport { line, problem: if_missing }
}
