// Reads the old app's positions from CSV, and writes keys as CSV.
import csv
import ./board { Board }
import ./old_board { Row }

pub data BadExport { line: Int, problem: Text }

// Reads the columns id and position, and ignores any others.
pub fn read_positions(text: Str) -> List<Row> {
  claim if succeeds { result.all_distinct(row => row.id) }

  read_rows(text) catch csv.ParseError(e) {
    fail BadExport { line: e.line, problem: "{e.kind.message()}" }
  }
}

fn read_rows(text: Str) -> List<Row> {
  claim if succeeds { result.all_distinct(row => row.id) }

  var reader = csv.named_reader(text, ',')
  if not reader.names.has("id") or not reader.names.has("position") {
    fail BadExport { line: 1, problem: "expected a header with the columns id and position" }
  }

  var rows = List<Row>(), ids = Set<Text>()
  while reader.next() {
    invariant rows.all_distinct(row => row.id)
    invariant every row in rows { ids.has(row.id) }

    line = reader.line
    id = reader.get("id") else panic("the header has an id")
    digits = reader.get("position") else panic("the header has a position")
    position = digits.trim().to_float()
      else fail BadExport { line, problem: "the position isn't a finite number" }
    if id.is_empty() { fail BadExport { line, problem: "the id is empty" } }
    if ids.has(id) {
      fail BadExport { line, problem: "there's already a note {id}" }
    }

    ids.add(id)
    rows.push(Row { id, position })
  }

  rows
}

pub fn write_keys(board: Board) -> Text {
  var writer = csv.Writer.for_programs(',', line_ending: :lf)
  writer.write_row(["id", "key"])
  for note in board.notes { writer.write_row([note.id, "{note.key}"]) }
  writer.take_text()
}
