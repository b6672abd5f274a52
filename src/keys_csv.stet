// Writes keys as CSV.
import csv
import ./board { Board }

// One list's notes.
pub data NamedBoard { name: Str, board: read Board }

pub fn write(lists: [NamedBoard], has_lists: Bool) -> Text {
  var writer = csv.Writer.for_programs(',', line_ending: :lf)
  write_row(edit writer, "id", "list", "key", has_lists)
  for list in lists {
    for note in list.board.notes {
      write_row(edit writer, note.id, list.name, note.key.text(), has_lists)
    }
  }

  writer.take_text()
}

fn write_row(edit writer: csv.Writer, id: Str, list: Str, key: Str, has_lists: Bool) {
  writer.write_cell(id)
  if has_lists { writer.write_cell(list) }
  writer.write_cell(key)
  writer.end_row()
}
