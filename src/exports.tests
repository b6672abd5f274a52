test "columns are found by name, and ids may be quoted" {
  expect parse("position,title,id\r\n 1.5,Milk,\"a,b\"\r\n-2e3,Eggs,c\r\n")
    == [Row { id: "a,b", position: 1.5, line: 2 }, Row { id: "c", position: -2000.0, line: 3 }]
}

expect parse("id,position\n").is_empty()

test "a position that has no place in an order is refused" {
  position = each("", "NaN", "inf", "1e999", "first")
  expect parse("id,position\na,1\nb,{position}\n") fails BadExport {
    line: 3,
    problem: "the position isn't a finite number",
  }
}

test "a damaged export is refused with its line" {
  expect parse(each("", "a,1\n", "id,key\n")) fails BadExport { line: 1, .. }
  expect parse("id,position\na,1\na,2\n") fails BadExport { line: 3, .. }
  expect parse("id,position\n" + each(",1", "a", "a,1,2", "\"a,1")) fails BadExport { line: 2, .. }
}

test "other columns are ignored even if they share a name" {
  expect parse("id,name,position,name\na,Milk,1,Shopping\n")
    == [Row { id: "a", position: 1.0, line: 2 }]
}

type Column = id | position | title | note_id

test "an export is read just when it has one id and one position, whatever else it has" (
  other_cell: Text,
) {
  columns = List.filled_by(each(1..=4), _ => each(Column.all))
  var writer = csv.Writer.for_programs(',')
  writer.write_row(columns.map(column => column.name))
  writer.write_row(columns.map(column => match column {
    :id => "a"
    :position => "2"
    :title | :note_id => other_cell[..]
  }))

  text = writer.take_text()
  if columns.count(column => column is :id) == 1
      and columns.count(column => column is :position) == 1 {
    expect parse(text) == [Row { id: "a", position: 2.0, line: 2 }]
  } else {
    expect parse(text) fails BadExport { line: 1, .. }
  }
}

test "a key is read with its line, and an empty cell has none" {
  rows = parse("id,key,position\na,,1\n\nb,bn,2\nc,\"\",3\nd,\"z\",4", key_column: "key")
  expect rows.map(row => row.stored.map(key => "{key} at {row.line}") else "none")
    == ["none", "bn at 4", "none", "z at 6"]
}

test "a cell that isn't exactly a key is refused, but only in the column that's kept" {
  cell = each(" ", " n", "n ", "n\t", "\"n\n\"", "N", "a", "na", "n1", "é", "NULL")
  export = "id,key,position\na,e,1\nb,{cell},2\n"
  expect parse(export, key_column: "key") fails BadExport {
    line: 3,
    problem: "the key must be letters from a to z, and not end in a",
  }

  expect parse(export)
    == [Row { id: "a", position: 1.0, line: 2 }, Row { id: "b", position: 2.0, line: 3 }]
}
