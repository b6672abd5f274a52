// Rows that a test draws at random, and the export that they make.
import ../exports { Row }
import ../keys { Key }

// With so few positions, ties are common. Some are spelled in two ways.
pub table Spelling | text: Str             | rank: Int {
  negative         | "-1e300"              | 0
  minus_zero       | "-0"                  | 1
  zero             | "0.0"                 | 1
  tiny             | "5e-324"              | 2
  one              | "1"                   | 3
  rounds_to_one    | "1.00000000000000001" | 3
  after_one        | "1.0000000000000002"  | 4
}

pub table ListName | text: Str {
  unnamed          | ""
  home             | "home"
  capital          | "Home"
  spaced           | " home"
}

// Each name is a key. They rise, and most leave little room between them.
pub type TightKey = aab | an | b | bab | bb | bzz | c | cb | n | yzz | z | zn | zzz

pub data DrawnRow { list: ListName, position: Spelling, key: TightKey? = none }

pub const header = "key,id,notebook,position\n"

// The ids fall, so that sorting by them can't pass for the order of the rows.
pub fn id_at(at: Int) -> Text { "{-at}" }

pub fn DrawnRow.line(self, at: Int) -> Text { @line_with_key(at, @key?.name else "") }

pub fn DrawnRow.line_with_key(self, at: Int, key: Str) -> Text {
  "{key},{id_at(at)},{@list.text},{@position.text}\n"
}

pub fn export_of(rows: [DrawnRow]) -> Text {
  header + List.filled_by(rows.size, at => rows[at].line(at)).join("")
}

pub fn by_option(has_lists: Bool) -> Str {
  if has_lists { "--by notebook" } else { "" }
}

// What that export means, for a model. A rank stands in for each position, so nothing is parsed.
pub fn meaning_of(rows: [DrawnRow], has_lists: Bool) -> List<Row> {
  List.filled_by(rows.size, at => Row {
    id: id_at(at),
    position: F64(rows[at].position.rank),
    list: if has_lists { rows[at].list.text } else { "" },
    stored: Key.read(rows[at].key?.name else ""),
    line: at + 2,
  })
}
