test "comments and blank lines are skipped, but counted" {
  expect parse("\u{feff}# Monday\r\n\r\nadd a first  # new\r\nmove a after \"b c\"\nremove first")
    == [
      Edit { line: 3, id: "a", action: :add(:first(none)) },
      Edit { line: 4, id: "a", action: :move(:after("b c")) },
      Edit { line: 5, id: "first", action: :remove },
    ]
}

test "a line that isn't an edit is refused" {
  line = each(
    "add",
    "add a",
    "add a after",
    "add a last b",
    "move a before b c",
    "remove",
    "remove a last",
    "drag a first",
    "add '' first",
    "add it's first",
  )
  expect parse("add z last\n{line}\n", has_lists: each(false, true)) fails BadEdit { line: 2, .. }
}

test "an edit may name a list only if there are lists" {
  session = "add in first in in\nmove a last in \"\"  # no name"
  expect parse(session, has_lists: true) == [
    Edit { line: 1, id: "in", action: :add(:first("in")) },
    Edit { line: 2, id: "a", action: :move(:last("")) },
  ]

  expect parse(session) fails BadEdit { line: 1, .. }
}

test "only first and last take a list, and only its name may be empty" {
  line = each(
    "add a first in",
    "add a first at home",
    "add a last in my home",
    "add a in home",
    "move a after b in home",
    "move a before in home",
    "remove a in home",
    "remove a first in home",
    "add '' first in home",
    "move a after ''",
  )
  expect parse(line, has_lists: true) fails BadEdit { line: 1, .. }
}

test "an edit's list reads back as it's printed" {
  list = each("", "home", "old stuff", "it's", "#1", "in")
  spot = each(Spot.first(list), Spot.last(list))
  change = Edit { line: 1, id: "a", action: each(Action.add(spot), Action.move(spot)) }
  expect parse("{change}", has_lists: true) == [change]
}

test "an edit reads back as it's printed" {
  id = each("a", "a b", "it's", "#1", "é", "after")
  spot: Spot = each(Spot.first(none), Spot.last(none), Spot.after(id), Spot.before(id))
  change = Edit { line: 1, id, action: each(Action.add(spot), Action.move(spot), Action.remove) }
  expect parse("{change}") == [change]
}

test "any text is read or refused" (text: Text) {
  _ = parse(text, has_lists: each(false, true)) catch _ { return }
}

table Written      | text: Str                 | id: Str? {
  blank            | ""                        | none
  comment          | "# Monday"                | none
  quoted_comment   | "# it's \"Monday"         | none
  plain            | "add a first"             | "a"
  commented        | "remove b # isn't needed" | "b"
  double_quoted_cr | "remove \"c\rd\""         | "c\rd"
  single_quoted_cr | "remove e'\r#\r'"         | "e\r#\r"
}

table Ending | text: Str | has_lone_cr: Bool {
  lf         | "\n"      | false
  crlf       | "\r\n"    | false
  cr         | "\r"      | true
  cr_crlf    | "\r\r\n"  | true
}

test "a line end never hides an edit" (lines: List<(Written, Ending)>, last: Written) {
  session = lines.map(((line, ending)) => "{line.text}{ending.text}").join("") + last.text

  // A CR before a blank line's LF makes a CRLF.
  lone = List
    .filled_by(lines.size, at => at)
    .first_where(
      at => lines[at].1.has_lone_cr
        and (lines[at].1 is not :cr or lines.get(at + 1) != (:blank, :lf))
    )
  if lone is some(at) {
    line = 1 + lines[..at].count(((_, ending)) => ending is not :cr)
    expect parse(session) fails BadEdit { line, problem: "a CR isn't followed by an LF" }
  } else {
    written = lines.map(((line, _)) => line) + [last]
    expect parse(session).map(change => change.id)
      == written.filter_map(line => line.id.map(id => Text(id)))
  }
}

// A quote is open at a CR just if the line can't be split when it's cut off there.
test "a CR is allowed just where a quote is open" {
  var words: List<Text> = [""]
  for _ in 0..5 {
    words = [""] + words.flat_map(
      word => ["\r", "'", "\"", "\\", "$'", " #", "r"].map(piece => "{word}{piece}")
    )
  }

  for word in words {
    line = "remove a{word}"
    split = shlex.split(line, skip_comments: true) else continue
    is_lone = List
      .filled_by(line.size, at => at)
      .any(at => line[at] == '\r' and shlex.split(line[..at + 1], skip_comments: true) is not none)
    if is_lone {
      expect parse(line) fails BadEdit { line: 1, problem: "a CR isn't followed by an LF" }
    } else {
      expect parse(line).map(change => change.id) == split[1..]
    }
  }
}
