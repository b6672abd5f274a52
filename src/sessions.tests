test "comments and blank lines are skipped, but counted" {
  expect parse("\u{feff}# Monday\r\n\r\nadd a first  # new\r\nmove a after \"b c\"\nremove first")
    == [
      Edit { line: 3, id: "a", action: :add(:first) },
      Edit { line: 4, id: "a", action: :move(:after("b c")) },
      Edit { line: 5, id: "first", action: :remove },
    ]
}

test "a line that isn't an edit is refused" {
  line = each(
    "add",
    "add a",
    "add a after",
    "add a last b",
    "move a before b c",
    "remove",
    "remove a last",
    "drag a first",
    "add '' first",
    "add it's first",
  )
  expect parse("add z last\n{line}\n", has_lists: each(false, true)) fails BadEdit { line: 2, .. }
}

test "an edit may name a list only if there are lists" {
  session = "add in first in in\nmove a last in \"\"  # no name"
  expect parse(session, has_lists: true) == [
    Edit { line: 1, id: "in", action: :add(:first), list: "in" },
    Edit { line: 2, id: "a", action: :move(:last), list: "" },
  ]

  expect parse(session) fails BadEdit { line: 1, .. }
}

test "only first and last take a list, and only its name may be empty" {
  line = each(
    "add a first in",
    "add a first at home",
    "add a last in my home",
    "add a in home",
    "move a after b in home",
    "move a before in home",
    "remove a in home",
    "remove a first in home",
    "add '' first in home",
    "move a after ''",
  )
  expect parse(line, has_lists: true) fails BadEdit { line: 1, .. }
}

test "an edit's list reads back as it's printed" {
  list = each("", "home", "old stuff", "it's", "#1", "in")
  spot = each(Spot.first, Spot.last)
  change = Edit { line: 1, id: "a", action: each(Action.add(spot), Action.move(spot)), list }
  expect parse("{change}", has_lists: true) == [change]
}

test "an edit reads back as it's printed" {
  id = each("a", "a b", "it's", "#1", "é", "after")
  spot: Spot = each(Spot.first, Spot.last, Spot.after(id), Spot.before(id))
  change = Edit { line: 1, id, action: each(Action.add(spot), Action.move(spot), Action.remove) }
  expect parse("{change}") == [change]
}

test "any text is read or refused" (text: Text) {
  _ = parse(text, has_lists: each(false, true)) catch _ { return }
}
