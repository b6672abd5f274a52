test "comments and blank lines are skipped, but counted" {
  expect parse("\u{feff}# Monday\r\n\r\nadd a first  # new\r\nmove a after \"b c\"\nremove first")
    == [
      Edit { line: 3, id: "a", action: :add(:first) },
      Edit { line: 4, id: "a", action: :move(:after("b c")) },
      Edit { line: 5, id: "first", action: :remove },
    ]
}

test "a line that isn't an edit is refused" {
  line = each(
    "add",
    "add a",
    "add a after",
    "add a last b",
    "move a before b c",
    "remove",
    "remove a last",
    "drag a first",
    "add '' first",
    "add it's first",
  )
  expect parse("add z last\n{line}\n") fails BadEdit { line: 2, .. }
}

test "an edit reads back as it's printed" {
  id = each("a", "a b", "it's", "#1", "é", "after")
  spot: Spot = each(Spot.first, Spot.last, Spot.after(id), Spot.before(id))
  change = Edit { line: 1, id, action: each(Action.add(spot), Action.move(spot), Action.remove) }
  expect parse("{change}") == [change]
}

test "any text is read or refused" (text: Text) {
  _ = parse(text) catch _ { return }
}
