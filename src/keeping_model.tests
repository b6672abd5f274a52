// What `convert --keep` should give one list, from the ticket's words and the other commands.
import server/scenarios { run_command }

// `cells` are in the order that the user saw. Returns none if they can't be kept in that order.
pub fn keys_for(cells: [Text]) -> List<Text>? {
  kept = cells.filter(cell => cell != "")
  if not kept.is_sorted() or Set.of(kept).size < kept.size { return none }
  if kept.is_empty() { return plain_keys(cells.size) }

  var keys = List<Text>()
  for at, cell in cells {
    after = if at > 0 { "--after {keys[at - 1]}" } else { "" }
    before = cells[at..].first_where(below => below != "").map(key => "--before {key}") else ""
    keys.push(if cell != "" { cell } else { run_command("between {after} {before}").stdout.trim() })
  }

  keys
}

fn plain_keys(count: Size) -> List<Text> {
  export = "id,position\n" + List.filled_by(count, at => "{at},{at}\n").join("")
  run_command("convert -", input: export).stdout
    .lines()[1..]
    .map(line => Text(line.cut(',').1 else ""))
}
