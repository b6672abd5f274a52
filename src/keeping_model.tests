// What `convert --keep` should give one list, from the ticket's words and the other commands.
import server/scenarios { run_command }

// `cells` are in the order that the user saw. Returns none if they can't be kept in that order.
pub fn keys_for(cells: [Text]) -> List<Text>? {
  kept = cells.filter(cell => cell != "")
  if not kept.is_sorted() or Set.of(kept).size < kept.size { return none }
  if kept.is_empty() { return plain_keys(cells.size) }

  var keys = List<Text>()
  for at, cell in cells {
    after = if at > 0 { "--after {keys[at - 1]}" } else { "" }
    before = cells[at..].first_where(below => below != "").map(key => "--before {key}") else ""
    keys.push(if cell != "" { cell } else { run_command("between {after} {before}").stdout.trim() })
  }

  keys
}

fn plain_keys(count: Size) -> List<Text> {
  export = "id,position\n" + List.filled_by(count, at => "{at},{at}\n").join("")
  run_command("convert -", input: export).stdout
    .lines()[1..]
    .map(line => Text(line.cut(',').1 else ""))
}

// The places of the cells that a refusal should name. This tries every choice that would convert.
pub fn cells_to_empty(cells: [Text]) -> List<Int> {
  var choices: List<List<Text>> = [[]]
  for cell in cells {
    choices = choices.flat_map(choice => {
      var longer: List<List<Text>> = [choice + [Text("")]]
      if cell != "" and choice.all(above => above < cell) { longer.push(choice + [cell]) }
      longer
    })
  }

  // Of two that are as small, the one that keeps the highest key on which they differ sorts first.
  best = choices
      .map(choice => choice.map(cell => cell == ""))
      .min_by(is_empty => (is_empty.count(it_is => it_is), is_empty))
    else panic("all can be emptied")
  List.filled_by(cells.size, at => at).filter(at => best[at] and cells[at] != "")
}
