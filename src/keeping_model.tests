// What `convert --keep` should give, by README.md's rules. It gets its keys from `between` and a
// plain `convert`.
import server/scenarios { run_command }
import ./exports { Row }

// Each list's rows, in the order that the user saw.
pub fn shown_by_list(rows: [Row]) -> List<List<Row>> {
  rows.group_by(row => row.list).values().map(own => own.sorted_by(row => row.position))
}

// A row with no key has "".
fn stored_keys(rows: [Row]) -> List<Text> {
  rows.map(row => row.stored.map(key => "{key}") else "")
}

// The keys for one list. Returns none if its stored keys don't rise.
pub fn keys_for(shown: [Row]) -> List<Text>? {
  stored = stored_keys(shown)
  given = stored.filter(key => key != "")
  if not given.is_sorted() or Set.of(given).size < given.size { return none }
  if given.is_empty() { return plain_keys(stored.size) }

  var keys = List<Text>()
  for at, key in stored {
    after = if at > 0 { "--after {keys[at - 1]}" } else { "" }
    before = stored[at..].first_where(below => below != "").map(next => "--before {next}") else ""
    keys.push(if key != "" { key } else { run_command("between {after} {before}").stdout.trim() })
  }

  keys
}

fn plain_keys(count: Size) -> List<Text> {
  export = "id,position\n" + List.filled_by(count, at => "{at},{at}\n").join("")
  run_command("convert -", input: export).stdout
    .lines()[1..]
    .map(line => Text(line.cut(',').1 else ""))
}

// The notes that a refusal should name, list by list and from the top down.
pub fn notes_to_empty(rows: [Row]) -> List<Row> {
  shown_by_list(rows).flat_map(shown => places_to_empty(stored_keys(shown)).map(at => shown[at]))
}

// This tries every choice that would convert.
fn places_to_empty(stored: [Text]) -> List<Int> {
  var choices: List<List<Text>> = [[]]
  for key in stored {
    choices = choices.flat_map(choice => {
      var longer: List<List<Text>> = [choice + [Text("")]]
      if key != "" and choice.all(above => above < key) { longer.push(choice + [key]) }
      longer
    })
  }

  // Of two that are as small, the one that keeps the highest key on which they differ sorts first.
  best = choices
      .map(choice => choice.map(key => key == ""))
      .min_by(is_empty => (is_empty.count(it_is => it_is), is_empty))
    else panic("all can be emptied")
  List.filled_by(stored.size, at => at).filter(at => best[at] and stored[at] != "")
}
