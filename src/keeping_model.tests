// What `convert --keep` should give one list, by README.md's rules. It gets its keys from `between`
// and a plain `convert`.
import server/scenarios { run_command }

// `stored` has each note's key, or "", in the order that the user saw. Returns none if the keys
// don't rise.
pub fn keys_for(stored: [Text]) -> List<Text>? {
  given = stored.filter(key => key != "")
  if not given.is_sorted() or Set.of(given).size < given.size { return none }
  if given.is_empty() { return plain_keys(stored.size) }

  var keys = List<Text>()
  for at, key in stored {
    after = if at > 0 { "--after {keys[at - 1]}" } else { "" }
    before = stored[at..].first_where(below => below != "").map(next => "--before {next}") else ""
    keys.push(if key != "" { key } else { run_command("between {after} {before}").stdout.trim() })
  }

  keys
}

fn plain_keys(count: Size) -> List<Text> {
  export = "id,position\n" + List.filled_by(count, at => "{at},{at}\n").join("")
  run_command("convert -", input: export).stdout
    .lines()[1..]
    .map(line => Text(line.cut(',').1 else ""))
}

// The places of the keys that a refusal should name. This tries every choice that would convert.
pub fn places_to_empty(stored: [Text]) -> List<Int> {
  var choices: List<List<Text>> = [[]]
  for key in stored {
    choices = choices.flat_map(choice => {
      var longer: List<List<Text>> = [choice + [Text("")]]
      if key != "" and choice.all(above => above < key) { longer.push(choice + [key]) }
      longer
    })
  }

  // Of two that are as small, the one that keeps the highest key on which they differ sorts first.
  best = choices
      .map(choice => choice.map(key => key == ""))
      .min_by(is_empty => (is_empty.count(it_is => it_is), is_empty))
    else panic("all can be emptied")
  List.filled_by(stored.size, at => at).filter(at => best[at] and stored[at] != "")
}
