// An editing session has one edit on each line, as in `move milk after "brown bread"`.
import shlex

pub type Spot = first | last | after(Text) | before(Text)
pub type Action = add(Spot) | move(Spot) | remove

// `line` counts from 1.
pub data Edit { line: Int, id: Text, action: Action }

pub data BadEdit { line: Int, problem: Text }

const forms = "expected add NOTE SPOT, move NOTE SPOT or remove NOTE, "
  + "where SPOT is first, last, after NOTE or before NOTE"

pub fn parse(text: Str) -> List<Edit> {
  var edits = List<Edit>()
  for index, written in text.trim_prefix("\u{feff}").lines() {
    line = index + 1
    words = shlex.split(written, skip_comments: true)
      else fail BadEdit { line, problem: "a quote is left open, or a backslash ends the line" }
    if words.is_empty() { continue }
    if words.any(word => word.is_empty()) { fail BadEdit { line, problem: "an id is empty" } }
    action = parse_action(words) else fail BadEdit { line, problem: forms }
    edits.push(Edit { line, id: words[1], action })
  }

  edits
}

fn parse_action(words: [Text]) -> Action? {
  match words {
    ["add", _, ..] => :add(try parse_spot(words[2..]))
    ["move", _, ..] => :move(try parse_spot(words[2..]))
    ["remove", _] => :remove
    else => none
  }
}

fn parse_spot(words: [Text]) -> Spot? {
  match words {
    ["first"] => :first
    ["last"] => :last
    ["after", anchor] => :after(anchor)
    ["before", anchor] => :before(anchor)
    else => none
  }
}

pub Spot is Shown {
  fn text(self) -> Text {
    match self {
      :first => "first"
      :last => "last"
      :after(anchor) => "after {shlex.quote(anchor)}"
      :before(anchor) => "before {shlex.quote(anchor)}"
    }
  }
}

pub Edit is Shown {
  fn text(self) -> Text {
    note = shlex.quote(@id)
    match @action {
      :add(spot) => "add {note} {spot}"
      :move(spot) => "move {note} {spot}"
      :remove => "remove {note}"
    }
  }
}
