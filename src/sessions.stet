// An editing session has one edit on each line, as in `move milk after "brown bread"`.
import shlex

pub type Spot = first | last | after(Text) | before(Text)
pub type Action = add(Spot) | move(Spot) | remove

pub data Edit {
  line: Int,  // counts from 1
  id: Text,
  action: Action,
  list: Text? = none,  // the name in `first in LIST` or `last in LIST`
}

pub data BadEdit { line: Int, problem: Text }

fn forms(has_lists: Bool) -> Text {
  ends = if has_lists { "first, last, first in LIST, last in LIST" } else { "first, last" }
  "expected add NOTE SPOT, move NOTE SPOT or remove NOTE, "
    + "where SPOT is {ends}, after NOTE or before NOTE"
}

// An edit may name a list only if `has_lists`.
pub fn parse(text: Str, has_lists: Bool = false) -> List<Edit> {
  var edits = List<Edit>()
  for index, written in text.trim_prefix("\u{feff}").lines() {
    line = index + 1
    var words = shlex.split(written, skip_comments: true)
      else fail BadEdit { line, problem: "a quote is left open, or a backslash ends the line" }
    if has_unquoted_cr(written) {
      fail BadEdit { line, problem: "a CR isn't followed by an LF" }
    }

    if words.is_empty() { continue }
    var list: Text? = none
    if has_lists and words is [_, _, "first" | "last", "in", _] {
      list = words.pop()
      words.truncate(3)
    }

    if words.any(word => word.is_empty()) { fail BadEdit { line, problem: "an id is empty" } }
    action = parse_action(words) else fail BadEdit { line, problem: forms(has_lists) }
    edits.push(Edit { line, id: words[1], action, list })
  }

  edits
}

// A CR that's doubled gives its word one more only inside quotes. Anywhere else it's a space or in
// a comment, since a backslash escapes just the first. So this needs no second reader of quotes.
fn has_unquoted_cr(line: Str) -> Bool {
  line.has('\r')
    and crs_in_words(line.replace("\r", "\r\r")) - crs_in_words(line) != line.count("\r")
}

fn crs_in_words(line: Str) -> Int {
  words = shlex.split(line, skip_comments: true) else panic("doubling a CR opens no quote")
  words.sum(word => word.count("\r"))
}

fn parse_action(words: [Text]) -> Action? {
  match words {
    ["add", _, ..] => :add(try parse_spot(words[2..]))
    ["move", _, ..] => :move(try parse_spot(words[2..]))
    ["remove", _] => :remove
    else => none
  }
}

fn parse_spot(words: [Text]) -> Spot? {
  match words {
    ["first"] => :first
    ["last"] => :last
    ["after", anchor] => :after(anchor)
    ["before", anchor] => :before(anchor)
    else => none
  }
}

pub Spot is Shown {
  fn text(self) -> Text {
    match self {
      :first => "first"
      :last => "last"
      :after(anchor) => "after {shlex.quote(anchor)}"
      :before(anchor) => "before {shlex.quote(anchor)}"
    }
  }
}

pub Edit is Shown {
  fn text(self) -> Text {
    note = shlex.quote(@id)
    in_list = if @list is some(name) { " in {shlex.quote(name)}" } else { "" }
    match @action {
      :add(spot) => "add {note} {spot}{in_list}"
      :move(spot) => "move {note} {spot}{in_list}"
      :remove => "remove {note}"
    }
  }
}
