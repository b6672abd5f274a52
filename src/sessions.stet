// An editing session has one edit on each line, as in `move milk after "brown bread"`.
import shlex

// An end has the name from `in LIST`, if the edit gives one.
pub type Spot = first(list: Text?) | last(list: Text?) | after(Text) | before(Text)
pub type Action = add(Spot) | move(Spot) | remove

pub data Edit {
  line: Int,  // counts from 1
  id: Text,
  action: Action,
}

pub data BadEdit { line: Int, problem: Text }

fn forms(has_lists: Bool) -> Text {
  ends = if has_lists { "first, last, first in LIST, last in LIST" } else { "first, last" }
  "expected add NOTE SPOT, move NOTE SPOT or remove NOTE, "
    + "where SPOT is {ends}, after NOTE or before NOTE"
}

// An edit may name a list only if `has_lists`.
pub fn parse(text: Str, has_lists: Bool = false) -> List<Edit> {
  var edits = List<Edit>()
  for index, written in text.trim_prefix("\u{feff}").lines() {
    line = index + 1
    var words = shlex.split(written, skip_comments: true)
      else fail BadEdit { line, problem: "a quote is left open, or a backslash ends the line" }
    if has_unquoted_cr(written) {
      fail BadEdit { line, problem: "a CR isn't followed by an LF" }
    }

    if words.is_empty() { continue }
    list = if has_lists { take_list(edit words) } else { none }
    if words.any(word => word.is_empty()) { fail BadEdit { line, problem: "an id is empty" } }
    action = parse_action(words, list) else fail BadEdit { line, problem: forms(has_lists) }
    edits.push(Edit { line, id: words[1], action })
  }

  edits
}

// Takes `in LIST` off a line, since a list's name is the only word that may be empty.
fn take_list(edit words: List<Text>) -> Text? {
  if words is not [_, _, "first" | "last", "in", _] { return none }
  list = words.pop()
  words.truncate(3)
  list
}

// This needs no second reader of quotes. It doubles every CR, and sees whether the words gained one
// for each, which only happens inside quotes:
//
//     remove "a<CR>b"   The word has both CRs, so it gains one.
//     remove a<CR>b     Both are spaces, so no word gains any.
//     remove a\<CR>b    The backslash escapes just the first, which the word already had.
//     remove a #<CR>b   Both are in the comment.
fn has_unquoted_cr(line: Str) -> Bool {
  line.has('\r')
    and crs_in_words(line.replace("\r", "\r\r")) - crs_in_words(line) != line.count("\r")
}

fn crs_in_words(line: Str) -> Int {
  words = shlex.split(line, skip_comments: true) else panic("doubling a CR opens no quote")
  words.sum(word => word.count("\r"))
}

fn parse_action(words: [Text], list: read Text?) -> Action? {
  match words {
    ["add", _, ..] => :add(try parse_spot(words[2..], list))
    ["move", _, ..] => :move(try parse_spot(words[2..], list))
    ["remove", _] => :remove
    else => none
  }
}

fn parse_spot(words: [Text], list: read Text?) -> Spot? {
  match words {
    ["first"] => :first(list)
    ["last"] => :last(list)
    ["after", anchor] => :after(anchor)
    ["before", anchor] => :before(anchor)
    else => none
  }
}

pub Spot is Shown {
  fn text(self) -> Text {
    match self {
      :first(list) => "first{in_list(list)}"
      :last(list) => "last{in_list(list)}"
      :after(anchor) => "after {shlex.quote(anchor)}"
      :before(anchor) => "before {shlex.quote(anchor)}"
    }
  }
}

fn in_list(list: read Text?) -> Text {
  if list is some(name) { " in {shlex.quote(name)}" } else { "" }
}

pub Edit is Shown {
  fn text(self) -> Text {
    note = shlex.quote(@id)
    match @action {
      :add(spot) => "add {note} {spot}"
      :move(spot) => "move {note} {spot}"
      :remove => "remove {note}"
    }
  }
}
