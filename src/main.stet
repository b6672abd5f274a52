// The command line. Only this module reads and prints.
import cli
import io
import system
import ./exports { Row }
import ./conversion
import ./keys { Key }
import ./keys_csv { NamedBoard }
import ./playback { Playback }
import ./sessions { Edit }
import ./ties

// Orders notes by text keys, in place of floating-point positions.
data Options { command: Command }

type Command =
  // print a key for a note that's dropped between two others
  | between(Neighbors)
  // turn a CSV of id,position into a CSV of id,key
  | convert(positions: cli.FileOrDash, Converting)
  // make a session's edits in both versions, and compare them
  | replay(session: cli.FileOrDash, Replaying)

data Neighbors {
  after: Key?,   // the previous note's key, unless the note goes first
  before: Key?,  // the next note's key, unless the note goes last
} where keys.in_order(after, before), "--after has to sort earlier than --before"

type OtherColumn = Text where it != "id" and it != "position", "can't be id or position"

data Converting {
  by: OtherColumn?,    // keep lists apart by this column, and print id,list,key
  keep: OtherColumn?,  // keep the keys in this column, and fill in only the empty ones
} where keep is none or keep != by, "--keep can't be the --by column"

data Replaying {
  from: cli.FileOrDash?,  // start from this CSV of id,position, and not from an empty list
  by: OtherColumn?,       // keep lists apart by this column, and let an edit say `in LIST`
  keys: Bool,             // print the final CSV of id,key in place of the report
}

Options is cli.Cli { command as "COMMAND" }
Neighbors is cli.Cli { after as "--after KEY", before as "--before KEY" }
Converting is cli.Cli { by as "--by COLUMN", keep as "--keep COLUMN" }
Replaying is cli.Cli { from as "--from POSITIONS", by as "--by COLUMN" }

// What a run prints if it isn't refused.
data Answer { output: Text, exit_code: u8 = 0, warning: Text? = none }

// Why a run is refused. Each reason gets a line on standard error.
data BadInput { reasons: List<Text> }

fn bad_input(reason: Str) -> BadInput { BadInput { reasons: [reason] } }

fn at_line(file: cli.FileOrDash, line: Int, message: Str) -> Text {
  "{file.text()}:{line}: {message}"
}

fn read_text(file: cli.FileOrDash) -> Text {
  bytes = io.reader_or_stdin(file.path()).read_all() catch e { fail bad_input("{e.unquoted()}") }
  bytes.into_text() else fail bad_input("{file.text()}: it isn't UTF-8")
}

fn bad_line(file: cli.FileOrDash, line: Int, problem: Str) -> BadInput {
  bad_input(at_line(file, line, problem))
}

// Returns the rows, and any warning about a tie among them.
fn read_export(file: cli.FileOrDash, by: Str?, keep: Str? = none) -> (List<Row>, Text?) {
  text = read_text(file)
  rows = exports.parse(text, by, keep) catch e { fail bad_line(file, e.line, e.problem) }
  drop(text)
  warning = warning_about_ties(file, rows)
  (rows, warning)
}

fn warning_about_ties(file: cli.FileOrDash, rows: [Row]) -> Text? {
  tie = try ties.first(rows)
  above = rows[tie.above]
  below = rows[tie.below]
  at_line(file, below.line, "{below.id} ties with {above.id} (line {above.line}). ")
    + "If the export rounded its positions, the order may be wrong"
}

fn read_edits(file: cli.FileOrDash, has_lists: Bool) -> List<Edit> {
  text = read_text(file)
  sessions.parse(text, has_lists) catch e { fail bad_line(file, e.line, e.problem) }
}

// Prints one line on standard error, even if an id in it has several.
fn say(message: Str) { Log.line("room: {system.unquoted_line(message)}") }

fn run_convert(positions: cli.FileOrDash, options: Converting) -> Answer {
  (rows, warning) = read_export(positions, options.by, options.keep)
  boards = conversion.converted_by_list(rows) catch refusal {
    fail BadInput { reasons: refusal.to_empty.map(row => advice(positions, row)) }
  }

  lists = boards.map((name, board) => NamedBoard { name, board })
  Answer { output: keys_csv.write(lists, has_lists: options.by is not none), warning }
}

fn advice(file: cli.FileOrDash, row: Row) -> Text {
  key = row.stored else panic("only a stored key needs emptying")
  at_line(file, row.line, "empty the key of {row.id}, since {key} doesn't fit its place")
}

fn is_stdin(file: cli.FileOrDash) -> Bool { file.text() is "-" | "/dev/stdin" | "/dev/fd/0" }

fn run_replay(session: cli.FileOrDash, options: Replaying) -> Answer {
  (rows, warning) = if options.from is some(from) {
    if is_stdin(from) and is_stdin(session) {
      fail bad_input("only one of the files can be standard input")
    }

    read_export(from, options.by)
  } else {
    (List<Row>(), none)
  }

  has_lists = options.by is not none
  var played = Playback.new(rows, has_lists)
  for change in read_edits(session, has_lists) {
    played.apply(change) catch refusal { fail bad_line(session, change.line, "{refusal}") }
  }

  Answer {
    output: if options.keys { played.write_keys() } else { played.write_report() },
    exit_code: if played.has_wrong_order() { 1 } else { 0 },
    warning,
  }
}

fn run(command: Command) -> Answer {
  match command {
    :between(neighbors) => Answer { output: "{keys.between(neighbors.after, neighbors.before)}\n" }
    :convert(positions, options) => run_convert(positions, options)
    :replay(session, options) => run_replay(session, options)
  }
}

fn main() -> u8 {
  options = cli.read<Options>("room") catch e { return cli.report(e) }
  answer = run(options.command) catch BadInput(bad) {
    for reason in bad.reasons { say(reason) }
    return 2
  }

  if answer.warning is some(warning) { say(warning) }
  io.write_stdout(answer.output) catch e {
    say("the output is incomplete: {e}")
    return 3
  }

  answer.exit_code
}
