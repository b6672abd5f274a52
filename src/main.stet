// The command line. Only this module reads and prints.
import cli
import io
import system
import ./board { Board }
import ./exports
import ./keys { Key }
import ./old_board { OldBoard }

// Orders notes by text keys, in place of floating-point positions.
data Options { command: Command }

type Command =
  | between(Neighbors)                  // print a key for a note that's dropped between two others
  | convert(positions: cli.FileOrDash)  // turn a CSV of id,position into a CSV of id,key

data Neighbors {
  after: Key?,   // the previous note's key, unless the note goes first
  before: Key?,  // the next note's key, unless the note goes last
} where keys.in_order(after, before), "--after has to sort earlier than --before"

Options is cli.Cli { command as "COMMAND" }
Neighbors is cli.Cli { after as "--after KEY", before as "--before KEY" }

data Failure { exit_code: u8, message: Text }

fn read_text(file: cli.FileOrDash) -> Text {
  bytes = io.reader_or_stdin(file.path()).read_all() catch e {
    fail Failure { exit_code: 2, message: "{e.unquoted()}" }
  }

  bytes.into_text() else fail Failure { exit_code: 2, message: "{file.text()}: it isn't UTF-8" }
}

fn bad_line(file: cli.FileOrDash, line: Int, problem: Str) -> Failure {
  Failure { exit_code: 2, message: "{file.text()}:{line}: {problem}" }
}

fn read_old_board(file: cli.FileOrDash) -> OldBoard {
  text = read_text(file)
  rows = exports.read_positions(text) catch e { fail bad_line(file, e.line, e.problem) }
  OldBoard.of(rows)
}

fn print(text: Str) {
  io.write_stdout(text) catch e {
    fail Failure { exit_code: 3, message: "the output is incomplete: {e}" }
  }
}

fn run(command: Command) {
  match command {
    :between(neighbors) => print("{keys.between(neighbors.after, neighbors.before)}\n")
    :convert(positions) => print(exports.write_keys(Board.converted(read_old_board(positions))))
  }
}

fn main() -> u8 {
  options = cli.read<Options>("room") catch e { return cli.report(e) }
  run(options.command) catch failure {
    return io.report(failure.exit_code, "room: {system.unquoted_line(failure.message)}")
  }

  0
}
