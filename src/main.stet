// The command line. Only this module reads and prints.
import cli
import io
import system
import ./keys { Key }

// Orders notes by text keys, in place of floating-point positions.
data Options { command: Command }

type Command =
  | between(Neighbors)  // print a key for a note that's dropped between two others

data Neighbors {
  after: Key?,   // the previous note's key, unless the note goes first
  before: Key?,  // the next note's key, unless the note goes last
} where keys.in_order(after, before), "--after has to sort earlier than --before"

Options is cli.Cli { command as "COMMAND" }
Neighbors is cli.Cli { after as "--after KEY", before as "--before KEY" }

data Failure { exit_code: u8, message: Text }

fn print(text: Str) {
  io.write_stdout(text) catch e {
    fail Failure { exit_code: 3, message: "the output is incomplete: {e}" }
  }
}

fn run(command: Command) {
  match command {
    :between(neighbors) => print("{keys.between(neighbors.after, neighbors.before)}\n")
  }
}

fn main() -> u8 {
  options = cli.read<Options>("room") catch e { return cli.report(e) }
  run(options.command) catch failure {
    return io.report(failure.exit_code, "room: {system.unquoted_line(failure.message)}")
  }

  0
}
