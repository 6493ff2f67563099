// The strata command: its arguments, and its exit codes.
import cli
import io
import system
import ./failures { Damaged, Refused }
import ./text_files

// A leveled key-value store that loads sorted files without rewriting them.
//
// A row of text is a key, a tab and a value, or \D in place of the value to delete the key. Keys
// and values may use the escapes \\, \t, \n, \r and \xHH.
type Command =
  | build(output: cli.File, input: cli.FileOrDash?)  // make a sorted file from sorted rows of text
  | dump(file: cli.File)                             // print the rows of a sorted file

Command is cli.Cli

table Outcome | code: u8 {
  done        | 0
  refused     | 2
  damaged     | 3
  io_failed   | 4
}

fn run(command: Command) -> Outcome {
  match command {
    :build(output, input) => text_files.build(output.path(), input?.path())
    :dump(file) => text_files.dump(file.path())
  }

  :done
}

fn report(outcome: Outcome, message: Str) -> u8 {
  io.report(outcome.code, "strata: {system.unquoted_line(message)}")
}

fn main() -> u8 {
  command = cli.read<Command>("strata") catch e { return cli.report(e) }
  outcome = run(command) catch failure {
    return match failure {
      Refused(e) => report(:refused, e.reason)
      Damaged(e) => report(:damaged, "{e}")
      io.Error(e) => report(:io_failed, e.unquoted())
    }
  }

  outcome.code
}
