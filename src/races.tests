// Helpers for the tests that run two commands at the same time.
import server/scenarios { check_concurrent }

pub data Command { arguments: Text, input: Text = "" }

pub fn Command.new(arguments: Str) -> Command { Command { arguments } }

// A write of "a" and this key, which sets off a flush in a store with `--memtable-bytes 100`.
pub fn filling_log(key: Str) -> Command {
  Command {
    arguments: "write db",
    input: "a\t5\n{key}\ta value that is long enough to fill up the log, and flush it\n",
  }
}

// Runs the second command at each moment of the first. Their answers, and what the store then reads
// as, have to be those of running one after the other.
pub fn race(first: Command, second: Command, more_reads: [Text] = []) {
  check_concurrent(
    first.arguments,
    second.arguments,
    reads: ["scan db", "verify db"] + more_reads,
    first_input: first.input,
    second_input: second.input,
  )
}
