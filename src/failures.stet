// The ways that a command can fail, apart from an `io.Error`.
import io

// A file's contents aren't what they should be.
pub data Damaged { file: Text, problem: Text }

Damaged is Shown {
  fn text(self) -> Text { "{@file}: {@problem}" }
}

// The user asked for something that can't be done.
pub data Refused { reason: Text }

// Tells the user of a problem that doesn't change the command's exit code.
pub fn warn(message: Str) { io.print_error("strata: warning: {message}") }
