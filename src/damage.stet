// The failure for a file whose contents aren't what they should be.

pub data Damaged { file: Text, problem: Text }

Damaged is Shown {
  fn text(self) -> Text { "{@file}: {@problem}" }
}
