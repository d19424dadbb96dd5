// Places in the input.

// `offset` counts bytes from 0. `line` and `column` count from 1, and a column is one code point.
pub data Position { offset: Int = 0, line: Int = 1, column: Int = 1 }

Position is Shown {
  fn text(self) -> Text { "{@line}:{@column}" }
}

// `end` is just past the last character.
pub data Span { start: Position, end: Position }
