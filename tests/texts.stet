// Helpers for tests of text. This isn't a .tests file, as the scripts in test/ import it too.

import belt { Refusal }

// In a test's text, " / " stands for a line break.
pub fn with_line_breaks(text: Str) -> Text { text.replace(" / ", "\n") }

// Returns names such as v1, v2 and v3.
pub fn numbered(prefix: Str, count: Size) -> List<Text> {
  List.filled_by(count, n => "{prefix}{n + 1}")
}

// Returns none if the text is accepted.
pub fn refusal(text: Str) -> Refusal? {
  _ = belt.assemble(with_line_breaks(text)) catch found { return found }
  none
}

pub fn refusal_text(text: Str) -> Text { refusal(text).map(found => "{found}") else "accepted" }
