// Why some text isn't a program.

// Lines are counted from 1.
pub data Refusal { line: Int, reason: Reason }

// A Text is the word at fault.
pub type Reason =
  | unreadable(Text?)  // There's no word if the line ends too soon.
  | misplaced(Text)
  | no_function

Reason is Shown {
  fn text(self) -> Text {
    match self {
      :unreadable(some(word)) => "can't read `{word}` here"
      :unreadable(none) => "the line ends too soon"
      :misplaced(word) => "`{word}` has to be in a function, and before its block's jump or ret"
      :no_function => "there's no function"
    }
  }
}

Refusal is Shown {
  fn text(self) -> Text { "line {@line}: {@reason}" }
}
