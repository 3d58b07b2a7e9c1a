// Why some text isn't a program.

import ./instructions { belt_size }

// Lines are counted from 1.
pub data Refusal { line: Int, reason: Reason }

// A Text is the word at fault.
pub type Reason =
  | unreadable(Text?)  // There's no word if the line ends too soon.
  | constant_too_large(Text)
  | unknown_name(NameKind, Text)
  | skipped_definition(Text, Int)  // With the line of the earliest branch that can skip it.
  | already_defined(NameKind, Text)
  | wrong_count(Text, Int, Int)  // How many values were expected, and how many were given.
  | too_many_values(Text)  // The first value that doesn't fit, or a function's number of results.
  | misplaced(Text)
  | unended_block
  | no_function
  | no_room

pub type NameKind = function | label | value

Reason is Shown {
  fn text(self) -> Text {
    claim is_printable(result)

    message = match self {
      :unreadable(some(word)) => "can't read `{word}` here"
      :unreadable(none) => "the line ends too soon"
      :constant_too_large(word) => "`{word}` doesn't fit in a signed 64-bit number"
      :unknown_name(kind, word) => "there's no {kind.name} `{word}` here"
      :skipped_definition(word, branch) =>
        "the branch at line {branch} can skip the definition of `{word}`"
      :already_defined(kind, word) => "the {kind.name} `{word}` is already defined"
      :wrong_count(word, expected, given) =>
        "expected {expected.with_noun("value")} for `{word}`, but got {given}"
      :too_many_values(word) => "`{word}` takes a list beyond {belt_size} values"
      :misplaced(word) => "`{word}` has to be in a function, and before its block's jump or ret"
      :unended_block => "a block has to end with a jump or a ret"
      :no_function => "there's no function"
      :no_room => "there's no room, as a function can only keep 256 values at once"
    }

    escaped(message)
  }
}

Refusal is Shown {
  fn text(self) -> Text {
    claim is_printable(result)

    "line {@line}: {@reason}"
  }
}

// Spells out each character that might be invisible, or act on a terminal.
fn escaped(text: Str) -> Text {
  claim is_printable(result)

  var shown = ""
  for char in text.chars {
    if char is ' '..='~' { shown.push_char(char) } else { shown.add("\\u\{{Int(char).hex(1)}}") }
  }

  shown
}

// Whether some text is one line of printable ASCII.
spec fn is_printable(text: [u8]) -> Bool {
  every byte in text { 0x20 <= byte <= 0x7e }
}
