// Helpers for the tests that look inside the assembler.

import ./names { Resolved }
import ./syntax
import ./tests/texts { with_line_breaks }

pub fn resolved(text: Str) -> Resolved {
  names.resolve(syntax.read_functions(with_line_breaks(text)))
}
