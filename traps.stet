// What a run reports when it can't go on.

import ./instructions { Age, Cell, Count, Site }

pub type Fault =
  | empty_position(Age)
  | wrong_count(Count, Size)  // How many values were expected, and how many were given.
  | empty_cell(Cell)
  | division_by_zero
  | too_many_jumps
  | too_deep

pub data Trap { fault: Fault, site: Site }

Fault is Shown {
  fn text(self) -> Text {
    match self {
      :empty_position(age) => "b{age} is empty"
      :wrong_count(expected, given) =>
        "expected {Int(expected).with_noun("value")}, but got {given}"
      :empty_cell(cell) => "this call has saved nothing in s{cell}"
      :division_by_zero => "division by zero"
      :too_many_jumps => "the run has reached its max_jumps"
      :too_deep => "the calls have reached their max_depth"
    }
  }
}

Trap is Shown {
  fn text(self) -> Text { "{@site}: {@fault}" }
}
