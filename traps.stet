// What a run reports when it can't go on.

import ./instructions { Age, Cell, Count, Site, belt_size }

pub type Fault =
  | empty_position(Age)
  | wrong_count(Count, Size)  // How many values were expected, and how many were given.
  | empty_cell(Cell)
  | division_by_zero
  | too_many_jumps
  | too_deep

pub data Trap { fault: Fault, site: Site, history: History }

// How the belt came to be as it was, just before the instruction that trapped.
pub data History {
  began: Site,  // The function or label at which this belt began.
  entered_by: Site? = none,  // The branch or call that went there, or none if the run began there.
  left_behind: List<LeftBehind> = [],  // What that branch could have carried, and didn't.
  discarded: List<Unfinished> = [],  // What was in flight when that branch was taken.
  belt: List<Held> = [],  // The values at b0, b1 and so on.
  dropped: List<Dropped> = [],  // Those that would be at b16 to b255, if the belt were that long.
  in_flight: List<Unfinished> = [],  // In the order that they were started.
  callers: List<Site> = [],  // The calls that are waiting for a return, innermost first.
}

// The source of a value that a belt began with is its function or label.
pub data Held { value: Int, source: Site }
pub data Dropped { source: Site, pushed_off_by: Site }
pub data LeftBehind { age: Age, source: Site }
pub data Unfinished { source: Site, cycles_left: u8 }

// Deep recursion would bury the rest of a trap's text.
const callers_shown = 8

Fault is Shown {
  fn text(self) -> Text {
    match self {
      :empty_position(age) => "b{age} is empty"
      :wrong_count(expected, given) =>
        "expected {Int(expected).with_noun("value")}, but got {given}"
      :empty_cell(cell) => "this call has saved nothing in s{cell}"
      :division_by_zero => "division by zero"
      :too_many_jumps => "the run has reached its max_jumps"
      :too_deep => "the calls have reached their max_depth"
    }
  }
}

Trap is Shown {
  fn text(self) -> Text {
    var text = "{@site}: {@fault}"
    if @fault is :empty_position(age) and @history.dropped.get(Int(age) - belt_size) is some(lost) {
      text.add("\n  its value came from {lost.source}, and was pushed off by {lost.pushed_off_by}")
    }

    for line in @history.lines() { text.add("\n  {line}") }
    text
  }
}

fn History.lines(self) -> List<Text> {
  var lines = List<Text>()
  for each in @in_flight {
    lines.push("a result of {each.source} needs {each.time_left()}")
  }

  for age, held in @belt { lines.push("b{age} = {held.value}, from {held.source}") }
  lines.push(match @entered_by {
    some(site) => "the belt began at {@began}, reached by {site}"
    none => "the belt began with the run, at {@began}"
  })

  for each in @left_behind {
    lines.push("that branch left behind its b{each.age}, from {each.source}")
  }

  for each in @discarded {
    lines.push("that branch discarded a result of {each.source}, which needed {each.time_left()}")
  }

  for caller in @callers.first_items(callers_shown) { lines.push("inside {caller}") }
  if @callers.size > callers_shown {
    lines.push("inside {(@callers.size - callers_shown).with_noun("more call")}")
  }

  lines
}

fn Unfinished.time_left(self) -> Text { Int(@cycles_left).with_noun("more cycle") }
