import ./helpers { resolved }

// Returns the homes of some text's first function, once all of its values have cells.
fn homes_of(text: Str) -> List<Home> { Plan(resolved(text).functions[0]).homes }

// Checks that just this many cells are free after the text, by adding a block that needs them.
fn expect_free_cells(text: Str, count: Size) {
  expect homes_of(
    "{text} / label more{constants("m", count)}{uses("m", count)} / jump more"
  ) succeeds
  expect homes_of(
    "{text} / label more{constants("m", count + 1)}{uses("m", count + 1)} / jump more"
  ) fails Refusal { reason: :no_room, .. }
}

fn constants(prefix: Str, count: Size) -> Text {
  List.filled_by(count, n => " / {prefix}{n} = constant {n}").join("")
}

fn uses(prefix: Str, count: Size) -> Text {
  List.filled_by(count, n => " / {prefix}_unused{n} = add {prefix}{n} {prefix}{n}").join("")
}

test "a cell is free again after its value's last use, and an unused value has none" {
  text = "function f a unused b -> 1 / c = add a a / d = add c b / ret d"
  function = resolved(text).functions[0]
  plan = Plan(function)
  expect [0, 1, 2, 3, 4].map(value => plan.room(0).cell(value)) == [0, none, 1, 0, 1]
  expect_free_cells(text, 256)
}

test "a value that another block uses keeps its cell" {
  text = "function f a b -> 1 / jump l a / label l c / d = add c b / ret d"
  expect homes_of(text) == [Home { value: 1, cell: 1 }]
  expect_free_cells(text, 255)
}

test "the first block has every home, and a later one has those that it inherits" {
  text = "function f a -> 1 / jump_if a out / x = add a a / jump use"
    + " / label use / ret x / label out / y = add a a / ret y"
  function = resolved(text).functions[0]
  plan = Plan(function)
  expect [0, 1, 2].map(block => plan.room(block).homes.map(home => home.value))
    == [[0, 1], [0, 1], [0]]

  // Both x and y have the number 1.
  expect plan.room(1).is_shared(1) and not plan.room(2).is_shared(1)
}

test "there's room for 256 values, and the next is refused where it's defined" {
  expect_free_cells("function f -> 0{constants("v", 256)}{uses("v", 256)} / ret", 256)
  expect homes_of("function f -> 0{constants("v", 300)}{uses("v", 300)} / ret") fails Refusal {
    line: 258,
    reason: :no_room,
  }
}

test "a shared value is needed from its definition to the function's end" {
  early = "{constants("v", 256)}{uses("v", 256)}"
  text = "function f -> 0{early}{constants("s", 256)} / jump l / label l{uses("s", 256)} / ret"
  expect homes_of(text).size == 256
  expect homes_of("{text} / label m p / jump m p") fails Refusal { line: 1029, reason: :no_room }
}

test "a shared value takes room even in a block that can't use it, whose own values are freed" {
  text = "function f a -> 0 / jump_if a out{constants("s", 255)} / jump l"
    + " / label l{uses("s", 255)} / ret / label out"
  one_by_one = "{constants("v", 1)}{uses("v", 1)}{constants("s", 1)}{uses("s", 1)}"
  expect_free_cells("{text}{one_by_one} / ret", 1)
  expect homes_of("{text}{constants("v", 2)}{uses("v", 2)} / ret") fails Refusal {
    line: 518,
    reason: :no_room,
  }
}
