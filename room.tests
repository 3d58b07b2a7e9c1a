import ./helpers { resolved }

// Returns the room of some text's first function, once it has entered all of its blocks.
fn room_of(text: Str) -> Room {
  function = resolved(text).functions[0]
  var room = Room(function)
  for block in function.blocks { room.enter(block) }
  room
}

fn constants(prefix: Str, count: Size) -> Text {
  List.filled_by(count, n => " / {prefix}{n} = constant {n}").join("")
}

fn uses(prefix: Str, count: Size) -> Text {
  List.filled_by(count, n => " / {prefix}_unused{n} = add {prefix}{n} {prefix}{n}").join("")
}

test "a cell is free again after its value's last use, and an unused value has none" {
  room = room_of("function f a unused b -> 1 / c = add a a / d = add c b / ret d")
  expect [0, 1, 2, 3, 4].map(value => room.cell(value)) == [0, none, 1, 0, 1]
  expect room.free.size == 256
}

test "a value that another block uses keeps its cell" {
  room = room_of("function f a b -> 1 / jump l a / label l c / d = add c b / ret d")
  expect room.homes() == [Home { value: 1, cell: 1 }] and room.free.size == 255
}

test "there's room for 256 values, and the next is refused where it's defined" {
  expect room_of("function f -> 0{constants("v", 256)}{uses("v", 256)} / ret").free.size == 256
  expect room_of("function f -> 0{constants("v", 300)}{uses("v", 300)} / ret") fails Refusal {
    line: 258,
    reason: :no_room,
  }
}

test "a shared value is needed from its definition to the function's end" {
  early = "{constants("v", 256)}{uses("v", 256)}"
  text = "function f -> 0{early}{constants("s", 256)} / jump l / label l{uses("s", 256)} / ret"
  expect room_of(text).homes().size == 256
  expect room_of("{text} / label m p / jump m p") fails Refusal { line: 1029, reason: :no_room }
}

test "a shared value takes room even in a block that can't use it, whose own values are freed" {
  text = "function f a -> 0 / jump_if a out{constants("s", 255)} / jump l"
    + " / label l{uses("s", 255)} / ret / label out"
  one_by_one = "{constants("v", 1)}{uses("v", 1)}{constants("s", 1)}{uses("s", 1)}"
  expect room_of("{text}{one_by_one} / ret").free.size == 1
  expect room_of("{text}{constants("v", 2)}{uses("v", 2)} / ret") fails Refusal {
    line: 518,
    reason: :no_room,
  }
}
