import belt { Instruction }
import ./helpers { results, trap }

test "a saved value outlasts the belt and a branch, and can be read twice" {
  start: List<Instruction> = [:function(1, 2), :spill(255, 0)]
  flood = List.filled(40, Instruction.constant(0))
  end: List<Instruction> = [:jump(0, []), :label(0), :fill(255), :fill(255), :ret([0, 1])]
  expect results(start + flood + end, [42]) == [42, 42]
}

test "saving again replaces a cell, but not what was read from it" {
  expect results(
    [:function(2, 2), :spill(0, 0), :fill(0), :spill(0, 2), :fill(0), :ret([0, 1])],
    [1, 2],
  ) == [2, 1]
}

test "reading a cell that wasn't saved traps" {
  cell = u8(each(0, 4, 6, 255))
  expect trap([:function(1, 0), :spill(5, 0), :fill(cell), :ret([])], [1]).fault
    == :empty_cell(cell)
}

test "saving from an empty position traps" {
  expect trap([:function(0, 0), :spill(0, 0), :ret([])]).fault == :empty_position(0)
}

test "a callee can't change its caller's scratchpad" {
  caller: List<Instruction> = [:function(2, 1), :spill(0, 0), :call(1, [1]), :fill(0), :ret([0])]
  expect results(caller + [:function(1, 0), :spill(0, 0), :ret([])], [1, 2]) == [1]
}

test "a call can't read what its caller or an earlier call saved" {
  program: List<Instruction> = [
    :function(1, 0),
    :spill(0, 0),
    :call(1, [0]),
    each(Instruction.call(2, []), :fill(1)),
    :ret([]),
    :function(1, 0),
    :spill(0, 0),
    :spill(1, 0),
    :ret([]),
    :function(0, 0),
    :fill(0),
    :ret([]),
  ]

  expect trap(program, [1]).fault is :empty_cell(_)
}
