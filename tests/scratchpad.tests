import belt { Instruction, Limits, Site, Trap }
import ./helpers { results, trap }

test "a saved value outlasts the belt and a branch, and can be read twice" {
  start: List<Instruction> = [:function(1, 2), :spill(255, 0)]
  flood = List.filled(40, Instruction.constant(0))
  end: List<Instruction> = [:jump(0, []), :label(0), :fill(255), :fill(255), :ret([0, 1])]
  expect results(start + flood + end, [42]) == [42, 42]
}

test "saving again replaces a cell, but not what was read from it" {
  expect results(
    [:function(2, 2), :spill(0, 0), :fill(0), :spill(0, 2), :fill(0), :ret([0, 1])],
    [1, 2],
  ) == [2, 1]
}

test "reading a cell that wasn't saved traps" {
  cell = u8(each(0, 4, 6, 255))
  expect trap([:function(1, 0), :spill(5, 0), :fill(cell), :ret([])], [1]).fault
    == :empty_cell(cell)
}

test "all 256 cells are separate, in a caller and in its callee" {
  var program = List<Instruction>()
  for function in 0..2 {
    program.push(:function(0, 0))
    for cell in u8(0)..=255 {
      program.extend([:constant(1000 * function + cell), :spill(cell, 0)])
    }

    if function == 0 { program.push(:call(1, [])) }

    // A cell with the wrong value leads to the label, which traps.
    for cell in u8(0)..=255 {
      program.extend([:fill(cell), :constant(1000 * function + cell), :compute(:sub, 0, 1)])
      program.push(:jump_if(0, 0, []))
    }

    program.extend([:ret([]), :label(0), :ret([0])])
  }

  expect results(program) == []
}

test "saving every other cell leaves this one empty" {
  empty = u8(each(0..256))
  spills = List.filled_by(256, cell => Instruction.spill(u8(cell), 0))
  program = [Instruction.function(1, 0)] + spills[..empty] + spills[Int(empty) + 1..]
  expect trap(program + [:fill(empty), :ret([])], [1]).fault == :empty_cell(empty)
}

test "saving from an empty position traps" {
  expect trap([:function(0, 0), :spill(0, 0), :ret([])]).fault == :empty_position(0)
}

test "a callee can't change its caller's scratchpad" {
  caller: List<Instruction> = [:function(2, 1), :spill(0, 0), :call(1, [1]), :fill(0), :ret([0])]
  expect results(caller + [:function(1, 0), :spill(0, 0), :ret([])], [1, 2]) == [1]
}

test "a call can't read what its caller or an earlier call saved" {
  program: List<Instruction> = [
    :function(1, 0),
    :spill(0, 0),
    :call(1, [0]),
    each(Instruction.call(2, []), :fill(1)),
    :ret([]),
    :function(1, 0),
    :spill(0, 0),
    :spill(1, 0),
    :ret([]),
    :function(0, 0),
    :fill(0),
    :ret([]),
  ]

  expect trap(program, [1]).fault is :empty_cell(_)
}

test "a run can't read what an earlier run of the same program saved" {
  program = belt.load(belt.encode([
    :function(1, 1),
    :jump_if(0, 0, [0]),
    :fill(0),
    :ret([0]),
    :label(1),
    :spill(0, 0),
    :fill(0),
    :ret([0]),
  ]))

  limits = Limits { max_jumps: 1 }
  expect program.run([7], limits) == [7]
  expect program.run([0], limits) fails Trap {
    fault: :empty_cell(0),
    site: Site { offset: 8, .. },
    ..,
  }

  expect program.run([9], limits) == [9]
}
