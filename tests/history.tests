import belt { Fault, Instruction, Limits, Unfinished }
import ./helpers { results, trap }

test "a history shows what a branch left behind, and what hasn't finished" {
  program: List<Instruction> = [
    :function(1, 0),
    :call(1, [0]),
    :ret([]),
    :function(1, 0),
    :constant(7),
    :jump_if(0, 0, [1]),
    :ret([]),
    :label(1),
    :compute(:mul, 0, 0),
    :constant(2),
    :compute(:add, 0, 2),
    :ret([]),
  ]

  expect "{trap(program, [6])}" == """
    `add b0 b2` at byte 28: b2 is empty
      a result of `mul b0 b0` at byte 23 needs 1 more cycle
      b0 = 2, from `constant 2` at byte 26
      b1 = 6, from `label takes 1` at byte 21
      the belt began at `label takes 1` at byte 21, reached by `jump_if b0 L0 [b1]` at byte 14
      that branch left behind its b0, from `constant 7` at byte 12
      inside `call F1 [b0]` at byte 3
    """
}

test "a history says what pushed a value off the belt" {
  constants = List.filled_by(20, n => Instruction.constant(n))
  found = trap([:function(0, 1)] + constants + [:ret([18])])
  expect found.history.belt.map(held => held.value) == List.filled_by(16, age => 19 - age)
  expect found.history.dropped.size == 4
  expect "{found}".lines()[1]
    == "  its value came from `constant 1` at byte 5, and was pushed off by `constant 17` at byte 37"
}

test "a history reaches as far back as an operand can" {
  constants = List.filled_by(300, n => Instruction.constant(n))
  dropped = trap([:function(0, 1)] + constants + [:ret([255])]).history.dropped
  expect dropped.size == 240 and dropped[239].source.instruction == :constant(44)
}

test "a history names the branch that was taken, and not one that a callee took" {
  program: List<Instruction> = [
    :function(1, 0),
    :jump_if(0, 0, []),
    :jump(0, []),
    :label(0),
    :call(1, []),
    :ret([0]),
    :function(0, 0),
    :jump(0, []),
    :label(0),
    :ret([]),
  ]

  expect trap(program, [1]).history.entered_by?.offset == 3
  expect trap(program, [0]).history.entered_by?.offset == 7
}

test "deep recursion is listed in full, and printed in short" {
  found = trap([:function(0, 0), :call(0, []), :ret([])], [], Limits { max_depth: 100 })
  expect found.history.callers.size == 100
  lines = "{found}".lines().map(line => copy line)
  expect lines.size == 11 and lines[10] == "  inside 92 more calls"
}

test "a wrong count and an empty cell say what was wrong" {
  expect "{trap([:function(1, 0), :jump(0, [0, 0]), :label(1), :ret([])], [5])}" == """
    `jump L0 [b0 b0]` at byte 3: expected 1 value, but got 2
      b0 = 5, from `function 1 -> 0` at byte 0
      the belt began with the run, at `function 1 -> 0` at byte 0
    """

  expect "{trap([:function(0, 0), :fill(9), :ret([])]).fault}"
    == "this call has saved nothing in s9"
}

test "each of the other faults has its own text" {
  (fault, text) = each(
    (Fault.division_by_zero, "division by zero"),
    (Fault.too_many_jumps, "the run has reached its max_jumps"),
    (Fault.too_deep, "the calls have reached their max_depth"),
  )

  expect "{fault}" == text
}

test "the text names the lost value for every position past the end" {
  age = u8(each(16..=255))
  constants = List.filled_by(256, n => Instruction.constant(255 - n))
  found = trap([:function(0, 1)] + constants + [:ret([age])])
  line = copy "{found}".lines()[1]
  expect line.starts_with("  its value came from `constant {age}`")
  expect line.contains("was pushed off by `constant {age - 16}`")
}

test "the calls that are printed are the innermost, in order" {
  depth = u32(each(1..=10))
  var program = List<Instruction>()
  for function in u32(0)..depth {
    program.extend([:function(0, 0), :call(function + 1, []), :ret([])])
  }

  var expected = List.filled_by(min(depth, 8), n => {
    "  inside `call F{depth - n} []` at byte {8 * (depth - n) - 5}"
  })

  if depth == 9 { expected.push("  inside 1 more call") }
  if depth == 10 { expected.push("  inside 2 more calls") }

  text = "{trap(program + [:function(0, 0), :ret([0])])}"
  expect text.lines()[2..].join("\n") == expected.join("\n")
}

test "a history names the product that a branch didn't wait for" {
  start: List<Instruction> = [:function(1, 1), :constant(0), :compute(:mul, 1, 1), :wait]
  rest: List<Instruction> = [
    :jump(0, [0]),
    :label(1),
    :compute(:div, 0, 0),
    :wait,
    :wait,
    :wait,
    :ret([0]),
  ]
  expect results(start + [:wait] + rest, [5]) == [1]
  expect "{trap(start + rest, [5])}" == """
    `div b0 b0` at byte 15: division by zero
      b0 = 0, from `label takes 1` at byte 13
      the belt began at `label takes 1` at byte 13, reached by `jump L0 [b0]` at byte 9
      that branch left behind its b1, from `function 1 -> 1` at byte 0
      that branch discarded a result of `mul b1 b1` at byte 5, which needed 1 more cycle
    """
}

test "each discarded result has a line, in the order that they started, before the waiting calls" {
  program: List<Instruction> = [
    :function(1, 0),
    :call(1, [0]),
    :ret([]),
    :function(1, 0),
    :compute(:mul, 0, 0),
    :compute(:div, 0, 0),
    :jump(0, []),
    :label(0),
    :constant(3),
    :compute(:mul, 0, 0),
    :ret([1]),
  ]

  expect "{trap(program, [6])}" == """
    `ret [b1]` at byte 28: b1 is empty
      a result of `mul b0 b0` at byte 25 needs 2 more cycles
      b0 = 3, from `constant 3` at byte 23
      the belt began at `label takes 0` at byte 21, reached by `jump L0 []` at byte 18
      that branch left behind its b0, from `function 1 -> 0` at byte 9
      that branch discarded a result of `mul b0 b0` at byte 12, which needed 1 more cycle
      that branch discarded a result of `div b0 b0` at byte 15, which needed 3 more cycles
      that branch discarded a result of `div b0 b0` at byte 15, which needed 3 more cycles
      inside `call F1 [b0]` at byte 3
    """
}

fn offsets_and_cycles(found: [Unfinished]) -> List<(Int, Int)> {
  found.map(each => (Int(each.source.offset), Int(each.cycles_left)))
}

test "results are discarded if their branch is taken, and still in flight if it isn't" {
  program: List<Instruction> = [
    :function(2, 1),
    :compute(:div, 0, 1),
    :compute(:mul, 0, 1),
    :jump_if(0, 0, [0, 1]),
    :ret([2]),
    :label(2),
    :ret([2]),
  ]

  taken = trap(program, [7, 2])
  expect taken.site.offset == 20 and taken.history.in_flight.is_empty()
  expect offsets_and_cycles(taken.history.discarded) == [(3, 2), (3, 2), (6, 2)]

  passed = trap(program, [0, 2])
  expect passed.site.offset == 15 and passed.history.discarded.is_empty()
  expect offsets_and_cycles(passed.history.in_flight) == [(3, 2), (3, 2), (6, 2)]
}

test "what an earlier branch discarded isn't listed, and nor is what waits out a call" {
  (rest, offset) = each<(List<Instruction>, Int)>(
    ([:jump(0, [0]), :label(1), :jump(1, [0]), :label(1), :ret([1])], 18),
    ([:call(1, [0]), :ret([0]), :function(1, 1), :ret([1])], 16),
  )

  found = trap([:function(1, 1), :compute(:mul, 0, 0)] + rest, [5])
  expect found.site.offset == offset and found.history.discarded.is_empty()
}
