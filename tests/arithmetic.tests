import belt { Instruction, Invalid, Operator }
import ./helpers { results, trap }

const lowest = Int.min_value()
const highest = Int.max_value()

fn apply(operator: Operator, left: Int, right: Int) -> List<Int> {
  returned: Instruction = if operator is :div { :ret([0, 1]) } else { :ret([0]) }
  results(
    [:function(2, operator.results), :compute(operator, 0, 1), :wait, :wait, :wait, returned],
    [left, right],
  )
}

test apply {
  :add, 2, 3           => [5]
  :add, highest, 1     => [lowest]
  :sub, 2, 3           => [-1]
  :sub, lowest, 1      => [highest]
  :mul, -6, 7          => [-42]
  :mul, highest, 2     => [-2]
  :div, 17, 5          => [3, 2]
  :div, -17, 5         => [-3, -2]
  :div, 17, -1         => [-17, 0]
  :div, lowest, -1     => [lowest, 0]
  :bit_and, 12, 10     => [8]
  :bit_or, 12, 10      => [14]
  :bit_xor, 12, 10     => [6]
  :shift_left, 3, 63   => [lowest]
  :shift_left, 3, 65   => [6]
  :shift_right, -8, 1  => [-4]
  :shift_right, -8, -1 => [-1]
  :equal, 4, 4         => [1]
  :equal, 4, 5         => [0]
  :less, -1, 0         => [1]
  :less, 0, 0          => [0]
}

test "an operand is the nth newest value" {
  expect results([:function(2, 4), :constant(7), :renew(2), :ret([0, 1, 2, 3])], [10, 20])
    == [20, 7, 10, 20]
}

test "results that finish together join in the order that they started" {
  program: List<Instruction> = [
    :function(2, 4),
    :compute(:div, 0, 1),
    :compute(:mul, 0, 1),
    :wait,
    :compute(:add, 0, 1),
    :ret([0, 1, 2, 3]),
  ]

  expect results(program, [17, 5]) == [22, 85, 3, 2]
}

test "a quick result overtakes a slow one" {
  expect results([:function(1, 2), :compute(:mul, 0, 0), :constant(1), :wait, :ret([0, 1])], [9])
    == [81, 1]
}

test "a value lasts until sixteen more have joined" {
  start: List<Instruction> = [:function(1, 1)] + List.filled(15, Instruction.constant(0))
  expect results(start + [:ret([15])], [42]) == [42]
  expect trap(start + [:constant(0), :ret([16])], [42]).fault == :empty_position(16)
}

test "every way of referring to an empty position traps" {
  bad = each(Instruction.renew(1), :compute(:add, 1, 0), :compute(:add, 0, 1), :ret([1]))
  found = trap([:function(1, 1), :wait, bad, :ret([0])], [5])
  expect found.fault == :empty_position(1)
  expect found.site == belt.Site { offset: 4, instruction: bad }
}

test "a result can't be used before it has finished" {
  expect trap([:function(1, 1), :compute(:mul, 0, 0), :wait, :ret([1])], [3]).fault
    == :empty_position(1)
}

test "dividing by zero traps" {
  expect apply(:div, 1, 0) fails belt.Trap { fault: :division_by_zero, .. }
}

test "the wrong number of arguments or results traps" {
  expect trap([:function(1, 0), :ret([])], List.filled(17, 0)).fault == :wrong_count(1, 17)
  expect trap([:function(1, 2), :ret([0])], [1]).fault == :wrong_count(2, 1)
}

test "a run with too few or too many arguments traps, and makes none up" {
  (parameters, given) = (u8(each(0..=16)), each(0..=17))
  program: List<Instruction> = [:function(parameters, 0), :ret([])]
  if given == parameters {
    expect results(program, List.filled(given, 7)) == []
    return
  }

  site = belt.Site { offset: 0, instruction: program[0] }
  expect trap(program, List.filled(given, 7)) == belt.Trap {
    fault: :wrong_count(parameters, given),
    site,
    history: belt.History { began: site },
  }
}

test "a program begins with a function, and can't run off its end" {
  expect results([]) fails Invalid { offset: 0, flaw: :no_function }
  expect results([:ret([])]) fails Invalid { offset: 0, flaw: :no_function }
  expect results([:function(0, 0), :wait]) fails Invalid { offset: 3, flaw: :falls_through }
  expect results([:function(0, 0), :function(0, 0), :ret([])]) fails Invalid {
    offset: 0,
    flaw: :falls_through,
  }
}
