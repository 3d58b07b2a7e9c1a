import belt { Ages, Count, Fault, Instruction, Invalid, Limits }
import ./helpers { results, trap }

// Returns n, after n calls that each wait for the next.
const count_down: List<Instruction> = [
  :function(1, 1),
  :jump_if(0, 0, [0]),
  :ret([0]),
  :label(1),
  :constant(1),
  :compute(:sub, 1, 0),
  :call(0, [0]),
  :compute(:add, 0, 2),
  :ret([0]),
]

fn first_ages(count: Count) -> Ages { List.filled_by(count, age => u8(age)) }

test "a call changes its caller's belt only by the values that it returns" {
  count: Count = u8(each(0..=16))
  own = List.filled_by(16, age => 100 + age)
  caller: List<Instruction> = [:function(16, 16), :call(1, [3, 1]), :ret(first_ages(16))]
  busy_work = List.filled_by(40, n => Instruction.constant(39 - n))
  program = caller + [:function(2, count)] + busy_work + [:ret(first_ages(count))]
  expect results(program, own) == List.filled_by(count, n => n) + own[..16 - count]
}

test "a callee's belt has its arguments, first in front, and nothing else" {
  caller: List<Instruction> = [:function(3, 2), :call(1, [2, 0]), :ret([0, 1])]
  expect results(caller + [:function(2, 2), :ret([0, 1])], [1, 2, 3]) == [3, 1]
  expect trap(caller + [:function(2, 2), :ret([0, 2])], [1, 2, 3]).fault == :empty_position(2)
}

test "a result that's in flight waits out any number of calls" {
  start: List<Instruction> = [:function(1, 3), :compute(:mul, 0, 0), :constant(7)]
  calls = List.filled(50, Instruction.call(1, [0]))
  end: List<Instruction> = [:renew(0), :ret([0, 1, 2])]
  double: List<Instruction> = [:function(1, 1), :compute(:add, 0, 0), :ret([0])]
  expect results(start + calls + end + double, [9]) == [7 << 50, 81, 7 << 50]
}

test "what a callee leaves in flight never arrives" {
  program: List<Instruction> = [
    :function(1, 1),
    :call(1, [0]),
    :wait,
    :wait,
    :ret([0]),
    :function(1, 0),
    :compute(:mul, 0, 0),
    :ret([]),
  ]

  expect results(program, [9]) == [9]
}

test "a call with the wrong number of arguments traps" {
  found = trap([:function(1, 0), :call(1, [0]), :ret([]), :function(2, 0), :ret([])], [1])
  expect found.fault == :wrong_count(2, 1) and found.site.offset == 3
}

test "a call to a function that isn't there is refused" {
  expect results([:function(0, 0), :call(1, []), :ret([])]) fails Invalid {
    offset: 3,
    flaw: :unknown_function(1),
  }
}

test "max_depth allows exactly that many calls" {
  expect results(count_down, [5], Limits { max_depth: 5 }) == [5]
  expect trap(count_down, [6], Limits { max_depth: 5 }).fault == :too_deep
  expect results(count_down, [100_000]) == [100_000]
  expect trap(count_down, [-1]).fault == :too_deep
}

test "calls count toward max_jumps" {
  expect results(count_down, [3], Limits { max_jumps: 6 }) == [3]
  expect trap(count_down, [3], Limits { max_jumps: 5 }).fault == :too_many_jumps
}

test "a call's faults come in order: an empty position, its count, max_jumps and max_depth" {
  (ages, max_jumps, fault) = each<(Ages, Size, Fault)>(
    ([0, 1], 0, :empty_position(1)),
    ([0, 0], 0, :wrong_count(1, 2)),
    ([0], 0, :too_many_jumps),
    ([0], 1, :too_deep),
  )

  found = trap([:function(1, 0), :call(0, ages), :ret([])], [5], Limits { max_jumps, max_depth: 0 })
  expect found.fault == fault and found.site.offset == 3
}
