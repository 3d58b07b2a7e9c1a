import belt { Ages, Instruction, Invalid, Limits }
import ./helpers { results, trap }

// Adds up the numbers from 1 to n, which takes n + 1 jumps.
const triangle: List<Instruction> = [
  :function(1, 1),
  :constant(0),
  :jump(0, [1, 0]),
  :label(2),  // n, total
  :compute(:add, 0, 1),
  :constant(1),
  :compute(:sub, 2, 0),
  :jump_if(0, 0, [0, 2]),
  :jump(1, [2]),
  :label(1),
  :ret([0]),
]

test "a loop carries its values around" { expect results(triangle, [100]) == [5050] }

test "a branch can reorder, repeat and leave out values" (picks: Ages) {
  values = List.filled_by(16, age => 100 + age)
  ages: Ages = picks.map(pick => pick % 16)
  count = u8(ages.size)
  all: Ages = List.filled_by(count, age => u8(age))
  expect results([:function(16, count), :jump(0, ages), :label(count), :ret(all)], values)
    == ages.map(age => values[age])
}

test "values that weren't carried are gone, even those in flight" {
  program: List<Instruction> = [
    :function(3, 1),
    :compute(:mul, 0, 1),
    :jump(0, [2]),
    :label(1),
    :wait,
    :wait,
    :wait,
    :ret([1]),
  ]

  expect trap(program, [1, 2, 3]).fault == :empty_position(1)
}

test "a branch that isn't taken changes nothing, and takes no time" {
  program: List<Instruction> = [
    :function(2, 3),
    :compute(:mul, 1, 1),
    :jump_if(0, 0, []),
    :wait,
    :renew(0),
    :ret([0, 1, 3]),
    :label(0),
    :ret([]),
  ]

  expect results(program, [0, 5]) == [0, 25, 5]
}

test "carrying the wrong number of values traps" {
  ages = each<Ages>([], [0], [0, 0, 0])
  branch = each(Instruction.jump(0, ages), :jump_if(0, 0, ages))
  found = trap([:function(1, 0), branch, :ret([]), :label(2), :ret([])], [-1])
  expect found.fault == :wrong_count(2, ages.size) and found.site.instruction == branch
}

test "a branch that isn't taken traps for an empty position, but not for its count" {
  expect results([:function(1, 0), :jump_if(0, 0, [0]), :ret([]), :label(2), :ret([])], [0]) == []
  expect trap([:function(1, 0), :jump_if(0, 0, [1]), :ret([]), :label(1), :ret([])], [0]).fault
    == :empty_position(1)
}

test "a bad reference that's never reached does no harm" {
  expect results([:function(1, 1), :ret([0]), :label(0), :ret([9])], [4]) == [4]
}

test "max_jumps allows exactly that many" {
  expect results(triangle, [10], Limits { max_jumps: 11 }) == [55]
  expect trap(triangle, [10], Limits { max_jumps: 10 }).fault == :too_many_jumps
}

test "a label is only reached by a branch from its own function" {
  expect results([:function(0, 0), :wait, :label(0), :ret([])]) fails Invalid {
    offset: 3,
    flaw: :falls_through,
  }

  expect results([
    :function(0, 0),
    :jump(0, []),
    :function(0, 0),
    :ret([]),
    :label(0),
    :ret([]),
  ]) fails Invalid { offset: 3, flaw: :unknown_label(0) }
}
