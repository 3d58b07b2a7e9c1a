// Bytes that decode, but that `load` refuses as `Invalid`.

import belt { Flaw, Instruction, Invalid }
import ./helpers { results }

// Two functions, with one label each.
const valid: List<Instruction> = [
  :function(0, 0),
  :constant(1000),
  :jump(0, []),
  :label(0),
  :ret([]),
  :function(0, 0),
  :wait,
  :ret([]),
  :label(0),
  :wait,
  :jump(0, []),
]

test "a missing target is refused with its own number and offset, wherever it is" {
  at = each(1, 2, 4, 6, 7, 9, 10)
  (bad, flaw) = each<(Instruction, Flaw)>(
    (:jump(1, []), :unknown_label(1)),
    (:jump_if(0, 300, []), :unknown_label(300)),
    (:call(2, []), :unknown_function(2)),
    (:call(300, []), :unknown_function(300)),
  )

  bytes = belt.encode(valid[..at] + [bad] + valid[at..])
  refusal = Invalid { offset: belt.encode(valid[..at]).size, flaw }
  _ = belt.load(bytes) catch invalid {
    expect invalid == refusal
    return
  }

  panic("the program was accepted")
}

test "what follows a ret never runs, but is checked like the rest of its block" {
  start: List<Instruction> = [:function(0, 0), :ret([])]
  expect results(start + [:renew(9), :ret([9])]) == []
  expect results(start + [:wait, :label(0), :ret([])]) fails Invalid {
    offset: 5,
    flaw: :falls_through,
  }

  expect results(start + [:jump(0, [])]) fails Invalid { offset: 5, flaw: :unknown_label(0) }
}
