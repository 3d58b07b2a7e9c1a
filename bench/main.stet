// Times a tight loop, a loop that carries many values, recursion, and loading a long program.

import belt { Instruction }

// Steps a random number generator n times, and adds up its output. Each pass is 12 instructions.
const mixing: List<Instruction> = [
  :function(1, 1),
  :constant(1),
  :jump(0, [1, 0, 0]),
  :label(3),  // n, state, total
  :constant(6364136223846793005),
  :compute(:mul, 2, 0),
  :constant(1),
  :compute(:sub, 2, 0),  // n - 1, product, 1, multiplier, n, state, total
  :compute(:add, 1, 2),
  :constant(33),
  :compute(:shift_right, 1, 0),
  :compute(:bit_xor, 0, 2),
  :compute(:add, 0, 10),  // total, mixed, high bits, 33, state, n - 1
  :constant(0),
  :compute(:less, 0, 6),
  :jump_if(0, 0, [7, 6, 2]),
  :ret([2]),
]

// Rotates eight values n times, and keeps one more in the scratchpad. Each pass is 6 instructions.
const rotating: List<Instruction> = [
  :function(1, 1),
  :spill(0, 0),
  :jump(0, [0, 0, 0, 0, 0, 0, 0, 0]),
  :label(8),
  :compute(:add, 0, 7),
  :fill(0),
  :constant(1),
  :compute(:sub, 1, 0),
  :spill(0, 0),
  :jump_if(0, 0, [3, 4, 5, 6, 7, 8, 9, 10]),
  :ret([3]),
]

const fibonacci: List<Instruction> = [
  :function(1, 1),
  :constant(2),
  :compute(:less, 1, 0),
  :jump_if(0, 0, [2]),
  :compute(:sub, 2, 1),
  :call(0, [0]),
  :constant(1),
  :compute(:sub, 5, 0),
  :call(0, [0]),
  :compute(:add, 0, 3),
  :ret([0]),
  :label(1),
  :ret([0]),
]

fn time(name: Str, program: [Instruction], argument: Int) {
  bytes = belt.encode(program)
  start = Clock.monotonic()
  results = belt.run(bytes, [argument])
  Console.print("{name}: {results} in {(Clock.monotonic() - start).ms()} ms")
}

fn main() {
  time("100 million passes of 12 instructions", mixing, 100_000_000)
  time("100 million passes that carry 8 values", rotating, 100_000_000)
  time("fibonacci(38), in 126 million calls", fibonacci, 38)

  additions = List.filled(1_000_000, Instruction.compute(:add, 0, 0))
  time("loading a million instructions", [:function(1, 1)] + additions + [:ret([0])], 1)
}
