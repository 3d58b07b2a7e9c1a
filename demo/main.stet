// Runs Euclid's algorithm, and then runs it again with a typical compiler's bug.

import belt { Instruction }

// `waits` is how many cycles it leaves for each division, which needs three.
fn euclid(waits: Size) -> List<Instruction> {
  start: List<Instruction> = [
    :function(2, 1),
    :jump(0, [0, 1]),
    :label(2),  // L0: a, b
    :jump_if(1, 1, [0, 1]),
    :ret([0]),
    :label(2),  // L1: a, b
    :compute(:div, 0, 1),
  ]

  // When the division has finished, the belt is: quotient, remainder, a, b.
  start + List.filled(waits, Instruction.wait) + [:jump(0, [3, 1])]
}

fn main() {
  bytes = belt.encode(euclid(3))
  for site in belt.decode(bytes) {
    Console.print("{"{site.offset}".pad_start(3)}  {site.instruction}")
  }

  Console.print("\ngcd(1071, 462) = {belt.run(bytes, [1071, 462])[0]}")
  Console.print("\nWith one wait too few:")
  _ = belt.run(belt.encode(euclid(2)), [1071, 462]) catch belt.Trap(trap) {
    Console.print("{trap}")
    return
  }
}
