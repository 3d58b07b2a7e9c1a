import belt { Instruction, Limits, Trap }

pub fn results(
  program: [Instruction],
  arguments: [Int] = [],
  limits: Limits = Limits {},
) -> List<Int> {
  belt.run(belt.encode(program), arguments, limits)
}

// Returns the trap that a program ends in.
pub fn trap(program: [Instruction], arguments: [Int] = [], limits: Limits = Limits {}) -> Trap {
  values = belt.load(belt.encode(program)).run(arguments, limits) catch Trap(found) { return found }
  panic("the program returned {values}")
}
