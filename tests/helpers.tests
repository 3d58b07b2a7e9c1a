import belt { Fault, Instruction, Trap }

pub fn results(program: [Instruction], arguments: [Int] = []) -> List<Int> {
  belt.run(belt.encode(program), arguments)
}

// Returns the trap that a program ends in.
pub fn trap(program: [Instruction], arguments: [Int] = []) -> Trap {
  values = belt.load(belt.encode(program)).run(arguments) catch Trap(found) { return found }
  panic("the program returned {values}")
}
