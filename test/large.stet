// Runs programs that are far longer and deeper than the other tests' are.

import belt { Instruction, Limits, Trap }

const size = 1_000_000

fn trap_of(program: [Instruction], limits: Limits) -> Trap {
  _ = belt.run(belt.encode(program), [0], limits) catch Trap(trap) { return trap }
  panic("the program should have trapped")
}

// One block, whose history has to be worked out from its start.
fn long_block() -> Bool {
  constants = List.filled_by(size, n => Instruction.constant(n))
  history = trap_of([:function(1, 1)] + constants + [:ret([16])], Limits {}).history
  history.belt[0].value == size - 1
    and history.dropped[0].source.instruction == :constant(size - 17)
}

// A branch that discards a result at the end of such a block.
fn late_branch() -> Bool {
  products = List.filled(size, Instruction.compute(:mul, 0, 0))
  history =
    trap_of([:function(1, 1)] + products + [:jump(0, []), :label(0), :ret([0])], Limits {}).history
  history.discarded.map(each => Int(each.cycles_left)) == [1, 2]
}

// Each label or function adds one to a value, and passes it to the next.
fn long_chain(is_of_calls: Bool) -> Bool {
  var program: List<Instruction> = [:function(1, 1)]
  for link in u32(0)..size {
    program.extend([:constant(1), :compute(:add, 1, 0)])
    if is_of_calls {
      program.extend([:call(link + 1, [0]), :ret([0]), :function(1, 1)])
    } else {
      program.extend([:jump(link, [0]), :label(1)])
    }
  }

  program.push(:ret([0]))
  belt.run(belt.encode(program), [0], Limits { max_depth: size }) == [size]
}

// Endless recursion, in which each call has the largest scratchpad.
fn runaway() -> Bool {
  trap = trap_of([:function(1, 0), :spill(255, 0), :call(0, [0]), :ret([])], Limits {})
  trap.fault == :too_deep and trap.history.callers.size == 100_000
}

fn main() -> u8 {
  checks = [
    ("long block", long_block()),
    ("late branch", late_branch()),
    ("many labels", long_chain(false)),
    ("many functions", long_chain(true)),
    ("runaway recursion", runaway()),
  ]

  for (name, passed) in checks {
    Console.print("{name}: {if passed { "ok" } else { "FAILED" }}")
  }

  if checks.all(((_, passed)) => passed) { 0 } else { 1 }
}
