// Runs translated code, in which every age has already been turned into a slot.

import ./instructions { Cell, Count, belt_size }
import ./proofs/run/belt_in_slots { are_apart }
import ./proofs/run/between_calls { is_entered, is_resumed, values_of }
import ./proofs/run/loaded_run { Loaded }
import ./proofs/run/op_effects { core_of, last_half }
import ./proofs/run/ops_in_step { has_trapped, is_in_step, traps_at }
import ./timeline { Slot, slot_count }
import ./traps { Fault }

// The slots of the values that an instruction lists. Those after `count` are padding.
pub data Listed { count: Count, slots: [Slot; belt_size] }

// A jump or a call. The target is an op's index.
pub data Branch { target: Size, carried: Listed }

// A constant that goes in `slot`, and is the right operand of the operator after it.
pub data WithConstant { slot: Slot, value: Int, to: Slot, left: Slot }

// The slots that an op writes come before those that it reads.
pub type Op =
  | constant(Slot, Int)
  | move(Slot, Slot)
  | spill(Cell, Slot)
  | fill(Slot, Cell)
  | add(Slot, Slot, Slot)
  | sub(Slot, Slot, Slot)
  | mul(Slot, Slot, Slot)
  | div(Slot, Slot, Slot, Slot)
  | bit_and(Slot, Slot, Slot)
  | bit_or(Slot, Slot, Slot)
  | bit_xor(Slot, Slot, Slot)
  | shift_left(Slot, Slot, Slot)
  | shift_right(Slot, Slot, Slot)
  | equal(Slot, Slot, Slot)
  | less(Slot, Slot, Slot)
  | jump(Branch)
  | jump_if(Slot, Branch)
  | call(Branch)
  | receive(Listed)  // Follows each call, and tells its ret where to put the results.
  | ret(Listed)
  | trap(Fault)
  | trap_if(Slot, Fault)
  // Each of the rest stands for two ops, and is made by fuse.stet.
  | constant_add(WithConstant)
  | constant_sub(WithConstant)
  | constant_mul(WithConstant)
  | constant_and(WithConstant)
  | constant_shift_left(WithConstant)
  | constant_shift_right(WithConstant)
  | jump_if_equal(Slot, Slot, Slot, Branch)
  | jump_if_less(Slot, Slot, Slot, Branch)

// What a run may use before it traps.
pub data Limits {
  // How many branches and calls it may take, so that a program that loops forever can be stopped.
  max_jumps: Size? = none,

  // How many calls may be waiting for a return, so that endless recursion can't fill the memory.
  max_depth: Size = 100_000,
}

pub type Slots = [Int; slot_count]

// A run that trapped, with the state of its innermost call. Each Size is an op's index.
pub data Stopped {
  fault: Fault,
  at: Size,
  slots: Slots,
  last_branch: Size,  // This means nothing if the call hasn't taken a branch.
  calls: List<Size>,  // The calls that are waiting, outermost first.
}

data Faulted { fault: Fault, at: Size }

// One call's own state. While it waits for another, `at` is its call op.
pub data Frame {
  slots: Slots = [0; slot_count],
  at: Size = 0,
  last_branch: Size = 0,
  first_cell: Size = 0,
}

// Runs from the first op, with the arguments in the first slots. `loaded` is only for the proof.
pub fn execute(ops: [Op], arguments: [Int], limits: Limits, loaded: ProofOnly<Loaded>) -> List<Int>
    fails Stopped {
  require arguments.size <= belt_size
  proved require loaded.can_start() and loaded.code.ops == ops
  proved require loaded.run.arguments == arguments and loaded.run.limits == limits
  claim never panics
  claim terminates
  claim if succeeds { loaded.run.reaches(:returned(result)) }
  claim if fails stopped {
    has_trapped(
      loaded, stopped.fault, stopped.at, stopped.slots, stopped.last_branch, stopped.calls,
    )
  }

  var frames: List<Frame> = [Frame {}], depth: Size = 0
  frames[0].slots[..arguments.size].copy_from(arguments)
  proof ops_in_step.first_op(
    loaded,
    core_of(frames[0], 0, [], limits.max_jumps else Int.max_value()),
  )
  run_calls(ops, limits, edit frames, edit depth, loaded) catch faulted {
    fail Stopped {
      fault: faulted.fault,
      at: faulted.at,
      slots: frames[depth].slots,
      last_branch: frames[depth].last_branch,
      calls: frames[..depth].map(frame => frame.at),
    }
  }
}

// A frame is kept when its call returns. The next call at that depth can't see what it left,
// because a slot is only read after a value has been given to it.
inline fn run_calls(
  ops: [Op],
  limits: Limits,
  edit frames: List<Frame>,
  edit depth: Size,
  loaded: ProofOnly<Loaded>,
) -> List<Int> fails Faulted {
  proved require loaded.is_valid() and loaded.code.ops == ops and loaded.run.limits == limits
  proved require depth == 0 and frames.size == 1
  proved require is_in_step(
    loaded,
    [],
    core_of(frames[0], frames[0].at, [], limits.max_jumps else Int.max_value()),
  )
  claim depth < frames.size
  claim if succeeds { loaded.run.reaches(:returned(result)) }
  claim if fails faulted {
    traps_at(loaded, faulted.fault, frames[..depth], core_of(frames[depth], faulted.at, [], 0))
  }

  var jumps_left: Int = limits.max_jumps else Int.max_value()

  // The calls' scratchpads, end to end. Each reaches as far as the highest cell that it has used.
  var cells = List<Int?>()

  loop {
    // The reference machine reaches a state that matches this call and those that wait for it.
    invariant depth < frames.size
      and is_in_step(
        loaded,
        frames[..depth],
        core_of(frames[depth], frames[depth].at, cells, jumps_left),
      )
    decreases 2 * jumps_left + depth

    spec waiting = frames[..depth]
    edit frame = frames[depth]
    match run_within_call(
      ops,
      edit frame,
      edit cells,
      edit jumps_left,
      loaded,
      proof_only(waiting),
    ) {
      :call(branch) => {
        proof ops_in_step.next_call(loaded, waiting, frame, cells, jumps_left, branch)
        spend_jump(edit jumps_left, frame.at)
        if depth >= limits.max_depth { fail Faulted { fault: :too_deep, at: frame.at } }
        if depth + 1 == frames.size { frames.push(Frame {}) }
        enter(frames[depth], branch, cells.size, edit frames[depth + 1])
        depth += 1
      }
      :ret(listed) => {
        proof ops_in_step.next_ret(loaded, waiting, frame, cells, jumps_left, listed)
        if depth == 0 {
          return listed.slots[..listed.count].map(slot => frame.slots[slot])
        }

        cells.truncate(frame.first_cell)
        resume(ops, frames[depth], listed, edit frames[depth - 1])
        depth -= 1
      }
    }
  }
}

inline fn enter(caller: Frame, call: Branch, first_cell: Size, edit callee: Frame) {
  claim is_entered(callee, caller, call, first_cell)

  for position in 0..call.carried.count {
    callee.slots[position] = caller.slots[call.carried.slots[position]]
  }

  callee.at = call.target
  callee.first_cell = first_cell
}

inline fn resume(ops: [Op], callee: Frame, results: Listed, edit caller: Frame) {
  proved require ops.get(caller.at + 1) is some(:receive(to))
    and are_apart(to)
    and to.count == results.count
  claim ops[old caller.at + 1] is :receive(to)
    and is_resumed(caller, old caller, to, values_of(results, callee))

  :receive(to) = ops[caller.at + 1] else never
  for position in 0..results.count {
    caller.slots[to.slots[position]] = callee.slots[results.slots[position]]
  }

  caller.at += 2
}

type Exit = call(Branch) | ret(Listed)

spec fn Exit.op(self) -> Op {
  match self {
    :call(branch) => :call(branch)
    :ret(listed) => :ret(listed)
  }
}

// Runs ops until one calls or returns.
inline fn run_within_call(
  ops: [Op],
  edit frame: Frame,
  edit cells: List<Int?>,
  edit jumps_left: Int,
  loaded: ProofOnly<Loaded>,
  waiting: ProofOnly<List<Frame>>,
) -> Exit fails Faulted {
  proved require loaded.is_valid() and loaded.code.ops == ops and jumps_left >= 0
  proved require is_in_step(loaded, waiting, core_of(frame, frame.at, cells, jumps_left))
  claim if succeeds {
    is_in_step(loaded, waiting, core_of(frame, frame.at, cells, jumps_left))
      and ops.get(frame.at) == result.op()
      and frame.first_cell <= cells.size
      and 0 <= jumps_left <= old jumps_left
  }

  claim if fails faulted {
    traps_at(loaded, faulted.fault, waiting, core_of(frame, faulted.at, [], 0))
  }

  var at = frame.at
  loop {
    // The reference machine reaches this op's instruction, with the belt that these slots hold.
    invariant is_in_step(loaded, waiting, core_of(frame, at, cells, jumps_left))
    invariant 0 <= jumps_left <= old jumps_left
    decreases (jumps_left, max(0, ops.size - at))

    proof ops_in_step.next_op(loaded, waiting, core_of(frame, at, cells, jumps_left))
    if run_op(ops[at], edit frame, edit at, edit cells, edit jumps_left) is some(exit) {
      frame.at = at
      return exit
    }
  }
}

// Runs one op and moves `at` to the next, unless it's a call or a ret.
inline fn run_op(
  op: Op,
  edit frame: Frame,
  edit at: Size,
  edit cells: List<Int?>,
  edit jumps_left: Int,
) -> Exit? fails Faulted {
  spec before = core_of(old frame, old at, old cells, old jumps_left)
  spec midway = before.midway(op)
  proved require op is not :receive(_) and frame.first_cell <= cells.size and at < 1 << 48
  claim if succeeds {
    after = core_of(frame, at, cells, jumps_left)
    match result {
      none => midway.leads_to(last_half(op), after)
      some(exit) => op == exit.op() and after == before
    }
  }

  claim if fails faulted {
    midway.fault_of(last_half(op)) == faulted.fault
      and core_of(frame, faulted.at, cells, jumps_left) == midway
  }

  match op {
    :constant(to, value) => frame.slots[to] = value
    :move(to, from) => frame.slots[to] = frame.slots[from]
    :spill(cell, from) => {
      index = frame.first_cell + cell
      if index >= cells.size { cells.grow_to(index + 1, none) }
      cells[index] = frame.slots[from]
    }
    :fill(to, cell) => {
      some(some(value)) = cells.get(frame.first_cell + cell)
        else fail Faulted { fault: :empty_cell(cell), at }
      frame.slots[to] = value
    }
    :add(to, left, right) => frame.slots[to] = frame.slots[left] +% frame.slots[right]
    :sub(to, left, right) => frame.slots[to] = frame.slots[left] -% frame.slots[right]
    :mul(to, left, right) => frame.slots[to] = frame.slots[left] *% frame.slots[right]
    :div(quotient, remainder, left, right) => {
      if frame.slots[right] == 0 { fail Faulted { fault: :division_by_zero, at } }
      (frame.slots[quotient], frame.slots[remainder]) =
        divide(frame.slots[left], frame.slots[right])
    }
    :bit_and(to, left, right) => frame.slots[to] = frame.slots[left] & frame.slots[right]
    :bit_or(to, left, right) => frame.slots[to] = frame.slots[left] | frame.slots[right]
    :bit_xor(to, left, right) => frame.slots[to] = frame.slots[left] ^ frame.slots[right]
    :shift_left(to, left, right) =>
      frame.slots[to] = frame.slots[left] <<% (frame.slots[right] & 63)
    :shift_right(to, left, right) =>
      frame.slots[to] = frame.slots[left] >> (frame.slots[right] & 63)
    :equal(to, left, right) => frame.slots[to] = Int(frame.slots[left] == frame.slots[right])
    :less(to, left, right) => frame.slots[to] = Int(frame.slots[left] < frame.slots[right])
    :jump(branch) => {
      at = take_branch(edit frame, branch, at, edit jumps_left)
      return none
    }
    :jump_if(condition, branch) => if frame.slots[condition] != 0 {
      at = take_branch(edit frame, branch, at, edit jumps_left)
      return none
    }
    :call(branch) => return :call(branch)
    :receive(_) => never  // A ret steps over it.
    :ret(listed) => return :ret(listed)
    :trap(fault) => fail Faulted { fault, at }
    :trap_if(condition, fault) => if frame.slots[condition] != 0 { fail Faulted { fault, at } }
    :constant_add(pair) => run_pair(edit frame.slots, pair, edit at, (a, b) => a +% b)
    :constant_sub(pair) => run_pair(edit frame.slots, pair, edit at, (a, b) => a -% b)
    :constant_mul(pair) => run_pair(edit frame.slots, pair, edit at, (a, b) => a *% b)
    :constant_and(pair) => run_pair(edit frame.slots, pair, edit at, (a, b) => a & b)
    :constant_shift_left(pair) =>
      run_pair(edit frame.slots, pair, edit at, (a, b) => a <<% (b & 63))
    :constant_shift_right(pair) =>
      run_pair(edit frame.slots, pair, edit at, (a, b) => a >> (b & 63))
    :jump_if_equal(to, left, right, branch) => {
      is_taken = frame.slots[left] == frame.slots[right]
      frame.slots[to] = Int(is_taken)
      at += 1
      if is_taken {
        at = take_branch(edit frame, branch, at, edit jumps_left)
        return none
      }
    }
    :jump_if_less(to, left, right, branch) => {
      is_taken = frame.slots[left] < frame.slots[right]
      frame.slots[to] = Int(is_taken)
      at += 1
      if is_taken {
        at = take_branch(edit frame, branch, at, edit jumps_left)
        return none
      }
    }
  }

  at += 1
  none
}

// Runs a constant and the operator after it, and leaves `at` on the operator.
inline fn run_pair(
  edit slots: Slots,
  pair: WithConstant,
  edit at: Size,
  apply: fn(Int, Int) -> Int,
) {
  slots[pair.slot] = pair.value
  slots[pair.to] = apply(slots[pair.left], pair.value)
  at += 1
}

// Returns the index of the op to run next.
inline fn take_branch(edit frame: Frame, branch: Branch, at: Size, edit jumps_left: Int) -> Size {
  spend_jump(edit jumps_left, at)
  if branch.carried.count <= 4 {
    carry(edit frame.slots, branch.carried, 4)
  } else if branch.carried.count <= 8 {
    carry(edit frame.slots, branch.carried, 8)
  } else {
    carry(edit frame.slots, branch.carried, belt_size)
  }

  frame.last_branch = at
  branch.target
}

// Copies the listed values to the first slots, where a block expects them. All are read before any
// is written, since a branch may swap them. A constant `width` keeps them in registers, and the
// padding that it copies is harmless, because nothing else on the old belt survives a branch.
inline fn carry(edit slots: Slots, listed: Listed, width: Count) {
  claim every position in 0..width { slots[position] == (old slots)[listed.slots[position]] }

  var values = [0; belt_size]
  for position in 0..width { values[position] = slots[listed.slots[position]] }
  for position in 0..width { slots[position] = values[position] }
}

inline fn spend_jump(edit jumps_left: Int, at: Size) {
  if jumps_left <= 0 { fail Faulted { fault: :too_many_jumps, at } }
  jumps_left -= 1
}

// Returns the quotient and the remainder. Like the other operators it wraps, which only happens
// when the lowest number is divided by -1.
fn divide(dividend: Int, divisor: Int) -> (Int, Int) {
  require divisor != 0

  if divisor == -1 { (0 -% dividend, 0) } else { (dividend / divisor, dividend % divisor) }
}
