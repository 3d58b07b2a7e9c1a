// Runs translated code, in which every age has already been turned into a slot.

import ./instructions { Count, belt_size }
import ./timeline { Slot, slot_count }
import ./traps { Fault }

// The slots of the values that an instruction lists. Those after `count` are padding.
pub data Listed { count: Count, slots: [Slot; belt_size] }

// A taken branch. The target is an op's index.
pub data Branch { target: Size, carried: Listed }

// The slots that an op writes come before those that it reads.
pub type Op =
  | constant(Slot, Int)
  | move(Slot, Slot)
  | add(Slot, Slot, Slot)
  | sub(Slot, Slot, Slot)
  | mul(Slot, Slot, Slot)
  | div(Slot, Slot, Slot, Slot)
  | bit_and(Slot, Slot, Slot)
  | bit_or(Slot, Slot, Slot)
  | bit_xor(Slot, Slot, Slot)
  | shift_left(Slot, Slot, Slot)
  | shift_right(Slot, Slot, Slot)
  | equal(Slot, Slot, Slot)
  | less(Slot, Slot, Slot)
  | jump(Branch)
  | jump_if(Slot, Branch)
  | ret(Listed)
  | trap(Fault)
  | trap_if(Slot, Fault)

// What a run may use before it traps.
pub data Limits {
  // How many branches it may take, so that a program that loops forever can be stopped.
  max_jumps: Size? = none,
}

// A run that trapped at the op with index `at`.
pub data Stopped { fault: Fault, at: Size }

// Runs from the first op, with the arguments in the first slots.
pub fn execute(ops: [Op], arguments: [Int], limits: Limits) -> List<Int> fails Stopped {
  require arguments.size <= belt_size

  var frame = [0; slot_count]
  frame[..arguments.size].copy_from(arguments)

  var at: Size = 0, jumps_left: Int = limits.max_jumps else Int.max_value()
  loop {
    match ops[at] {
      :constant(to, value) => frame[to] = value
      :move(to, from) => frame[to] = frame[from]
      :add(to, left, right) => frame[to] = frame[left] +% frame[right]
      :sub(to, left, right) => frame[to] = frame[left] -% frame[right]
      :mul(to, left, right) => frame[to] = frame[left] *% frame[right]
      :div(quotient, remainder, left, right) => {
        if frame[right] == 0 { fail Stopped { fault: :division_by_zero, at } }
        (frame[quotient], frame[remainder]) = divide(frame[left], frame[right])
      }
      :bit_and(to, left, right) => frame[to] = frame[left] & frame[right]
      :bit_or(to, left, right) => frame[to] = frame[left] | frame[right]
      :bit_xor(to, left, right) => frame[to] = frame[left] ^ frame[right]
      :shift_left(to, left, right) => frame[to] = frame[left] <<% (frame[right] & 63)
      :shift_right(to, left, right) => frame[to] = frame[left] >> (frame[right] & 63)
      :equal(to, left, right) => frame[to] = Int(frame[left] == frame[right])
      :less(to, left, right) => frame[to] = Int(frame[left] < frame[right])
      :jump(branch) => {
        at = take_branch(edit frame, branch, at, edit jumps_left)
        continue
      }
      :jump_if(condition, branch) => if frame[condition] != 0 {
        at = take_branch(edit frame, branch, at, edit jumps_left)
        continue
      }
      :ret(listed) => return listed.slots[..listed.count].map(slot => frame[slot])
      :trap(fault) => fail Stopped { fault, at }
      :trap_if(condition, fault) => if frame[condition] != 0 { fail Stopped { fault, at } }
    }

    at += 1
  }
}

// Returns the index of the op to run next.
inline fn take_branch(
  edit frame: [Int; slot_count],
  branch: Branch,
  at: Size,
  edit jumps_left: Int,
) -> Size {
  if jumps_left <= 0 { fail Stopped { fault: :too_many_jumps, at } }
  jumps_left -= 1
  carry(edit frame, branch.carried)
  branch.target
}

// Copies the listed values to the first slots, where a block expects them. All are read before any
// is written, since a branch may swap them.
inline fn carry(edit frame: [Int; slot_count], listed: Listed) {
  var values = [0; belt_size]
  for position in 0..listed.count { values[position] = frame[listed.slots[position]] }
  for position in 0..listed.count { frame[position] = values[position] }
}

// Returns the quotient and the remainder. Like the other operators it wraps, which only happens
// when the lowest number is divided by -1.
fn divide(dividend: Int, divisor: Int) -> (Int, Int) {
  require divisor != 0

  if divisor == -1 { (0 -% dividend, 0) } else { (dividend / divisor, dividend % divisor) }
}
