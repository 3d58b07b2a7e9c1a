// What each op does to the real slots and cells.

import ../../instructions { Operator }
import ../../machine { Branch, Frame, Listed, Op }
import ../../reference { Word, arithmetic }
import ../../timeline { Slot, slot_count }
import ../../traps { Fault }
import ./fusion { first_half, second_half }

// A frame's slots. In a spec type, a plain Int would have no limit.
pub type Words = [Word; slot_count]

// All that an op can read or change. `cells` ends with the scratchpad of its own call.
pub spec data Core {
  slots: Words,
  at: Int,
  last_branch: Int,
  first_cell: Int,
  cells: [Word?],
  jumps_left: Int,
}

pub spec fn core_of(frame: Frame, at: Int, cells: [Word?], jumps_left: Int) -> Core {
  Core {
    slots: frame.slots,
    at,
    last_branch: frame.last_branch,
    first_cell: frame.first_cell,
    cells,
    jumps_left,
  }
}

pub spec fn Core.saved(self, cell: Int) -> Word? {
  if 0 <= @first_cell + cell < @cells.size { @cells[@first_cell + cell] } else { none }
}

// The callers' scratchpads.
pub spec fn Core.outer_cells(self) -> [Word?] { @cells[..max(0, min(@first_cell, @cells.size))] }

// The fault that an op has, if it isn't fused, a call or a ret.
pub spec fn Core.fault_of(self, op: Op) -> Fault? {
  match op {
    :fill(_, cell) if @saved(cell) is none => :empty_cell(cell)
    :div(_, _, _, right) if @slots[right] == 0 => :division_by_zero
    :jump(_) if @jumps_left <= 0 => :too_many_jumps
    :jump_if(condition, _) if @slots[condition] != 0 and @jumps_left <= 0 => :too_many_jumps
    :trap(fault) => fault
    :trap_if(condition, fault) if @slots[condition] != 0 => fault
    else => none
  }
}

// Whether an op that isn't fused has no fault, stays in its call, and leads to `after`.
pub spec fn Core.leads_to(self, op: Op, after: Core) -> Bool {
  if @fault_of(op) is not none { return false }
  match op {
    :call(_) | :ret(_) | :receive(_) => false
    :jump(branch) => @branches(branch, after)
    :jump_if(condition, branch) if @slots[condition] != 0 => @branches(branch, after)
    :spill(cell, from) => after == Core { ..self, at: @at + 1, cells: after.cells }
      and after.cells.size >= @cells.size
      and after.outer_cells() == @outer_cells()
      and every other in 0..256 {
        after.saved(other) == if other == cell { some(@slots[from]) } else { @saved(other) }
      }
    else => after == @write(op)
  }
}

pub spec fn Core.branches(self, branch: Branch, after: Core) -> Bool {
  after == Core {
    ..self,
    slots: after.slots,
    at: branch.target,
    last_branch: @at,
    jumps_left: @jumps_left - 1,
  } and begins_with(after.slots, @slots, branch.carried)
}

// Whether the first slots have the listed values of `from`.
pub spec fn begins_with(slots: Words, from: Words, listed: Listed) -> Bool {
  every position in 0..listed.count { slots[position] == from[listed.slots[position]] }
}

// Puts an op's results in their slots, and goes on to the next op.
pub spec fn Core.write(self, op: Op) -> Core {
  slots = match op {
    :constant(to, value) => put(@slots, to, value)
    :move(to, from) => put(@slots, to, @slots[from])
    :fill(to, cell) => put(@slots, to, @saved(cell) else 0)
    :div(quotient, remainder, left, right) if @slots[right] != 0 => {
      put(@compute(:div, quotient, left, right), remainder, @slots[left] % @slots[right])
    }
    :add(to, left, right) => @compute(:add, to, left, right)
    :sub(to, left, right) => @compute(:sub, to, left, right)
    :mul(to, left, right) => @compute(:mul, to, left, right)
    :bit_and(to, left, right) => @compute(:bit_and, to, left, right)
    :bit_or(to, left, right) => @compute(:bit_or, to, left, right)
    :bit_xor(to, left, right) => @compute(:bit_xor, to, left, right)
    :shift_left(to, left, right) => @compute(:shift_left, to, left, right)
    :shift_right(to, left, right) => @compute(:shift_right, to, left, right)
    :equal(to, left, right) => @compute(:equal, to, left, right)
    :less(to, left, right) => @compute(:less, to, left, right)
    else => @slots
  }

  Core { ..self, slots, at: @at + 1 }
}

pub spec fn Core.compute(self, operator: Operator, to: Slot, left: Slot, right: Slot) -> Words {
  put(@slots, to, arithmetic(operator, @slots[left], @slots[right]))
}

pub spec fn put(slots: Words, slot: Slot, value: Word) -> Words {
  var changed = slots
  changed[slot] = value
  changed
}

// The state in which an op's last half starts.
pub spec fn Core.midway(self, op: Op) -> Core {
  if second_half(op) is none { self } else { @write(first_half(op)) }
}

pub spec fn last_half(op: Op) -> Op { second_half(op) else op }
