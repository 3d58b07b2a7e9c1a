// What the translator makes of each instruction.

import ../../instructions { Age, Operator, Site }
import ../../machine { Branch, Listed, Op }
import ../../reference { first_empty }
import ../../timeline { Slot }
import ../../traps { Fault }
import ../record as records { Record }
import ./fusion { second_half }
import ./layout { count_at, results_at, target_of }

// The record of the belt when an instruction is reached.
pub spec fn record_before(sites: [Site], index: Int) -> Record {
  opaque

  if not (0 < index <= sites.size) { return Record {} }
  previous = Size.of(index - 1) else return Record {}
  record_after_instruction(sites, previous, record_before(sites, index - 1))
}

pub spec fn record_after_instruction(sites: [Site], index: Size, record: Record) -> Record {
  require index < sites.size

  if certain_fault(sites, index, record) is not none { return record }
  match sites[index].instruction {
    :function(count, _) | :label(count) => Record.fresh(count, index)
    :jump(_, _) | :jump_if(_, _, _) | :ret(_) => record
    :call(_, _) => with_call_results(record, results_at(sites, target_of(sites, index)), index)
    :wait | :spill(_, _) => record.end_cycle()
    :constant(_) | :renew(_) | :fill(_) => record.start(1, index).end_cycle()
    :compute(operator, _, _) => with_operator_results(record, operator, index).end_cycle()
  }
}

pub spec fn with_call_results(record: Record, count: Int, source: Size) -> Record {
  claim result.in_flight == record.in_flight
  claim result.joined.size == record.joined.size + max(count, 0)

  if count <= 0 { record } else { with_call_results(record, count - 1, source).receive(source) }
}

pub spec fn with_operator_results(record: Record, operator: Operator, source: Size) -> Record {
  match operator {
    :div => record.start(4, source).start(4, source)
    :mul => record.start(3, source)
    else => record.start(1, source)
  }
}

// The fault that an instruction has whatever the values are.
pub spec fn certain_fault(sites: [Site], index: Int, record: Record) -> Fault? {
  require 0 <= index < sites.size

  if first_empty(sites[index].instruction, record.size()) is some(age) {
    return :empty_position(age)
  }

  target = target_of(sites, index)
  match sites[index].instruction {
    :jump(_, ages) | :call(_, ages) if ages.size != count_at(sites, target) => {
      :wrong_count(count_at(sites, target), ages.size)
    }
    :ret(ages) if ages.size != results_at(sites, target) => {
      :wrong_count(results_at(sites, target), ages.size)
    }
    else => none
  }
}

// Whether these are an instruction's ops, while their targets are still indexes of instructions.
pub spec fn translates(sites: [Site], index: Size, ops: [Op]) -> Bool {
  opaque

  if index >= sites.size { return false }
  record = record_before(sites, index)
  if certain_fault(sites, index, record) is some(fault) { return ops == [:trap(fault)] }
  is_made_from(sites, index, record, ops)
}

pub spec fn is_made_from(sites: [Site], index: Size, record: Record, ops: [Op]) -> Bool {
  require index < sites.size

  target = target_of(sites, index)
  match sites[index].instruction {
    :function(_, _) | :label(_) | :wait => ops.is_empty()
    :jump(_, ages) => ops is [:jump(branch)] and goes_to(branch, target, record, ages)
    :jump_if(age, _, ages) => if ages.size == count_at(sites, target) {
      ops is [:jump_if(condition, branch)]
        and condition == record.slot(age)
        and goes_to(branch, target, record, ages)
    } else {
      ops == [:trap_if(record.slot(age), :wrong_count(count_at(sites, target), ages.size))]
    }
    :call(_, ages) => ops is [:call(branch), :receive(to)]
      and goes_to(branch, target, record, ages)
      and to.count == results_at(sites, target)
      and every age in 0..to.count {
        to.slots[age] == with_call_results(record, to.count, index).slot(age)
      }
    :ret(ages) => ops is [:ret(listed)] and lists(listed, record, ages)
    :constant(value) => ops == [:constant(record.free_slot(), value)]
    :renew(age) => ops == [:move(record.free_slot(), record.slot(age))]
    :spill(cell, age) => ops == [:spill(cell, record.slot(age))]
    :fill(cell) => ops == [:fill(record.free_slot(), cell)]
    :compute(operator, left, right) => {
      ops == [op_for(operator, record, record.slot(left), record.slot(right), index)]
    }
  }
}

pub spec fn op_for(operator: Operator, record: Record, left: Slot, right: Slot, index: Size) -> Op {
  to = record.free_slot()
  match operator {
    :add => :add(to, left, right)
    :sub => :sub(to, left, right)
    :mul => :mul(to, left, right)
    :div => :div(record.start(4, index).free_slot(), to, left, right)
    :bit_and => :bit_and(to, left, right)
    :bit_or => :bit_or(to, left, right)
    :bit_xor => :bit_xor(to, left, right)
    :shift_left => :shift_left(to, left, right)
    :shift_right => :shift_right(to, left, right)
    :equal => :equal(to, left, right)
    :less => :less(to, left, right)
  }
}

pub spec fn goes_to(branch: Branch, target: Int, record: Record, ages: [Age]) -> Bool {
  branch.target == target and lists(branch.carried, record, ages)
}

pub spec fn lists(listed: Listed, record: Record, ages: [Age]) -> Bool {
  listed.count == ages.size
    and every position, age in ages { listed.slots[position] == record.slot(age) }
}

pub proof fn next_record(sites: [Site], index: Size) {
  require index < sites.size
  claim record_before(sites, index + 1)
    == record_after_instruction(sites, index, record_before(sites, index))
}

pub proof fn a_cycle_can_always_start(sites: [Site], index: Size) {
  require index <= sites.size
  claim record_before(sites, index).can_start_cycle()

  if index == 0 { return }

  previous = Size(index - 1)
  before = record_before(sites, previous)
  a_cycle_can_always_start(sites, previous)
  next_record(sites, previous)
  records.the_next_cycle_can_start(before)
  records.the_next_cycle_can_start(before.start(1, previous))
  records.the_next_cycle_can_start(before.start(3, previous))
  records.a_division_can_start(before, previous)
  records.the_next_cycle_can_start(before.start(4, previous).start(4, previous))
}

// Whether `ops` is the translation of each instruction in turn. An instruction's ops go from its
// own bound to the next one.
pub spec fn is_translation(sites: [Site], ops: [Op], bounds: [Int]) -> Bool {
  bounds.size > 0
    and bounds[0] == 0
    and (every later in 0..bounds.size {
      every earlier in 0..=later { 0 <= bounds[earlier] <= bounds[later] <= ops.size }
    })
    and every index in 0..bounds.size - 1 {
      index < sites.size and translates(sites, index, ops[bounds[index]..bounds[index + 1]])
    }
}

// Whether an op isn't fused yet, and any target that it has is the index of an instruction.
pub spec fn is_unlinked(op: Op, instruction_count: Int) -> Bool {
  second_half(op) is none
    and if op is :jump(branch) | :jump_if(_, branch) | :call(branch) {
      branch.target < instruction_count
    } else {
      true
    }
}

// An op with its target turned into the index of an op.
pub spec fn linked(op: Op, first_ops: [Size]) -> Op {
  match op {
    :jump(branch) => :jump(linked_branch(branch, first_ops))
    :jump_if(condition, branch) => :jump_if(condition, linked_branch(branch, first_ops))
    :call(branch) => :call(linked_branch(branch, first_ops))
    else => op
  }
}

pub spec fn linked_branch(branch: Branch, first_ops: [Size]) -> Branch {
  Branch { ..branch, target: first_ops.get(branch.target) else 0 }
}
