// An op that stays in its call does what the reference machine does for its instruction.

import ../../instructions { Ages, Operator }
import ../../machine { Branch, Frame }
import ../../reference { Belt, Machine, Result, arithmetic, begins_block }
import ../record { Record }
import ./belt_in_slots { holds }
import ./layout { count_at, target_of }
import ./loaded_run { Loaded, ops_are_translated }
import ./op_effects { Core, Words, put }
import ./translation {
  certain_fault, goes_to, is_made_from, linked_branch, op_for, record_before, with_operator_results,
}

// What's known of the instruction that a call has reached.
pub proof fn at_instruction(loaded: Loaded, machine: Machine, waiting: [Frame], core: Core) {
  spec sites = loaded.run.sites
  spec index = machine.call.at
  spec record = record_before(sites, index)
  spec belt = machine.call.belt

  require loaded.is_valid(), loaded.matches(machine, waiting, core)

  claim record.in_flight.size <= 6 and belt.size() == record.size()
  claim every age in 0..belt.size() { belt.get(age).value == core.slots[record.slot(age)] }
  claim record_before(sites, index + 1)
    == translation.record_after_instruction(sites, index, record)
  claim 0 <= core.at <= loaded.code.bound(index + 1) <= loaded.code.ops.size
  claim loaded.code.unlinked.size == loaded.code.ops.size
  claim match certain_fault(sites, index, record) {
    some(fault) => loaded.ops_of(index) == [:trap(fault)]
    none => is_made_from(sites, index, record, loaded.ops_of(index))
  }

  ops_are_translated(loaded, index)
  translation.a_cycle_can_always_start(sites, index)
}

// An op has a fault only if its instruction traps with that fault.
pub proof fn faults_match(loaded: Loaded, machine: Machine, waiting: [Frame], core: Core) {
  require loaded.is_valid(), loaded.matches(machine, waiting, core)
  require loaded.run.sites[machine.call.at].instruction is not :wait
  claim core.at < loaded.code.bound(machine.call.at + 1) <= loaded.code.ops.size
  claim loaded.plain(core.at) is not :receive(_)
  claim if core.fault_of(loaded.plain(core.at)) is some(fault) {
    loaded.run.next(:running(machine)) == :trapped(fault, machine)
  }

  at_instruction(loaded, machine, waiting, core)
  layout.control_stays_inside(loaded.run.sites, loaded.functions, machine.call.at)
  unfold loaded.run.step(machine)
  cases loaded.run.sites[machine.call.at].instruction
}

// Going on to the next instruction keeps the match, if the slots hold the new belt.
pub proof fn advancing(
  loaded: Loaded,
  machine: Machine,
  waiting: [Frame],
  after: Core,
  belt: Belt,
) {
  spec sites = loaded.run.sites
  spec call = machine.call

  require loaded.is_valid(), call.began < call.at < sites.size
  require sites[call.at].instruction is not :jump(_, _) | :ret(_)
  require loaded_run.is_in_block(sites, call.at, call.began)
  require not reference.is_label(sites, call.began)
    or loaded.is_branch(after.last_branch, call.branch, call.belt_at_branch)
  require machine.jumps_left == after.jumps_left, loaded.scratchpad_matches(call, after)
  require loaded.callers_match(
    machine.callers,
    waiting,
    after.outer_cells(),
    reference.function_of(sites, call.at),
  )
  require after.at == loaded.code.bound(call.at + 1)
  require holds(after.slots, record_before(sites, call.at + 1), belt)

  claim machine.advance(belt) is :running(next) and loaded.matches(next, waiting, after)

  layout.control_stays_inside(sites, loaded.functions, call.at)
}

// A wait has no op, so the same state matches after it.
pub proof fn waiting_matches(loaded: Loaded, machine: Machine, waiting: [Frame], core: Core) {
  require loaded.is_valid(), loaded.matches(machine, waiting, core)
  require loaded.run.sites[machine.call.at].instruction is :wait
  claim loaded.steps_to(machine, waiting, core)
  claim loaded.run.next(:running(machine)) is :running(next) and next.call.at == machine.call.at + 1

  at_instruction(loaded, machine, waiting, core)
  belt_in_slots.ending_a_cycle(
    core.slots,
    record_before(loaded.run.sites, machine.call.at),
    machine.call.belt,
  )
  advancing(loaded, machine, waiting, core, machine.call.belt.end_cycle())
}

pub proof fn op_matches(
  loaded: Loaded,
  machine: Machine,
  waiting: [Frame],
  before: Core,
  after: Core,
) {
  spec call = machine.call

  require loaded.is_valid(), loaded.matches(machine, waiting, before)
  require loaded.run.sites[call.at].instruction is not :wait
  require before.leads_to(loaded.plain(before.at), after)

  claim loaded.steps_to(machine, waiting, after)

  instruction = loaded.run.sites[call.at].instruction
  at_instruction(loaded, machine, waiting, before)
  if certain_fault(loaded.run.sites, call.at, record_before(loaded.run.sites, call.at))
      is not none {
    return
  }

  if instruction is :constant(_) | :renew(_) | :fill(_) {
    giving(loaded, machine, waiting, before, after)
  }

  if instruction is :compute(_, _, _) { computing(loaded, machine, waiting, before, after) }
  if instruction is :spill(_, _) { spilling(loaded, machine, waiting, before, after) }
  if instruction is :jump(_, _) | :jump_if(_, _, _) {
    branching(loaded, machine, waiting, before, after)
  }
}

// Whether an instruction that refers to no empty position has run its op.
spec fn has_run(
  loaded: Loaded,
  machine: Machine,
  waiting: [Frame],
  before: Core,
  after: Core,
) -> Bool {
  loaded.is_valid()
    and loaded.matches(machine, waiting, before)
    and certain_fault(
      loaded.run.sites,
      machine.call.at,
      record_before(loaded.run.sites, machine.call.at),
    ) is none
    and before.leads_to(loaded.plain(before.at), after)
}

proof fn giving(loaded: Loaded, machine: Machine, waiting: [Frame], before: Core, after: Core) {
  spec call = machine.call

  require has_run(loaded, machine, waiting, before, after)
  require loaded.run.sites[call.at].instruction is :constant(_) | :renew(_) | :fill(_)

  claim loaded.steps_to(machine, waiting, after)

  record = record_before(loaded.run.sites, call.at)
  result = Result { value: after.slots[record.free_slot()], source: call.at }
  at_instruction(loaded, machine, waiting, before)
  prove after == Core {
    ..before,
    at: before.at + 1,
    slots: put(before.slots, record.free_slot(), result.value),
  }

  prove loaded.run.next(:running(machine)) == machine.give(result) by {
    unfold loaded.run.step(machine)
  }

  belt_in_slots.starting(before.slots, record, call.belt, result, 1)
  belt_in_slots.ending_a_cycle(after.slots, record.start(1, call.at), call.belt.start(result, 1))
  advancing(loaded, machine, waiting, after, call.belt.start(result, 1).end_cycle())
}

proof fn computing(loaded: Loaded, machine: Machine, waiting: [Frame], before: Core, after: Core) {
  spec call = machine.call

  require has_run(loaded, machine, waiting, before, after)
  require loaded.run.sites[call.at].instruction is :compute(_, _, _)

  claim loaded.steps_to(machine, waiting, after)

  record = record_before(loaded.run.sites, call.at)
  at_instruction(loaded, machine, waiting, before)
  if loaded.run.sites[call.at].instruction is :compute(operator, left, right) {
    operating(operator, record, call.belt, left, right, call.at, before, after)
    belt = call.belt.compute(operator, call.belt.get(left), call.belt.get(right), call.at) catch _ {
      call.belt
    }

    belt_in_slots.ending_a_cycle(
      after.slots,
      with_operator_results(record, operator, call.at),
      belt,
    )
    advancing(loaded, machine, waiting, after, belt.end_cycle())
  }
}

proof fn operating(
  operator: Operator,
  record: Record,
  belt: Belt,
  left: Int,
  right: Int,
  index: Size,
  before: Core,
  after: Core,
) {
  require holds(before.slots, record, belt), record.in_flight.size <= 6
  require 0 <= left < belt.size(), 0 <= right < belt.size()
  require before.leads_to(
    op_for(operator, record, record.slot(left), record.slot(right), index),
    after,
  )
  claim after == Core { ..before, at: before.at + 1, slots: after.slots }
  claim holds(
    after.slots,
    with_operator_results(record, operator, index),
    belt.compute(operator, belt.get(left), belt.get(right), index),
  )

  belt_in_slots.reading(before.slots, record, belt)
  result = Result {
    value: arithmetic(operator, belt.get(left).value, belt.get(right).value),
    source: index,
  }

  if operator is :div {
    remainder = Result { value: belt.get(left).value % belt.get(right).value, source: index }
    slots = put(before.slots, record.free_slot(), remainder.value)
    belt_in_slots.starting(slots, record.start(4, index), belt.start(remainder, 4), result, 4)
  } else {
    belt_in_slots.starting(before.slots, record, belt, result, if operator is :mul { 3 } else { 1 })
  }
}

proof fn spilling(loaded: Loaded, machine: Machine, waiting: [Frame], before: Core, after: Core) {
  spec call = machine.call

  require has_run(loaded, machine, waiting, before, after)
  require loaded.run.sites[call.at].instruction is :spill(_, _)

  claim loaded.steps_to(machine, waiting, after)

  at_instruction(loaded, machine, waiting, before)
  belt_in_slots.ending_a_cycle(before.slots, record_before(loaded.run.sites, call.at), call.belt)
  unfold loaded.run.step(machine)
  if loaded.run.sites[call.at].instruction is :spill(cell, age) {
    advancing(
      loaded,
      machine.save(cell, call.belt.get(age).value),
      waiting,
      after,
      call.belt.end_cycle(),
    )
  }
}

proof fn branching(loaded: Loaded, machine: Machine, waiting: [Frame], before: Core, after: Core) {
  spec call = machine.call
  spec sites = loaded.run.sites

  require has_run(loaded, machine, waiting, before, after)
  require sites[call.at].instruction is :jump(_, _) | :jump_if(_, _, _)

  claim loaded.steps_to(machine, waiting, after)

  at_instruction(loaded, machine, waiting, before)
  unfold loaded.run.step(machine)
  if sites[call.at].instruction is :jump_if(condition, _, _)
      and call.belt.get(condition).value == 0 {
    advancing(loaded, machine, waiting, after, call.belt)
    return
  }

  if sites[call.at].instruction is :jump(_, ages) | :jump_if(_, _, ages)
      and loaded.ops_of(call.at) is [:jump(branch) | :jump_if(_, branch)] {
    record = record_before(sites, call.at)
    target = Size(target_of(sites, call.at))
    layout.control_stays_inside(sites, loaded.functions, call.at)
    belt_in_slots.reading(before.slots, record, call.belt)
    entering(loaded, target, ages, branch, before.slots, record, call.belt, after.slots)
    prove loaded.is_branch(before.at, call.at, call.belt)
  }
}

// A label or a function has no op, and its block begins with the values that were carried to it.
pub proof fn entering(
  loaded: Loaded,
  target: Size,
  ages: Ages,
  branch: Branch,
  before: Words,
  record: Record,
  belt: Belt,
  after: Words,
) {
  spec sites = loaded.run.sites

  require loaded.is_valid(), begins_block(sites, target), ages.size == count_at(sites, target)
  require holds(before, record, belt), every age in ages { age < belt.size() }
  require goes_to(branch, target, record, ages),
    op_effects.begins_with(after, before, branch.carried)

  claim holds(after, record_before(sites, target + 1), Belt {}.receive(belt.pick(ages, target)))
  claim linked_branch(branch, loaded.code.first_ops).target == loaded.code.bound(target + 1)
  claim target + 1 < sites.size and loaded_run.is_in_block(sites, target + 1, target)
  claim reference.function_of(sites, target + 1) == reference.function_of(sites, target)
}
