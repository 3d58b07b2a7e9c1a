// A call and a return do what the reference machine does.

import ../../machine { Branch, Frame, Listed }
import ../../reference { Machine, Word, function_of }
import ./belt_in_slots { are_apart, has_received }
import ./layout { target_of }
import ./loaded_run { Loaded }
import ./op_effects { Core, begins_with, core_of }
import ./translation { record_before }
import ./within_call { at_instruction }

// Whether a frame is ready to run a callee.
pub spec fn is_entered(callee: Frame, caller: Frame, call: Branch, first_cell: Int) -> Bool {
  begins_with(callee.slots, caller.slots, call.carried)
    and callee.at == call.target
    and callee.first_cell == first_cell
}

// Whether a caller's frame has been given a callee's results, and is otherwise as it was.
pub spec fn is_resumed(after: Frame, before: Frame, to: Listed, results: [Word]) -> Bool {
  after.at == before.at + 2
    and after.last_branch == before.last_branch
    and after.first_cell == before.first_cell
    and has_received(after.slots, before.slots, to, results)
}

pub spec fn values_of(listed: Listed, frame: Frame) -> [Word] {
  listed.slots[..listed.count].map(slot => frame.slots[slot])
}

pub proof fn calling(
  loaded: Loaded,
  machine: Machine,
  waiting: [Frame],
  frame: Frame,
  cells: [Word?],
  jumps_left: Int,
  call: Branch,
  callee: Frame,
) {
  spec next = loaded.run.next(:running(machine))
  spec core = core_of(frame, frame.at, cells, jumps_left)

  require loaded.is_valid(), loaded.matches(machine, waiting, core)
  require loaded.run.sites[machine.call.at].instruction is not :wait,
    loaded.plain(frame.at) == :call(call)

  claim if jumps_left <= 0 {
    next == :trapped(:too_many_jumps, machine)
  } else if waiting.size >= loaded.run.limits.max_depth {
    next == :trapped(:too_deep, machine)
  } else {
    not is_entered(callee, frame, call, cells.size)
      or loaded.steps_to(
        machine,
        waiting + [frame],
        core_of(callee, callee.at, cells, jumps_left - 1),
      )
  }

  sites = loaded.run.sites
  index = machine.call.at
  at_instruction(loaded, machine, waiting, core)
  layout.control_stays_inside(sites, loaded.functions, index)
  prove sites[index].instruction is :call(_, _) and loaded.ops_of(index) is [:call(_), _]
  unfold loaded.run.step(machine)
  if sites[index].instruction is :call(function, ages)
      and loaded.ops_of(index) is [:call(branch), _]
      and is_entered(callee, frame, call, cells.size) {
    target = Size(target_of(sites, index))
    within_call.entering(
      loaded,
      target,
      ages,
      branch,
      frame.slots,
      record_before(sites, index),
      machine.call.belt,
      callee.slots,
    )
    prove loaded.callers_match(
      machine.callers + [machine.call],
      waiting + [frame],
      cells,
      function,
    ) by {
      unfold loaded.callers_match(
        machine.callers + [machine.call],
        waiting + [frame],
        cells,
        function,
      )
    }
  }
}

// A ret's op lists the values that its instruction does, which are as many as its function has.
pub proof fn at_ret(
  loaded: Loaded,
  machine: Machine,
  waiting: [Frame],
  frame: Frame,
  core: Core,
  results: Listed,
) {
  spec sites = loaded.run.sites
  spec call = machine.call

  require loaded.is_valid(), loaded.matches(machine, waiting, core), core.slots == frame.slots
  require sites[call.at].instruction is not :wait, loaded.plain(core.at) == :ret(results)

  claim sites[call.at].instruction is :ret(ages)
    and (every age in ages { age < call.belt.size() })
    and values_of(results, frame) == ages.map(age => call.belt.get(age).value)
    and loaded.run.next(:running(machine)) == machine.ret(ages)
  claim reference.function_starts(sites).get(function_of(sites, call.at)) is some(start)
    and results.count == layout.results_at(sites, start)

  at_instruction(loaded, machine, waiting, core)
  layout.control_stays_inside(sites, loaded.functions, call.at)
  prove sites[call.at].instruction is :ret(_)
  unfold loaded.run.step(machine)
}

// A waiting call is at its call op, and the op after that says where its results go.
pub proof fn at_call(loaded: Loaded, index: Size, function: Int) {
  spec sites = loaded.run.sites
  spec at = loaded.code.bound(index)
  spec record = record_before(sites, index)

  require loaded.is_valid(), loaded.is_calling(index, function)

  claim 0 <= at
    and at + 2 == loaded.code.bound(index + 1) <= loaded.code.ops.size
    and record.in_flight.size < 8
  claim loaded.code.ops[at + 1] is :receive(to)
    and are_apart(to)
    and reference.function_starts(sites).get(function) is some(start)
    and to.count == layout.results_at(sites, start)
    and record_before(sites, index + 1) == translation.with_call_results(record, to.count, index)
    and every age in 0..to.count { to.slots[age] == record_before(sites, index + 1).slot(age) }

  loaded_run.ops_are_translated(loaded, index)
  unfold translation.translates(sites, index, loaded.ops_of(index))
  layout.control_stays_inside(sites, loaded.functions, index)
  translation.a_cycle_can_always_start(sites, index)
  translation.next_record(sites, index)
  belt_in_slots.results_are_apart(record, layout.results_at(sites, target_of(sites, index)), index)
  loaded_run.op_is_fused(loaded, at + 1)
}

pub proof fn returning(
  loaded: Loaded,
  machine: Machine,
  waiting: [Frame],
  frame: Frame,
  cells: [Word?],
  jumps_left: Int,
  results: Listed,
  resumed: Frame,
) {
  spec core = core_of(frame, frame.at, cells, jumps_left)
  spec values = values_of(results, frame)

  require loaded.is_valid(), loaded.matches(machine, waiting, core)
  require loaded.run.sites[machine.call.at].instruction is not :wait,
    loaded.plain(frame.at) == :ret(results)

  claim if waiting.is_empty() { loaded.run.next(:running(machine)) == :returned(values) }
  claim if waiting.last() is some(caller) {
    loaded.code.ops.get(caller.at + 1) is some(:receive(to))
      and are_apart(to)
      and to.count == results.count
      and (not is_resumed(resumed, caller, to, values)
        or loaded.steps_to(
          machine,
          waiting[..waiting.size - 1],
          core_of(resumed, resumed.at, core.outer_cells(), jumps_left),
        ))
  }

  sites = loaded.run.sites
  function = function_of(sites, machine.call.at)
  at_ret(loaded, machine, waiting, frame, core, results)
  unfold loaded.callers_match(machine.callers, waiting, core.outer_cells(), function)
  if waiting.last() is some(before) and machine.callers.last() is some(caller) {
    at_call(loaded, caller.at, function)
    if loaded.code.ops[before.at + 1] is :receive(to)
        and sites[machine.call.at].instruction is :ret(ages)
        and is_resumed(resumed, before, to, values) {
      picked = machine.call.belt.pick(ages, caller.at)
      prove picked.map(each => each.value) == values
      belt_in_slots.receiving(
        before.slots,
        resumed.slots,
        record_before(sites, caller.at),
        caller.belt,
        to,
        picked,
        caller.at,
      )
      within_call.advancing(
        loaded,
        Machine { ..machine, call: caller, callers: machine.callers[..machine.callers.size - 1] },
        waiting[..waiting.size - 1],
        core_of(resumed, resumed.at, core.outer_cells(), jumps_left),
        caller.belt.receive(picked),
      )
    }
  }
}
