// A real run stays in step with the reference machine, from its first op to its last.

import ../../machine { Branch, Frame, Listed }
import ../../reference { Call, Machine, Result, Word }
import ../../traps { Fault }
import ./belt_in_slots { are_apart }
import ./between_calls { is_entered, is_resumed, values_of }
import ./fusion
import ./layout
import ./loaded_run { Loaded }
import ./op_effects { Core, Words, core_of, last_half }
import ./reached_states
import ./within_call

// Whether the reference machine reaches the instruction whose op is next, in a state that matches.
pub spec fn is_in_step(loaded: Loaded, waiting: [Frame], core: Core) -> Bool {
  opaque

  any machine: Machine { is_match(loaded, machine, waiting, core) }
}

spec fn is_match(loaded: Loaded, machine: Machine, waiting: [Frame], core: Core) -> Bool {
  loaded.run.reaches(:running(machine))
    and loaded.matches(machine, waiting, core)
    and loaded.run.sites[machine.call.at].instruction is not :wait
}

// Whether the reference machine traps with this fault, in a state that these ops and slots show.
pub spec fn has_trapped(
  loaded: Loaded,
  fault: Fault,
  at: Int,
  slots: Words,
  last_branch: Int,
  calls: [Size],
) -> Bool {
  opaque

  any machine: Machine {
    loaded.run.reaches(:trapped(fault, machine))
      and shows(loaded, machine, at, slots, last_branch, calls)
  }
}

pub spec fn shows(
  loaded: Loaded,
  machine: Machine,
  at: Int,
  slots: Words,
  last_branch: Int,
  calls: [Size],
) -> Bool {
  core = Core { slots, at, last_branch, first_cell: 0, cells: [], jumps_left: 0 }
  loaded.call_matches(machine.call, core)
    and loaded.code.has_op(machine.call.at, at)
    and calls.size == machine.callers.size
    and every depth, caller in machine.callers { loaded.code.has_op(caller.at, calls[depth]) }
}

pub spec fn traps_at(loaded: Loaded, fault: Fault, waiting: [Frame], core: Core) -> Bool {
  has_trapped(loaded, fault, core.at, core.slots, core.last_branch, waiting.map(frame => frame.at))
}

pub proof fn first_op(loaded: Loaded, core: Core) {
  spec run = loaded.run

  require loaded.can_start()
  require core.at == 0, core.first_cell == 0, core.cells.is_empty()
  require core.jumps_left == (run.limits.max_jumps else Int.max_value())
  require run.arguments.size <= 16, every age, value in run.arguments { core.slots[age] == value }

  claim is_in_step(loaded, [], core)

  values = run.arguments.map(value => Result { value, source: 0 })
  loaded_run.ops_are_translated(loaded, 0)
  belt_in_slots.beginning(core.slots, values, layout.count_at(run.sites, 0), 0)
  reached_states.reaches_its_start(run)
  if run.start() is :running(machine) { settle(loaded, machine, [], core) }
}

// All that the next op may do keeps the run in step, both halves of a fused one included.
pub proof fn next_op(loaded: Loaded, waiting: [Frame], core: Core) {
  spec op = loaded.code.ops[core.at]

  require loaded.is_valid(), is_in_step(loaded, waiting, core)

  claim 0 <= core.at < loaded.code.ops.size and op is not :receive(_)
  claim 0 <= core.first_cell <= core.cells.size
  claim if core.midway(op).fault_of(last_half(op)) is some(fault) {
    traps_at(loaded, fault, waiting, core.midway(op))
  }

  claim every after: Core {
    if core.midway(op).leads_to(last_half(op), after) { is_in_step(loaded, waiting, after) }
  }

  next_plain_op(loaded, waiting, core)
  loaded_run.op_is_fused(loaded, core.at)
  if fusion.second_half(op) is not none { next_plain_op(loaded, waiting, core.midway(op)) }
}

proof fn next_plain_op(loaded: Loaded, waiting: [Frame], core: Core) {
  require loaded.is_valid(), is_in_step(loaded, waiting, core)
  claim is_safe(loaded, waiting, core)
  claim every after: Core {
    if core.leads_to(loaded.plain(core.at), after) { is_in_step(loaded, waiting, after) }
  }

  prove every machine: Machine {
    if is_match(loaded, machine, waiting, core) { is_safe(loaded, waiting, core) }
  } by {
    within_call.faults_match(loaded, machine, waiting, core)
    if core.fault_of(loaded.plain(core.at)) is some(fault) {
      trapping(loaded, machine, waiting, core, fault)
    }
  }

  prove every machine: Machine, after: Core {
    if is_match(loaded, machine, waiting, core) and core.leads_to(loaded.plain(core.at), after) {
      is_in_step(loaded, waiting, after)
    }
  } by {
    within_call.op_matches(loaded, machine, waiting, core, after)
    stepping(loaded, machine, waiting, after)
  }
}

spec fn is_safe(loaded: Loaded, waiting: [Frame], core: Core) -> Bool {
  0 <= core.at < loaded.code.ops.size
    and loaded.plain(core.at) is not :receive(_)
    and 0 <= core.first_cell <= core.cells.size
    and match core.fault_of(loaded.plain(core.at)) {
      some(fault) => traps_at(loaded, fault, waiting, core)
      none => true
    }
}

// Whether a call op traps at each limit, and otherwise stays in step in the callee's frame.
pub spec fn call_follows(
  loaded: Loaded,
  waiting: [Frame],
  frame: Frame,
  cells: [Word?],
  jumps_left: Int,
  call: Branch,
  callee: Frame,
) -> Bool {
  core = core_of(frame, frame.at, cells, jumps_left)
  if jumps_left <= 0 { return traps_at(loaded, :too_many_jumps, waiting, core) }
  if waiting.size >= loaded.run.limits.max_depth {
    return traps_at(loaded, :too_deep, waiting, core)
  }

  not is_entered(callee, frame, call, cells.size)
    or is_in_step(loaded, waiting + [frame], core_of(callee, callee.at, cells, jumps_left - 1))
}

pub proof fn next_call(
  loaded: Loaded,
  waiting: [Frame],
  frame: Frame,
  cells: [Word?],
  jumps_left: Int,
  call: Branch,
) {
  spec core = core_of(frame, frame.at, cells, jumps_left)

  require loaded.is_valid(),
    is_in_step(loaded, waiting, core),
    loaded.code.ops.get(frame.at) == :call(call)

  claim every callee: Frame {
    call_follows(loaded, waiting, frame, cells, jumps_left, call, callee)
  }

  loaded_run.op_is_fused(loaded, frame.at)
  prove every machine: Machine, callee: Frame {
    if is_match(loaded, machine, waiting, core) {
      call_follows(loaded, waiting, frame, cells, jumps_left, call, callee)
    }
  } by {
    between_calls.calling(loaded, machine, waiting, frame, cells, jumps_left, call, callee)
    if loaded.run.next(:running(machine)) is :trapped(fault, _) {
      trapping(loaded, machine, waiting, core, fault)
    } else if is_entered(callee, frame, call, cells.size) {
      stepping(
        loaded,
        machine,
        waiting + [frame],
        core_of(callee, callee.at, cells, jumps_left - 1),
      )
    }
  }
}

// Whether a ret op ends the run with the right results, or stays in step in its caller's frame.
pub spec fn ret_follows(
  loaded: Loaded,
  waiting: [Frame],
  frame: Frame,
  cells: [Word?],
  jumps_left: Int,
  results: Listed,
  resumed: Frame,
) -> Bool {
  values = values_of(results, frame)
  caller = waiting.last() else return loaded.run.reaches(:returned(values))
  outer_cells = core_of(frame, frame.at, cells, jumps_left).outer_cells()
  loaded.code.ops.get(caller.at + 1) is some(:receive(to))
    and are_apart(to)
    and to.count == results.count
    and (not is_resumed(resumed, caller, to, values)
      or is_in_step(
        loaded,
        waiting[..waiting.size - 1],
        core_of(resumed, resumed.at, outer_cells, jumps_left),
      ))
}

pub proof fn next_ret(
  loaded: Loaded,
  waiting: [Frame],
  frame: Frame,
  cells: [Word?],
  jumps_left: Int,
  results: Listed,
) {
  spec core = core_of(frame, frame.at, cells, jumps_left)

  require loaded.is_valid(),
    is_in_step(loaded, waiting, core),
    loaded.code.ops.get(frame.at) == :ret(results)

  claim every resumed: Frame {
    ret_follows(loaded, waiting, frame, cells, jumps_left, results, resumed)
  }

  loaded_run.op_is_fused(loaded, frame.at)
  prove every machine: Machine, resumed: Frame {
    if is_match(loaded, machine, waiting, core) {
      ret_follows(loaded, waiting, frame, cells, jumps_left, results, resumed)
    }
  } by {
    between_calls.returning(loaded, machine, waiting, frame, cells, jumps_left, results, resumed)
    reached_states.reaches_the_next(loaded.run, :running(machine))
    if waiting.last() is some(caller)
        and loaded.code.ops.get(caller.at + 1) is some(:receive(to))
        and is_resumed(resumed, caller, to, values_of(results, frame)) {
      stepping(
        loaded,
        machine,
        waiting[..waiting.size - 1],
        core_of(resumed, resumed.at, core.outer_cells(), jumps_left),
      )
    }
  }
}

proof fn stepping(loaded: Loaded, machine: Machine, waiting: [Frame], after: Core) {
  require loaded.is_valid(),
    loaded.run.reaches(:running(machine)),
    loaded.steps_to(machine, waiting, after)
  claim is_in_step(loaded, waiting, after)

  reached_states.reaches_the_next(loaded.run, :running(machine))
  if loaded.run.next(:running(machine)) is :running(next) { settle(loaded, next, waiting, after) }
}

// The reference machine catches up over any waits, which have no ops.
proof fn settle(loaded: Loaded, machine: Machine, waiting: [Frame], core: Core) {
  require loaded.is_valid(),
    loaded.run.reaches(:running(machine)),
    loaded.matches(machine, waiting, core)
  decreases loaded.run.sites.size - machine.call.at
  claim is_in_step(loaded, waiting, core)

  if loaded.run.sites[machine.call.at].instruction is :wait {
    within_call.waiting_matches(loaded, machine, waiting, core)
    reached_states.reaches_the_next(loaded.run, :running(machine))
    if loaded.run.next(:running(machine)) is :running(next) { settle(loaded, next, waiting, core) }
  }
}

proof fn trapping(loaded: Loaded, machine: Machine, waiting: [Frame], core: Core, fault: Fault) {
  require loaded.is_valid(), is_match(loaded, machine, waiting, core)
  require loaded.run.next(:running(machine)) == :trapped(fault, machine)
  claim traps_at(loaded, fault, waiting, core)

  reached_states.reaches_the_next(loaded.run, :running(machine))
  within_call.faults_match(loaded, machine, waiting, core)
  callers_are_at_their_calls(
    loaded,
    machine.callers,
    waiting,
    core.outer_cells(),
    reference.function_of(loaded.run.sites, machine.call.at),
  )
}

proof fn callers_are_at_their_calls(
  loaded: Loaded,
  callers: [Call],
  frames: [Frame],
  cells: [Word?],
  function: Int,
) {
  require loaded.is_valid(), loaded.callers_match(callers, frames, cells, function)
  decreases callers.size
  claim every depth, caller in callers { loaded.code.has_op(caller.at, frames[depth].at) }

  if callers.last() is some(caller) and frames.last() is some(frame) {
    between_calls.at_call(loaded, caller.at, function)
    callers_are_at_their_calls(
      loaded,
      callers[..callers.size - 1],
      frames[..frames.size - 1],
      core_of(frame, frame.at, cells, 0).outer_cells(),
      reference.function_of(loaded.run.sites, caller.at),
    )
  }
}
