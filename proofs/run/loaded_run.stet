// When the state of a real run matches that of the reference machine.

import ../../instructions { Site }
import ../../machine { Frame, Op }
import ../../outline { Function }
import ../../reference { Belt, Call, Machine, Run, Word, begins_block, function_of, is_label }
import ../../translate { Code }
import ./belt_in_slots { has_sources, holds }
import ./fusion
import ./layout { is_outlined_program }
import ./op_effects { Core, core_of }
import ./translation { certain_fault, linked, record_before, translates }

// A run, and what `load` made of its instructions.
pub spec data Loaded { run: Run, functions: [Function], code: Code }

pub spec fn Loaded.is_valid(self) -> Bool {
  is_outlined_program(@run.sites, @functions) and @code.is_translation_of(@run.sites)
}

pub spec fn Loaded.can_start(self) -> Bool {
  @is_valid() and @run.arguments.size == layout.count_at(@run.sites, 0)
}

// The op at an index, as it was before fusing. Past the last op, its value is of no account.
pub spec fn Loaded.plain(self, at: Int) -> Op {
  linked(@code.unlinked.get(at) else :trap(:too_deep), @code.first_ops)
}

// An instruction's ops, with indexes of instructions as their targets.
pub spec fn Loaded.ops_of(self, index: Int) -> [Op] {
  (from, to) = (@code.bound(index), @code.bound(index + 1))
  if 0 <= from <= to <= @code.unlinked.size { @code.unlinked[from..to] } else { [] }
}

pub spec fn Loaded.matches(self, machine: Machine, waiting: [Frame], core: Core) -> Bool {
  machine.jumps_left == core.jumps_left
    and @call_matches(machine.call, core)
    and @scratchpad_matches(machine.call, core)
    and @callers_match(
      machine.callers,
      waiting,
      core.outer_cells(),
      function_of(@run.sites, machine.call.at),
    )
}

// Whether the reference machine's next step leads to a match for `after`.
pub spec fn Loaded.steps_to(self, machine: Machine, waiting: [Frame], after: Core) -> Bool {
  @run.next(:running(machine)) is :running(next) and @matches(next, waiting, after)
}

pub spec fn Loaded.call_matches(self, call: Call, core: Core) -> Bool {
  call.began < call.at < @run.sites.size
    and is_in_block(@run.sites, call.at, call.began)
    and core.at == @code.bound(call.at)
    and holds(core.slots, record_before(@run.sites, call.at), call.belt)
    and (not is_label(@run.sites, call.began)
      or @is_branch(core.last_branch, call.branch, call.belt_at_branch))
}

pub spec fn is_in_block(sites: [Site], index: Int, start: Int) -> Bool {
  begins_block(sites, start) and every at in start + 1..=index { not begins_block(sites, at) }
}

// Whether an op is that of a branch, which was reached with this belt.
pub spec fn Loaded.is_branch(self, op: Int, index: Int, belt: Belt) -> Bool {
  opaque

  0 <= index < @run.sites.size
    and @run.sites[index].instruction is :jump(_, _) | :jump_if(_, _, _)
    and @code.bound(index) <= op < @code.bound(index + 1)
    and has_sources(record_before(@run.sites, index), belt)
}

pub spec fn Loaded.scratchpad_matches(self, call: Call, core: Core) -> Bool {
  0 <= core.first_cell <= core.cells.size
    and every cell in 0..256 { call.cells[cell] == core.saved(cell) }
}

// Whether each frame matches a caller, the last of which has called `function`.
pub spec fn Loaded.callers_match(
  self,
  callers: [Call],
  frames: [Frame],
  cells: [Word?],
  function: Int,
) -> Bool {
  opaque

  claim if result { callers.size == frames.size }

  if callers.is_empty() or frames.is_empty() { return callers.size == frames.size }
  depth = callers.size - 1
  (caller, frame) = (callers[depth], frames[frames.size - 1])
  core = core_of(frame, frame.at, cells, 0)
  @is_calling(caller.at, function)
    and @call_matches(caller, core)
    and @scratchpad_matches(caller, core)
    and @callers_match(
      callers[..depth],
      frames[..frames.size - 1],
      core.outer_cells(),
      function_of(@run.sites, caller.at),
    )
}

pub spec fn Loaded.is_calling(self, index: Int, function: Int) -> Bool {
  0 <= index < @run.sites.size
    and @run.sites[index].instruction is :call(callee, _)
    and callee == function
    and certain_fault(@run.sites, index, record_before(@run.sites, index)) is none
}

pub proof fn ops_are_translated(loaded: Loaded, index: Size) {
  spec code = loaded.code

  require loaded.is_valid(), index < loaded.run.sites.size

  claim translates(loaded.run.sites, index, loaded.ops_of(index))
  claim 0 <= code.bound(index) <= code.bound(index + 1) <= code.ops.size and code.bound(0) == 0
  claim code.unlinked.size == code.ops.size and code.first_ops.size == loaded.run.sites.size
}

pub proof fn op_is_fused(loaded: Loaded, at: Int) {
  spec code = loaded.code

  require loaded.is_valid(), 0 <= at < code.ops.size

  claim fusion.first_half(code.ops[at]) == loaded.plain(at)
  claim if fusion.second_half(code.ops[at]) is some(second) {
    at + 1 < code.ops.size and second == loaded.plain(at + 1)
  }
}
