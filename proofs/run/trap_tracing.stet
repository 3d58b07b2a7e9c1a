// Why a trap can be traced back to its instructions, though a run keeps no log.

import ../../instructions { Site }
import ../../machine { Stopped }
import ../../reference { Machine, is_label }
import ../record { Record }
import ./belt_in_slots { has_sources }
import ./layout
import ./loaded_run { Loaded, is_in_block }
import ./ops_in_step { has_trapped, shows }
import ./translation { record_before }

pub spec fn has_stopped(loaded: Loaded, stopped: Stopped) -> Bool {
  has_trapped(loaded, stopped.fault, stopped.at, stopped.slots, stopped.last_branch, stopped.calls)
}

pub spec fn is_shown(loaded: Loaded, machine: Machine, stopped: Stopped) -> Bool {
  shows(loaded, machine, stopped.at, stopped.slots, stopped.last_branch, stopped.calls)
}

// Whether every value in a record came from one of the first `count` instructions. In a run, a
// result's tag is its source.
pub spec fn has_sources_below(record: Record, count: Int) -> Bool {
  (every value in record.joined { value.tag < count })
    and every each in record.in_flight { each.result.tag < count }
}

pub proof fn sources_exist(sites: [Site], index: Size) {
  require index <= sites.size
  claim has_sources_below(record_before(sites, index), sites.size)

  if index == 0 { return }

  previous = Size(index - 1)
  before = record_before(sites, previous)
  sources_exist(sites, previous)
  translation.a_cycle_can_always_start(sites, previous)
  belt_in_slots.results_are_apart(
    before,
    layout.results_at(sites, layout.target_of(sites, previous)),
    previous,
  )
  ending_keeps_sources(before.start(1, previous), sites.size)
  ending_keeps_sources(before.start(3, previous), sites.size)
  ending_keeps_sources(before.start(4, previous).start(4, previous), sites.size)
}

proof fn ending_keeps_sources(record: Record, count: Int) {
  require has_sources_below(record, count)
  claim has_sources_below(record.end_cycle(), count)
}

// An op belongs to just one instruction.
pub proof fn has_one_source(loaded: Loaded) {
  spec code = loaded.code

  require loaded.is_valid()

  claim code.first_ops.size == loaded.run.sites.size and code.first_ops.first() == 0
  claim every op: Size, index: Size {
    if code.has_op(index, op) { code.source_of(op) == index }
  }
}

// The instructions that a stopped run's ops came from are those of the reference machine.
pub proof fn is_traced(loaded: Loaded, stopped: Stopped, index: Size, start: Size, branch: Size) {
  spec sites = loaded.run.sites

  require loaded.is_valid(), has_stopped(loaded, stopped), loaded.code.first_ops.first() == 0
  require index == loaded.code.source_of(stopped.at),
    branch == loaded.code.source_of(stopped.last_branch)
  require start <= index, is_in_block(sites, index, start)

  claim start < index
  claim if is_label(sites, start) {
    sites.get(branch)?.instruction is some(:jump(_, _) | :jump_if(_, _, _))
  }

  claim every machine: Machine {
    if is_shown(loaded, machine, stopped) {
      machine.call.at == index
        and machine.call.began == start
        and (not is_label(sites, start)
          or (machine.call.branch == branch
            and has_sources(record_before(sites, branch), machine.call.belt_at_branch)))
    }
  }

  has_one_source(loaded)
}
