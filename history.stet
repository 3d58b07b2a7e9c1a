// Works out how a run came to trap.
//
// A run keeps no log. A block has only one path through it, so following the block again shows
// where each value came from, and the values themselves are still in their slots.

import ./instructions { Site, belt_size }
import ./machine { Slots, Stopped }
import ./outline { Function }
import ./proofs/run/belt_in_slots { has_sources, holds }
import ./proofs/run/loaded_run { Loaded }
import ./proofs/run/trap_tracing { has_sources_below, has_stopped, is_shown }
import ./reference {
  Belt, Machine, not_carried, reports, reports_belt, reports_in_flight, reports_left_behind,
}
import ./timeline { Timeline }
import ./translate { Code, timeline_before }
import ./traps { Dropped, Held, History, LeftBehind, Trap, Unfinished }

// How many positions an operand can name.
const age_count = 256

pub fn explain(
  stopped: Stopped,
  sites: [Site],
  functions: [Function],
  code: Code,
  loaded: ProofOnly<Loaded>,
) -> Trap {
  proved require loaded.run.sites == sites and loaded.functions == functions and loaded.code == code
  proved require loaded.is_valid() and has_stopped(loaded, stopped)
  claim loaded.run.traps_with(result)

  index = code.source_of(stopped.at)
  start = outline.block_start(sites, index)
  branch = code.source_of(stopped.last_branch)
  proof trap_tracing.is_traced(loaded, stopped, index, start, branch)
  callers = stopped.calls.reversed().map(call => sites[code.source_of(call)])
  var history = History { began: sites[start], callers }

  if history.began.instruction is :label(_) {
    history.entered_by = sites[branch]
    at_branch = timeline_before(branch, sites, functions)
    proof trap_tracing.sources_exist(sites, branch)
    history.left_behind = left_behind(sites[branch], at_branch, sites)
    history.discarded = unfinished(at_branch, sites)
  } else {
    history.entered_by = callers.first()
  }

  proof trap_tracing.sources_exist(sites, index)
  add_belt(edit history, timeline_before(index, sites, functions), stopped.slots, sites)
  trap = Trap { fault: stopped.fault, site: sites[index], history }
  prove every machine: Machine {
    if is_shown(loaded, machine, stopped) { reports(trap, machine, sites) }
  }

  trap
}

// Adds what's on the belt, what has dropped off it and what's in flight. The tag of each is the
// index of its source.
fn add_belt(edit history: History, timeline: Timeline, slots: Slots, sites: [Site]) {
  spec record = timeline.record()
  proved require has_sources_below(record, sites.size)
  proved require history.belt.is_empty() and history.dropped.is_empty()
  claim history == History {
    ..old history,
    belt: history.belt,
    dropped: history.dropped,
    in_flight: history.in_flight,
  }

  claim every belt: Belt {
    if holds(slots, record, belt) { reports_belt(history, belt, sites) }
  }

  newest_first = timeline.joined.last_items(age_count).reversed()
  for age, value in newest_first {
    invariant history.belt.size == min(age, 16) and history.dropped.size == max(age - 16, 0)
    invariant every done, held in history.belt {
      held == Held { value: slots[newest_first[done].slot], source: sites[newest_first[done].tag] }
    }

    invariant every done, lost in history.dropped {
      lost.source == sites[newest_first[done + 16].tag]
        and lost.pushed_off_by == sites[newest_first[done].tag]
    }

    source = sites[value.tag]
    if age < belt_size {
      history.belt.push(Held { value: slots[value.slot], source })
    } else {
      pushed_off_by = sites[newest_first[age - belt_size].tag]
      history.dropped.push(Dropped { source, pushed_off_by })
    }
  }

  history.in_flight = unfinished(timeline, sites)
}

fn unfinished(timeline: Timeline, sites: [Site]) -> List<Unfinished> {
  proved require has_sources_below(timeline.record(), sites.size)
  claim every belt: Belt {
    if has_sources(timeline.record(), belt) { reports_in_flight(result, belt, sites) }
  }

  timeline.in_flight.map(each => {
    Unfinished { source: sites[each.result.tag], cycles_left: each.cycles_left }
  })
}

fn left_behind(branch: Site, timeline: Timeline, sites: [Site]) -> List<LeftBehind> {
  spec record = timeline.record()
  proved require has_sources_below(record, sites.size)
  proved require branch.instruction is :jump(_, _) | :jump_if(_, _, _)
  claim every belt: Belt {
    if has_sources(record, belt) and branch.instruction is :jump(_, ages) | :jump_if(_, _, ages) {
      reports_left_behind(result, belt, ages, sites)
    }
  }

  carried = match branch.instruction {
    :jump(_, ages) | :jump_if(_, _, ages) => ages
    else => never
  }

  var found = List<LeftBehind>()
  for age in u8(0)..belt_size {
    invariant found.map(each => Int(each.age)) == not_carried(min(age, record.size()), carried)
    invariant every each in found {
      timeline.get(each.age) is some(value) and each.source == sites[value.tag]
    }

    if timeline.get(age) is some(value) and not carried.has(age) {
      found.push(LeftBehind { age, source: sites[value.tag] })
    }
  }

  found
}
