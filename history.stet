// Works out how a run came to trap.
//
// A run keeps no log. A block has only one path through it, so following the block again shows
// where each value came from, and the values themselves are still in their slots.

import ./instructions { Site, belt_size }
import ./machine { Stopped }
import ./outline { Function }
import ./proofs/layout { is_outlined_program }
import ./translate { Code, timeline_before }
import ./traps { Dropped, Held, History, LeftBehind, Trap, Unfinished }

// How many positions an operand can name.
const age_count = 256

pub fn explain(stopped: Stopped, sites: [Site], functions: [Function], code: Code) -> Trap {
  proved require is_outlined_program(sites, functions)

  index = code.source_of(stopped.at)
  timeline = timeline_before(index, sites, functions)
  callers = stopped.calls.reversed().map(call => sites[code.source_of(call)])
  var history = History { began: sites[outline.block_start(sites, index)], callers }

  if history.began.instruction is :label(_) {
    branch = code.source_of(stopped.last_branch)
    history.entered_by = sites[branch]
    history.left_behind = left_behind(branch, sites, functions)
  } else {
    history.entered_by = callers.first()
  }

  newest_first = timeline.joined.last_items(age_count).reversed()
  for age, value in newest_first {
    source = sites[value.source]
    if age < belt_size {
      history.belt.push(Held { value: stopped.slots[value.slot], source })
    } else {
      pushed_off_by = sites[newest_first[age - belt_size].source]
      history.dropped.push(Dropped { source, pushed_off_by })
    }
  }

  history.in_flight = timeline.in_flight.map(each => {
    Unfinished { source: sites[each.value.source], cycles_left: each.cycles_left }
  })

  Trap { fault: stopped.fault, site: sites[index], history }
}

fn left_behind(branch: Size, sites: [Site], functions: [Function]) -> List<LeftBehind> {
  proved require is_outlined_program(sites, functions)

  carried = match sites[branch].instruction {
    :jump(_, ages) | :jump_if(_, _, ages) => ages
    else => panic("only a branch leads to a label")
  }

  timeline = timeline_before(branch, sites, functions)
  var found = List<LeftBehind>()
  for age in u8(0)..belt_size {
    if timeline.get(age) is some(value) and not carried.has(age) {
      found.push(LeftBehind { age, source: sites[value.source] })
    }
  }

  found
}
