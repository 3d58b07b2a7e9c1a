// The machine as README.md describes it, for claims to refer to. It has no slots or ops, and it's
// never built. It uses the package's types and none of its code, so keep it that way.

import ./instructions { Age, Ages, Cell, Instruction, Operator, Site }
import ./machine { Limits }
import ./traps { Fault, History, LeftBehind, Trap, Unfinished }

// A value, and the index of the instruction that it came from.
pub data Result { value: Int, source: Size }

pub data Pending { result: Result, cycles_left: u8 }

pub spec data Belt {
  joined: [Result] = [],      // Oldest first. Only the last 16 can be referred to.
  in_flight: [Pending] = [],  // In the order that they were started.
}

pub spec fn Belt.size(self) -> Int { min(@joined.size, 16) }

pub spec fn Belt.get(self, age: Int) -> Result {
  require 0 <= age < @joined.size

  @joined[@joined.size - 1 - age]
}

// Puts some values straight on the belt, with the first in front.
pub spec fn Belt.receive(self, values: [Result]) -> Belt {
  Belt { ..self, joined: @joined + values.reversed() }
}

pub spec fn Belt.start(self, result: Result, cycles: u8) -> Belt {
  Belt { ..self, in_flight: @in_flight + [Pending { result, cycles_left: cycles }] }
}

pub spec fn Belt.end_cycle(self) -> Belt {
  Belt {
    joined: @joined + @in_flight.filter(each => each.cycles_left <= 1).map(each => each.result),
    in_flight: @in_flight
      .filter(each => each.cycles_left > 1)
      .map(each => Pending { ..each, cycles_left: u8(max(each.cycles_left - 1, 0)) }),
  }
}

// The values at some positions, with a new source.
pub spec fn Belt.pick(self, ages: [Age], source: Size) -> [Result] {
  require every age in ages { age < @joined.size }

  ages.map(age => Result { value: @get(age).value, source })
}

// One call. Each Size is the index of an instruction.
pub spec data Call {
  began: Size,  // The function or label at which its belt began.
  at: Size,
  belt: Belt,
  cells: [Word?; 256] = [none; 256],
  branch: Size = 0,  // The last branch that it took, if any, and its belt just before that.
  belt_at_branch: Belt = Belt {},
}

pub spec data Machine {
  call: Call,
  callers: [Call],  // Outermost first. Each is at its call instruction.
  jumps_left: Int,
}

// Only a program that `load` refuses can get stuck.
pub spec type State = running(Machine) | returned([Int]) | trapped(Fault, Machine) | stuck

pub data Run { sites: List<Site>, arguments: List<Int>, limits: Limits }

pub spec data Steps { count: Int }

// The state after some instructions. It stays as it is once the run has ended.
pub spec fn Run.after(self, count: Int) -> State {
  if count <= 0 { @start() } else { @next(@after(count - 1)) }
}

// Whether the run is in this state after some number of instructions.
pub spec fn Run.reaches(self, state: State) -> Bool {
  opaque

  any steps: Steps { steps.count >= 0 and @after(steps.count) == state }
}

pub spec fn Run.start(self) -> State {
  some(:function(parameters, _)) = @sites.first()?.instruction else return :stuck
  jumps_left = @limits.max_jumps else Int.max_value()
  if @arguments.size != parameters {
    call = Call { began: 0, at: 0, belt: Belt {} }
    return :trapped(:wrong_count(parameters, @arguments.size), Machine {
      call,
      callers: [],
      jumps_left,
    })
  }

  belt = Belt {}.receive(@arguments.map(value => Result { value, source: 0 }))
  :running(Machine { call: Call { began: 0, at: 1, belt }, callers: [], jumps_left })
}

pub spec fn Run.next(self, state: State) -> State {
  :running(machine) = state else return state
  @step(machine) catch fault { :trapped(fault, machine) }
}

// Runs one instruction.
pub spec fn Run.step(self, machine: Machine) -> State fails Fault {
  opaque

  call = machine.call
  belt = call.belt
  instruction = @sites.get(call.at)?.instruction else return :stuck
  if first_empty(instruction, belt.size()) is some(age) { fail :empty_position(age) }

  match instruction {
    :function(_, _) | :label(_) => :stuck
    :wait => machine.advance(belt.end_cycle())
    :constant(value) => machine.give(Result { value, source: call.at })
    :renew(age) => machine.give(Result { ..belt.get(age), source: call.at })
    :spill(cell, age) => machine.save(cell, belt.get(age).value).advance(belt.end_cycle())
    :fill(cell) => {
      value = call.cells[cell] else fail :empty_cell(cell)
      machine.give(Result { value, source: call.at })
    }
    :compute(operator, left, right) => {
      machine.advance(belt.compute(operator, belt.get(left), belt.get(right), call.at).end_cycle())
    }
    :jump_if(condition, _, _) if belt.get(condition).value == 0 => machine.advance(belt)
    :jump(label, ages) | :jump_if(_, label, ages) => @jump(machine, label, ages)
    :call(function, ages) => @call(machine, function, ages)
    :ret(ages) => @ret(machine, ages)
  }
}

// The positions that an instruction refers to, in order.
pub spec fn operands(instruction: Instruction) -> [Age] {
  match instruction {
    :function(_, _) | :label(_) | :wait | :constant(_) | :fill(_) => []
    :renew(age) | :spill(_, age) => [age]
    :compute(_, left, right) => [left, right]
    :jump_if(condition, _, ages) => [condition] + ages
    :jump(_, ages) | :call(_, ages) | :ret(ages) => ages
  }
}

// The first empty position that an instruction refers to, on a belt with this many values.
pub spec fn first_empty(instruction: Instruction, size: Int) -> Age? {
  claim (result is none) == every age in operands(instruction) { age < size }

  operands(instruction).first_where(age => age >= size)
}

pub spec fn Machine.advance(self, belt: Belt) -> State {
  at = Size.of(@call.at + 1) else return :stuck
  :running(Machine { ..self, call: Call { ..@call, at, belt } })
}

pub spec fn Machine.save(self, cell: Cell, value: Word) -> Machine {
  var saved = self
  saved.call.cells[cell] = value
  saved
}

pub spec fn Machine.give(self, result: Result) -> State {
  @advance(@call.belt.start(result, 1).end_cycle())
}

pub spec fn Belt.compute(
  self,
  operator: Operator,
  left: Result,
  right: Result,
  source: Size,
) -> Belt fails Fault {
  result = Result { value: arithmetic(operator, left.value, right.value), source }
  match operator {
    :div if right.value == 0 => fail :division_by_zero
    :div => @start(Result { value: left.value % right.value, source }, 4).start(result, 4)
    :mul => @start(result, 3)
    else => @start(result, 1)
  }
}

pub spec fn arithmetic(operator: Operator, left: Word, right: Word) -> Word {
  match operator {
    :add => left +% right
    :sub => left -% right
    :mul => left *% right
    :div => if right == 0 or (left == Int.min_value() and right == -1) {
      left
    } else {
      left / right
    }
    :bit_and => left & right
    :bit_or => left | right
    :bit_xor => left ^ right
    :shift_left => left <<% (right & 63)
    :shift_right => left >> (right & 63)
    :equal => if left == right { 1 } else { 0 }
    :less => if left < right { 1 } else { 0 }
  }
}

// A signed 64-bit number. A plain Int in a spec would have no limit.
pub type Word = Int where Int.min_value() <= it <= Int.max_value()

pub spec fn Run.jump(self, machine: Machine, label: Int, ages: Ages) -> State fails Fault {
  require every age in ages { age < machine.call.belt.joined.size }

  call = machine.call
  target = label_starts(@sites, function_of(@sites, call.at)).get(label) else return :stuck
  some(:label(count)) = @sites.get(target)?.instruction else return :stuck
  if ages.size != count { fail :wrong_count(count, ages.size) }
  if machine.jumps_left <= 0 { fail :too_many_jumps }

  :running(Machine {
    call: Call {
      began: target,
      at: target + 1,
      belt: Belt {}.receive(call.belt.pick(ages, target)),
      cells: call.cells,
      branch: call.at,
      belt_at_branch: call.belt,
    },
    callers: machine.callers,
    jumps_left: machine.jumps_left - 1,
  })
}

pub spec fn Run.call(self, machine: Machine, function: Int, ages: Ages) -> State fails Fault {
  require every age in ages { age < machine.call.belt.joined.size }

  target = function_starts(@sites).get(function) else return :stuck
  some(:function(count, _)) = @sites.get(target)?.instruction else return :stuck
  if ages.size != count { fail :wrong_count(count, ages.size) }
  if machine.jumps_left <= 0 { fail :too_many_jumps }
  if machine.callers.size >= @limits.max_depth { fail :too_deep }

  belt = Belt {}.receive(machine.call.belt.pick(ages, target))
  :running(Machine {
    call: Call { began: target, at: target + 1, belt },
    callers: machine.callers + [machine.call],
    jumps_left: machine.jumps_left - 1,
  })
}

pub spec fn Run.ret(self, machine: Machine, ages: Ages) -> State fails Fault {
  require every age in ages { age < machine.call.belt.joined.size }

  start = function_starts(@sites).get(function_of(@sites, machine.call.at)) else return :stuck
  some(:function(_, count)) = @sites.get(start)?.instruction else return :stuck
  if ages.size != count { fail :wrong_count(count, ages.size) }
  machine.ret(ages)
}

pub spec fn Machine.ret(self, ages: Ages) -> State {
  require every age in ages { age < @call.belt.joined.size }

  caller = @callers.last() else return :returned(ages.map(age => @call.belt.get(age).value))
  Machine { ..self, call: caller, callers: @callers[..@callers.size - 1] }.advance(
    caller.belt.receive(@call.belt.pick(ages, caller.at))
  )
}

// Whether a run ends in this trap, with a history of what really happened.
pub spec fn Run.traps_with(self, trap: Trap) -> Bool {
  any machine: Machine {
    @reaches(:trapped(trap.fault, machine)) and reports(trap, machine, @sites)
  }
}

pub spec fn reports(trap: Trap, machine: Machine, sites: [Site]) -> Bool {
  (call, history) = (machine.call, trap.history)
  sites.get(call.at) == trap.site
    and sites.get(call.began) == history.began
    and reports_belt(history, call.belt, sites)
    and history.callers.size == machine.callers.size
    and (every depth, caller in machine.callers {
      sites.get(caller.at) == history.callers[machine.callers.size - 1 - depth]
    })
    and if is_label(sites, call.began) {
      history.entered_by == sites.get(call.branch)
        and history.entered_by?.instruction is some(:jump(_, ages) | :jump_if(_, _, ages))
        and reports_left_behind(history.left_behind, call.belt_at_branch, ages, sites)
        and reports_in_flight(history.discarded, call.belt_at_branch, sites)
    } else {
      history.entered_by == history.callers.first()
        and history.left_behind.is_empty()
        and history.discarded.is_empty()
    }
}

pub spec fn reports_belt(history: History, belt: Belt, sites: [Site]) -> Bool {
  history.belt.size == belt.size()
    and (every age, held in history.belt {
      held.value == belt.get(age).value and sites.get(belt.get(age).source) == held.source
    })
    and history.dropped.size == min(belt.joined.size, 256) - belt.size()
    and (every age, lost in history.dropped {
      sites.get(belt.get(16 + age).source) == lost.source
        and sites.get(belt.get(age).source) == lost.pushed_off_by
    })
    and reports_in_flight(history.in_flight, belt, sites)
}

pub spec fn reports_in_flight(found: [Unfinished], belt: Belt, sites: [Site]) -> Bool {
  found.size == belt.in_flight.size and every at, each in found {
    sites.get(belt.in_flight[at].result.source) == each.source
      and belt.in_flight[at].cycles_left == each.cycles_left
  }
}

pub spec fn reports_left_behind(
  found: [LeftBehind],
  belt: Belt,
  carried: [Age],
  sites: [Site],
) -> Bool {
  found.map(each => Int(each.age)) == not_carried(belt.size(), carried) and every each in found {
    each.age < belt.size() and sites.get(belt.get(each.age).source) == each.source
  }
}

pub spec fn not_carried(size: Int, carried: [Age]) -> [Int] {
  range_list(0, size).filter(age => not any each in carried { each == age })
}

// Whether some instructions begin with a function, name only labels and functions that exist, and
// end each block with a jump or a ret.
pub spec fn is_program(sites: [Site]) -> Bool {
  is_function(sites, 0) and every index in 0..sites.size { stays_inside(sites, index) }
}

pub spec fn stays_inside(sites: [Site], index: Int) -> Bool {
  require 0 <= index < sites.size

  next = index + 1
  has_next = next < sites.size and not is_function(sites, next) and not is_label(sites, next)
  label_count = label_starts(sites, function_of(sites, index)).size
  match sites[index].instruction {
    :jump(label, _) => label < label_count
    :ret(_) => true
    :jump_if(_, label, _) => label < label_count and has_next
    :call(function, _) => function < function_starts(sites).size and has_next
    else => has_next
  }
}

// The number of the function that an instruction is in.
pub spec fn function_of(sites: [Site], index: Int) -> Int {
  range_list(0, index + 1).count(at => is_function(sites, at)) - 1
}

// The index of each function, in order.
pub spec fn function_starts(sites: [Site]) -> [Int] {
  range_list(0, sites.size).filter(at => is_function(sites, at))
}

// The index of each of a function's labels, in order.
pub spec fn label_starts(sites: [Site], function: Int) -> [Int] {
  range_list(0, sites.size).filter(at => is_label(sites, at) and function_of(sites, at) == function)
}

pub spec fn is_function(sites: [Site], index: Int) -> Bool {
  0 <= index < sites.size and sites[index].instruction is :function(_, _)
}

pub spec fn is_label(sites: [Site], index: Int) -> Bool {
  0 <= index < sites.size and sites[index].instruction is :label(_)
}

pub spec fn begins_block(sites: [Site], index: Int) -> Bool {
  is_function(sites, index) or is_label(sites, index)
}
