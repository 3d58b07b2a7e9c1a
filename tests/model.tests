// The machine as README.md describes it, with a list that really shifts. It uses the package's
// types and none of its code, so keep it that way.

import belt { Dropped, Fault, Held, History, LeftBehind, Limits, Operator, Site, Trap, Unfinished }

data Pending { held: Held, due: Int }

// A call's state. Its history has the belt, and is kept up to date as the call runs.
data Call {
  function: Int,
  at: Int,
  history: History,
  cycle: Int = 0,
  pending: List<Pending> = [],
  cells: Map<u8, Int> = Map(),
}

data Model { sites: [Site], limits: Limits, jumps: Int = 0 }

pub fn run(sites: [Site], arguments: [Int], limits: Limits) -> List<Int> fails Trap {
  first = sites[0]
  if first.instruction is :function(count, _) and count != arguments.size {
    fault = Fault.wrong_count(count, arguments.size)
    fail Trap { fault, site: first, history: History { began: first } }
  }

  var model = Model { sites, limits }
  model.call(0, arguments, [])
}

fn Model.call(edit self, function: Int, arguments: [Int], callers: [Site]) -> List<Int> fails Trap {
  began = @sites[function]
  history = History { began, entered_by: callers.first(), callers: copy callers }
  var call = Call { function, at: function, history }
  call.join(arguments, began)
  loop {
    call.at += 1
    step = @step(edit call) catch Fault(fault) {
      call.history.in_flight = call.unfinished()
      fail Trap { fault, site: @sites[call.at], history: call.history }
    }

    if step is some(results) { return results }
  }
}

// Runs one instruction, and returns the call's results if it has ended.
fn Model.step(edit self, edit call: Call) -> List<Int>? fails Fault | Trap {
  site = @sites[call.at]
  match site.instruction {
    :function(_, _) | :label(_) => panic("the program fell through")
    :wait => call.work([], 1, site)
    :constant(value) => call.work([value], 1, site)
    :renew(age) => call.work([call.get(age)], 1, site)
    :spill(cell, age) => {
      call.cells[cell] = call.get(age)
      call.work([], 1, site)
    }
    :fill(cell) => call.work([call.cells.get(cell) else fail Fault.empty_cell(cell)], 1, site)
    :compute(operator, left, right) => {
      cycles = match operator {
        :mul => 3
        :div => 4
        else => 1
      }

      call.work(compute(operator, call.get(left), call.get(right)), cycles, site)
    }
    :jump(label, ages) => @jump(edit call, label, ages)
    :jump_if(condition, label, ages) => {
      is_taken = call.get(condition) != 0
      _ = call.get_all(ages)
      if is_taken { @jump(edit call, label, ages) }
    }
    :call(number, ages) => {
      arguments = call.get_all(ages)
      starts = @indexes(0).filter(index => @sites[index].instruction is :function(_, _))
      @enter(starts[number], arguments)
      if call.history.callers.size == @limits.max_depth { fail Fault.too_deep }
      call.join(@call(starts[number], arguments, [site] + call.history.callers), site)
    }
    :ret(ages) => {
      results = call.get_all(ages)
      if @sites[call.function].instruction is :function(_, count) and count != results.size {
        fail Fault.wrong_count(count, results.size)
      }

      return results
    }
  }

  none
}

fn Model.indexes(self, from: Int) -> List<Int> { List.filled_by(@sites.size - from, n => from + n) }

fn Model.enter(edit self, target: Int, values: [Int]) fails Fault {
  if @sites[target].instruction is :function(count, _) | :label(count) and count != values.size {
    fail :wrong_count(count, values.size)
  }

  if @limits.max_jumps == @jumps { fail :too_many_jumps }
  @jumps += 1
}

fn Model.jump(edit self, edit call: Call, label: u32, ages: [u8]) fails Fault {
  values = call.get_all(ages)
  target = @indexes(call.function).filter(index => @sites[index].instruction is :label(_))[label]
  @enter(target, values)

  var left_behind = List<LeftBehind>()
  for age, held in call.history.belt {
    if not ages.has(u8(age)) {
      left_behind.push(LeftBehind { age: u8(age), source: held.source })
    }
  }

  call.history = History {
    began: @sites[target],
    entered_by: @sites[call.at],
    left_behind,
    discarded: call.unfinished(),
    callers: call.history.callers,
  }

  call.pending.clear()
  call.join(values, @sites[target])
  call.at = target
}

fn Call.unfinished(self) -> List<Unfinished> {
  @pending.map(each => Unfinished { source: each.held.source, cycles_left: u8(each.due - @cycle) })
}

fn Call.get(self, age: u8) -> Int fails Fault {
  @history.belt.get(age)?.value else fail :empty_position(age)
}

fn Call.get_all(self, ages: [u8]) -> List<Int> fails Fault { ages.map(age => @get(age)) }

// Puts values on the belt, with the first in front.
fn Call.join(edit self, values: [Int], source: Site) {
  for value in reverse values {
    @history.belt.insert(0, Held { value, source })
    if @history.belt.size > 16 {
      oldest = @history.belt.remove(16)
      @history.dropped.insert(0, Dropped { source: oldest.source, pushed_off_by: source })
      @history.dropped.truncate(240)
    }
  }
}

// Starts some results, and lets a cycle pass.
fn Call.work(edit self, results: [Int], cycles: Int, source: Site) {
  for value in reverse results {
    @pending.push(Pending { held: Held { value, source }, due: @cycle + cycles })
  }

  @cycle += 1
  for each in @pending.filter(each => each.due == @cycle) {
    @join([each.held.value], each.held.source)
  }

  @pending.retain(each => each.due > @cycle)
}

// Works in 128 bits, and keeps the low 64.
pub fn compute(operator: Operator, left: i128, right: i128) -> List<Int> fails Fault {
  power = i128(1) << Int(right).floor_mod(64)
  exact: List<i128> = match operator {
    :add => [left + right]
    :sub => [left - right]
    :mul => [left * right]
    :div if right == 0 => fail :division_by_zero
    :div => [left / right, left - left / right * right]
    :bit_and => [left & right]
    :bit_or => [left | right]
    :bit_xor => [left ^ right]
    :shift_left => [left * power]
    :shift_right => [(left - (left & (power - 1))) / power]
    :equal => [if left == right { 1 } else { 0 }]
    :less => [if left < right { 1 } else { 0 }]
  }

  exact.map(value => Int.wrap(value))
}
