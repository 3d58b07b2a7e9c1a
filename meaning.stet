// What text means once its names are numbers, for claims to refer to. Each statement finishes at
// once, and a value stays in a list for as long as its name is usable. It's never built.

import ./machine { Limits }
import ./reference { Steps, Word, arithmetic }
import ./steps { Function }
import ./traps { Fault }

// `done` counts the steps of the block, and `values` has one item for each Value.
pub spec data Call { function: Int, block: Int, done: Int = 0, values: [Word] }

pub spec data Machine { call: Call, callers: [Call], jumps_left: Int }

// A trap has a line. A run is only stuck if its text is refused, or its arguments are miscounted.
pub spec type State = running(Machine) | returned([Int]) | trapped(Fault, Int) | stuck

pub spec data Run { functions: [Function], arguments: [Word], limits: Limits }

pub spec fn Run.has_right_arguments(self) -> Bool {
  @functions.first() is some(function) and function.signature().parameters == @arguments.size
}

// Whether the run is in this state after some number of statements.
pub spec fn Run.reaches(self, state: State) -> Bool {
  opaque

  any steps: Steps { steps.count >= 0 and @after(steps.count) == state }
}

pub spec fn Run.after(self, count: Int) -> State {
  if count <= 0 { @start() } else { @next(@after(count - 1)) }
}

pub spec fn Run.start(self) -> State {
  :running(Machine {
    call: Call { function: 0, block: 0, values: @arguments },
    callers: [],
    jumps_left: @limits.max_jumps else Int.max_value(),
  })
}

pub spec fn Run.next(self, state: State) -> State {
  opaque

  :running(machine) = state else return state
  call = machine.call
  step =
    @functions.get(call.function)?.blocks.get(call.block)?.steps.get(call.done) else return :stuck
  if any value in step.operands { value >= call.values.size } { return :stuck }

  operands = step.operands.map(value => call.values[value])
  match step.action {
    :constant(number) => machine.give([number])
    :compute(:div) if operands[1] == 0 => :trapped(:division_by_zero, step.line)
    :compute(:div) =>
      machine.give([arithmetic(:div, operands[0], operands[1]), operands[0] % operands[1]])
    :compute(operator) => machine.give([arithmetic(operator, operands[0], operands[1])])
    :jump_if(_) if operands[0] == 0 => machine.give([])
    :jump(_) | :jump_if(_) | :call(_) if machine.jumps_left <= 0 =>
      :trapped(:too_many_jumps, step.line)
    :jump(label) => @jump(machine, label, operands)
    :jump_if(label) => @jump(machine, label, operands[1..])
    :call(_) if machine.callers.size >= @limits.max_depth => :trapped(:too_deep, step.line)
    :call(function) => :running(Machine {
      call: Call { function, block: 0, values: operands },
      callers: machine.callers + [call],
      jumps_left: machine.jumps_left - 1,
    })
    :ret => {
      caller = machine.callers.last() else return :returned(operands)
      Machine {
        ..machine,
        call: caller,
        callers: machine.callers[..machine.callers.size - 1],
      }.give(operands)
    }
  }
}

// Ends a statement, whose results are the next values.
pub spec fn Machine.give(self, results: [Word]) -> State {
  :running(Machine {
    ..self,
    call: Call { ..@call, done: @call.done + 1, values: @call.values + results },
  })
}

// The values that every block can use are kept, and the label's parameters come after them.
pub spec fn Run.jump(self, machine: Machine, label: Int, carried: [Word]) -> State {
  call = machine.call
  lasting =
    @functions.get(call.function)?.blocks.get(label + 1)?.parameters.first else return :stuck
  if lasting > call.values.size { return :stuck }

  :running(Machine {
    call: Call {
      function: call.function,
      block: label + 1,
      values: call.values[..lasting] + carried,
    },
    callers: machine.callers,
    jumps_left: machine.jumps_left - 1,
  })
}
