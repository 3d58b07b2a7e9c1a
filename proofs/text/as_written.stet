// The reference machine, running assembled code, stays in step with what the text means.

import ../../instructions { Ages, Site }
import ../../meaning
import ../../reference {
  Belt, Call, Machine, Result, Run, State, Steps, Word, arithmetic, begins_block, function_starts,
  label_starts, operands,
}
import ../../steps { Function, Step }
import ../../traps { Trap }
import ../record { Record }
import ./assembled { block_at, function_at, is_assembled, is_assembly_of, is_inside }
import ./block_code { Known, with_values_started }
import ./marks { Marked }
import ./named_values { has_values }

// A run of some code, and the same run of the text that it came from.
spec data Pair { marked: Marked, run: Run }

spec fn Pair.text(self) -> meaning.Run {
  meaning.Run { functions: @marked.functions, arguments: @run.arguments, limits: @run.limits }
}

spec fn Pair.is_valid(self) -> Bool { is_assembled(@marked, @run.sites) }

spec fn Pair.agrees(self, state: State, meant: meaning.State) -> Bool {
  match (state, meant) {
    (:running(machine), :running(other)) => @matches(machine, other)
    (:returned(results), :returned(others)) => results == others
    (:trapped(fault, machine), :trapped(other, line)) => fault == other
      and fault is :division_by_zero | :too_many_jumps | :too_deep
      and @marked.code.get(machine.call.at)?.line == line
    else => false
  }
}

spec fn Pair.matches(self, machine: Machine, other: meaning.Machine) -> Bool {
  @call_matches(machine.call, other.call)
    and machine.jumps_left == other.jumps_left
    and @callers_match(machine.callers, other.callers, other.call.function)
}

// The mark of the instruction before a call's next one says what the call has.
spec fn Pair.call_matches(self, call: Call, other: meaning.Call) -> Bool {
  is_inside(@marked, call.at - 1)
    and @marked.marks.get(call.at - 1) is some(mark)
    and (mark.function, mark.block, mark.known.done) == (other.function, other.block, other.done)
    and @step(other)?.results.first == other.values.size
    and has_values(call, mark.known, other.values)
}

// Each is at its call of the next, and the last is calling `function`.
spec fn Pair.callers_match(self, callers: [Call], others: [meaning.Call], function: Int) -> Bool {
  if callers.size != others.size { return false }
  last = others.last() else return true
  depth = others.size - 1
  @call_matches(callers[depth], last)
    and @run.sites.get(callers[depth].at)?.instruction is some(:call(callee, _))
    and callee == function
    and @callers_match(callers[..depth], others[..depth], last.function)
}

spec fn Pair.step(self, call: meaning.Call) -> Step? {
  @marked.functions.get(call.function)?.blocks.get(call.block)?.steps.get(call.done)
}

// What's known of a call's next instruction.
proof fn next_instruction(pair: Pair, call: Call, other: meaning.Call) {
  require pair.is_valid(), pair.call_matches(call, other)

  spec marked = pair.marked
  spec before = marked.marks[call.at - 1]
  claim call.at < pair.run.sites.size
    and is_inside(marked, call.at)
    and marked.code.size == pair.run.sites.size
  claim pair.run.sites[call.at].instruction == marked.code[call.at].instruction
  claim marked.marks[call.at] == marks.Mark { ..before, known: marked.marks[call.at].known }
  claim before.known.next(
    block_at(marked, call.at),
    before.block_homes(marked.functions),
    marked.code[call.at],
  ) == marked.marks[call.at].known
  claim function_at(marked, call.at).is_well_formed(marked.functions.map(each => each.signature()))
    and block_at(marked, call.at).is_well_formed()
  claim reference.function_of(pair.run.sites, call.at) == other.function

  assembled.at_mark(marked, pair.run.sites, call.at)
  assembled.function_number(marked, pair.run.sites, call.at)
}

// A statement's instruction finds the value of each name that the statement uses.
proof fn reading_operands(pair: Pair, call: Call, other: meaning.Call, step: Step) {
  require pair.is_valid(), pair.call_matches(call, other), pair.step(other) == step
  require pair.run.sites.get(call.at)?.instruction is not some(:wait | :spill(_, _) | :fill(_))
  claim call.at < pair.run.sites.size

  spec instruction = pair.run.sites[call.at].instruction
  claim block_code.action_of(instruction) == step.action
    and operands(instruction).size == step.operands.size
  claim every at, age in operands(instruction) {
    age < call.belt.size() and call.belt.get(age).value == other.values[step.operands[at]]
  }

  claim reference.first_empty(instruction, call.belt.size()) is none

  next_instruction(pair, call, other)

  // Each age was looked up in the record, whose values the belt has.
  named_values.reading_values(call.belt, pair.marked.marks[call.at - 1].known, other.values)
}

// A wait, a spill or a fill changes nothing that the text can see.
proof fn added_instruction(pair: Pair, machine: Machine, other: meaning.Machine) {
  require pair.is_valid(), pair.matches(machine, other)
  require pair.run.sites.get(machine.call.at)?.instruction is some(:wait | :spill(_, _) | :fill(_))
  claim pair.agrees(pair.run.next(:running(machine)), :running(other))

  (call, values) = (machine.call, other.call.values)
  known = pair.marked.marks[call.at - 1].known
  next_instruction(pair, call, other.call)
  named_values.a_cycle_keeps_values(call.belt, known.record, values)
  if pair.run.sites[call.at].instruction is :fill(cell) and known.cells[cell] is some(value) {
    result = Result { value: values[value], source: call.at }
    named_values.starting_a_value(call.belt, known.record, values, value, result, 1)
  }
}

spec fn Pair.stays_in_step(self, machine: Machine, other: meaning.Machine) -> Bool {
  @agrees(@run.next(:running(machine)), @text().next(:running(other)))
}

// Ends a statement that isn't its block's last.
proof fn ending_a_statement(
  pair: Pair,
  machine: Machine,
  other: meaning.Machine,
  step: Step,
  belt: Belt,
  results: [Word],
) {
  require pair.is_valid(), pair.matches(machine, other), pair.step(other.call) == step
  require pair.run.sites.get(machine.call.at)?.instruction
    is not some(:wait | :spill(_, _) | :fill(_))
  require not step.action.ends_block(), results.size == step.results.count()
  require named_values.keeps(
    belt,
    block_code.record_after_step(pair.marked.marks[machine.call.at - 1].known.record, step),
    other.call.values + results,
  )
  claim pair.agrees(machine.advance(belt), other.give(results))
}

proof fn one_result(
  belt: Belt,
  record: Record,
  values: [Word],
  step: Step,
  result: Result,
  cycles: u8,
) {
  require named_values.keeps(belt, record, values),
    step.results.first == values.size,
    step.results.count() == 1
  claim named_values.keeps(
    belt.start(result, cycles).end_cycle(),
    with_values_started(record, step.results.first, step.results.end, cycles).end_cycle(),
    values + [result.value],
  )

  all = values + [result.value]
  named_values.starting_a_value(belt, record, all, step.results.first, result, cycles)
  named_values.a_cycle_keeps_values(
    belt.start(result, cycles),
    record.start(cycles, step.results.first),
    all,
  )
}

proof fn two_results(
  belt: Belt,
  record: Record,
  values: [Word],
  step: Step,
  quotient: Result,
  remainder: Result,
) {
  require named_values.keeps(belt, record, values),
    step.results.first == values.size,
    step.results.count() == 2
  claim named_values.keeps(
    belt.start(remainder, 4).start(quotient, 4).end_cycle(),
    with_values_started(record, step.results.first, step.results.end, 4).end_cycle(),
    values + [quotient.value, remainder.value],
  )

  (all, first) = (values + [quotient.value, remainder.value], step.results.first)
  named_values.starting_a_value(
    belt.start(remainder, 4),
    record.start(4, first + 1),
    all,
    first,
    quotient,
    4,
  )
  named_values.a_cycle_keeps_values(
    belt.start(remainder, 4).start(quotient, 4),
    record.start(4, first + 1).start(4, first),
    all,
  )
}

proof fn a_constant(
  pair: Pair,
  machine: Machine,
  other: meaning.Machine,
  step: Step,
  number: Word,
) {
  require pair.is_valid(), pair.matches(machine, other), pair.step(other.call) == step
  require pair.run.sites.get(machine.call.at)?.instruction == :constant(number)
  claim pair.stays_in_step(machine, other)

  (call, result) = (machine.call, Result { value: number, source: machine.call.at })
  reading_operands(pair, call, other.call, step)
  one_result(
    call.belt,
    pair.marked.marks[call.at - 1].known.record,
    other.call.values,
    step,
    result,
    1,
  )
  ending_a_statement(pair, machine, other, step, call.belt.start(result, 1).end_cycle(), [number])
}

proof fn an_operator(pair: Pair, machine: Machine, other: meaning.Machine, step: Step) {
  require pair.is_valid(), pair.matches(machine, other), pair.step(other.call) == step
  require pair.run.sites.get(machine.call.at)?.instruction is some(:compute(_, _, _))
  claim pair.stays_in_step(machine, other)

  (call, values) = (machine.call, other.call.values)
  reading_operands(pair, call, other.call, step)
  :compute(operator) = step.action else return
  record = pair.marked.marks[call.at - 1].known.record
  (left, right) = (values[step.operands[0]], values[step.operands[1]])
  result = Result { value: arithmetic(operator, left, right), source: call.at }
  if operator is not :div {
    one_result(call.belt, record, values, step, result, operator.cycles)
    ending_a_statement(
      pair,
      machine,
      other,
      step,
      call.belt.start(result, operator.cycles).end_cycle(),
      [result.value],
    )
  } else if right != 0 {
    remainder = Result { value: left % right, source: call.at }
    two_results(call.belt, record, values, step, result, remainder)
    belt = call.belt.start(remainder, 4).start(result, 4).end_cycle()
    ending_a_statement(pair, machine, other, step, belt, [result.value, remainder.value])
  } else {
    next_instruction(pair, call, other.call)
  }
}

// A block begins with its parameters on the belt, and with the values that it inherits in their
// cells.
proof fn entering_a_block(pair: Pair, start: Size, call: Call, lasting: [Word], given: [Result]) {
  require pair.is_valid(), begins_block(pair.run.sites, start), is_inside(pair.marked, start)

  spec mark = pair.marked.marks[start]
  spec parameters = block_at(pair.marked, start).parameters

  require call.at == start + 1, call.belt == Belt {}.receive(given)
  require lasting.size == parameters.first, given.size == parameters.count()
  require every home in mark.homes {
    if home.value < lasting.size { call.cells[home.cell] == lasting[home.value] }
  }

  claim pair.call_matches(call, meaning.Call {
    function: mark.function,
    block: mark.block,
    values: lasting + given.map(each => each.value),
  })

  named_values.receiving_values(
    Belt {},
    Record {},
    lasting,
    given,
    parameters.first,
    parameters.end,
  )
}

proof fn a_branch(pair: Pair, machine: Machine, other: meaning.Machine, step: Step) {
  require pair.is_valid(), pair.matches(machine, other), pair.step(other.call) == step
  require pair.run.sites.get(machine.call.at)?.instruction is some(:jump(_, _) | :jump_if(_, _, _))
  claim pair.stays_in_step(machine, other)

  (call, values, sites) = (machine.call, other.call.values, pair.run.sites)
  reading_operands(pair, call, other.call, step)
  next_instruction(pair, call, other.call)
  read = step.operands.map(value => values[value])
  match sites[call.at].instruction {
    :jump_if(_, _, _) if read[0] == 0 =>
      ending_a_statement(pair, machine, other, step, call.belt, [])
    :jump_if(_, label, ages) => {
      prove every at, age in ages { operands(sites[call.at].instruction)[at + 1] == age }
      jumping(pair, machine, other, step, label, ages, read[1..])
    }
    :jump(label, ages) => jumping(pair, machine, other, step, label, ages, read)
    else => {}
  }
}

proof fn jumping(
  pair: Pair,
  machine: Machine,
  other: meaning.Machine,
  step: Step,
  label: u32,
  ages: Ages,
  carried: [Word],
) {
  require pair.is_valid(), pair.matches(machine, other), pair.step(other.call) == step
  require pair.run.sites.get(machine.call.at)?.instruction
      is some(:jump(to, listed) | :jump_if(_, to, listed))
    and to == label
    and listed == ages
  require ages.size == carried.size,
    every at, age in ages {
      age < machine.call.belt.size() and machine.call.belt.get(age).value == carried[at]
    }

  spec state = pair.run.jump(machine, label, ages) catch fault { State.trapped(fault, machine) }
  claim if machine.jumps_left <= 0 {
    state == :trapped(:too_many_jumps, machine)
  } else {
    pair.agrees(state, pair.text().jump(other, label, carried))
  }

  (call, marked, sites) = (machine.call, pair.marked, pair.run.sites)
  next_instruction(pair, call, other.call)
  assembled.finding_a_label(marked, sites, other.call.function, label)
  target = label_starts(sites, other.call.function)[label]
  assembled.at_mark(marked, sites, target)
  assembled.same_homes(marked, sites, min(target, call.at), max(target, call.at))
  given = call.belt.pick(ages, target)
  prove given.map(each => each.value) == carried
  after = Call {
    began: target,
    at: target + 1,
    belt: Belt {}.receive(given),
    cells: call.cells,
    branch: call.at,
    belt_at_branch: call.belt,
  }

  entering_a_block(
    pair,
    target,
    after,
    other.call.values[..block_at(marked, target).parameters.first],
    given,
  )
}

proof fn a_call(
  pair: Pair,
  machine: Machine,
  other: meaning.Machine,
  step: Step,
  function: u32,
  ages: Ages,
) {
  require pair.is_valid(), pair.matches(machine, other), pair.step(other.call) == step
  require pair.run.sites.get(machine.call.at)?.instruction == :call(function, ages)
  claim pair.stays_in_step(machine, other)

  (call, marked, sites) = (machine.call, pair.marked, pair.run.sites)
  reading_operands(pair, call, other.call, step)
  next_instruction(pair, call, other.call)
  assembled.finding_a_function(marked, sites, function)
  target = function_starts(sites)[function]
  assembled.at_mark(marked, sites, target)
  given = call.belt.pick(ages, target)
  prove given.map(each => each.value) == step.operands.map(value => other.call.values[value])
  entering_a_block(
    pair,
    target,
    Call { began: target, at: target + 1, belt: Belt {}.receive(given) },
    [],
    given,
  )
  prove pair.callers_match(machine.callers + [call], other.callers + [other.call], function)
}

proof fn a_ret(pair: Pair, machine: Machine, other: meaning.Machine, step: Step, ages: Ages) {
  require pair.is_valid(), pair.matches(machine, other), pair.step(other.call) == step
  require pair.run.sites.get(machine.call.at)?.instruction == :ret(ages)
  claim pair.stays_in_step(machine, other)

  (call, marked, sites) = (machine.call, pair.marked, pair.run.sites)
  reading_operands(pair, call, other.call, step)
  next_instruction(pair, call, other.call)
  assembled.finding_a_function(marked, sites, other.call.function)
  assembled.at_mark(marked, sites, function_starts(sites)[other.call.function])
  results = step.operands.map(value => other.call.values[value])
  prove ages.map(age => call.belt.get(age).value) == results
  prove ages.size == marked.functions[other.call.function].results
  prove pair.run.next(:running(machine)) == machine.ret(ages)
  if machine.callers.last() is some(caller) {
    depth = machine.callers.size - 1
    given = call.belt.pick(ages, caller.at)
    prove given.map(each => each.value) == results
    resuming(
      pair,
      Machine { ..machine, call: caller, callers: machine.callers[..depth] },
      meaning.Machine { ..other, call: other.callers[depth], callers: other.callers[..depth] },
      given,
    )
  }
}

proof fn resuming(pair: Pair, machine: Machine, other: meaning.Machine, given: [Result]) {
  require pair.is_valid(), pair.matches(machine, other)
  require pair.run.sites.get(machine.call.at)?.instruction is some(:call(callee, _))
    and pair.marked.functions.get(callee)?.results == given.size
  claim pair.agrees(
    machine.advance(machine.call.belt.receive(given)),
    other.give(given.map(each => each.value)),
  )

  call = machine.call
  step = pair.step(other.call) else return
  next_instruction(pair, call, other.call)
  record = pair.marked.marks[call.at - 1].known.record
  named_values.receiving_values(
    call.belt, record, other.call.values, given, step.results.first, step.results.end,
  )
}

// With each instruction, the text either stays where it is or runs one statement.
proof fn one_instruction(pair: Pair, state: State, meant: meaning.State) {
  require pair.is_valid(), pair.agrees(state, meant)
  claim pair.agrees(pair.run.next(state), meant)
    or pair.agrees(pair.run.next(state), pair.text().next(meant))

  :running(machine) = state else return
  :running(other) = meant else return
  step = pair.step(other.call) else return
  next_instruction(pair, machine.call, other.call)
  match pair.run.sites[machine.call.at].instruction {
    :wait | :spill(_, _) | :fill(_) => added_instruction(pair, machine, other)
    :constant(number) => a_constant(pair, machine, other, step, number)
    :compute(_, _, _) => an_operator(pair, machine, other, step)
    :jump(_, _) | :jump_if(_, _, _) => a_branch(pair, machine, other, step)
    :call(function, ages) => a_call(pair, machine, other, step, function, ages)
    :ret(ages) => a_ret(pair, machine, other, step, ages)
    :function(_, _) | :label(_) | :renew(_) => {}
  }
}

spec fn Pair.can_start(self) -> Bool { @is_valid() and @text().has_right_arguments() }

proof fn the_starts_agree(pair: Pair) {
  require pair.can_start()
  claim pair.agrees(pair.run.start(), pair.text().start())

  assembled.at_mark(pair.marked, pair.run.sites, 0)
  given = pair.run.arguments.map(value => Result { value, source: 0 })
  entering_a_block(pair, 0, Call { began: 0, at: 1, belt: Belt {}.receive(given) }, [], given)
}

// How many statements have run after some instructions.
spec fn Pair.statements(self, instructions: Int) -> Int {
  claim result >= 0

  if instructions <= 0 { return 0 }
  earlier = @statements(instructions - 1)
  if @agrees(@run.after(instructions), @text().after(earlier)) { earlier } else { earlier + 1 }
}

proof fn always_agrees(pair: Pair, count: Int) {
  require pair.can_start(), count >= 0
  claim pair.agrees(pair.run.after(count), pair.text().after(pair.statements(count)))

  if count == 0 {
    the_starts_agree(pair)
  } else {
    always_agrees(pair, count - 1)
    one_instruction(pair, pair.run.after(count - 1), pair.text().after(pair.statements(count - 1)))
  }
}

// Whether the text reaches a state that agrees with this one.
spec fn Pair.is_meant(self, state: State) -> Bool {
  match state {
    :running(_) => true
    :returned(results) => @text().reaches(:returned(results))
    :trapped(fault, machine) => fault is :division_by_zero | :too_many_jumps | :too_deep
      and @marked.code.get(machine.call.at) is some(written)
      and @text().reaches(:trapped(fault, written.line))
    :stuck => false
  }
}

proof fn every_state_is_meant(pair: Pair, state: State) {
  require pair.can_start(), pair.run.reaches(state)
  claim pair.is_meant(state)

  prove every steps: Steps {
    if steps.count >= 0 and pair.run.after(steps.count) == state { pair.is_meant(state) }
  } by {
    always_agrees(pair, steps.count)
  }
}

// Whether the text traps with this fault, on the line of the trap's instruction.
spec fn is_trap_of(text: meaning.Run, trap: Trap, sites: [Site], lines: [Int]) -> Bool {
  trap.fault is :division_by_zero | :too_many_jumps | :too_deep and any at, line in lines {
    sites.get(at) == trap.site and text.reaches(:trapped(trap.fault, line))
  }
}

pub proof fn ends_as_written(functions: [Function], lines: [Int], run: Run) {
  spec text = meaning.Run { functions, arguments: run.arguments, limits: run.limits }

  require is_assembly_of(functions, run.sites, lines), text.has_right_arguments()

  spec is_meant = (every results: List<Int> {
    if run.reaches(:returned(results)) { text.reaches(:returned(results)) }
  })
    and every trap: Trap {
      if run.traps_with(trap) { is_trap_of(text, trap, run.sites, lines) }
    }

  claim is_meant

  prove every marked: Marked {
    if marked.functions == functions
        and is_assembled(marked, run.sites)
        and marked.code.map(each => each.line) == lines {
      is_meant
    }
  } by {
    pair = Pair { marked, run }
    prove every results: List<Int> {
      if run.reaches(:returned(results)) { text.reaches(:returned(results)) }
    } by {
      every_state_is_meant(pair, :returned(results))
    }

    prove every trap: Trap {
      if run.traps_with(trap) { is_trap_of(text, trap, run.sites, lines) }
    } by {
      a_trap_is_meant(pair, lines, trap)
    }
  }
}

proof fn a_trap_is_meant(pair: Pair, lines: [Int], trap: Trap) {
  spec run = pair.run

  require pair.can_start(), lines == pair.marked.code.map(each => each.line), run.traps_with(trap)

  claim is_trap_of(pair.text(), trap, run.sites, lines)

  prove every machine: Machine {
    if run.reaches(:trapped(trap.fault, machine)) and reference.reports(trap, machine, run.sites) {
      is_trap_of(pair.text(), trap, run.sites, lines)
    }
  } by {
    every_state_is_meant(pair, :trapped(trap.fault, machine))
  }
}
