// Writes a block's instructions, and follows where each of its values is. Every age is looked up
// here, so a poor choice of instructions can lose a value, but can't give the wrong one.

import ./instructions { Age, Ages, Cell, Count, Instruction, belt_size }
import ./proofs/record
import ./proofs/text/block_code {
  Cells, Known, action_of, follow, inherited, with_values_received, with_values_started,
}
import ./reference { operands }
import ./room { Home }
import ./steps { Action, Block, Span, Value }
import ./timeline { Timeline }

pub data Written { instruction: Instruction, line: Int }

// A value isn't where an instruction needs it.
pub data Lost { line: Int }

pub type Writer {
  pub readonly block: read Block,
  pub readonly homes: [Home],   // Those of the shared values that the block defines or inherits.
  pub readonly done: Size = 0,  // How many of the block's steps have been written.
  pub readonly code: List<Written> = [],
  timeline: Timeline,  // The tag of each result is its Value.
  cells: Cells,
}
  claim @timeline.record().can_start_cycle()
  claim follow(@block, @homes, @code)
    == Known { record: @timeline.record(), cells: @cells, done: @done }

// The code begins after the block's function or label, with each inherited value in its home.
pub fn Writer.new(block: Block, homes: [Home]) -> Writer {
  var timeline = Timeline(), cells: Cells = [none; 256]
  receive(edit timeline, block.parameters)
  for at, home in homes {
    invariant cells == inherited(homes[..at], block.parameters.first)

    if home.value < block.parameters.first { cells[home.cell] = home.value }
  }

  Writer { block, homes, timeline, cells }
}

pub spec fn Writer.has_next(self) -> Bool { @done < @block.steps.size }

// An added instruction has the line of the step that it comes before.
pub fn Writer.line(self) -> Int {
  proved require @has_next()

  @block.steps[@done].line
}

fn Writer.age_of(self, value: Value) -> Age? {
  claim if result is some(age) { @timeline.get(age)?.tag == value }

  for age in u8(0)..belt_size {
    if @timeline.get(age)?.tag == value { return age }
  }

  none
}

fn Writer.is_unfinished(self, value: Value) -> Bool {
  @timeline.in_flight.any(each => each.result.tag == value)
}

// How many more results can start, with a value sure to be on the belt once they've all finished.
// It's negative if the value may be gone even with none. Waiting and spilling never lower it.
pub fn Writer.slack(self, value: Value) -> Int {
  in_flight = @timeline.in_flight.size
  if @is_unfinished(value) { return belt_size - in_flight }
  age = @age_of(value) else return -1
  belt_size - 1 - age - in_flight
}

// Waits until this many more results would fit on the belt with those in flight.
pub fn Writer.wait_for_space(edit self, count: Count) {
  proved require @has_next()

  while @timeline.in_flight.size + count > belt_size {
    decreases @timeline.record().cycles_owed()

    @wait()
  }
}

pub fn Writer.wait_for(edit self, value: Value) {
  proved require @has_next()

  while @is_unfinished(value) {
    decreases @timeline.record().cycles_owed()

    @wait()
  }
}

fn Writer.wait(edit self) {
  proved require @has_next()

  @code.push(Written { instruction: :wait, line: @line() })
  end_cycle(edit @timeline)
}

pub fn Writer.spill(edit self, value: Value, cell: Cell) fails Lost {
  proved require @has_next()

  line = @line()
  age = @age_of(value) else fail Lost { line }
  @code.push(Written { instruction: :spill(cell, age), line })
  @cells[cell] = value
  end_cycle(edit @timeline)
}

pub fn Writer.fill(edit self, cell: Cell) fails Lost {
  proved require @has_next()

  line = @line()
  value = @cells[cell] else fail Lost { line }
  @code.push(Written { instruction: :fill(cell), line })
  _ = @timeline.start(1, value)
  end_cycle(edit @timeline)
}

// Whether each shared value before `end` is in its cell.
fn Writer.has_saved(self, end: Value) -> Bool {
  @homes.all(home => home.value >= end or @cells[home.cell] == home.value)
}

// Writes the next step's own instruction.
pub fn Writer.perform(edit self) fails Lost {
  proved require @has_next()
  claim if succeeds { @done == old @done + 1 }

  step = @block.steps[@done]
  lost = Lost { line: step.line }
  ages = step.operands.map(value => @age_of(value) else fail lost)
  if step.action.is_branch() and not @has_saved(step.results.first) { fail lost }

  @code.push(Written { instruction: instruction_for(step.action, ages), line: step.line })
  @done += 1
  match step.action {
    :jump(_) | :jump_if(_) | :ret => {}
    :call(_) => receive(edit @timeline, step.results)
    :constant(_) => start(edit @timeline, step.results, 1)
    :compute(operator) => start(edit @timeline, step.results, operator.cycles)
  }
}

fn instruction_for(action: Action, take ages: Ages) -> Instruction {
  proved require action.takes(ages.size)
  claim action_of(result) == action and operands(result) == ages

  match action {
    :jump(label) => :jump(label, ages)
    :jump_if(label) => :jump_if(ages[0], label, ages[1..])
    :call(function) => :call(function, ages)
    :ret => :ret(ages)
    :constant(number) => :constant(number)
    :compute(operator) => :compute(operator, ages[0], ages[1])
  }
}

// The last value goes first, here and in `start`, so that the first ends up in front.
fn receive(edit timeline: Timeline, values: Span) {
  proved require timeline.record().can_start_cycle()
  claim timeline.in_flight == old timeline.in_flight
  claim timeline.record() == with_values_received((old timeline).record(), values.first, values.end)

  for value in reverse values.first..values.end { _ = timeline.receive(value) }
}

fn start(edit timeline: Timeline, values: Span, cycles: u8) {
  proved require timeline.record().can_start_cycle() and 0 < cycles <= 4 and values.count() <= 2
  claim timeline.record().can_start_cycle()
  claim timeline.record()
    == with_values_started((old timeline).record(), values.first, values.end, cycles).end_cycle()

  for value in reverse values.first..values.end {
    invariant timeline.record()
      == with_values_started((old timeline).record(), value, values.end, cycles)

    _ = timeline.start(cycles, value)
  }

  end_cycle(edit timeline)
}

fn end_cycle(edit timeline: Timeline) {
  proved require timeline.record().can_end_cycle()
  claim timeline.record() == (old timeline).record().end_cycle()
    and timeline.record().can_start_cycle()

  proof record.the_next_cycle_can_start(timeline.record())
  timeline.end_cycle()
}
