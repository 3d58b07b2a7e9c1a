// Writes a block's instructions, and follows where each of its values is. Every age is looked up
// here, so a poor choice of instructions can lose a value, but can't give the wrong one.

import ./instructions { Age, Ages, Cell, Count, Instruction, belt_size }
import ./proofs/record
import ./room { Home }
import ./steps { Action, Block, Span, Step, Value }
import ./timeline { Timeline }

pub data Written { instruction: Instruction, line: Int }

// A value isn't where an instruction needs it.
pub data Lost { line: Int }

pub type Writer {
  homes: [Home],
  timeline: Timeline = Timeline(),  // The source of each result is its Value.
  cells: [Value?; 256] = [none; 256],
  pub readonly code: List<Written>,
}
  claim @timeline.record().has_room()

// `header` is the function or label that begins the block.
pub fn Writer.new(block: Block, take header: Instruction, homes: [Home]) -> Writer {
  var writer = Writer { homes, code: [Written { instruction: header, line: block.line }] }
  receive(edit writer.timeline, block.parameters)
  for home in homes {
    if home.value < block.parameters.first { writer.cells[home.cell] = home.value }
  }

  writer
}

fn Writer.age_of(self, value: Value) -> Age? {
  for age in u8(0)..belt_size {
    if @timeline.get(age)?.source == value { return age }
  }

  none
}

fn Writer.is_unfinished(self, value: Value) -> Bool {
  @timeline.in_flight.any(each => each.value.source == value)
}

// How many more results can start, with a value sure to be on the belt once they've all finished.
// It's negative if the value may be gone even with none. Waiting and spilling never lower it.
pub fn Writer.slack(self, value: Value) -> Int {
  in_flight = @timeline.in_flight.size
  if @is_unfinished(value) { return belt_size - in_flight }
  age = @age_of(value) else return -1
  belt_size - 1 - age - in_flight
}

// Waits until this many more results would fit on the belt with those in flight.
pub fn Writer.wait_for_space(edit self, count: Count, line: Int) {
  while @timeline.in_flight.size + count > belt_size {
    decreases @timeline.record().cycles_owed()

    @wait(line)
  }
}

pub fn Writer.wait_for(edit self, value: Value, line: Int) {
  while @is_unfinished(value) {
    decreases @timeline.record().cycles_owed()

    @wait(line)
  }
}

fn Writer.wait(edit self, line: Int) {
  @code.push(Written { instruction: :wait, line })
  end_cycle(edit @timeline)
}

pub fn Writer.spill(edit self, value: Value, cell: Cell, line: Int) fails Lost {
  age = @age_of(value) else fail Lost { line }
  @code.push(Written { instruction: :spill(cell, age), line })
  @cells[cell] = value
  end_cycle(edit @timeline)
}

pub fn Writer.fill(edit self, cell: Cell, line: Int) fails Lost {
  value = @cells[cell] else fail Lost { line }
  @code.push(Written { instruction: :fill(cell), line })
  _ = @timeline.start(1, value)
  end_cycle(edit @timeline)
}

// Writes a statement's own instruction.
pub fn Writer.perform(edit self, step: Step) fails Lost {
  lost = Lost { line: step.line }
  ages = step.operands.map(value => @age_of(value) else fail lost)
  if step.action.is_branch() and @homes.any(home => @cells[home.cell] != home.value) { fail lost }

  @code.push(Written { instruction: instruction_for(step.action, ages), line: step.line })
  match step.action {
    :jump(_) | :jump_if(_) | :ret => {}
    :call(_) => receive(edit @timeline, step.results)
    :constant(_) => start(edit @timeline, step.results, 1)
    :compute(operator) => start(edit @timeline, step.results, operator.cycles)
  }
}

fn instruction_for(action: Action, take ages: Ages) -> Instruction {
  proved require (action is not :jump_if(_) or ages.size > 0)
    and (action is not :compute(_) or ages.size == 2)

  match action {
    :jump(label) => :jump(label, ages)
    :jump_if(label) => :jump_if(ages[0], label, ages[1..])
    :call(function) => :call(function, ages)
    :ret => :ret(ages)
    :constant(number) => :constant(number)
    :compute(operator) => :compute(operator, ages[0], ages[1])
  }
}

// The last value goes first, here and in `start`, so that the first ends up in front.
fn receive(edit timeline: Timeline, values: Span) {
  proved require timeline.record().has_room()
  claim timeline.in_flight == old timeline.in_flight

  for value in reverse values.first..values.end { _ = timeline.receive(value) }
}

fn start(edit timeline: Timeline, values: Span, cycles: u8) {
  proved require timeline.record().has_room() and 0 < cycles <= 4 and values.count() <= 2
  claim timeline.record().has_room()

  for value in reverse values.first..values.end { _ = timeline.start(cycles, value) }
  end_cycle(edit timeline)
}

fn end_cycle(edit timeline: Timeline) {
  proved require timeline.record().is_within(8, 6, 4, 2)
  claim timeline.record() == (old timeline).record().end_cycle() and timeline.record().has_room()

  proof record.ending_a_cycle_makes_room(timeline.record())
  timeline.end_cycle()
}
