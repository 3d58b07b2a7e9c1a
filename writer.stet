// Writes a block's instructions, and follows where each of its values is. Every age is looked up
// here, so a poor choice of instructions can lose a value, but can't give the wrong one.

import ./instructions { Age, Ages, Instruction, belt_size }
import ./steps { Action, Block, Span, Step, Value }
import ./timeline { Timeline }

pub data Written { instruction: Instruction, line: Int }

// A value isn't where an instruction needs it.
pub data Lost { line: Int }

pub type Writer {
  timeline: Timeline = Timeline(),  // The source of each result is its Value.
  pub readonly code: List<Written>,
}

// `header` is the function or label that begins the block.
pub fn Writer.new(block: Block, take header: Instruction) -> Writer {
  var writer = Writer { code: [Written { instruction: header, line: block.line }] }
  receive(edit writer.timeline, block.parameters)
  writer
}

pub fn Writer.age_of(self, value: Value) -> Age? {
  for age in u8(0)..belt_size {
    if @timeline.get(age)?.source == value { return age }
  }

  none
}

pub fn Writer.is_unfinished(self, value: Value) -> Bool {
  @timeline.in_flight.any(each => each.value.source == value)
}

pub fn Writer.wait_for(edit self, value: Value, line: Int) {
  while @is_unfinished(value) { @wait(line) }
}

fn Writer.wait(edit self, line: Int) {
  @code.push(Written { instruction: :wait, line })
  @timeline.end_cycle()
}

// Writes a statement's own instruction.
pub fn Writer.perform(edit self, step: Step) fails Lost {
  lost = Lost { line: step.line }
  ages = step.operands.map(value => @age_of(value) else fail lost)
  @code.push(Written { instruction: instruction_for(step.action, ages), line: step.line })
  match step.action {
    :jump(_) | :jump_if(_) | :ret => {}
    :call(_) => receive(edit @timeline, step.results)
    :constant(_) => start(edit @timeline, step.results, 1)
    :compute(operator) => start(edit @timeline, step.results, operator.cycles)
  }
}

fn instruction_for(action: Action, take ages: Ages) -> Instruction {
  match action {
    :jump(label) => :jump(label, ages)
    :jump_if(label) => :jump_if(ages[0], label, ages[1..])
    :call(function) => :call(function, ages)
    :ret => :ret(ages)
    :constant(number) => :constant(number)
    :compute(operator) => :compute(operator, ages[0], ages[1])
  }
}

// The last value goes first, here and in `start`, so that the first ends up in front.
fn receive(edit timeline: Timeline, values: Span) {
  for value in reverse values.first..values.end { _ = timeline.receive(value) }
}

fn start(edit timeline: Timeline, values: Span, cycles: u8) {
  for value in reverse values.first..values.end { _ = timeline.start(cycles, value) }
  timeline.end_cycle()
}
