// Where a block's values are after each of its instructions, and which instructions may come next.
// `homes` has those of the shared values that the block defines or inherits.

import ../../instructions { Instruction }
import ../../reference { operands }
import ../../room { Home }
import ../../steps { Action, Block, Step, Value }
import ../../writer { Written }
import ../record { Record }

pub type Cells = [Value?; 256]

// The tag of each result in the record is its Value. `done` counts the block's steps.
pub spec data Known { record: Record, cells: Cells, done: Int }

// Returns none unless the code is the block's steps so far, with waits, spills and fills between.
pub spec fn follow(block: Block, homes: [Home], code: [Written]) -> Known? {
  last = code.last() else return Known.start(block, homes)
  (try follow(block, homes, code[..code.size - 1])).next(block, homes, last)
}

// Whether this is all the code that comes after a block's function or label.
pub spec fn is_body(block: Block, homes: [Home], code: [Written]) -> Bool {
  follow(block, homes, code) is some(known) and known.done == block.steps.size
}

pub spec fn Known.start(block: Block, homes: [Home]) -> Known {
  Known {
    record: with_values_received(Record {}, block.parameters.first, block.parameters.end),
    cells: inherited(homes, block.parameters.first),
    done: 0,
  }
}

// The cells of the values that a block inherits, which come before its own.
pub spec fn inherited(homes: [Home], first: Value) -> Cells {
  claim every cell in 0..256 {
    if result[cell] is some(value) {
      value < first and any home in homes { home.cell == cell and home.value == value }
    }
  }

  last = homes.last() else return [none; 256]
  var cells = inherited(homes[..homes.size - 1], first)
  if last.value < first { cells[last.cell] = last.value }
  cells
}

pub spec fn Known.next(self, block: Block, homes: [Home], written: Written) -> Known? {
  step = try block.steps.get(@done)
  if written.line != step.line { return none }

  match written.instruction {
    :wait => Known { ..self, record: @record.end_cycle() }
    :spill(cell, age) => {
      var cells = @cells
      cells[cell] = try @value_at(age)
      Known { ..self, record: @record.end_cycle(), cells }
    }
    :fill(cell) => Known { ..self, record: @record.start(1, try @cells[cell]).end_cycle() }
    else => {
      if not @performs(step, written.instruction) { return none }
      if step.action.is_branch() and not @has_saved(homes, step.results.first) { return none }
      Known { ..self, record: record_after_step(@record, step), done: @done + 1 }
    }
  }
}

pub spec fn Known.value_at(self, age: Int) -> Value? {
  if 0 <= age < @record.size() { @record.joined[@record.joined.size - 1 - age].tag } else { none }
}

pub spec fn Known.has_saved(self, homes: [Home], end: Value) -> Bool {
  every home in homes { home.value >= end or @cells[home.cell] == home.value }
}

// Whether an instruction does a step's action, to the ages at which its operands are.
pub spec fn Known.performs(self, step: Step, instruction: Instruction) -> Bool {
  action_of(instruction) == step.action
    and operands(instruction).size == step.operands.size
    and every at, age in operands(instruction) { @value_at(age) == step.operands[at] }
}

pub spec fn action_of(instruction: Instruction) -> Action? {
  match instruction {
    :jump(label, _) => :jump(label)
    :jump_if(_, label, _) => :jump_if(label)
    :call(function, _) => :call(function)
    :ret(_) => :ret
    :constant(number) => :constant(number)
    :compute(operator, _, _) => :compute(operator)
    else => none
  }
}

pub spec fn record_after_step(record: Record, step: Step) -> Record {
  (first, end) = (step.results.first, step.results.end)
  match step.action {
    :jump(_) | :jump_if(_) | :ret => record
    :call(_) => with_values_received(record, first, end)
    :constant(_) => with_values_started(record, first, end, 1).end_cycle()
    :compute(operator) => with_values_started(record, first, end, operator.cycles).end_cycle()
  }
}

pub spec fn with_values_received(record: Record, first: Value, end: Value) -> Record {
  decreases max(end - first, 0)

  if first >= end { record } else { with_values_received(record, first + 1, end).receive(first) }
}

pub spec fn with_values_started(record: Record, first: Value, end: Value, cycles: u8) -> Record {
  decreases max(end - first, 0)

  if first >= end {
    record
  } else {
    with_values_started(record, first + 1, end, cycles).start(cycles, first)
  }
}
