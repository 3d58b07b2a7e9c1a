// Sets a cell aside for each value while it's needed, whether or not it's ever spilled there. So a
// function runs out of room just when it needs more values than the scratchpad has cells.

import ./instructions { Cell }
import ./refusals { Refusal }
import ./steps { Block, Function, Span, Value }

// Where the blocks of a function find a value that they share.
pub data Home { value: Value, cell: Cell }

// `last_use` is a line, or 0 if there's none.
type Life { last_use: Int = 0, cell: Cell? = none }

pub type Room {
  shared: Set<Value>,  // The first block's values that another block uses.
  shared_cells: Map<Value, Cell> = Map(),
  free: List<Cell>,  // The lowest is last, since a call's memory depends on its highest cell.
  is_in_first_block: Bool = true,
  first_own: Value = 0,    // The first value that the current block defines.
  lives: List<Life> = [],  // One for each value from there on.
}

pub fn Room.new(function: Function) -> Room {
  var shared = Set<Value>()
  for block in function.blocks {
    for step in block.steps {
      for value in step.operands {
        if value < block.parameters.first { shared.add(value) }
      }
    }
  }

  Room { shared, free: List.filled_by(256, at => u8(255 - at)) }
}

// Finds cells for the values of the function's next block.
pub fn Room.enter(edit self, block: Block) fails Refusal {
  @is_in_first_block = block.is_first
  @first_own = block.parameters.first
  @lives.clear()
  @lives.grow_by(block.parameters.count(), Life {})
  for step in block.steps {
    @lives.grow_by(step.results.count(), Life {})
    for value in step.operands {
      if edit @life(value) is some(life) { life.last_use = step.line }
    }
  }

  @reserve(block.parameters, block.line)
  for step in block.steps {
    for value in step.distinct_operands() {
      if not @is_needed_after(value, step.line) and @cell(value) is some(cell) { @free.push(cell) }
    }

    @reserve(step.results, step.line)
  }
}

fn Room.reserve(edit self, values: Span, line: Int) fails Refusal {
  for value in values.first..values.end {
    if @is_needed_after(value, line) {
      cell = @free.pop() else fail Refusal { line, reason: :no_room }
      if @is_shared(value) {
        @shared_cells[value] = cell
      } else if edit @life(value) is some(life) {
        life.cell = cell
      }
    }
  }
}

// Returns none for a value that's another block's.
fn Room.life(self, value: Value) -> edit Life? { @lives.get(value - @first_own) }

// A later block's own value can have the number of a shared one that the block can't use.
pub fn Room.is_shared(self, value: Value) -> Bool {
  (@is_in_first_block or value < @first_own) and @shared.has(value)
}

pub fn Room.is_needed_after(self, value: Value, line: Int) -> Bool {
  (@life(value) is some(life) and life.last_use > line) or @is_shared(value)
}

// Every value that the current block needs has one.
pub fn Room.cell(self, value: Value) -> Cell? {
  if @is_shared(value) { @shared_cells.get(value) } else { try @life(value)?.cell }
}

// These are known once the first block has been entered.
pub fn Room.homes(self) -> List<Home> { @shared_cells.map((value, cell) => Home { value, cell }) }
