// Sets a cell aside for each value while it's needed, whether or not it's ever spilled there. So a
// function runs out of room just when it needs more values than the scratchpad has cells.

import ./instructions { Cell }
import ./refusals { Refusal }
import ./steps { Block, Function, Span, Value }

// Where the blocks of a function find a value that they share.
pub data Home { value: Value, cell: Cell }

// `last_use` is a line, or 0 if there's none. Only a value that's used has a cell.
type Life { last_use: Int = 0, cell: Cell? = none }

// The last use of a shared value, which is needed until the function's end.
const after_every_line = Int.max_value()

fn Life.is_shared(self) -> Bool { @last_use == after_every_line }

// The life of each value that one block defines, from `first` on.
type Lives { first: Value, items: List<Life> }

// Returns none for a value that's another block's.
fn Lives.of(self, value: Value) -> edit Life? { @items.get(value - @first) }

// The cells of all of a function's values.
pub type Plan {
  pub readonly function: read Function,
  pub readonly homes: List<Home>,
  lives: List<Lives>,
}
  claim @lives.size == @function.blocks.size and are_in_order(@homes)

pub fn Plan.new(function: Function) -> Plan fails Refusal {
  claim if succeeds { result.function == function }

  var lives = find_last_uses(function)

  // The lowest is last, since a call's memory depends on its highest cell.
  var free = List.filled_by(256, at => u8(255 - at))
  for number, block in function.blocks { hand_out_cells(block, edit lives[number], edit free) }

  Plan { function, homes: find_homes(lives[0]), lives }
}

fn find_last_uses(function: Function) -> List<Lives> {
  claim result.size == function.blocks.size

  var lives = function.blocks.map(unused_values)
  for number, block in function.blocks {
    for step in block.steps {
      for value in step.operands {
        if edit lives[number].of(value) is some(own) {
          own.last_use = step.line
        } else if edit lives[0].of(value) is some(shared) {
          shared.last_use = after_every_line
        }
      }
    }
  }

  lives
}

fn unused_values(block: Block) -> Lives {
  var items = List.filled(block.parameters.count(), Life {})
  for step in block.steps { items.grow_by(step.results.count(), Life {}) }
  Lives { first: block.parameters.first, items }
}

// Gives each of a block's values a cell at its definition, and takes it back at its last use.
fn hand_out_cells(block: Block, edit lives: Lives, edit free: List<Cell>) fails Refusal {
  reserve(block.parameters, block.line, edit lives, edit free)
  for step in block.steps {
    for value in step.distinct_operands() {
      if lives.of(value) is some(life) and life.last_use == step.line and life.cell is some(cell) {
        free.push(cell)
      }
    }

    reserve(step.results, step.line, edit lives, edit free)
  }
}

fn reserve(values: Span, line: Int, edit lives: Lives, edit free: List<Cell>) fails Refusal {
  for value in values.first..values.end {
    if edit lives.of(value) is some(life) and life.last_use > line {
      life.cell = free.pop() else fail Refusal { line, reason: :no_room }
    }
  }
}

fn find_homes(first_block: Lives) -> List<Home> {
  claim are_in_order(result)

  var homes = List<Home>()
  for value, life in first_block.items {
    if life.is_shared() and life.cell is some(cell) { homes.push(Home { value, cell }) }
  }

  homes
}

spec fn are_in_order(homes: [Home]) -> Bool {
  every later, home in homes {
    every earlier in 0..later { homes[earlier].value < home.value }
  }
}

// The part of a plan that one block sees.
pub type Room { pub readonly homes: [Home], own: read Lives, first_block: read Lives }

pub fn Plan.room(self, block: Size) -> Room {
  proved require block < @function.blocks.size
  claim result.homes == homes_in(@function, block, @homes)

  lasting = @function.blocks[block].parameters.first
  count = if block == 0 {
    @homes.size
  } else {
    @homes.partition_point(home => home.value < lasting)
  }

  Room { homes: @homes[..count], own: @lives[block], first_block: @lives[0] }
}

// The first block has every shared value, and a later one has just those that it inherits.
pub spec fn homes_in(function: Function, block: Int, homes: [Home]) -> [Home] {
  lasting = function.blocks.get(block)?.parameters.first else return []
  if block == 0 { homes } else { homes.filter(home => home.value < lasting) }
}

// A later block's own value can have the number of one of the first's that the block can't use.
fn Room.life(self, value: Value) -> read Life? { @own.of(value) else @first_block.of(value) }

pub fn Room.is_shared(self, value: Value) -> Bool {
  @life(value) is some(life) and life.is_shared()
}

pub fn Room.is_needed_after(self, value: Value, line: Int) -> Bool {
  @life(value) is some(life) and life.last_use > line
}

// Every value that the block needs has one.
pub fn Room.cell(self, value: Value) -> Cell? { try @life(value)?.cell }
