// Decides which waits, spills and fills to add to a program's own instructions.

import ./instructions { Cell, Instruction }
import ./refusals { Refusal }
import ./room { Home, Room }
import ./steps { Block, Function, Step, Value, Values }
import ./writer { Lost, Writer, Written }

pub fn write(functions: [Function]) -> List<Written> fails Refusal {
  var code = List<Written>()
  for function in functions {
    var room = Room(function), homes = List<Home>()
    for number, block in function.blocks {
      room.enter(block)
      if number == 0 { homes = room.homes() }

      count = block.parameters.count()
      header: Instruction = if number == 0 {
        :function(count, function.results)
      } else {
        :label(count)
      }

      code.append(write_block(block, header, homes, room))
    }
  }

  code
}

fn write_block(block: Block, header: Instruction, homes: [Home], room: Room) -> List<Written>
    fails Refusal {
  write_plainly(block, header, homes) catch _ {
    // Only a bug could lose a value that has a cell. A refusal is then better than a crash.
    write_with_scratchpad(block, header, homes, room) catch lost {
      fail Refusal { line: lost.line, reason: :no_room }
    }
  }
}

// Adds only the waits that an unfinished operand needs. It fails if the block shares a value, or if
// one drops off before its last use.
fn write_plainly(block: Block, header: Instruction, homes: [Home]) -> List<Written> fails Lost {
  var writer = Writer(block, header, homes)
  for step in block.steps { wait_and_perform(edit writer, step) }
  writer.code
}

fn wait_and_perform(edit writer: Writer, step: Step) fails Lost {
  for value in step.operands { writer.wait_for(value, step.line) }
  writer.perform(step)
}

// Spills each value as late as it safely can. Between statements, every value that's still needed
// is in its cell, or else is in `unsaved` and has a slack of 0 or more.
fn write_with_scratchpad(
  block: Block,
  header: Instruction,
  homes: [Home],
  room: Room,
) -> List<Written> fails Lost {
  var writer = Writer(block, header, homes), unsaved = block.parameters.values()
  for step in block.steps {
    missing = operands_to_fill(writer, step)
    arriving = missing.size + step.results.count()

    var left = List<Value>()
    for value in unsaved {
      is_needed = room.is_needed_after(value, step.line)
      if missing.has(value)
          or (is_needed and writer.slack(value) < arriving)
          or (step.action.is_branch() and room.is_shared(value)) {
        writer.wait_for(value, step.line)
        writer.spill(value, cell_of(value, room, step), step.line)
      } else if is_needed {
        left.push(value)
      }
    }

    // Otherwise a result in flight could push off the first fill, or a call's last result.
    writer.wait_for_space(max(u8(missing.size), step.results.count()), step.line)
    for value in missing { writer.fill(cell_of(value, room, step), step.line) }
    wait_and_perform(edit writer, step)
    unsaved = left + step.results.values()
  }

  writer.code
}

// Returns the operands that have dropped off, and those that filling them might push off.
fn operands_to_fill(writer: Writer, step: Step) -> Values {
  ranked = step.distinct_operands().map(value => (writer.slack(value), value)).sorted()
  var missing = List<Value>()
  for (slack, value) in ranked {
    if slack < missing.size { missing.push(value) }
  }

  missing
}

fn cell_of(value: Value, room: Room, step: Step) -> Cell fails Lost {
  room.cell(value) else fail Lost { line: step.line }
}
