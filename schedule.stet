// Decides which waits, spills and fills to add to a program's own instructions.

import ./instructions { Cell }
import ./proofs/text/block_code { Known, is_body }
import ./proofs/text/marks { Mark, Marked, is_code_of }
import ./refusals { Refusal }
import ./room { Plan, Room }
import ./steps { Block, Function, Step, Value, Values }
import ./writer { Lost, Writer, Written }

// Returns the instructions of each block in turn. It refuses a function that lacks room.
pub fn write(functions: [Function]) -> List<Written> fails Refusal {
  claim if succeeds { is_code_of(functions, result) }

  var code = List<Written>()
  spec var marked = Marked { functions }
  for position, function in functions {
    invariant marked.functions == functions and marked.code == code
    invariant marked.is_up_to(position, 0, [])

    plan = Plan(function)
    for number, block in function.blocks {
      invariant marked.functions == functions and marked.code == code
      invariant marked.is_up_to(position, number, plan.homes)

      header = Written { instruction: function.header(number), line: block.line }
      room = plan.room(number)
      body = write_block(block, room)

      spec first = Mark {
        function: position,
        block: number,
        homes: plan.homes,
        known: Known.start(block, room.homes),
      }

      proof marks.adding_a_block(marked, first, header, body)
      spec marked = marked.with_block(first, header, body)
      code.push(header)
      code.append(body)
    }
  }

  code
}

fn write_block(block: Block, room: Room) -> List<Written> fails Refusal {
  claim if succeeds { is_body(block, room.homes, result) }

  write_plainly(block, room) catch _ {
    // Only a bug could lose a value that has a cell. A refusal is then better than a crash.
    write_with_scratchpad(block, room) catch lost {
      fail Refusal { line: lost.line, reason: :no_room }
    }
  }
}

// Adds only the waits that an unfinished operand needs. It fails if the block shares a value, or if
// one drops off before its last use.
fn write_plainly(block: Block, room: Room) -> List<Written> fails Lost {
  claim if succeeds { is_body(block, room.homes, result) }

  var writer = Writer(block, room.homes)
  for step in block.steps { wait_and_perform(edit writer, step) }
  writer.code
}

fn wait_and_perform(edit writer: Writer, step: Step) fails Lost {
  proved require writer.has_next()
  claim if succeeds { writer.done == old writer.done + 1 }

  for value in step.operands { writer.wait_for(value) }
  writer.perform()
}

// Spills each value as late as it safely can. Between statements, every value that's still needed
// is in its cell, or else is in `unsaved` and has a slack of 0 or more.
fn write_with_scratchpad(block: Block, room: Room) -> List<Written> fails Lost {
  claim if succeeds { is_body(block, room.homes, result) }

  var writer = Writer(block, room.homes), unsaved = block.parameters.values()
  for done, step in block.steps {
    invariant writer.done == done and writer.block == block and writer.homes == room.homes

    missing = operands_to_fill(writer, step)
    arriving = missing.size + step.results.count()

    var left = List<Value>()
    for value in unsaved {
      is_needed = room.is_needed_after(value, step.line)
      if missing.has(value)
          or (is_needed and writer.slack(value) < arriving)
          or (step.action.is_branch() and room.is_shared(value)) {
        writer.wait_for(value)
        writer.spill(value, cell_of(value, room, step))
      } else if is_needed {
        left.push(value)
      }
    }

    // Otherwise a result in flight could push off the first fill, or a call's last result.
    writer.wait_for_space(max(u8(missing.size), step.results.count()))
    for value in missing { writer.fill(cell_of(value, room, step)) }
    wait_and_perform(edit writer, step)
    unsaved = left + step.results.values()
  }

  writer.code
}

// Returns the operands that have dropped off, and those that filling them might push off.
fn operands_to_fill(writer: Writer, step: Step) -> Values {
  ranked = step.distinct_operands().map(value => (writer.slack(value), value)).sorted()
  var missing = List<Value>()
  for (slack, value) in ranked {
    if slack < missing.size { missing.push(value) }
  }

  missing
}

fn cell_of(value: Value, room: Room, step: Step) -> Cell fails Lost {
  room.cell(value) else fail Lost { line: step.line }
}
