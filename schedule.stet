// Decides which instructions to add to a program's own.

import ./instructions { Instruction }
import ./refusals { Refusal }
import ./room { Room }
import ./steps { Block, Function }
import ./writer { Writer, Written }

pub fn write(functions: [Function]) -> List<Written> fails Refusal {
  var code = List<Written>()
  for function in functions {
    var room = Room(function)
    for number, block in function.blocks {
      room.enter(block)
      count = block.parameters.count()
      header: Instruction = if number == 0 {
        :function(count, function.results)
      } else {
        :label(count)
      }

      code.append(write_plainly(block, header) catch lost {
        fail Refusal { line: lost.line, reason: :no_room }
      })
    }
  }

  code
}

// Adds only the waits that an unfinished operand needs.
fn write_plainly(block: Block, header: Instruction) -> List<Written> {
  var writer = Writer(block, header)
  for step in block.steps {
    for value in step.operands { writer.wait_for(value, step.line) }
    writer.perform(step)
  }

  writer.code
}
