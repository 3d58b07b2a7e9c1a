// The bytes of a program that was written as text, and the line of each of its instructions.

import ./format
import ./instructions { Site }
import ./writer { Written }

pub type Assembly {
  pub readonly bytes: List<u8>,
  pub readonly lines: List<Int>,  // In the order that `decode` lists the instructions.
  offsets: List<Size>,
}
  claim @offsets.size == @lines.size
  claim every later, offset in @offsets {
    every earlier in 0..later { @offsets[earlier] < offset }
  }

pub fn from_code(code: [Written]) -> Assembly {
  spec program = code.map(each => each.instruction)
  claim result.bytes == program.flat_map(format.shortest)
  claim result.lines == code.map(each => each.line)
  claim every index in 0..code.size {
    result.offset(index) == program[..index].flat_map(format.shortest).size
  }

  var bytes = List<u8>(), offsets = List<Size>()
  for done, each in code {
    invariant bytes == program[..done].flat_map(format.shortest) and offsets.size == done
    invariant every index, offset in offsets {
      offset == program[..index].flat_map(format.shortest).size
        and offset < bytes.size
        and every earlier in 0..index { offsets[earlier] < offset }
    }

    offsets.push(bytes.size)
    instructions.put_instruction(edit bytes, each.instruction)
  }

  Assembly { bytes, lines: code.map(each => each.line), offsets }
}

pub spec fn Assembly.offset(self, index: Int) -> Size? { @offsets.get(index) }

// Returns the line of an instruction in a trap or its history, or none if there's no instruction at
// that offset.
pub fn Assembly.line_of(self, site: Site) -> Int? {
  claim every index, line in @lines {
    if @offset(index) == site.offset { result == line }
  }

  index = @offsets.partition_point(offset => offset < site.offset)
  if @offsets.get(index) == site.offset { @lines[index] } else { none }
}
