// The bytes of each instruction as README.md gives them, for claims to refer to. It's never built.
// It uses none of the package's code or opcodes, so keep it that way.

import leb128
import ./instructions { Ages, Instruction, Operator }

// An instruction's bytes, with its constant or target in as few as it takes.
pub spec fn shortest(instruction: Instruction) -> List<u8> {
  spelled(instruction, match instruction {
    :constant(value) => leb128.signed_encoding(value)
    :jump(target, _) | :jump_if(_, target, _) | :call(target, _) => leb128.encoding(target)
    else => []
  })
}

// An instruction's bytes, given those of its constant or target.
spec fn spelled(instruction: Instruction, number: [u8]) -> List<u8> {
  match instruction {
    :function(parameters, results) => [0x01, parameters, results]
    :label(count) => [0x02, count]
    :jump(_, ages) => [0x03] + number + listed(ages)
    :jump_if(condition, _, ages) => [0x04, condition] + number + listed(ages)
    :call(_, ages) => [0x05] + number + listed(ages)
    :ret(ages) => [0x06] + listed(ages)
    :wait => [0x10]
    :constant(_) => [0x11] + number
    :renew(age) => [0x12, age]
    :spill(cell, age) => [0x13, cell, age]
    :fill(cell) => [0x14, cell]
    :compute(operator, left, right) => [opcode_of(operator), left, right]
  }
}

spec fn listed(ages: Ages) -> List<u8> { [u8(ages.size)] + ages }

spec fn opcode_of(operator: Operator) -> u8 {
  match operator {
    :add => 0x20
    :sub => 0x21
    :mul => 0x22
    :div => 0x23
    :bit_and => 0x24
    :bit_or => 0x25
    :bit_xor => 0x26
    :shift_left => 0x27
    :shift_right => 0x28
    :equal => 0x29
    :less => 0x2a
  }
}
