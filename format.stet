// The bytes of each instruction as README.md gives them, for claims to refer to. It's never built.
// It uses none of the package's code or opcodes, so keep it that way.

import leb128
import ./instructions { Ages, Instruction, Operator, Site }

// Whether these are the instructions in the bytes before `end`, with no gaps and the right offsets.
pub spec fn is_listing(sites: [Site], bytes: [u8], end: Int) -> Bool {
  start_of(sites, 0, end) == 0 and every index, site in sites {
    site.offset < bytes.size
      and size_in(bytes[site.offset..], site.instruction)
        == start_of(sites, index + 1, end) - site.offset
  }
}

spec fn start_of(sites: [Site], index: Int, end: Int) -> Int {
  if sites.get(index) is some(site) { site.offset } else { end }
}

// Whether the bytes are whole instructions up to this offset, and what comes next isn't one.
pub spec fn is_first_unreadable(bytes: [u8], offset: Size) -> Bool {
  offset < bytes.size
    and (any earlier: List<Site> { is_listing(earlier, bytes, offset) })
    and every instruction: Instruction { size_in(bytes[offset..], instruction) is none }
}

// An instruction's bytes, with its constant or target in as few as it takes.
pub spec fn shortest(instruction: Instruction) -> List<u8> {
  spelled(instruction, match instruction {
    :constant(value) => leb128.signed_encoding(value)
    :jump(target, _) | :jump_if(_, target, _) | :call(target, _) => leb128.encoding(target)
    else => []
  })
}

// How many bytes an instruction takes, if these begin with it. Its number may be padded.
pub spec fn size_in(bytes: [u8], instruction: Instruction) -> Int? {
  opaque

  claim if result is some(size) { 0 < size <= bytes.size }

  from = bytes[min(if instruction is :jump_if(_, _, _) { 2 } else { 1 }, bytes.size)..]
  number: [u8] = match instruction {
    :constant(value) => try signed_number(from, value)
    :jump(target, _) | :jump_if(_, target, _) | :call(target, _) =>
      try unsigned_number(from, target)
    else => []
  }

  own = spelled(instruction, number)
  if bytes.starts_with(own) { own.size } else { none }
}

spec fn signed_number(bytes: [u8], value: Int) -> [u8]? {
  end = leb128.signed_end(bytes, 0)
  if end > 0 and leb128.first_signed(bytes) == value { bytes[..end] } else { none }
}

spec fn unsigned_number(bytes: [u8], value: Int) -> [u8]? {
  end = leb128.end(bytes, 0)
  if end > 0 and leb128.first(bytes) == value { bytes[..end] } else { none }
}

// An instruction's bytes, given those of its constant or target.
spec fn spelled(instruction: Instruction, number: [u8]) -> List<u8> {
  match instruction {
    :function(parameters, results) => [0x01, parameters, results]
    :label(count) => [0x02, count]
    :jump(_, ages) => [0x03] + number + listed(ages)
    :jump_if(condition, _, ages) => [0x04, condition] + number + listed(ages)
    :call(_, ages) => [0x05] + number + listed(ages)
    :ret(ages) => [0x06] + listed(ages)
    :wait => [0x10]
    :constant(_) => [0x11] + number
    :renew(age) => [0x12, age]
    :spill(cell, age) => [0x13, cell, age]
    :fill(cell) => [0x14, cell]
    :compute(operator, left, right) => [opcode_of(operator), left, right]
  }
}

spec fn listed(ages: Ages) -> List<u8> { [u8(ages.size)] + ages }

spec fn opcode_of(operator: Operator) -> u8 {
  match operator {
    :add => 0x20
    :sub => 0x21
    :mul => 0x22
    :div => 0x23
    :bit_and => 0x24
    :bit_or => 0x25
    :bit_xor => 0x26
    :shift_left => 0x27
    :shift_right => 0x28
    :equal => 0x29
    :less => 0x2a
  }
}

// The shortest bytes of an instruction stand for it, whatever follows them.
pub proof fn shortest_is_read(bytes: [u8], instruction: Instruction) {
  claim if bytes.starts_with(shortest(instruction)) {
    size_in(bytes, instruction) == shortest(instruction).size
  }
}

// In the shortest bytes of some instructions, each begins where those before it end.
pub proof fn shortest_offsets(sites: [Site], bytes: [u8], index: Int) {
  spec program = sites.map(site => site.instruction)

  require is_listing(sites, bytes, bytes.size), bytes == program.flat_map(shortest)
  require 0 <= index < sites.size

  claim sites[index].offset == program[..index].flat_map(shortest).size

  if index == 0 { return }
  last = index - 1
  shortest_offsets(sites, bytes, last)
  shortest_is_read(bytes[sites[last].offset..], program[last])
}
