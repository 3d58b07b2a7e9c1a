// The instruction set, and its encoding as bytes.
//
// An instruction is an opcode byte and then its operands, in the order that its case lists them.
// An age, a count or a cell is one byte, a list is its length in one byte and then its ages, a
// constant is a signed LEB128 number, and a target is an unsigned one.

import cursor { Cursor }
import leb128
import ./format

must not panic

// How many values the belt holds.
pub const belt_size = 16

// A position on the belt, where 0 is the newest value. Those from belt_size on are always empty.
pub type Age = u8

// A number of values that fits on the belt.
pub type Count = u8 where it <= belt_size
pub type Ages = List<Age> where it.size <= belt_size

// A place in a call's scratchpad.
pub type Cell = u8

// The number of a function, or of a label in its function. Both are counted from 0.
pub type Target = u32

// An operator with `cycles` of 1 has its result on the belt for the next instruction.
pub table Operator | opcode: u8 | cycles: u8 | results: Count {
  add              | 0x20       | 1          | 1
  sub              | 0x21       | 1          | 1
  mul              | 0x22       | 3          | 1
  div              | 0x23       | 4          | 2
  bit_and          | 0x24       | 1          | 1
  bit_or           | 0x25       | 1          | 1
  bit_xor          | 0x26       | 1          | 1
  shift_left       | 0x27       | 1          | 1
  shift_right      | 0x28       | 1          | 1
  equal            | 0x29       | 1          | 1
  less             | 0x2a       | 1          | 1
}

pub type Instruction =
  | function(Count, Count)  // Begins a function with this many parameters and results.
  | label(Count)            // Begins a block that takes this many values.
  | jump(Target, Ages)
  | jump_if(Age, Target, Ages)  // Jumps unless the value at Age is 0.
  | call(Target, Ages)
  | ret(Ages)
  | wait
  | constant(Int)
  | renew(Age)        // Puts a value at the front again, so that it lasts longer.
  | spill(Cell, Age)  // Saves a value in the scratchpad.
  | fill(Cell)        // Puts a saved value on the belt.
  | compute(Operator, Age, Age)

pub fn Instruction.begins_block(self) -> Bool { self is :function(_, _) | :label(_) }

// Whether control never goes on to the next instruction.
pub fn Instruction.ends_block(self) -> Bool { self is :jump(_, _) | :ret(_) }

// Control instructions take no time, so no result finishes during one.
pub fn Instruction.takes_a_cycle(self) -> Bool {
  match self {
    :function(_, _) | :label(_) | :jump(_, _) | :jump_if(_, _, _) | :call(_, _) | :ret(_) => false
    :wait | :constant(_) | :renew(_) | :spill(_, _) | :fill(_) | :compute(_, _, _) => true
  }
}

const function_opcode = 0x01
const label_opcode = 0x02
const jump_opcode = 0x03
const jump_if_opcode = 0x04
const call_opcode = 0x05
const ret_opcode = 0x06
const wait_opcode = 0x10
const constant_opcode = 0x11
const renew_opcode = 0x12
const spill_opcode = 0x13
const fill_opcode = 0x14

// An instruction, and the offset of its first byte.
pub data Site { offset: Size, instruction: Instruction }

// Why some bytes aren't a program. The offset is that of the instruction at fault.
pub data Invalid { offset: Size, flaw: Flaw }

pub type Flaw =
  | truncated
  | unknown_opcode(u8)
  | number_too_large
  | too_many_values(u8)
  | no_function
  | falls_through
  | unknown_label(Target)
  | unknown_function(Target)

Invalid is Shown {
  fn text(self) -> Text {
    reason = match @flaw {
      :truncated => "the instruction is cut short"
      :unknown_opcode(opcode) => "there's no opcode 0x{opcode.hex(2)}"
      :number_too_large => "a number has too many bits"
      :too_many_values(count) => "{count} values don't fit on a belt of {belt_size}"
      :no_function => "a program has to begin with a function"
      :falls_through => "a block has to end with a jump or a ret"
      :unknown_label(label) => "this function has no label {label}"
      :unknown_function(function) => "there's no function {function}"
    }

    "byte {@offset}: {reason}"
  }
}

Instruction is Shown {
  fn text(self) -> Text {
    match self {
      :function(parameters, results) => "function {parameters} -> {results}"
      :label(count) => "label takes {count}"
      :jump(label, ages) => "jump L{label} {list_text(ages)}"
      :jump_if(condition, label, ages) => "jump_if b{condition} L{label} {list_text(ages)}"
      :call(function, ages) => "call F{function} {list_text(ages)}"
      :ret(ages) => "ret {list_text(ages)}"
      :wait => "wait"
      :constant(value) => "constant {value}"
      :renew(age) => "renew b{age}"
      :spill(cell, age) => "spill s{cell} b{age}"
      :fill(cell) => "fill s{cell}"
      :compute(operator, left, right) => "{operator.name} b{left} b{right}"
    }
  }
}

Site is Shown {
  fn text(self) -> Text { "`{@instruction}` at byte {@offset}" }
}

fn list_text(ages: [Age]) -> Text { "[{ages.map(age => "b{age}").join(" ")}]" }

pub fn encode(instructions: [Instruction]) -> List<u8> {
  claim result == instructions.flat_map(format.shortest)

  var bytes = List<u8>()
  for instruction in instructions { put_instruction(edit bytes, instruction) }
  bytes
}

pub fn put_instruction(edit bytes: List<u8>, instruction: Instruction) {
  claim bytes == old bytes + format.shortest(instruction)

  match instruction {
    :function(parameters, results) => bytes.extend([function_opcode, parameters, results])
    :label(count) => bytes.extend([label_opcode, count])
    :jump(label, ages) => {
      bytes.push(jump_opcode)
      leb128.put(edit bytes, label)
      put_ages(edit bytes, ages)
    }
    :jump_if(condition, label, ages) => {
      bytes.extend([jump_if_opcode, condition])
      leb128.put(edit bytes, label)
      put_ages(edit bytes, ages)
    }
    :call(function, ages) => {
      bytes.push(call_opcode)
      leb128.put(edit bytes, function)
      put_ages(edit bytes, ages)
    }
    :ret(ages) => {
      bytes.push(ret_opcode)
      put_ages(edit bytes, ages)
    }
    :wait => bytes.push(wait_opcode)
    :constant(value) => {
      bytes.push(constant_opcode)
      leb128.put_signed(edit bytes, value)
    }
    :renew(age) => bytes.extend([renew_opcode, age])
    :spill(cell, age) => bytes.extend([spill_opcode, cell, age])
    :fill(cell) => bytes.extend([fill_opcode, cell])
    :compute(operator, left, right) => bytes.extend([operator.opcode, left, right])
  }
}

fn put_ages(edit bytes: List<u8>, ages: Ages) {
  bytes.push(u8(ages.size))
  bytes.extend(ages)
}

// Reads each instruction, without checking that together they make a program.
pub fn decode(bytes: [u8]) -> List<Site> fails Invalid {
  claim terminates
  claim if succeeds { format.is_listing(result, bytes, bytes.size) }
  claim if fails invalid { format.is_first_unreadable(bytes, invalid.offset) }
  claim every program: List<Instruction> {
    if bytes == program.flat_map(format.shortest) {
      succeeds and result.map(site => site.instruction) == program
    }
  }

  var sites = List<Site>(), input = cursor.new(bytes)
  while not input.is_at_end() {
    // What's been read so far is listed, and is the start of any program that has these bytes.
    invariant input.position() <= bytes.size and input.rest == bytes[input.position()..]
    invariant format.is_listing(sites, bytes, input.position())
    invariant every program: List<Instruction> {
      if bytes == program.flat_map(format.shortest) {
        sites.size <= program.size
          and sites.map(site => site.instruction) == program[..sites.size]
          and input.rest == program[sites.size..].flat_map(format.shortest)
      }
    }

    decreases input.remaining()

    prove every next: Instruction {
      if input.rest.starts_with(format.shortest(next)) {
        format.size_in(input.rest, next) == format.shortest(next).size
      }
    } by {
      format.shortest_is_read(input.rest, next)
    }

    offset = input.position()
    instruction = read_instruction(edit input) catch problem {
      flaw: Flaw = match problem {
        Flaw(own) => own
        cursor.Error(error) => if error.kind is :truncated { :truncated } else { :number_too_large }
      }

      fail Invalid { offset, flaw }
    }

    sites.push(Site { offset, instruction })
  }

  sites
}

fn read_instruction(edit input: Cursor) -> Instruction {
  claim if succeeds { input.remaining() < old input.remaining() }
  claim if succeeds {
    format.size_in(old input.rest, result) is some(size) and input.rest == (old input.rest)[size..]
  }

  // It refuses no instruction, and no bytes stand for two.
  claim every instruction: Instruction {
    if format.size_in(old input.rest, instruction) is not none {
      succeeds and result == instruction
    }
  }

  opcode = input.u8()
  match opcode {
    instructions.function_opcode => :function(read_count(edit input), read_count(edit input))
    instructions.label_opcode => :label(read_count(edit input))
    instructions.jump_opcode => :jump(read_target(edit input), read_ages(edit input))
    instructions.jump_if_opcode => {
      :jump_if(input.u8(), read_target(edit input), read_ages(edit input))
    }
    instructions.call_opcode => :call(read_target(edit input), read_ages(edit input))
    instructions.ret_opcode => :ret(read_ages(edit input))
    instructions.wait_opcode => :wait
    instructions.constant_opcode => :constant(input.signed_varint())
    instructions.renew_opcode => :renew(input.u8())
    instructions.spill_opcode => :spill(input.u8(), input.u8())
    instructions.fill_opcode => :fill(input.u8())
    else => {
      operator = Operator.all.first_where(each => each.opcode == opcode)
        else fail Flaw.unknown_opcode(opcode)
      :compute(operator, input.u8(), input.u8())
    }
  }
}

fn read_target(edit input: Cursor) -> Target {
  Target.of(input.varint()) else fail Flaw.number_too_large
}

fn read_count(edit input: Cursor) -> Count {
  count = input.u8()
  Count.of(count) else fail Flaw.too_many_values(count)
}

fn read_ages(edit input: Cursor) -> Ages {
  count = read_count(edit input)
  copy input.bytes(count)
}
