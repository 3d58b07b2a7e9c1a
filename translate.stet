// Translates instructions, which refer to ages, into ops, which refer to slots.
//
// An instruction that's bound to trap becomes a trap op, so it does no harm until it's reached.

import ./instructions { Age, Ages, Count, Instruction, Operator, Site, belt_size }
import ./machine { Listed, Op }
import ./outline { Function }
import ./timeline { Slot, Timeline }
import ./traps { Fault }

// `first_ops` has, for each instruction, the index of the first op at or after it.
pub data Code { ops: List<Op>, first_ops: List<Size> }

// Returns the index of the instruction that an op came from.
pub fn Code.source_of(self, op: Size) -> Size {
  @first_ops.partition_point(first => first <= op) - 1
}

pub fn translate(sites: [Site], functions: [Function]) -> Code {
  var translator = Translator { functions }, first_ops = List<Size>()
  for index, site in sites {
    first_ops.push(translator.ops.size)
    translator.add(site.instruction, index) catch fault { translator.ops.push(:trap(fault)) }
  }

  Code { ops: take translator.ops, first_ops }
}

type Translator {
  functions: [Function],
  current: Size = 0,  // The number of the function that's being translated.
  timeline: Timeline = Timeline(),
  ops: List<Op> = [],
}

fn Translator.add(edit self, instruction: Instruction, index: Size) fails Fault {
  match instruction {
    :function(parameters, _) => {
      @current = @functions.partition_point(function => function.start < index)
      @timeline.begin(parameters, index)
    }
    :ret(ages) => {
      listed = @list(ages)
      check_count(@functions[@current].results, ages)
      @ops.push(:ret(listed))
    }
    :wait => {}
    :constant(value) => @ops.push(:constant(@timeline.start(1, index), value))
    :renew(age) => {
      from = @slot(age)
      @ops.push(:move(@timeline.start(1, index), from))
    }
    :compute(operator, left, right) => @compute(operator, @slot(left), @slot(right), index)
  }

  if instruction.takes_a_cycle() { @timeline.end_cycle() }
}

fn Translator.compute(edit self, operator: Operator, left: Slot, right: Slot, index: Size) {
  to = @timeline.start(operator.cycles, index)
  op: Op = match operator {
    :add => :add(to, left, right)
    :sub => :sub(to, left, right)
    :mul => :mul(to, left, right)
    // The quotient starts after the remainder, so that it ends up in front.
    :div => :div(@timeline.start(operator.cycles, index), to, left, right)
    :bit_and => :bit_and(to, left, right)
    :bit_or => :bit_or(to, left, right)
    :bit_xor => :bit_xor(to, left, right)
    :shift_left => :shift_left(to, left, right)
    :shift_right => :shift_right(to, left, right)
    :equal => :equal(to, left, right)
    :less => :less(to, left, right)
  }

  @ops.push(op)
}

fn Translator.slot(self, age: Age) -> Slot fails Fault {
  @timeline.get(age)?.slot else fail :empty_position(age)
}

fn Translator.list(self, ages: Ages) -> Listed fails Fault {
  var slots: [Slot; belt_size] = [0; belt_size]
  for position, age in ages { slots[position] = @slot(age) }
  Listed { count: u8(ages.size), slots }
}

fn check_count(expected: Count, ages: Ages) fails Fault {
  if ages.size != expected { fail :wrong_count(expected, ages.size) }
}
