// Translates instructions, which refer to ages, into ops, which refer to slots.
//
// An instruction that's bound to trap becomes a trap op, so it does no harm until it's reached.

import ./fuse
import ./instructions { Age, Ages, Count, Instruction, Operator, Site, belt_size }
import ./machine { Branch, Listed, Op }
import ./outline { Entry, Function }
import ./proofs/record
import ./timeline { Slot, Timeline }
import ./traps { Fault }

// `first_ops` has, for each instruction, the index of the first op at or after it.
pub data Code { ops: List<Op>, first_ops: List<Size> }

// Returns the index of the instruction that an op came from.
pub fn Code.source_of(self, op: Size) -> Size {
  @first_ops.partition_point(first => first <= op) - 1
}

pub fn translate(sites: [Site], functions: [Function]) -> Code {
  var translator = Translator { functions }, first_ops = List<Size>()
  for index, site in sites {
    invariant translator.timeline.record().has_room()

    first_ops.push(translator.ops.size)
    translator.add(site.instruction, index) catch fault { translator.ops.push(:trap(fault)) }
  }

  // Until now, a target has been the index of an instruction, since its op might not be there yet.
  for edit op in translator.ops {
    if edit op is :jump(branch) | :jump_if(_, branch) | :call(branch) {
      branch.target = first_ops[branch.target]
    }
  }

  fuse.fuse(edit translator.ops)
  Code { ops: take translator.ops, first_ops }
}

// Returns the belt as it is when an instruction is reached. There has to be a way to reach it.
pub fn timeline_before(index: Size, sites: [Site], functions: [Function]) -> Timeline {
  var translator = Translator { functions, current: function_at(index, functions) }
  for earlier in outline.block_start(sites, index)..index {
    invariant translator.timeline.record().has_room()

    translator.add(sites[earlier].instruction, earlier) catch _ {
      panic("nothing after a trap is reached")
    }
  }

  take translator.timeline
}

// Returns the number of the function that an instruction is in.
fn function_at(index: Size, functions: [Function]) -> Size {
  functions.partition_point(function => function.entry.start <= index) - 1
}

type Translator {
  functions: [Function],
  current: Size = 0,  // The number of the function that's being translated.
  timeline: Timeline = Timeline(),
  ops: List<Op> = [],
}

fn Translator.add(edit self, instruction: Instruction, index: Size) fails Fault {
  proved require @timeline.record().has_room()
  claim @timeline.record().has_room()

  match instruction {
    :function(parameters, _) => {
      @current = function_at(index, @functions)
      @timeline.begin(parameters, index)
    }
    :label(count) => @timeline.begin(count, index)
    :jump(label, ages) =>
      @ops.push(:jump(branch_to(@functions[@current].labels[label], @list(ages))))
    :jump_if(age, label, ages) => {
      condition = @slot(age)
      carried = @list(ages)

      // A branch that isn't taken carries nothing, so its count can't be wrong.
      branch = branch_to(@functions[@current].labels[label], carried) catch fault {
        @ops.push(:trap_if(condition, fault))
        return
      }

      @ops.push(:jump_if(condition, branch))
    }
    :call(function, ages) => {
      callee = @functions[function]
      @ops.push(:call(branch_to(callee.entry, @list(ages))))

      // The last result joins first, so that the first ends up in front.
      var slots: [Slot; belt_size] = [0; belt_size]
      for position in reverse 0..callee.results { slots[position] = @timeline.receive(index) }
      @ops.push(:receive(Listed { count: callee.results, slots }))
    }
    :ret(ages) => {
      listed = @list(ages)
      check_count(@functions[@current].results, listed)
      @ops.push(:ret(listed))
    }
    :wait => {}
    :constant(value) => @ops.push(:constant(@timeline.start(1, index), value))
    :renew(age) => {
      from = @slot(age)
      @ops.push(:move(@timeline.start(1, index), from))
    }
    :spill(cell, age) => @ops.push(:spill(cell, @slot(age)))
    :fill(cell) => @ops.push(:fill(@timeline.start(1, index), cell))
    :compute(operator, left, right) => @compute(operator, @slot(left), @slot(right), index)
  }

  if instruction.takes_a_cycle() {
    proof record.ending_a_cycle_makes_room(@timeline.record())
    @timeline.end_cycle()
  }
}

fn Translator.compute(edit self, operator: Operator, left: Slot, right: Slot, index: Size) {
  proved require @timeline.record().has_room()
  claim @timeline.record().is_within(8, 6, 4, 2)

  to = @timeline.start(operator.cycles, index)
  op: Op = match operator {
    :add => :add(to, left, right)
    :sub => :sub(to, left, right)
    :mul => :mul(to, left, right)
    // The quotient starts after the remainder, so that it ends up in front.
    :div => :div(@timeline.start(operator.cycles, index), to, left, right)
    :bit_and => :bit_and(to, left, right)
    :bit_or => :bit_or(to, left, right)
    :bit_xor => :bit_xor(to, left, right)
    :shift_left => :shift_left(to, left, right)
    :shift_right => :shift_right(to, left, right)
    :equal => :equal(to, left, right)
    :less => :less(to, left, right)
  }

  @ops.push(op)
}

fn Translator.slot(self, age: Age) -> Slot fails Fault {
  @timeline.get(age)?.slot else fail :empty_position(age)
}

fn Translator.list(self, ages: Ages) -> Listed fails Fault {
  var slots: [Slot; belt_size] = [0; belt_size]
  for position, age in ages { slots[position] = @slot(age) }
  Listed { count: u8(ages.size), slots }
}

fn branch_to(entry: Entry, carried: Listed) -> Branch fails Fault {
  check_count(entry.count, carried)
  Branch { target: entry.start, carried }
}

fn check_count(expected: Count, listed: Listed) fails Fault {
  if listed.count != expected { fail :wrong_count(expected, listed.count) }
}
