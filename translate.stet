// Translates instructions, which refer to ages, into ops, which refer to slots.
//
// An instruction that's bound to trap becomes a trap op, so it does no harm until it's reached.

import ./fuse
import ./instructions { Age, Ages, Count, Operator, Site, belt_size }
import ./machine { Branch, Listed, Op }
import ./outline { Entry, Function }
import ./proofs/run/fusion { stands_for }
import ./proofs/run/layout { is_outlined_program }
import ./proofs/run/translation {
  certain_fault, is_made_from, is_translation, is_unlinked, linked, lists, record_after_instruction,
  record_before, translates,
}
import ./reference { function_of, is_function, is_label }
import ./timeline { Slot, Timeline }
import ./traps { Fault }

// `first_ops` has, for each instruction, the index of the first op at or after it. `unlinked` is
// the ops as they were before linking and fusing.
pub data Code { ops: List<Op>, first_ops: List<Size>, unlinked: ProofOnly<List<Op>> }

// The index of an instruction's first op, which is where the previous instruction's ops end.
pub spec fn Code.bound(self, index: Int) -> Int { @first_ops.get(index) else @ops.size }

pub spec fn Code.has_op(self, index: Int, op: Int) -> Bool {
  0 <= index < @first_ops.size and @bound(index) <= op < @bound(index + 1)
}

pub spec fn Code.is_translation_of(self, sites: [Site]) -> Bool {
  opaque

  @first_ops.size == sites.size
    and @ops.size == @unlinked.size
    and is_translation(sites, @unlinked, @first_ops + [@ops.size])
    and every at, op in @ops {
      stands_for(op, @unlinked.map(each => linked(each, @first_ops)), at)
    }
}

// Returns the index of the instruction that an op came from.
pub fn Code.source_of(self, op: Size) -> Size {
  proved require @first_ops.first() == 0
  claim result < @first_ops.size and @first_ops[result] <= op
  claim result + 1 == @first_ops.size or op < @first_ops[result + 1]

  @first_ops.partition_point(first => first <= op) - 1
}

pub fn translate(sites: [Site], functions: [Function]) -> Code {
  proved require is_outlined_program(sites, functions)
  claim never panics
  claim result.is_translation_of(sites)

  var translator = Translator { sites, functions }, first_ops = List<Size>()
  for index in 0..sites.size {
    // Each instruction so far has its own ops, made from the record of the belt that it finds.
    invariant first_ops.size == index
      and is_translation(sites, translator.ops, first_ops + [translator.ops.size])
    invariant every op in translator.ops { is_unlinked(op, sites.size) }

    first_ops.push(translator.ops.size)
    translator.add(index)
  }

  spec unlinked = translator.ops
  link(edit translator.ops, first_ops)
  fuse.fuse(edit translator.ops)
  Code { ops: take translator.ops, first_ops, unlinked: proof_only(unlinked) }
}

// Until now, a target has been the index of an instruction, since its op might not be there yet.
fn link(edit ops: [Op], first_ops: [Size]) {
  proved require every op in ops { is_unlinked(op, first_ops.size) }
  claim ops == (old ops).map(op => linked(op, first_ops))

  for edit op in ops {
    if edit op is :jump(branch) | :jump_if(_, branch) | :call(branch) {
      branch.target = first_ops[branch.target]
    }
  }
}

// Returns the belt as it is when an instruction is reached.
pub fn timeline_before(index: Size, sites: [Site], functions: [Function]) -> Timeline {
  proved require is_outlined_program(sites, functions) and index < sites.size
  claim is_function(sites, index)
    or is_label(sites, index)
    or result.record() == record_before(sites, index)

  start = outline.block_start(sites, index)
  var translator = Translator { sites, functions, current: function_at(start, sites, functions) }
  for earlier in start..index { translator.add(earlier) }

  take translator.timeline
}

// Returns the number of the function that an instruction is in.
fn function_at(index: Size, sites: [Site], functions: [Function]) -> Size {
  proved require is_outlined_program(sites, functions) and index < sites.size
  claim result == function_of(sites, index)

  number = functions.partition_point(function => function.entry.start <= index) - 1
  proof layout.is_in_function(sites, functions, index, number)
  number
}

type Translator {
  sites: [Site],
  functions: [Function],
  current: Size = 0,                // The number of the function that's being translated.
  timeline: Timeline = Timeline(),  // A result's tag is its instruction's index.
  ops: List<Op> = [],
}

spec fn Translator.has_added(self, index: Int) -> Bool {
  @current == function_of(@sites, index) and @timeline.record() == record_before(@sites, index + 1)
}

// Adds an instruction's ops, or a trap op if it's bound to trap.
fn Translator.add(edit self, index: Size) {
  proved require is_outlined_program(@sites, @functions) and index < @sites.size
  proved require is_function(@sites, index)
    or (is_label(@sites, index) and @current == function_of(@sites, index))
    or @has_added(index - 1)
  claim @sites == old @sites and @functions == old @functions and @has_added(index)
  claim (old @ops).is_prefix_of(@ops) and translates(@sites, index, @ops[old @ops.size..])
  claim every op in @ops[old @ops.size..] { is_unlinked(op, @sites.size) }

  proof {
    translation.a_cycle_can_always_start(@sites, index)
    translation.next_record(@sites, index)
    layout.outline_has_target(@sites, @functions, index)
  }

  @try_to_add(index) catch fault { @ops.push(:trap(fault)) }
}

fn Translator.try_to_add(edit self, index: Size) fails Fault {
  spec before = (old @timeline).record()
  proved require is_outlined_program(@sites, @functions) and index < @sites.size
  proved require is_function(@sites, index) or @current == function_of(@sites, index)
  proved require is_function(@sites, index) or is_label(@sites, index) or before.can_start_cycle()
  claim @sites == old @sites and @functions == old @functions
  claim @current == function_of(@sites, index)
  claim @timeline.record() == record_after_instruction(@sites, index, before)
  claim if fails fault {
    certain_fault(@sites, index, before) == fault and @ops == old @ops
  }

  claim if succeeds {
    certain_fault(@sites, index, before) is none
      and (old @ops).is_prefix_of(@ops)
      and is_made_from(@sites, index, before, @ops[old @ops.size..])
  }

  proof layout.outline_has_target(@sites, @functions, index)
  instruction = @sites[index].instruction
  match instruction {
    :function(parameters, _) => {
      @current = function_at(index, @sites, @functions)
      @timeline.begin(parameters, index)
    }
    :label(count) => @timeline.begin(count, index)
    :jump(label, ages) =>
      @ops.push(:jump(branch_to(@functions[@current].labels[label], @list(ages))))
    :jump_if(age, label, ages) => {
      condition = @slot(age)
      carried = @list(ages)

      // A branch that isn't taken carries nothing, so its count can't be wrong.
      branch = branch_to(@functions[@current].labels[label], carried) catch fault {
        @ops.push(:trap_if(condition, fault))
        return
      }

      @ops.push(:jump_if(condition, branch))
    }
    :call(function, ages) => {
      callee = @functions[function]
      @ops.push(:call(branch_to(callee.entry, @list(ages))))
      @ops.push(:receive(receive(edit @timeline, callee.results, index)))
    }
    :ret(ages) => {
      listed = @list(ages)
      check_count(@functions[@current].results, listed)
      @ops.push(:ret(listed))
    }
    :wait => {}
    :constant(value) => @ops.push(:constant(@timeline.start(1, index), value))
    :renew(age) => {
      from = @slot(age)
      @ops.push(:move(@timeline.start(1, index), from))
    }
    :spill(cell, age) => @ops.push(:spill(cell, @slot(age)))
    :fill(cell) => @ops.push(:fill(@timeline.start(1, index), cell))
    :compute(operator, left, right) => @compute(operator, @slot(left), @slot(right), index)
  }

  if instruction.takes_a_cycle() { @timeline.end_cycle() }
}

// Puts a call's results on the belt, and returns their slots.
fn receive(edit timeline: Timeline, count: Count, index: Size) -> Listed {
  spec before = (old timeline).record()
  proved require before.can_start_cycle()
  claim timeline.record() == translation.with_call_results(before, count, index)
    and result.count == count
  claim every age in 0..count { result.slots[age] == timeline.record().slot(age) }

  // The last result joins first, so that the first ends up in front.
  var slots: [Slot; belt_size] = [0; belt_size]
  for position in reverse 0..count {
    invariant timeline.record() == translation.with_call_results(before, count - position, index)
    invariant every done in position..count {
      slots[done] == timeline.record().slot(done - position)
    }

    slots[position] = timeline.receive(index)
  }

  Listed { count, slots }
}

fn Translator.compute(edit self, operator: Operator, left: Slot, right: Slot, index: Size) {
  spec before = (old @timeline).record()
  proved require before.can_start_cycle()
  claim @timeline.record() == translation.with_operator_results(before, operator, index)
  claim @ops == old @ops + [translation.op_for(operator, before, left, right, index)]

  to = @timeline.start(operator.cycles, index)
  op: Op = match operator {
    :add => :add(to, left, right)
    :sub => :sub(to, left, right)
    :mul => :mul(to, left, right)
    // The quotient starts after the remainder, so that it ends up in front.
    :div => :div(@timeline.start(operator.cycles, index), to, left, right)
    :bit_and => :bit_and(to, left, right)
    :bit_or => :bit_or(to, left, right)
    :bit_xor => :bit_xor(to, left, right)
    :shift_left => :shift_left(to, left, right)
    :shift_right => :shift_right(to, left, right)
    :equal => :equal(to, left, right)
    :less => :less(to, left, right)
  }

  @ops.push(op)
}

fn Translator.slot(self, age: Age) -> Slot fails Fault {
  @timeline.get(age)?.slot else fail :empty_position(age)
}

fn Translator.list(self, ages: Ages) -> Listed fails Fault {
  spec record = @timeline.record()
  spec empty = ages.first_where(age => age >= record.size())
  claim if succeeds { empty is none and lists(result, record, ages) }
  claim if fails fault { empty is some(age) and fault == :empty_position(age) }

  var slots: [Slot; belt_size] = [0; belt_size]
  for position, age in ages { slots[position] = @slot(age) }
  Listed { count: u8(ages.size), slots }
}

fn branch_to(entry: Entry, carried: Listed) -> Branch fails Fault {
  check_count(entry.count, carried)
  Branch { target: entry.start, carried }
}

fn check_count(expected: Count, listed: Listed) fails Fault {
  if listed.count != expected { fail :wrong_count(expected, listed.count) }
}
