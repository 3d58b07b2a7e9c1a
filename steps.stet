// A program in text, once each of its names has become a number.
//
// A function's later blocks can use values from its first. Four words tell those values apart:
// - The *early* ones come before the first block's first branch. Every later block has them, and
//   none can reuse their names.
// - A later block's *lasting* ones are those that every way to it has defined, and are all that it
//   may use. They're the early ones, and any others that come before its exit (paths.stet).
// - The *shared* ones are those that some later block really uses. Each has a cell of its own, its
//   home, until the function's end (room.stet).
// - A later block's *inherited* ones are both lasting and shared. It starts with each in its home.

import ./instructions { Count, Instruction, Operator, Target, belt_size }

// A value's position among those that a block is sure to have, in the order that they were defined.
// So a later block numbers its own values after its lasting ones.
pub type Value = Size
pub type Values = List<Value> where it.size <= belt_size

// Some values that are defined together, from `first` up to but not including `end`.
pub data Span { first: Value, end: Value } where first <= end <= first + belt_size

pub fn Span.count(self) -> Count { u8(@end - @first) }

// Label n begins block n + 1.
pub data Function { results: Count, blocks: List<Block> } where blocks.size > 0

// The function or label that begins a block.
pub fn Function.header(self, block: Size) -> Instruction {
  proved require block < @blocks.size

  count = @blocks[block].parameters.count()
  if block == 0 { :function(count, @results) } else { :label(count) }
}

// The values before its parameters are its lasting ones.
pub data Block { line: Int, parameters: Span, steps: List<Step> }

pub type Step {
  pub readonly line: Int,
  pub readonly action: Action,
  pub readonly operands: Values,
  pub readonly results: Span,
}
  claim is_step(@action, @operands, @results)

pub fn Step.new(line: Int, action: Action, take operands: Values, results: Span) -> Step {
  proved require is_step(action, operands, results)

  Step { line, action, operands, results }
}

// Whether the operands come before the results, and there are as many of each as the action needs.
pub spec fn is_step(action: Action, operands: Values, results: Span) -> Bool {
  (every value in operands { value < results.first })
    and action.takes(operands.size)
    and action.gives(results.count())
}

// The first operand of a jump_if is its condition.
pub type Action =
  | jump(Target)
  | jump_if(Target)
  | call(Target)
  | ret
  | constant(Int)
  | compute(Operator)

pub fn Action.is_branch(self) -> Bool { self is :jump(_) | :jump_if(_) }

// Where a branch goes.
pub fn Action.label(self) -> Size? {
  if self is :jump(label) | :jump_if(label) { Size(label) } else { none }
}

pub fn Action.ends_block(self) -> Bool { self is :jump(_) | :ret }

pub spec fn Action.takes(self, operands: Int) -> Bool {
  match self {
    :jump(_) | :call(_) | :ret => true
    :jump_if(_) => operands > 0
    :constant(_) => operands == 0
    :compute(_) => operands == 2
  }
}

pub spec fn Action.gives(self, results: Int) -> Bool {
  match self {
    :jump(_) | :jump_if(_) | :ret => results == 0
    :call(_) => true
    :constant(_) => results == 1
    :compute(operator) => results == operator.results
  }
}

pub fn Span.values(self) -> List<Value> { List.filled_by(@count(), at => @first + at) }

pub fn Step.distinct_operands(self) -> List<Value> {
  var values = List<Value>()
  for value in @operands { values.push_unique(value) }
  values
}

// Whether each block ends and numbers its values in order, each list is as long as it should be,
// and no branch skips a value that's usable after it.
pub spec fn is_well_formed(functions: [Function]) -> Bool {
  every function in functions {
    function.is_well_formed(functions.map(each => each.signature()))
  }
}

pub spec data Signature { parameters: Int, results: Int }

pub spec fn Function.signature(self) -> Signature {
  Signature { parameters: @blocks[0].parameters.count(), results: @results }
}

pub spec fn Function.is_well_formed(self, signatures: [Signature]) -> Bool {
  @blocks[0].parameters.first == 0 and every at, block in @blocks {
    block.is_well_formed() and every step in block.steps {
      step.has_counts(
        signatures,
        @blocks[1..].map(label => Int(label.parameters.count())),
        @results,
      ) and @supplies(at, step)
    }
  }
}

// Whether a branch has all of the lasting values of its label's block. A later block has only its
// own lasting ones to pass on, and the first has all that it has defined so far.
pub spec fn Function.supplies(self, block: Int, step: Step) -> Bool {
  label = step.action.label() else return true
  from = @blocks.get(block) else return false
  available = if block == 0 { step.results.first } else { from.parameters.first }
  @blocks.get(label + 1) is some(target)
    and target.parameters.first <= available <= step.results.first
}

pub spec fn Block.is_well_formed(self) -> Bool {
  @steps.size > 0 and every at, step in @steps {
    step.action.ends_block() == (at + 1 == @steps.size)
      and step.results.first == if at == 0 { @parameters.end } else { @steps[at - 1].results.end }
  }
}

// `labels` is how many values each of its function's labels takes, and `results` how many it
// returns.
pub spec fn Step.has_counts(self, signatures: [Signature], labels: [Int], results: Int) -> Bool {
  match @action {
    :jump(label) => labels.get(label) == @operands.size
    :jump_if(label) => labels.get(label) == @operands.size - 1
    :call(function) => signatures.get(function)
      == Signature { parameters: @operands.size, results: @results.count() }
    :ret => @operands.size == results
    :constant(_) | :compute(_) => true
  }
}
