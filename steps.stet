// A program in text, once each of its names has become a number.

import ./instructions { Count, Operator, Target, belt_size }

// A value's position among those that are usable, in the order that they were defined. So every
// block after the first numbers its own values from the same place.
pub type Value = Size
pub type Values = List<Value> where it.size <= belt_size

// Some values that are defined together, from `first` up to but not including `end`.
pub data Span { first: Value, end: Value } where first <= end <= first + belt_size

pub fn Span.count(self) -> Count { u8(@end - @first) }

// Label n begins block n + 1.
pub data Function { results: Count, blocks: List<Block> }

// The values before its parameters are the first block's.
pub data Block { line: Int, parameters: Span, steps: List<Step> }

pub type Step {
  pub readonly line: Int,
  pub readonly action: Action,
  pub readonly operands: Values,
  pub readonly results: Span,
}
  claim is_step(@action, @operands, @results)

pub fn Step.new(line: Int, action: Action, take operands: Values, results: Span) -> Step {
  proved require is_step(action, operands, results)

  Step { line, action, operands, results }
}

// Whether the operands come before the results, and there are as many of each as the action needs.
pub spec fn is_step(action: Action, operands: Values, results: Span) -> Bool {
  (every value in operands { value < results.first }) and match action {
    :jump(_) | :ret => results.count() == 0
    :jump_if(_) => operands.size > 0 and results.count() == 0
    :call(_) => true
    :constant(_) => operands.is_empty() and results.count() == 1
    :compute(operator) => operands.size == 2 and results.count() == operator.results
  }
}

// The first operand of a jump_if is its condition.
pub type Action =
  | jump(Target)
  | jump_if(Target)
  | call(Target)
  | ret
  | constant(Int)
  | compute(Operator)

pub fn Action.is_branch(self) -> Bool { self is :jump(_) | :jump_if(_) }

pub fn Action.ends_block(self) -> Bool { self is :jump(_) | :ret }

pub fn Span.values(self) -> List<Value> { List.filled_by(@count(), at => @first + at) }

pub fn Step.distinct_operands(self) -> List<Value> {
  var values = List<Value>()
  for value in @operands { values.push_unique(value) }
  values
}
