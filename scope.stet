// What the names of values mean in one block. steps.stet says which values are early or lasting.

import ./instructions { belt_size }
import ./refusals { Reason }
import ./steps { Block, Span, Step, Value, Values }
import ./syntax

pub type Scope {
  own: Set<Str> = Set(),  // The block's values so far, whose numbers follow its lasting ones.
  outer: Outer?,          // The first block has none.
}

pub fn Scope.of_first_block() -> Scope {
  claim result.next_value() == 0

  Scope { outer: none }
}

// `exit` is the first block's earliest step that leads to the block.
pub fn Scope.of_later_block(block: syntax.Block, first: FirstValues, exit: Step) -> Scope {
  proved require exit.results.first <= first.count()
  claim result.next_value() == exit.results.first

  hidden = first.hidden_by(block)
  Scope { outer: Outer { first, lasting: exit.results.first, exit_line: exit.line, hidden } }
}

fn Scope.first_own(self) -> Value { @outer?.lasting else 0 }

pub fn Scope.next_value(self) -> Value { @first_own() + @own.size }

pub fn Scope.look_up(self, names: [Str]) -> Values fails Reason {
  check_length(names)
  names.map(name => @find(name))
}

fn Scope.find(self, name: Str) -> Value fails Reason {
  if @own.position(name) is some(position) { return @first_own() + position }
  outer = @outer else fail :unknown_name(:value, name)
  outer.find(name)
}

pub fn Scope.define(edit self, names: [Str]) -> Span fails Reason {
  from names

  check_length(names)
  first = @next_value()
  for name in names {
    is_early = @outer is some(outer) and outer.first.is_early(name)
    if is_early or not @own.add(name) { fail :already_defined(:value, name) }
  }

  Span { first, end: @next_value() }
}

fn check_length(names: [Str]) fails Reason {
  if names.get(belt_size) is some(extra) { fail :too_many_values(extra) }
}

// The values of a function's first block, once it has been resolved.
pub type FirstValues {
  names: Set<Str>,  // A value's number is its position here.
  early: Size,      // How many of them are early.
}

// `scope` is the one that the block ended with.
pub fn FirstValues.new(block: Block, take scope: Scope) -> FirstValues {
  early =
    block.steps.first_where(step => step.action.is_branch())?.results.first else scope.own.size
  FirstValues { names: take scope.own, early }
}

pub spec fn FirstValues.count(self) -> Int { @names.size }

fn FirstValues.is_early(self, name: Str) -> Bool {
  @names.position(name) is some(value) and value < @early
}

// Returns those whose names a later block defines for itself.
fn FirstValues.hidden_by(self, block: syntax.Block) -> Set<Value> {
  var hidden = Set<Value>()

  // A parameter needs no hiding, as nothing comes before it.
  for statement in block.body() {
    for name in statement.results {
      if @names.position(name) is some(value) and value >= @early { hidden.add(value) }
    }
  }

  hidden
}

// The first block's values, as one later block sees them.
type Outer {
  first: read FirstValues,
  lasting: Size,   // How many of them are lasting.
  exit_line: Int,  // The line of the earliest branch that skips the rest, if there are any.
  hidden: Set<Value>,
}
  claim @lasting <= @first.count()

fn Outer.find(self, name: Str) -> Value fails Reason {
  value = Size(@first.names.position(name) else fail :unknown_name(:value, name))
  if @hidden.has(value) { fail :unknown_name(:value, name) }
  if value >= @lasting { fail :skipped_definition(name, @exit_line) }
  value
}
