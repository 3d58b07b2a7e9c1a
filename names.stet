// Turns names into numbers, and finds the first line at fault.

import ./instructions { Count, Target, belt_size }
import ./refusals { NameKind, Reason, Refusal }
import ./steps { Action, Block, Function, Span, Step, Values }
import ./syntax { Statement }

// The functions that come before the first fault, and that fault if there is one.
pub data Resolved { functions: List<Function>, refusal: Refusal? }

pub fn resolve(sources: [syntax.Function]) -> Resolved {
  numbers = first_positions(sources.map(source => source.name))
  var functions = List<Function>()
  for number in 0..sources.size {
    function = resolve_function(sources, numbers, number) catch refusal {
      return Resolved { functions, refusal }
    }

    functions.push(function)
  }

  Resolved { functions, refusal: none }
}

// A name that's defined twice means the first.
fn first_positions(names: [Str]) -> Map<Str, Size> {
  claim every _, position in result { position < names.size }

  var positions = Map<Str, Size>()
  for position, name in names { _ = positions.get_or_insert(name, position) }
  positions
}

// What the names in one function may refer to.
type Scope {
  sources: [syntax.Function],
  functions: read Map<Str, Size>,
  source: read syntax.Function,
  results: Count,
  labels: Map<Str, Size>,
  values: Set<Str> = Set(),  // A value's number is its position here.
}
  claim every _, number in @functions { number < @sources.size }
  claim every _, label in @labels { label + 1 < @source.blocks.size }

fn resolve_function(sources: [syntax.Function], functions: Map<Str, Size>, number: Size) -> Function
    fails Refusal {
  proved require number < sources.size and every _, each in functions { each < sources.size }

  source = sources[number]
  line = source.blocks[0].line
  if functions.get(source.name) != number {
    fail Refusal { line, reason: :already_defined(:function, source.name) }
  }

  results = Count.of(result_count(source))
    else fail Refusal { line, reason: :too_many_values(source.results) }
  labels = first_positions(source.blocks[1..].map(block => block.name))
  var scope = Scope { sources, functions, source, results, labels }

  first = scope.block(source.blocks[0])
  lasting =
    first.steps.first_where(step => step.action.is_branch())?.results.first else scope.values.size
  var blocks: List<Block> = [first]
  for label, block in source.blocks[1..] {
    if scope.labels.get(block.name) != label {
      fail Refusal { line: block.line, reason: :already_defined(:label, block.name) }
    }

    scope.forget_values_from(lasting)
    blocks.push(scope.block(block))
  }

  Function { results, blocks }
}

// A number of results that's beyond 64 bits is too many, like any other above 16.
fn result_count(source: syntax.Function) -> Int { source.results.to_int() else Int.max_value() }

fn Scope.forget_values_from(edit self, first: Size) {
  for position in reverse first..@values.size {
    name = @values.key_at(position)
    @values.swap_remove(name)
  }
}

fn Scope.block(edit self, block: syntax.Block) -> Block fails Refusal {
  from block

  parameters = @define(block.parameters) catch reason { fail Refusal { line: block.line, reason } }
  var steps = List<Step>()
  for statement in block.statements {
    if steps.last() is some(last) and last.action.ends_block() {
      fail Refusal { line: statement.line, reason: :misplaced(statement.verb.word()) }
    }

    steps.push(@step(statement) catch reason { fail Refusal { line: statement.line, reason } })
  }

  if not (steps.last() is some(last) and last.action.ends_block()) {
    fail Refusal { line: steps.last()?.line else block.line, reason: :unended_block }
  }

  Block { line: block.line, parameters, steps }
}

fn Scope.step(edit self, statement: Statement) -> Step fails Reason {
  from statement

  operands = @look_up(statement.operands)
  results = @define(statement.results)
  action = @action(statement.verb, operands.size, results.count())
  Step(statement.line, action, operands, results)
}

// Checks that a verb has the right numbers of operands and results.
fn Scope.action(self, verb: syntax.Verb, operands: Size, results: Count) -> Action fails Reason {
  match verb {
    :jump(name) => :jump(@label(name, operands))
    :jump_if(name) => :jump_if(@label(name, operands - 1))
    :call(name) => {
      number = target(@functions, :function, name)
      check_count(name, @sources[number].blocks[0].parameters.size, operands)
      check_count(name, result_count(@sources[number]), results)
      :call(number)
    }
    :ret => {
      check_count("ret", @results, operands)
      :ret
    }
    :constant(numeral) => {
      check_count("constant", 1, results)
      :constant(numeral.to_int() else fail :constant_too_large(numeral))
    }
    :compute(operator) => {
      check_count(operator.name, 2, operands)
      check_count(operator.name, operator.results, results)
      :compute(operator)
    }
  }
}

fn Scope.label(self, name: Str, carried: Int) -> Target fails Reason {
  number = target(@labels, :label, name)
  check_count(name, @source.blocks[Int(number) + 1].parameters.size, carried)
  number
}

// The bytes have only 32 bits for the number of a function or a label.
fn target(positions: Map<Str, Size>, kind: NameKind, name: Str) -> Target fails Reason {
  position = positions.get(name) else fail :unknown_name(kind, name)
  Target.of(position) else fail :no_room
}

fn check_count(word: Str, expected: Int, given: Int) fails Reason {
  if given != expected { fail :wrong_count(word, expected, given) }
}

fn Scope.look_up(self, names: [Str]) -> Values fails Reason {
  check_length(names)
  names.map(name => Size(@values.position(name) else fail Reason.unknown_name(:value, name)))
}

fn Scope.define(edit self, names: [Str]) -> Span fails Reason {
  from names

  check_length(names)
  first = @values.size
  for name in names {
    if not @values.add(name) { fail :already_defined(:value, name) }
  }

  Span { first, end: @values.size }
}

fn check_length(names: [Str]) fails Reason {
  if names.get(belt_size) is some(extra) { fail :too_many_values(extra) }
}
