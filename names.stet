// Turns names into numbers, and finds the first line at fault.

import ./instructions { Count, Target, belt_size }
import ./paths
import ./refusals { NameKind, Reason, Refusal }
import ./steps { Action, Block, Function, Signature, Span, Step, Value, Values, is_well_formed }
import ./syntax { Statement }

// The functions that come before the first fault, and that fault if there is one.
pub data Resolved { functions: List<Function>, refusal: Refusal? }

pub fn resolve(sources: [syntax.Function]) -> Resolved {
  claim never panics
  claim terminates
  claim if result.refusal is none {
    result.functions.size == sources.size and is_well_formed(result.functions)
  }

  numbers = first_positions(sources.map(source => source.name))
  var functions = List<Function>()
  for number in 0..sources.size {
    invariant functions.size == number and every at, function in functions {
      function.signature() == signature_of(sources[at])
        and function.is_well_formed(sources.map(signature_of))
    }

    function = resolve_function(sources, numbers, number) catch refusal {
      return Resolved { functions, refusal }
    }

    functions.push(function)
  }

  prove functions.map(each => each.signature()) == sources.map(signature_of)
  Resolved { functions, refusal: none }
}

spec fn signature_of(source: syntax.Function) -> Signature {
  Signature { parameters: source.blocks[0].parameters.size, results: result_count(source) }
}

// A name that's defined twice means the first.
fn first_positions(names: [Str]) -> Map<Str, Size> {
  claim every _, position in result { position < names.size }

  var positions = Map<Str, Size>()
  for position, name in names { _ = positions.get_or_insert(name, position) }
  positions
}

// The first block's values, as a later block sees them.
type Outer {
  names: Set<Str> = Set(),  // A value's number is its position here.
  early: Size = 0,  // How many come before the first branch. No block can reuse their names.
  lasting: Size = 0,  // How many have been defined, however the block is reached.
  exit_line: Int = 0,  // The line of the earliest branch that skips the rest, if there are any.
  hidden: Set<Value> = Set(),  // Those whose names the block defines for itself.
}
  claim @lasting <= @names.size

fn Outer.new(first: Block, take names: Set<Str>) -> Outer {
  early = first.steps.first_where(step => step.action.is_branch())?.results.first else names.size
  Outer { names, early }
}

fn Outer.enter(edit self, block: syntax.Block, exit: Step) {
  proved require exit.results.first <= @names.size
  claim @lasting == exit.results.first

  @lasting = exit.results.first
  @exit_line = exit.line
  @hidden = Set()

  // A parameter needs no hiding, as nothing comes before it.
  for statement in block.body() {
    for name in statement.results {
      if @names.position(name) is some(value) and value >= @early { @hidden.add(value) }
    }
  }
}

fn Outer.find(self, name: Str) -> Value fails Reason {
  value = Size(@names.position(name) else fail :unknown_name(:value, name))
  if @hidden.has(value) { fail :unknown_name(:value, name) }
  if value >= @lasting { fail :skipped_definition(name, @exit_line) }
  value
}

fn Outer.is_early(self, name: Str) -> Bool {
  @names.position(name) is some(value) and value < @early
}

// What the names in one function may refer to.
type Scope {
  sources: [syntax.Function],
  functions: read Map<Str, Size>,
  source: read syntax.Function,
  results: Count,
  labels: Map<Str, Size>,
  outer: Outer = Outer {},
  own: Set<Str> = Set(),  // The current block's values, whose numbers follow the lasting ones.
}
  claim every _, number in @functions { number < @sources.size }
  claim every _, label in @labels { label + 1 < @source.blocks.size }

fn resolve_function(sources: [syntax.Function], functions: Map<Str, Size>, number: Size) -> Function
    fails Refusal {
  proved require number < sources.size and every _, each in functions { each < sources.size }
  claim if succeeds {
    result.signature() == signature_of(sources[number])
      and result.is_well_formed(sources.map(signature_of))
  }

  source = sources[number]
  line = source.blocks[0].line
  if functions.get(source.name) != number {
    fail Refusal { line, reason: :already_defined(:function, source.name) }
  }

  results = Count.of(result_count(source))
    else fail Refusal { line, reason: :too_many_values(source.results) }
  labels = first_positions(source.blocks[1..].map(block => block.name))
  var scope = Scope { sources, functions, source, results, labels }

  first = scope.block(source.blocks[0])
  scope.outer = Outer(first, replace(edit scope.own, Set()))
  onward = source.blocks[1..].map(block => scope.destinations(block))
  exits = paths.find_exits(first, onward)
  spec first_steps = first.steps
  spec lasting = exits.map(exit => first_steps[exit].results.first)

  var blocks: List<Block> = [first]
  for label, block in source.blocks[1..] {
    // Each later block starts from its lasting values, which every branch to it has.
    invariant blocks.size == label + 1 and blocks[0].steps == first_steps
    invariant every at, done in blocks {
      scope.accepts(done)
        and done.parameters.count() == source.blocks[at].parameters.size
        and done.parameters.first == (if at == 0 { 0 } else { lasting[at - 1] })
        and every step in done.steps {
          if step.action.label() is some(to) {
            to < lasting.size
              and lasting[to]
                <= (if at == 0 { step.results.first } else { done.parameters.first })
                <= step.results.first
          }
        }
    }

    if scope.labels.get(block.name) != label {
      fail Refusal { line: block.line, reason: :already_defined(:label, block.name) }
    }

    // Naming `first` here would make `blocks` start with a copy of it.
    scope.outer.enter(block, blocks[0].steps[exits[label]])
    scope.own = Set()
    blocks.push(scope.block(block))
  }

  prove blocks[1..].map(label => Int(label.parameters.count())) == scope.label_counts()
  Function { results, blocks }
}

// A number of results that's beyond 64 bits is too many, like any other above 16.
fn result_count(source: syntax.Function) -> Int { source.results.to_int() else Int.max_value() }

// The labels that a block branches to. An unknown one is left to be refused when its line comes.
fn Scope.destinations(self, block: syntax.Block) -> List<Size> {
  block.body().filter_map(statement => @destination(statement.verb))
}

fn Scope.destination(self, verb: syntax.Verb) -> Size? {
  if verb is :jump(name) | :jump_if(name) { @labels.get(name) } else { none }
}

fn Scope.next_value(self) -> Value { @outer.lasting + @own.size }

spec fn Scope.label_counts(self) -> [Int] {
  @source.blocks[1..].map(label => Int(label.parameters.size))
}

spec fn Scope.has_counts(self, step: Step) -> Bool {
  step.has_counts(@sources.map(signature_of), @label_counts(), @results)
}

spec fn Scope.goes_the_same_way(self, verb: syntax.Verb, action: Action) -> Bool {
  action.ends_block() == (verb is :jump(_) | :ret) and action.label() == @destination(verb)
}

spec fn Scope.accepts(self, block: Block) -> Bool {
  block.is_well_formed() and every step in block.steps { @has_counts(step) }
}

fn Scope.block(edit self, block: syntax.Block) -> Block fails Refusal {
  from block

  // The block's values are numbered from the next free number, and each statement is one step.
  claim if succeeds {
    @accepts(result)
      and result.parameters.first == (old self).next_value()
      and result.parameters.count() == block.parameters.size
      and result.parameters.end <= @next_value()
      and (every step in result.steps {
        result.parameters.end <= step.results.first <= @next_value()
      })
      and result.steps.size == block.statements.size
      and every at, step in result.steps {
        @goes_the_same_way(block.statements[at].verb, step.action)
      }
  }

  parameters = @define(block.parameters) catch reason { fail Refusal { line: block.line, reason } }
  var steps = List<Step>()
  for done, statement in block.statements {
    invariant steps.size == done
    invariant @next_value() == (steps.last()?.results.end else parameters.end)
      and parameters.end <= @next_value()
    invariant every at, step in steps {
      @has_counts(step)
        and (at + 1 == steps.size or not step.action.ends_block())
        and step.results.first == (if at == 0 { parameters.end } else { steps[at - 1].results.end })
        and parameters.end <= step.results.first <= @next_value()
        and @goes_the_same_way(block.statements[at].verb, step.action)
    }

    if steps.last() is some(last) and last.action.ends_block() {
      fail Refusal { line: statement.line, reason: :misplaced(statement.verb.word()) }
    }

    steps.push(@step(statement) catch reason { fail Refusal { line: statement.line, reason } })
  }

  if not (steps.last() is some(last) and last.action.ends_block()) {
    fail Refusal { line: steps.last()?.line else block.line, reason: :unended_block }
  }

  Block { line: block.line, parameters, steps }
}

fn Scope.step(edit self, statement: Statement) -> Step fails Reason {
  from statement
  claim if succeeds {
    @has_counts(result)
      and @goes_the_same_way(statement.verb, result.action)
      and result.results == Span { first: (old self).next_value(), end: @next_value() }
  }

  operands = @look_up(statement.operands)
  results = @define(statement.results)
  action = @action(statement.verb, operands.size, results.count())
  Step(statement.line, action, operands, results)
}

// Checks that a verb has the right numbers of operands and results.
fn Scope.action(self, verb: syntax.Verb, operands: Size, results: Count) -> Action fails Reason {
  match verb {
    :jump(name) => :jump(@label(name, operands))
    :jump_if(name) => :jump_if(@label(name, operands - 1))
    :call(name) => {
      number = target(@functions, :function, name)
      check_count(name, @sources[number].blocks[0].parameters.size, operands)
      check_count(name, result_count(@sources[number]), results)
      :call(number)
    }
    :ret => {
      check_count("ret", @results, operands)
      :ret
    }
    :constant(numeral) => {
      check_count("constant", 1, results)
      :constant(numeral.to_int() else fail :constant_too_large(numeral))
    }
    :compute(operator) => {
      check_count(operator.name, 2, operands)
      check_count(operator.name, operator.results, results)
      :compute(operator)
    }
  }
}

fn Scope.label(self, name: Str, carried: Int) -> Target fails Reason {
  number = target(@labels, :label, name)
  check_count(name, @source.blocks[Int(number) + 1].parameters.size, carried)
  number
}

// The bytes have only 32 bits for the number of a function or a label.
fn target(positions: Map<Str, Size>, kind: NameKind, name: Str) -> Target fails Reason {
  position = positions.get(name) else fail :unknown_name(kind, name)
  Target.of(position) else fail :no_room
}

fn check_count(word: Str, expected: Int, given: Int) fails Reason {
  if given != expected { fail :wrong_count(word, expected, given) }
}

fn Scope.look_up(self, names: [Str]) -> Values fails Reason {
  check_length(names)
  names.map(name => @find(name))
}

fn Scope.find(self, name: Str) -> Value fails Reason {
  position = @own.position(name) else return @outer.find(name)
  @outer.lasting + position
}

fn Scope.define(edit self, names: [Str]) -> Span fails Reason {
  from names

  check_length(names)
  first = @next_value()
  for name in names {
    if @outer.is_early(name) or not @own.add(name) { fail :already_defined(:value, name) }
  }

  Span { first, end: @next_value() }
}

fn check_length(names: [Str]) fails Reason {
  if names.get(belt_size) is some(extra) { fail :too_many_values(extra) }
}
