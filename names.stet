// Turns names into numbers, and finds the first line at fault. The names of functions and labels
// are looked up here, and those of values in scope.stet.

import ./instructions { Count, Target }
import ./paths
import ./refusals { NameKind, Reason, Refusal }
import ./scope { FirstValues, Scope }
import ./steps { Action, Block, Function, Signature, Span, Step, is_well_formed }
import ./syntax { Statement }

// The functions that come before the first fault, and that fault if there is one.
pub data Resolved { functions: List<Function>, refusal: Refusal? }

pub fn resolve(sources: [syntax.Function]) -> Resolved {
  claim never panics
  claim terminates
  claim if result.refusal is none {
    result.functions.size == sources.size and is_well_formed(result.functions)
  }

  numbers = first_positions(sources.map(source => source.name))
  var functions = List<Function>()
  for number in 0..sources.size {
    invariant functions.size == number and every at, function in functions {
      function.signature() == signature_of(sources[at])
        and function.is_well_formed(sources.map(signature_of))
    }

    function = resolve_function(sources, numbers, number) catch refusal {
      return Resolved { functions, refusal }
    }

    functions.push(function)
  }

  prove functions.map(each => each.signature()) == sources.map(signature_of)
  Resolved { functions, refusal: none }
}

spec fn signature_of(source: syntax.Function) -> Signature {
  Signature { parameters: source.blocks[0].parameters.size, results: result_count(source) }
}

// A name that's defined twice means the first.
fn first_positions(names: [Str]) -> Map<Str, Size> {
  claim every _, position in result { position < names.size }

  var positions = Map<Str, Size>()
  for position, name in names { _ = positions.get_or_insert(name, position) }
  positions
}

fn resolve_function(sources: [syntax.Function], functions: Map<Str, Size>, number: Size) -> Function
    fails Refusal {
  proved require number < sources.size and every _, each in functions { each < sources.size }
  claim if succeeds {
    result.signature() == signature_of(sources[number])
      and result.is_well_formed(sources.map(signature_of))
  }

  context = Context(sources, functions, number)
  (first, values) = context.first_block()
  onward = context.onward()
  exits = paths.find_exits(first, onward)
  later = context.later_blocks(first, values, exits)
  function = Function { results: context.results, blocks: [first] + later }
  proof resolved_blocks_fit(context, function, exits, onward)
  function
}

// What stays the same throughout one function: its header, and where it can call or branch to.
type Context {
  sources: [syntax.Function],
  functions: read Map<Str, Size>,
  source: read syntax.Function,
  results: Count,
  labels: Map<Str, Size>,
}
  claim every _, number in @functions { number < @sources.size }
  claim every _, label in @labels { label + 1 < @source.blocks.size }

// Checks a function's name and its number of results.
fn Context.new(sources: [syntax.Function], functions: Map<Str, Size>, number: Size) -> Context
    fails Refusal {
  proved require number < sources.size and every _, each in functions { each < sources.size }
  claim if succeeds {
    result.sources == sources
      and result.source == sources[number]
      and result.results == result_count(sources[number])
  }

  source = sources[number]
  line = source.blocks[0].line
  if functions.get(source.name) != number {
    fail Refusal { line, reason: :already_defined(:function, source.name) }
  }

  results = Count.of(result_count(source))
    else fail Refusal { line, reason: :too_many_values(source.results) }
  labels = first_positions(source.blocks[1..].map(block => block.name))
  Context { sources, functions, source, results, labels }
}

// A number of results that's beyond 64 bits is too many, like any other above 16.
fn result_count(source: syntax.Function) -> Int { source.results.to_int() else Int.max_value() }

// Returns the labels that each label's block branches to. An unknown one is left to be refused when
// its line comes.
fn Context.onward(self) -> List<List<Size>> {
  claim @has_branches(result)

  @source.blocks[1..].map(block => block.body().filter_map(each => @destination(each.verb)))
}

fn Context.destination(self, verb: syntax.Verb) -> Size? {
  if verb is :jump(name) | :jump_if(name) { @labels.get(name) } else { none }
}

fn Context.first_block(self) -> (Block, FirstValues) fails Refusal {
  claim if succeeds {
    @resolves_to(@source.blocks[0], result.0)
      and result.0.parameters.first == 0
      and every step in result.0.steps { step.results.first <= result.1.count() }
  }

  var scope = Scope.of_first_block()
  block = @block(@source.blocks[0], edit scope)
  values = FirstValues(block, scope)
  (block, values)
}

// Each block's lasting values are those that come before its exit from the first.
fn Context.later_blocks(self, first: Block, values: FirstValues, exits: [Size]) -> List<Block>
    fails Refusal {
  proved require exits.size + 1 == @source.blocks.size and every exit in exits {
    exit < first.steps.size and first.steps[exit].results.first <= values.count()
  }

  claim if succeeds {
    result.size == exits.size and every label, block in result {
      @resolves_to(@source.blocks[label + 1], block)
        and block.parameters.first == first.steps[exits[label]].results.first
    }
  }

  var blocks = List<Block>()
  for label, block in @source.blocks[1..] {
    if @labels.get(block.name) != label {
      fail Refusal { line: block.line, reason: :already_defined(:label, block.name) }
    }

    var scope = Scope.of_later_block(block, values, first.steps[exits[label]])
    blocks.push(@block(block, edit scope))
  }

  blocks
}

// Whether a block is well formed, and has one step for each statement of its source.
spec fn Context.resolves_to(self, source: syntax.Block, block: Block) -> Bool {
  block.is_well_formed()
    and block.parameters.count() == source.parameters.size
    and block.steps.size == source.statements.size
    and every at, step in block.steps {
      @has_counts(step)
        and @goes_the_same_way(source.statements[at].verb, step.action)
        and block.parameters.end <= step.results.first
    }
}

// Whether each label's list has every label that its block branches to, and only real ones.
spec fn Context.has_branches(self, onward: [List<Size>]) -> Bool {
  onward.size + 1 == @source.blocks.size and every label, targets in onward {
    (every to in targets { to < onward.size })
      and every statement in @source.blocks[label + 1].body() {
        if @destination(statement.verb) is some(to) { targets.has(to) }
      }
  }
}

spec fn Context.label_counts(self) -> [Int] {
  @source.blocks[1..].map(label => Int(label.parameters.size))
}

spec fn Context.has_counts(self, step: Step) -> Bool {
  step.has_counts(@sources.map(signature_of), @label_counts(), @results)
}

spec fn Context.goes_the_same_way(self, verb: syntax.Verb, action: Action) -> Bool {
  action.ends_block() == (verb is :jump(_) | :ret) and action.label() == @destination(verb)
}

fn Context.block(self, block: syntax.Block, edit scope: Scope) -> Block fails Refusal {
  from block

  // The block's values are numbered from the scope's next free number.
  claim if succeeds {
    @resolves_to(block, result)
      and result.parameters.first == (old scope).next_value()
      and result.parameters.end <= scope.next_value()
      and every step in result.steps { step.results.first <= scope.next_value() }
  }

  parameters = scope.define(block.parameters) catch reason {
    fail Refusal { line: block.line, reason }
  }

  var steps = List<Step>()
  for statement in block.statements {
    invariant scope.next_value() == (steps.last()?.results.end else parameters.end)
      and parameters.end <= scope.next_value()
    invariant every at, step in steps {
      @has_counts(step)
        and (at + 1 == steps.size or not step.action.ends_block())
        and step.results.first == (if at == 0 { parameters.end } else { steps[at - 1].results.end })
        and parameters.end <= step.results.first <= scope.next_value()
        and @goes_the_same_way(block.statements[at].verb, step.action)
    }

    line = statement.line
    if steps.last() is some(last) and last.action.ends_block() {
      fail Refusal { line, reason: :misplaced(statement.verb.word()) }
    }

    steps.push(@step(statement, edit scope) catch reason { fail Refusal { line, reason } })
  }

  if not (steps.last() is some(last) and last.action.ends_block()) {
    fail Refusal { line: steps.last()?.line else block.line, reason: :unended_block }
  }

  Block { line: block.line, parameters, steps }
}

fn Context.step(self, statement: Statement, edit scope: Scope) -> Step fails Reason {
  from statement
  claim if succeeds {
    @has_counts(result)
      and @goes_the_same_way(statement.verb, result.action)
      and result.results == Span { first: (old scope).next_value(), end: scope.next_value() }
  }

  operands = scope.look_up(statement.operands)
  results = scope.define(statement.results)
  action = @action(statement.verb, operands.size, results.count())
  Step(statement.line, action, operands, results)
}

// Checks that a verb has the right numbers of operands and results.
fn Context.action(self, verb: syntax.Verb, operands: Size, results: Count) -> Action fails Reason {
  match verb {
    :jump(name) => :jump(@label(name, operands))
    :jump_if(name) => :jump_if(@label(name, operands - 1))
    :call(name) => {
      number = target(@functions, :function, name)
      check_count(name, @sources[number].blocks[0].parameters.size, operands)
      check_count(name, result_count(@sources[number]), results)
      :call(number)
    }
    :ret => {
      check_count("ret", @results, operands)
      :ret
    }
    :constant(numeral) => {
      check_count("constant", 1, results)
      :constant(numeral.to_int() else fail :constant_too_large(numeral))
    }
    :compute(operator) => {
      check_count(operator.name, 2, operands)
      check_count(operator.name, operator.results, results)
      :compute(operator)
    }
  }
}

fn Context.label(self, name: Str, carried: Int) -> Target fails Reason {
  number = target(@labels, :label, name)
  check_count(name, @source.blocks[Int(number) + 1].parameters.size, carried)
  number
}

// The bytes have only 32 bits for the number of a function or a label.
fn target(positions: Map<Str, Size>, kind: NameKind, name: Str) -> Target fails Reason {
  position = positions.get(name) else fail :unknown_name(kind, name)
  Target.of(position) else fail :no_room
}

fn check_count(word: Str, expected: Int, given: Int) fails Reason {
  if given != expected { fail :wrong_count(word, expected, given) }
}

// Blocks that were resolved one by one make a function in which no branch skips a lasting value.
proof fn resolved_blocks_fit(
  context: Context,
  function: Function,
  exits: [Size],
  onward: [List<Size>],
) {
  spec first = function.blocks[0]

  require function.blocks.size == context.source.blocks.size, function.results == context.results
  require every at, block in function.blocks {
    context.resolves_to(context.source.blocks[at], block)
  }

  require context.has_branches(onward), paths.is_safe(exits, first.steps, onward)
  require first.parameters.first == 0,
    every label, exit in exits {
      function.blocks[label + 1].parameters.first == first.steps[exit].results.first
    }

  claim function.is_well_formed(context.sources.map(signature_of))

  prove function.blocks[1..].map(label => Int(label.parameters.count())) == context.label_counts()

  // A block with an earlier exit has no more lasting values.
  prove every later, step in first.steps {
    every earlier in 0..=later { first.steps[earlier].results.first <= step.results.first }
  }

  // The exits were found from all of the branches that the later blocks really have.
  prove every label, targets in onward {
    every step in function.blocks[label + 1].steps {
      if step.action.label() is some(to) { targets.has(to) }
    }
  }
}
