// What README.md says of text and its names, worked out from its words alone. It uses the package's
// types and none of its code, so keep it that way.

import belt { Fault, Limits, Operator, Reason, Refusal }
import ./model

// `target` is a label, a function or a constant's digits.
pub data Line { number: Int, defines: List<Text>, verb: Text, target: Text, uses: List<Text> }

// A block begins with its function or label.
pub type Block = List<Line>
pub type Function = List<Block>

pub data Stop { fault: Fault, line: Int }

// The first character in a comment at which only some editors break a line, in text that's
// otherwise readable.
pub fn first_bad_comment(text: Str) -> Refusal? {
  chars = text.char_list()
  var line = 1, is_comment = false
  for at, char in chars {
    match char {
      '#' => is_comment = true
      '\n' => {
        line += 1
        is_comment = false
      }
      '\r' if chars.get(at + 1) == '\n' => {}
      '\r' | '\u{b}' | '\u{c}' | '\u{85}' | '\u{2028}' | '\u{2029}' if is_comment => {
        return Refusal { line, reason: :unreadable("{char}") }
      }
      else => {}
    }
  }

  none
}

pub fn parse(text: Str) -> List<Function> {
  var functions = List<Function>()
  for index, content in text.lines() {
    words = content.cut('#').0.words().map(word => copy word)
    if words.is_empty() { continue }
    line = parse_line(index + 1, words)
    if line.verb == "function" { functions.push([]) }
    edit blocks = functions[functions.size - 1]
    if line.verb is "function" | "label" { blocks.push([]) }
    blocks[blocks.size - 1].push(line)
  }

  functions
}

fn parse_line(number: Int, words: [Text]) -> Line {
  equals = words.find("=") else -1
  (verb, rest) = (words[equals + 1], words[equals + 2..])
  line = Line { number, defines: words[..max(equals, 0)], verb, target: "", uses: [] }
  match verb {
    "function" => Line { ..line, target: rest[0], defines: rest[1..rest.size - 2] }
    "label" => Line { ..line, target: rest[0], defines: rest[1..] }
    "jump_if" => Line { ..line, target: rest[1], uses: [rest[0]] + rest[2..] }
    "jump" | "call" | "constant" => Line { ..line, target: rest[0], uses: rest[1..] }
    else => Line { ..line, uses: rest }
  }
}

fn Line.is_branch(self) -> Bool { @verb is "jump" | "jump_if" }

fn destination(function: Function, branch: Line) -> Int {
  1 + (function[1..].find_where(block => block[0].target == branch.target) else never)
}

// Whether one of these lines begins a chain of branches that ends at a block.
fn leads_to(function: Function, lines: [Line], block: Int) -> Bool {
  var passed = copy lines, reached = Set<Int>()
  while passed.pop() is some(line) {
    if line.is_branch() and reached.add(destination(function, line)) {
      passed.extend(function[destination(function, line)])
    }
  }

  reached.has(block)
}

fn defines(lines: [Line], name: Text) -> Bool { lines.any(line => line.defines.has(name)) }

// Why a name in a block doesn't mean the first block's value, or none if it does.
fn cannot_borrow(function: Function, block: Int, name: Text) -> Reason? {
  unknown = Reason.unknown_name(:value, name)
  at = function[0].find_where(line => line.defines.has(name)) else return unknown
  if defines(function[block], name) { return unknown }
  branch = try function[0][..at].first_where(line => leads_to(function, [line], block))
  :skipped_definition(name, branch.number)
}

// The first name of a value that's unknown, skipped or already defined, in a function with no other
// fault.
pub fn first_bad_name(function: Function) -> Refusal? {
  early = function[0].split_where(line => line.is_branch()).first() else never
  for number, block in function {
    var usable = Set.of(if number == 0 { [] } else { early.flat_map(line => line.defines) })
    for line in block {
      for name in line.uses {
        if not usable.has(name) and cannot_borrow(function, number, name) is some(reason) {
          return Refusal { line: line.number, reason }
        }
      }

      for name in line.defines {
        if not usable.add(name) {
          return Refusal { line: line.number, reason: :already_defined(:value, name) }
        }
      }
    }
  }

  none
}

data Runner { functions: [Function], limits: Limits, jumps: Int = 0 }

pub fn run(functions: [Function], arguments: [Int], limits: Limits) -> List<Int> fails Stop {
  var runner = Runner { functions, limits }
  runner.call(0, arguments, 0)
}

fn Runner.call(edit self, number: Int, arguments: [Int], depth: Int) -> List<Int> fails Stop {
  blocks = @functions[number]
  var values = Map<Text, Int>(), first_values = Map<Text, Int>(), block = 0, at = 0
  assign(edit values, blocks[0][0], arguments)
  loop {
    at += 1
    line = blocks[block][at]
    operands = line.uses.map(name => values[name])
    match line.verb {
      "ret" => return operands
      "jump_if" if operands[0] == 0 => {}
      "jump" | "jump_if" => {
        @count_jump(line)
        if block == 0 { first_values = values } else { values = first_values }
        block = destination(blocks, line)
        at = 0
        assign(edit values, blocks[block][0], operands[Int(line.verb == "jump_if")..])
      }
      "call" => {
        @count_jump(line)
        if depth == @limits.max_depth { fail Stop { fault: :too_deep, line: line.number } }
        callee = @functions.find_where(each => each[0][0].target == line.target) else never
        assign(edit values, line, @call(callee, operands, depth + 1))
      }
      "constant" => assign(edit values, line, [line.target.to_int() else never])
      else => {
        operator = Operator.from_name(line.verb) else never
        results = model.compute(operator, operands[0], operands[1]) catch fault {
          fail Stop { fault, line: line.number }
        }

        assign(edit values, line, results)
      }
    }
  }
}

fn Runner.count_jump(edit self, line: Line) fails Stop {
  if @limits.max_jumps == @jumps { fail Stop { fault: :too_many_jumps, line: line.number } }
  @jumps += 1
}

fn assign(edit values: Map<Text, Int>, line: Line, given: [Int]) {
  expect line.defines.size == given.size
  for at, name in line.defines { values[name] = given[at] }
}

// The names that a block uses and doesn't define.
fn borrowed(block: Block) -> Set<Text> {
  Set.of(block.flat_map(line => line.uses)).difference(Set.of(block.flat_map(line => line.defines)))
}

fn shared(function: Function) -> Set<Text> {
  Set.of(function.flat_map(block => borrowed(block).keys()))
}

// How many values are still needed after each line, by its number.
pub fn needs(function: Function) -> List<(Int, Int)> {
  var counts = List<(Int, Int)>()
  for number, block in function {
    var needed = if number == 0 { shared(function) } else { borrowed(block) }

    // The other shared values are needed too, even if this block has its own of the same names.
    elsewhere = shared(function).size - needed.size
    for line in reverse block {
      counts.push((line.number, needed.size + elsewhere))
      for name in line.defines { needed.swap_remove(name) }
      needed.extend(line.uses)
    }
  }

  counts.sorted()
}

// The ages in each instruction of a block that needs nothing but waits, or none if it needs more.
pub fn plain_ages(function: Function, number: Int) -> List<(Text, List<Int>)>? {
  block = function[number]
  if number == 0 and not shared(function).is_empty() { return none }

  var queue = Queue { belt: block[0].defines }
  var code: List<(Text, List<Int>)> = [(block[0].verb, [])]
  for line in block[1..] {
    while queue.pending.any(((name, _)) => line.uses.has(name)) {
      code.push(("wait", []))
      queue.end_cycle()
    }

    if not line.uses.all(name => queue.belt.first_items(16).has(name)) { return none }
    code.push((line.verb, line.uses.map(name => queue.belt.find(name) else never)))
    match line.verb {
      "jump" | "jump_if" | "ret" | "call" => queue.belt = line.defines + queue.belt.first_items(16)
      else => {
        cycles = if line.verb == "div" { 4 } else if line.verb == "mul" { 3 } else { 1 }
        for name in reverse line.defines { queue.pending.push((name, queue.cycle + cycles)) }
        queue.end_cycle()
      }
    }
  }

  code
}

data Queue { belt: List<Text>, pending: List<(Text, Int)> = [], cycle: Int = 0 }

fn Queue.end_cycle(edit self) {
  @cycle += 1
  for (name, due) in @pending {
    if due == @cycle { @belt.insert(0, name) }
  }

  @pending.retain(((_, due)) => due > @cycle)
}
