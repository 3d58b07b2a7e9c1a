// Compares assembled text with the model of text: its room, its instructions and what it does.

import belt { Assembly, Instruction, Limits, Operator, Refusal, Trap }
import random { Rng }
import ./text_model { Function, Stop }
import ./texts

const limits = Limits { max_jumps: 400, max_depth: 3 }

data Signature { parameters: Size, results: Size }

// Writes good text that needs about `crowd` values at once.
data Author {
  rng: Rng,
  crowd: Size = 0,
  slow_chance: F64 = 0.0,
  lines: List<Text> = [],
  defined: Size = 0,
  own: List<Text> = [],      // The block's values that may be used again.
  lasting: List<Text> = [],  // The first block's values that any block may use.
}

fn Author.pick(edit self, choices: [Int]) -> Int { choices[@rng.below(choices.size)] }

fn Author.count(edit self) -> Size { @pick([0, 1, 1, 2, 3, 8, 14, 15, 16, 16]) }

fn Author.define(edit self, count: Size) -> Text {
  names = List.filled_by(count, at => "v{@defined + at}")
  @defined += count
  for name in names {
    has_space = @own.size + @lasting.size < @crowd and @rng.chance(0.95)
    if has_space or @own.is_empty() { @own.push(name) }
  }

  names.join(" ")
}

// A list is often of values that are all different, as that's the hardest to put on the belt.
fn Author.operands(edit self, count: Size) -> List<Text> {
  if count > 0 and @own.is_empty() { @lines.push("{@define(1)} = constant {@rng.below(3)}") }
  pool = @lasting + @own
  var choices = copy pool.last_items(@pick([2, 16, 20, 300])), names = List<Text>()
  for _ in 0..count {
    at = @rng.below(choices.size)
    names.push(choices[at])
    if choices.size > 1 and @rng.chance(0.97) { _ = choices.swap_remove(at) }
  }

  if @own.size + @lasting.size >= @crowd { @own.retain(name => not names.has(name)) }
  names
}

fn Author.statement(edit self, function: Int, functions: [Signature]) {
  callee = if @rng.chance(0.99) { functions.size - 1 } else { @rng.below(functions.size) }
  if @rng.chance(0.15) and (callee > function or @rng.chance(0.01)) {
    arguments = @operands(functions[callee].parameters).join(" ")
    results = @define(functions[callee].results)
    @lines.push("{results} {if results.is_empty() { "" } else { "=" }} call f{callee} {arguments}")
  } else if @rng.chance(0.2) {
    @lines.push("{@define(1)} = constant {Int.wrap(@rng.next())}")
  } else if @rng.chance(@slow_chance) and @rng.chance(0.5) {
    // Few values are 0 once they've been mixed with a constant.
    @lines.push("d{@defined} = constant {@rng.below(500)}")
    divisor = "d{@defined}"
    dividend = @operands(1)[0]
    @lines.push("{@define(2)} = div {dividend} {divisor}")
  } else {
    operator = if @rng.chance(@slow_chance) {
      Operator.mul
    } else {
      Operator.all[if @rng.chance(0.8) { @rng.below(2) } else { @rng.below(Operator.all.size) }]
    }

    operands = @operands(2).join(" ")
    @lines.push("{@define(operator.results)} = {operator.name} {operands}")
  }
}

// Lists some values. The first may be made of all the others, so that no wrong one goes unseen.
fn Author.last_list(edit self, count: Size) -> Text {
  var names = @operands(count)
  if count > 0 and @rng.chance(0.8) {
    for name in @own + @lasting {
      @defined += 1
      @lines.push("s{@defined} = sub {name} {names[0]}")
      names[0] = "s{@defined}"
    }
  }

  names.join(" ")
}

fn Author.function(edit self, number: Int, functions: [Signature]) {
  signature = functions[number]
  labels = List.filled_by(@rng.below(4), _ => @count())
  var first_own = 0
  @lasting.clear()
  for block in 0..=labels.size {
    @own.clear()
    if block == 0 {
      @lines.push("function f{number} {@define(signature.parameters)} -> {signature.results}")
    } else {
      if block == 1 { first_own = @defined }
      @defined = first_own  // Later blocks use the same names as each other.
      @lines.push("\nlabel l{block - 1} {@define(labels[block - 1])} # block {block}")
    }

    for _ in 0..@rng.below(4) + @crowd * @rng.below(3) { @statement(number, functions) }
    if block == 0 {
      @lasting = @own.split_off(@own.size - min(@own.size, @pick([0, 0, 2, 20, 240, 256])))
    }

    for label, count in labels {
      if count < 16 and @rng.chance(0.3) {
        operands = @operands(count + 1)
        @lines.push("c{block}_{label} = less {operands[0]} {operands[count]}")
        condition = if @rng.chance(0.7) { "c{block}_{label}" } else { operands[0] }
        @lines.push("jump_if {condition} l{label} {operands[1..].join(" ")}")
        for _ in 0..@rng.below(20) { @statement(number, functions) }
      }
    }

    label = if @rng.chance(0.9) { block } else { @rng.below(4) }
    @lines.push(match labels.get(label) {
      some(count) => "jump l{label} {@last_list(count)}"
      none => "ret {@last_list(signature.results)}"
    })
  }
}

fn generate(seed: Int) -> Text {
  var author = Author { rng: random.new(seed) }
  functions = List.filled_by(3, number => {
    Signature { parameters: author.count(), results: max(author.count(), Int(number == 0)) }
  })

  for number in 0..functions.size {
    author.crowd = author.pick(if number == 0 { [3, 14, 18, 40, 255, 256] } else { [1, 2, 8, 17] })
    author.slow_chance = [0.1, 0.5, 0.9][author.rng.below(3)]
    author.function(number, functions)
  }

  author.lines.join("\n")
}

// Puts a branch somewhere before the first, so that the values after it are skipped on the way to a
// new block. That block has its own values of some of the same names.
fn with_early_exit(text: Str, seed: Int) -> Text {
  var rng = random.new(seed), lines = text.lines().map(line => copy line)
  function = text_model.parse(text)[0]
  first_exit = function[0].first_where(line => line.verb is "jump" | "jump_if" | "ret") else never
  (at, end) = (1 + rng.below(first_exit.number - 1), function[0].size)
  own = ["given"] + function[0][at..].flat_map(line => line.defines).first_items(rng.below(30))
  results = lines[0].words().last()?.to_int() else never
  exit = ["label exit given"]
    + List.filled_by(own.size - 1, n => "{own[n + 1]} = add given {own[n]}")
    + ["ret {List.filled_by(results, n => own[n % own.size]).join(" ")}"]
  guard: List<Text> = ["leaves = constant {Int(rng.chance(0.2))}", "jump_if leaves exit leaves"]
  (lines[..at] + guard + lines[at..end] + exit + lines[end..]).join("\n")
}

// A short function with few names and many branches, whose only faults are in its values' names.
fn tangle(seed: Int) -> Text {
  var rng = random.new(seed), lines: List<Text> = ["function f a b -> 1", "c = less a b"]
  names = ["c", "a", "x", "y", "z"]
  labels = 2 + rng.below(4)
  for at in 2..names.size {
    while rng.chance(0.5) {
      lines.push("jump_if {names[rng.below(at)]} l{rng.below(labels)} b")
    }

    lines.push("{names[at]} = {["less", "mul", "sub"][rng.below(3)]} b {names[at - 1]}")
  }

  for label in 0..labels {
    lines.push(if rng.chance(0.6) { "jump l{rng.below(labels)} a" } else { "ret a" })
    lines.push("label l{label} {if rng.chance(0.1) { names[3 + rng.below(2)] } else { "p" }}")
    lines.push("q = sub {names[rng.below(5)]} b")
    if rng.chance(0.15) { lines.push("{names[3 + rng.below(2)]} = mul q a") }
    if rng.chance(0.3) { lines.push("jump_if c l{rng.below(labels)} q") }
    if rng.chance(0.5) {
      lines.push("jump_if {names[rng.below(5)]} done {names[rng.below(5)]} q")
    }
  }

  lines.join("\n") + "\nret q\nlabel done p q\nr = sub p q\nret r"
}

fn ages_of(instruction: Instruction) -> (Text, List<Int>) {
  ages: List<u8> = match instruction {
    :jump(_, listed) | :call(_, listed) | :ret(listed) => listed
    :jump_if(condition, _, listed) => [condition] + listed
    :compute(_, left, right) => [left, right]
    else => []
  }

  (copy "{instruction}".cut(' ').0, ages.map(age => Int(age)))
}

// Each statement has one instruction, with only waits before it if those are enough.
fn check_instructions(functions: [Function], assembly: Assembly) {
  sites = belt.decode(assembly.bytes)
  expect sites.map(site => assembly.line_of(site) else 0) == assembly.lines

  var at = 0
  for function in functions {
    for number, block in function {
      start = at
      for line in block {
        while sites[at].instruction is :wait | :spill(_, _) | :fill(_) {
          expect assembly.lines[at] == line.number
          at += 1
        }

        expect ages_of(sites[at].instruction).0 == line.verb and assembly.lines[at] == line.number
        at += 1
      }

      if text_model.plain_ages(function, number) is some(plain) {
        expect sites[start..at].map(site => ages_of(site.instruction)) == plain
      }
    }
  }

  expect at == sites.size
}

type Outcome = returned(List<Int>) | stopped(Stop)

fn check_run(functions: [Function], assembly: Assembly) -> Outcome {
  var rng = random.new(assembly.bytes.size)
  arguments = functions[0][0][0].defines.map(_ => Int.wrap(rng.next()))
  expected = Outcome.returned(text_model.run(functions, arguments, limits)) catch stop {
    Outcome.stopped(stop)
  }

  actual = Outcome.returned(belt.run(assembly.bytes, arguments, limits)) catch Trap(trap) {
    Outcome.stopped(Stop { fault: trap.fault, line: assembly.line_of(trap.site) else 0 })
  }

  expect actual == expected
  actual
}

// Returns how some good text ended.
fn compare(text: Str) -> Text {
  functions = text_model.parse(text)
  expect functions.all(function => text_model.first_bad_name(function) is none)
  needs = functions.flat_map(function => text_model.needs(function))
  crowded = needs.first_where(((_, count)) => count > 256)?.0
  assembly = belt.assemble(text) catch refusal {
    expect refusal.reason == :no_room and crowded == refusal.line
    return "no room"
  }

  expect crowded is none
  check_instructions(functions, assembly)
  match check_run(functions, assembly) {
    :returned(_) => if needs.any(((_, count)) => count == 256) { "just fitted" } else { "returned" }
    :stopped(stop) => "{stop.fault}"
  }
}

test "generated text agrees with the model" (seed: Int) {
  set_time_limit(120s)
  _ = compare(generate(seed))
}

test "four hundred texts agree with the model, and end in every way" {
  set_time_limit(120s)
  var endings = Map<Text, Int>()
  for seed in 0..400 { endings.increment(compare(generate(seed))) }
  expect endings.size == 6 and endings.all((_, count) => count >= 5)
}

test "four hundred texts with an early exit agree with the model, and end in every way" {
  set_time_limit(120s)
  var endings = Map<Text, Int>()
  for seed in 0..400 {
    endings.increment(compare(with_early_exit(generate(seed), seed)))
  }

  expect endings.size == 6 and endings.all((_, count) => count >= 5)
}

test "tangled branches are refused just where the model says, and otherwise agree with it" {
  set_time_limit(120s)
  var endings = Map<Text, Int>()
  for seed in 0..5000 {
    text = tangle(seed)
    if text_model.first_bad_name(text_model.parse(text)[0]) is some(expected) {
      expect texts.refusal(text) == expected
      endings.increment(match expected.reason {
        :unknown_name(_, _) => "unknown"
        :skipped_definition(_, _) => "skipped"
        else => "defined"
      })
    } else {
      endings.increment(compare(text))
    }
  }

  expect endings.size == 5 and endings.all((_, count) => count >= 50)
}

// If this fails, some text now gets other bytes or lines, or has changed between being accepted and
// refused. Users would see that even if its results are still right, as when a spill moves. Record
// a new number only if that's meant, or if `generate` has changed.
test "generated text keeps its bytes and its lines" {
  set_time_limit(120s)
  var checksum = 0
  for seed in 0..200 {
    assembly = belt.assemble(generate(seed)) catch _ { continue }
    for number in assembly.bytes.map(byte => Int(byte)) + assembly.lines {
      checksum = checksum *% 1_000_003 +% number
    }
  }

  expect checksum == 1397227790694712677
}

test "damaged text is refused, or else agrees with the model" (seed: Int) {
  set_time_limit(120s)
  lines = generate(seed).lines().map(line => line.words().map(word => copy word))
  var rng = random.new(seed), damaged = copy lines
  (at, from) = (rng.below(lines.size), rng.below(lines.size))
  match rng.below(4) {
    0 => damaged[at] = []
    1 => damaged.swap(at, from)
    2 => _ = damaged[at].pop()
    else => if not lines[at].is_empty() and rng.choice(lines[from]) is some(word) {
      damaged[at][rng.below(lines[at].size)] = word
    }
  }

  text = damaged.map(words => words.join(" ")).join("\n")
  _ = belt.assemble(text) catch Refusal(refusal) {
    expect 1 <= refusal.line <= lines.size
    return
  }

  _ = compare(text)
}
