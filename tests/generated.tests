// Compares the package with the model, on results and on every part of a trap.

import belt { Ages, Count, Instruction, Invalid, Limits, Operator, Trap }
import random { Rng }
import ./model

const limits = Limits { max_jumps: 40, max_depth: 6 }

data Signature { parameters: Count, results: Count }

// Writes programs that mostly run for a while, since random instructions would trap at once.
data Writer {
  rng: Rng,
  mistake_chance: F64,
  cells: [u8; 2] = [0, 1],  // With only two, a fill often names a cell that was saved.
  program: List<Instruction> = [],
  filled: Int = 0,  // At least this many positions have a value.
}

fn Writer.slips(edit self) -> Bool { @rng.chance(@mistake_chance) }

fn Writer.count(edit self) -> Count {
  u8(@rng.below(if @rng.chance(0.7) { 5 } else { 17 }))
}

fn Writer.value(edit self) -> Int {
  match @rng.below(8) {
    0 => Int.wrap(@rng.next())
    1 => [Int.min_value(), Int.max_value(), 1 << 31, -1 << 31, 64][@rng.below(5)]
    else => @rng.below(6) - 2
  }
}

fn Writer.age(edit self) -> u8 {
  if @slips() { return u8(@rng.below(24)) }
  u8(@rng.below(min(@filled, if @rng.chance(0.5) { 2 } else { 16 })))
}

fn Writer.cell(edit self) -> u8 { @cells[@rng.below(2)] }

fn Writer.ages(edit self, count: Count) -> Ages {
  List.filled_by(if @slips() { @count() } else { count }, _ => @age())
}

fn Writer.add(edit self, take instruction: Instruction, joining: Int) {
  @program.push(instruction)
  @filled += joining
}

fn Writer.block(edit self, results: Count, labels: [Count], functions: [Signature]) {
  if @filled == 0 { @add(:constant(@value()), 1) }
  for _ in 0..@rng.below(25) {
    match @rng.below(16) {
      0 => @add(:wait, 0)
      1 => @add(:renew(@age()), 1)
      2 => @add(:spill(@cell(), @age()), 0)
      3 => if @rng.chance(0.2) { @add(:fill(@cell()), 1) }
      4 => {
        callee = @rng.below(functions.size)
        if callee > 0 or @slips() {
          @add(:call(u32(callee), @ages(functions[callee].parameters)), functions[callee].results)
        }
      }
      5 | 6 => {
        label = @rng.below(labels.size)
        @add(:jump_if(@age(), u32(label), @ages(labels[label])), 0)
      }
      7..=9 => @add(:constant(@value()), 1)
      else => {
        operator = Operator.all[@rng.below(Operator.all.size)]
        @add(:compute(operator, @age(), @age()), Int(operator is not :mul | :div))
      }
    }
  }

  label = @rng.below(labels.size)
  @add(
    if @rng.chance(0.6) { :ret(@ages(results)) } else { :jump(u32(label), @ages(labels[label])) },
    0,
  )
}

// Returns a program's bytes, and some arguments for it.
fn generate(seed: Int) -> (List<u8>, List<Int>) {
  var writer = Writer {
    rng: random.new(seed),
    mistake_chance: if seed & 1 == 0 { 0.0 } else { 0.02 },
  }

  // Cells that differ in just one bit are the likeliest to be mixed up.
  cell = u8(writer.rng.below(256))
  writer.cells = [cell, cell ^ (u8(1) << writer.rng.below(8))]

  functions =
    List.filled_by(3, _ => Signature { parameters: writer.count(), results: writer.count() })
  for function in functions {
    labels = List.filled_by(3, _ => writer.count())
    writer.filled = 0
    writer.add(:function(function.parameters, function.results), function.parameters)
    writer.block(function.results, labels, functions)
    for count in labels {
      writer.filled = 0
      writer.add(:label(count), count)
      writer.block(function.results, labels, functions)
    }
  }

  (belt.encode(writer.program), List.filled_by(functions[0].parameters, _ => writer.value()))
}

type Outcome = returned(List<Int>) | trapped(Trap)

// Runs some bytes both ways, and returns what they agree on.
fn compare(bytes: [u8], arguments: [Int]) -> Outcome {
  program = belt.load(bytes)
  actual = Outcome.returned(program.run(arguments, limits)) catch trap { Outcome.trapped(trap) }
  sites = belt.decode(bytes)
  expected = Outcome.returned(model.run(sites, arguments, limits)) catch trap {
    Outcome.trapped(trap)
  }

  expect actual == expected
  actual
}

test "generated programs agree with the model" (seed: Int) {
  (bytes, arguments) = generate(seed)
  _ = compare(bytes, arguments)
}

test "generated programs agree with the model on any number of arguments" (seed: Int) {
  (bytes, _) = generate(seed)
  for count in 0..=17 { _ = compare(bytes, List.filled_by(count, age => 100 + age)) }
}

test "two thousand programs agree with the model, and end in every way" {
  set_time_limit(120s)
  var endings = Map<Text, Int>()
  for seed in 0..2000 {
    (bytes, arguments) = generate(seed)
    endings.increment(match compare(bytes, arguments) {
      :returned(_) => "returned"
      :trapped(trap) => match trap.fault {
        :empty_position(age) => if age < 16 { "never filled" } else { "off the end" }
        :wrong_count(_, _) => "wrong count"
        :empty_cell(_) => "empty cell"
        :division_by_zero | :too_many_jumps | :too_deep => "{trap.fault}"
      }
    })
  }

  expect endings.size == 8 and endings.all((_, count) => count >= 20)
}

test "a damaged program is refused, or else agrees with the model" (seed: Int) {
  (bytes, arguments) = generate(seed)
  var rng = random.new(seed)
  for _ in 0..8 {
    var damaged = copy bytes
    damaged[rng.below(bytes.size)] = u8(rng.below(if rng.chance(0.8) { 48 } else { 256 }))
    _ = compare(damaged, arguments) catch Invalid(invalid) {
      expect invalid.offset < damaged.size
      continue
    }
  }
}
