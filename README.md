# belt
A processor with no register names, as a Stet package. Each result joins the front of a queue of 16 values, the *belt*, and the oldest drops off. An operand is an age: `b0` is the newest value, and `b2` is the third newest. Give it instruction bytes, and it returns their results, or a trap with the history of what went wrong.

Add it to your project with `stet add PATH/TO/THIS/FOLDER hobby/belt`, and then:

```stet
import hobby/belt { Instruction }

fn main() {
  program: List<Instruction> = [
    :function(2, 1),       // The belt is 10, 4.
    :compute(:add, 0, 1),  // 14, 10, 4
    :compute(:sub, 0, 2),  // 10, 14, 10, 4
    :ret([0]),
  ]

  bytes = belt.encode(program)
  Console.print("{belt.run(bytes, [10, 4])}")  // [10]

  // There's nothing at b2.
  _ = belt.run(belt.encode([:function(1, 1), :constant(7), :ret([2])]), [5]) catch belt.Trap(trap) {
    Console.print("{trap}")
    return
  }
}
```
```text
[10]
`ret [b2]` at byte 5: b2 is empty
  b0 = 7, from `constant 7` at byte 3
  b1 = 5, from `function 1 -> 1` at byte 0
  the belt began with the run, at `function 1 -> 1` at byte 0
```

demo/main.stet has a loop, a listing and a timing bug. Build it with `stet build demo/main.stet -o tmp/demo`.

| Call | What it does |
|-|-|
| `run(bytes, arguments, limits)` | Calls the first function, and returns its results. It fails with `Invalid` or `Trap`. |
| `load(bytes)` | Returns a `Program`, whose `run(arguments, limits)` can be called many times. |
| `encode(instructions)` | Returns their bytes. |
| `decode(bytes)` | Returns each instruction with its offset, ready to print. |

`limits` can be left out. `Limits { max_jumps: 1000 }` stops a program after that many calls and taken branches. By default there's no such limit, so set it for code that may never end. `max_depth` is how many calls may be waiting, and is 100,000 by default. Each takes about 200 bytes, and up to 4 KB more for its scratchpad.

## The machine
Values are signed 64-bit numbers, and arithmetic wraps.

| Instruction | Opcode | Cycles | What it does |
|-|-|-|-|
| `function(parameters, results)` | 01 | 0 | Begins a function, whose belt has just its arguments. |
| `label(count)` | 02 | 0 | Begins a block, whose belt has just the `count` values carried to it. |
| `jump(label, ages)` | 03 | 0 | Goes to a label, carrying the listed values. |
| `jump_if(age, label, ages)` | 04 | 0 | The same, unless the value at `age` is 0. |
| `call(function, ages)` | 05 | 0 | Calls a function. Its results join the belt. |
| `ret(ages)` | 06 | 0 | Returns the listed values. |
| `wait` | 10 | 1 | Lets a cycle pass. |
| `constant(value)` | 11 | 1 | Gives a number. |
| `renew(age)` | 12 | 1 | Gives a value again, so that it lasts longer. |
| `spill(cell, age)` | 13 | 1 | Saves a value in the scratchpad, replacing what the cell had. |
| `fill(cell)` | 14 | 1 | Gives a saved value. |
| `compute(operator, left, right)` | | | One of these: |
| `add`, `sub` | 20, 21 | 1 | |
| `mul` | 22 | 3 | |
| `div` | 23 | 4 | Gives the quotient, rounded toward 0, and behind it the remainder. |
| `bit_and`, `bit_or`, `bit_xor` | 24, 25, 26 | 1 | |
| `shift_left`, `shift_right` | 27, 28 | 1 | Shifts by the low six bits of `right`. A right shift keeps the sign. |
| `equal`, `less` | 29, 2a | 1 | Gives 1 or 0. |

- **Bytes.** An instruction is its opcode (in hex above) and then its operands. An age, a count or a cell is one byte. A list is a length byte and then its ages. A constant is signed LEB128, and a label or function is unsigned LEB128 of up to 32 bits. Functions are numbered from 0 in the program, and labels from 0 in their function.
- **Order.** The first value in any list ends up at `b0`. Results that finish in the same cycle join in the order that their instructions started, so the last to start is in front.
- **Time.** An instruction reads its operands as it starts, and the next starts one cycle later. So a `mul`'s result arrives after two more instructions, and until then the belt is without it. Those of 0 cycles don't count: a result in flight waits out a call, and is discarded by a taken branch or a `ret`.
- **The scratchpad** has 256 cells. Each call has its own, which starts empty and lasts across branches.
- **Traps.** A run traps when it refers to an empty position (`b16` and up always are) or an empty cell, gives a label, a function or a `ret` the wrong number of values, divides by zero, or reaches a limit. A trap's `history` has each value on the belt and its source, what dropped off and what pushed it, what's in flight, the branch or call that began this belt, what that branch left behind, and the waiting calls.
- **Invalid bytes** are refused before anything runs. A program has to begin with a function, end each block with `jump` or `ret`, name only labels and functions that exist, and have no count or list above 16.

## How it runs
No stored value is ever shifted. Which result is at each age is known before a program runs, so `load` gives each result a slot, where it stays until it drops off, and turns ages into slots. Branches, calls and returns copy just the values that they list. A run keeps no log, as a history is worked out after the trap. bench/main.stet measures about a billion instructions a second, and loads a million in a tenth of a second.

## What's proved, and what's tested
Proved:
- No bytes can make `decode` crash or loop forever.
- In the record of the belt that `load` keeps (timeline.stet), position n is the nth newest value, and is empty exactly when n is 16 or more, or fewer values have joined. Results that finish together join in the order that they started, a call's result joins at the front and leaves the other values and what's in flight alone, and a new result never gets the slot of a value that's on the belt or in flight.

Everything else is only tested: that instructions are translated by that record, running them, branches, calls, the scratchpad, histories, and that loading and running never crash. The tests have worked examples for each rule, and compare results and whole traps with a plain machine that really shifts its belt (tests/model.tests), on thousands of generated and damaged programs. test/large.stet runs programs with a million instructions, labels and functions. Indexes into the package's own tables are checked at run time, and so is there being a free slot.
