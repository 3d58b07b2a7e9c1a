# belt
This Stet package is a processor with no register names. It's for compiler hobbyists who want to try a machine in which values are never overwritten.

Each result joins the front of a queue of 16 values, the *belt*, and the oldest drops off. An operand is an age: `b0` is the newest value, and `b2` is the third newest. You give the package instruction bytes, and it returns their results, or a *trap* with the history of what went wrong. You can also [write a program as text](#writing-a-program-as-text), with names, and have the ages worked out.

## Running a program
Add the package to your project with `stet add PATH/TO/THIS/FOLDER hobby/belt`. Then put this in your main file. `stet run` prints the output that's shown below it.

```stet
import hobby/belt { Instruction }

fn main() {
  program: List<Instruction> = [
    :function(2, 1),       // The belt is 10, 4.
    :compute(:add, 0, 1),  // 14, 10, 4
    :compute(:sub, 0, 2),  // 10, 14, 10, 4
    :ret([0]),
  ]

  bytes = belt.encode(program)
  Console.print("{belt.run(bytes, [10, 4])}")  // [10]

  // There's nothing at b2.
  _ = belt.run(belt.encode([:function(1, 1), :constant(7), :ret([2])]), [5]) catch belt.Trap(trap) {
    Console.print("{trap}")
    return
  }
}
```
```text
[10]
`ret [b2]` at byte 5: b2 is empty
  b0 = 7, from `constant 7` at byte 3
  b1 = 5, from `function 1 -> 1` at byte 0
  the belt began with the run, at `function 1 -> 1` at byte 0
```

These are the package's functions:

| Call | What it does |
|-|-|
| `run(bytes, arguments, limits)` | Calls the first function, and returns its results. It fails with `Invalid` or `Trap`. |
| `load(bytes)` | Returns a `Program`, whose `run(arguments, limits)` can be called many times. |
| `encode(instructions)` | Returns their bytes. |
| `decode(bytes)` | Returns each instruction with its offset, ready to print. |
| `assemble(text)` | Returns an `Assembly`, with the text's `bytes` and each instruction's line. It fails with a `Refusal`. |

You can leave out `limits` to get the [default ones](#limits-memory-and-speed).

A list in an `Instruction` is an `Ages`, which holds up to 16 ages, and a count is a `Count`, which is at most 16. Giving either more panics in your own code, so make them with `Ages.of` or `Count.of` if they may be too large.

For a longer example, demo/main.stet has a loop, a listing and a timing bug. Build it with `stet build demo/main.stet -o tmp/demo`.

## The machine
Values are signed 64-bit numbers, and arithmetic wraps. A program is made of functions, and a function is made of blocks.

| Instruction | Opcode | Cycles | What it does |
|-|-|-|-|
| `function(parameters, results)` | 01 | 0 | Begins a function, whose belt has just its arguments. |
| `label(count)` | 02 | 0 | Begins a block, whose belt has just the `count` values carried to it. |
| `jump(label, ages)` | 03 | 0 | Goes to a label, carrying the listed values. |
| `jump_if(age, label, ages)` | 04 | 0 | The same, unless the value at `age` is 0. |
| `call(function, ages)` | 05 | 0 | Calls a function. Its results join the belt. |
| `ret(ages)` | 06 | 0 | Returns the listed values. |
| `wait` | 10 | 1 | Lets a cycle pass. |
| `constant(value)` | 11 | 1 | Gives a number. |
| `renew(age)` | 12 | 1 | Gives a value again, so that it lasts longer. |
| `spill(cell, age)` | 13 | 1 | Saves a value in the scratchpad, replacing what the cell had. |
| `fill(cell)` | 14 | 1 | Gives a saved value. |
| `compute(operator, left, right)` | | | One of these: |
| `add`, `sub` | 20, 21 | 1 | |
| `mul` | 22 | 3 | |
| `div` | 23 | 4 | Gives the quotient, rounded toward 0, and behind it the remainder. |
| `bit_and`, `bit_or`, `bit_xor` | 24, 25, 26 | 1 | |
| `shift_left`, `shift_right` | 27, 28 | 1 | Shifts by the low six bits of `right`. A right shift keeps the sign. |
| `equal`, `less` | 29, 2a | 1 | Gives 1 or 0. |

### Time and order
One instruction starts in each cycle, and reads its operands as it starts. So a `mul`'s result arrives after two more instructions. Until then it's *in flight*, and the belt is without it.

Instructions of 0 cycles let no time pass. A result in flight waits out a call, and is discarded by a taken branch or a `ret`.

Results that finish in the same cycle join the belt in the order that their instructions started, so the last to start is in front. The first value in any list ends up at `b0`.

### The scratchpad
The scratchpad keeps values for longer than the belt does, in 256 cells. Each call has its own, which starts empty and lasts across branches.

### Traps
A run traps when it:
- refers to an empty cell or an empty position, which `b16` and up always are,
- gives a label, a function or a `ret` the wrong number of values,
- divides by zero, or
- reaches a limit.

A trap's `history` has:
- each value on the belt, and its source,
- what dropped off, and what pushed it,
- what's in flight,
- the branch or call that began this belt,
- what that branch left behind, and the results in flight that it `discarded`, and
- the calls that are waiting.

### Bytes
An instruction is its opcode, which the table gives in hex, and then its operands.
- An age, a count or a cell is one byte.
- A list is a length byte and then its ages.
- A constant is signed LEB128, and a label or a function is unsigned LEB128 of up to 32 bits. Either kind may be padded to ten bytes.
- Functions are numbered from 0 in the program, and labels from 0 in their function.

A program has to begin with a function, end each block with `jump` or `ret`, name only labels and functions that exist, and have no count or list above 16. Other bytes are refused as `Invalid` before anything runs, even if the flaw would never be reached.

## Writing a program as text
In text you give each value a name. `assemble` works out the ages, and adds the waits, spills and fills that they need.

```stet
import hobby/belt

const text = """
  function gcd x y -> 1
    jump test x y
  label test a b
    jump_if b step a b  # Goes to step, unless b is 0.
    ret a
  label step a b
    q r = div a b
    jump test b r
  """

fn main() {
  assembly = belt.assemble(text)
  Console.print("{belt.run(assembly.bytes, [1071, 462])}")  // [21]

  _ = belt.run(assembly.bytes, [1071, 462], belt.Limits { max_jumps: 2 }) catch belt.Trap(trap) {
    if assembly.line_of(trap.site) is some(line) { Console.print("line {line}: {trap.fault}") }
    return
  }
}
```
```text
[21]
line 8: the run has reached its max_jumps
```

### Statements
| Statement | What it does |
|-|-|
| `function f a b -> 1` | Begins a function, with its parameters and its number of results. The first function is the one that runs. |
| `label l a b` | Begins a later block of the function, with its parameters. |
| `x = constant -7` | Names a number. |
| `x = add a b` | Names an operator's result. Every operator is written like this, and `div` has two results. |
| `x y = call f a b` | Calls a function, and names its results. If there are none, write `call f a b`. |
| `jump l a b` | Goes to a label, carrying the listed values. |
| `jump_if c l a b` | Does the same, unless `c` is 0. |
| `ret a` | Returns the listed values. |

Each `function` or `label` begins a block, whose last statement is its only `jump` or `ret`.

Statements act in order, as if each finished at once. So even an unused division by zero traps.

### Lines and comments
Each line has one statement, with spaces or tabs between its words. A `#` begins a comment.

A line ends only at LF or CR LF. Some editors also break lines at a lone CR, U+000B, U+000C, U+0085, U+2028 and U+2029, so a comment that has any of those makes its line unreadable. The word at fault is the first such character, unless the line is already unreadable before its comment.

### Names
- A name is made of ASCII letters, digits and underscores, and doesn't begin with a digit. No word is reserved.
- Functions, labels and values are named separately.
- A function may be used before it's defined, and so may a label within its function.
- A value is usable from the next statement to the end of its block.
- A function's parameters, and the values that its first block defines, are usable in its later blocks too, unless a branch can skip the definition. That is, a value is refused in any block that an earlier `jump_if` leads to, directly or through other blocks.
- A name can't be defined twice in a block. Nor can a later block define one that the first block defines before any branch.
- A later block may define any other name for itself. There it means only the block's own value, and is unknown before its definition.

A function runs out of *room*, and is refused, if more than 256 of its values are still needed between two statements. A value that another block uses is *shared*, and is needed until the function's end. There's no limit on the length of a function or a text.

### The instructions that you get
Each statement becomes one instruction. Only waits, spills and fills are added, so there's never a `renew`.

A block that shares no value with another, and loses none off the belt before its last use, gets just the waits that an unfinished operand needs. In other blocks a value is spilled before it could drop off, or before the next branch if it's shared, and is filled when it's needed.

`assembly.lines` has each instruction's line, counted from 1, in the order that `decode` lists them. `assembly.line_of(site)` finds the line of any `Site` in a trap or its history.

### Refusals
Text that breaks a rule gets a `Refusal`, which prints as, for instance, ``line 5: there's no value `q` here``. Each character outside U+0020 to U+007E is printed in hex, as in `\u{feff}`, though the reason holds the word as it was written.

A refusal's `line` is the first unreadable one, or else the first at fault. Its `reason` is one of these:

| Reason | When |
|-|-|
| `unreadable(word)` | The line isn't a statement, or its comment has a line break. The word is none if the line ends too soon. |
| `constant_too_large(word)` | A constant doesn't fit in a signed 64-bit number. |
| `unknown_name(kind, word)`, `already_defined(kind, word)` | The kind is `function`, `label` or `value`. |
| `skipped_definition(word, branch)` | A branch can skip a value's definition on the way to its use. `branch` is the line of the first block's earliest `jump_if` that leads to the using block. |
| `wrong_count(word, expected, given)` | An operator, a constant, a label, a function or a `ret` has the wrong number of values. |
| `too_many_values(word)` | A list has over 16 values, counting a branch's condition. |
| `misplaced(word)` | A statement is outside any function, or follows its block's `jump` or `ret`. |
| `unended_block` | A block doesn't end with a `jump` or a `ret`. |
| `no_function` | The text has no function. |
| `no_room` | A function needs more than 256 values at once. |

## Limits, memory and speed
A run has two limits, which you set as in `Limits { max_jumps: 1000 }`. The defaults let honest programs run long and recurse deeply, so lower both for code that you don't trust.
- `max_jumps` stops a program after that many calls and taken branches. By default there's no such limit, so an 11-byte loop can run forever.
- `max_depth` is how many calls may be waiting, and is 100,000 by default. Each takes about 200 bytes, and up to 4 KB more for its scratchpad. So by default a program of 12 bytes can use 250 MB.

Loading takes up to about 110 bytes of memory for each byte. bench/main.stet loads a million instructions in a tenth of a second, and runs about a billion a second. Assembling a million lines takes about a second, or about 13 seconds and 4 GB if each passes and receives 16 values that have to be spilled.

A run is fast because no stored value is ever shifted. Which result is at each age is known before a program runs, so `load` gives each result a slot, where it stays until it drops off, and turns ages into slots. Branches, calls and returns copy the values that they list to the belt that receives them. A branch pads its list to 4, 8 or 16, into slots that are then empty. A run keeps no log, as a history is worked out after the trap.

## What's proved
The proofs compare the package with three plain definitions. reference.stet is the machine, with no slots and none of the package's code, and format.stet is its bytes. meaning.stet says what text does once it has been read and its names have become numbers. The claims in belt.stet tie the package to them, and prove the following for all bytes, text, arguments and limits.

- **`encode` writes the bytes above, and `decode` undoes it.** If `decode` accepts any other bytes, it lists exactly the instructions that they stand for, with their offsets. If it refuses them, it names the first offset that has no whole instruction.
- **A run does what the reference machine does** with the decoded instructions. It returns the same results, or traps at the same instruction with the same fault. That covers arithmetic, timing, branches, calls, the scratchpad, both limits and a wrong number of arguments.
- **A trap's history is what happened** in that machine: the belt and its sources, the last 240 values that dropped off, what's in flight, the branch or call that began the belt, the finished values that the branch left behind, the unfinished ones that it discarded, and the waiting calls.
- **The reference machine keeps the rules** (proved.stet). Position n is the nth newest result, and no value is overwritten. Results that finish together join in the order that they started, and no cycle loses or repeats one. A callee starts with just its arguments and an empty scratchpad, can't see its callers' values, and changes its caller's belt only by what it returns. A branch that's taken leaves exactly the values that it lists, and traps unless they're as many as its label takes. Referring to an empty position traps.
- **`load` accepts exactly the valid programs,** among the bytes that `decode` accepts.
- **Bytes made from text always load,** and `line_of` gives each of their instructions its line from `lines`.
- **A run of those bytes does what the statements mean,** given the right number of arguments. It returns the same results, or traps with the same fault on the line of the same statement. So a value stays the same whatever comes between its definition and its use, and the only traps are a division by zero and the two limits.
- **Text never reads a value that hasn't been defined,** whichever branches a run takes.
- **A refusal's text is one line of printable ASCII,** and so is its reason's.
- **Nothing panics:** not assembling, encoding, decoding, loading, running, explaining a trap or printing one. That includes there always being a free slot.
- **Assembling, decoding, loading and running come to an end.** For a run that only means something if you set `max_jumps`, since without it the proof counts down from 2^63 - 1 jumps.

## What's only tested
- **Reading text, and matching each name to its definition, are only tested.** The proofs about text begin after that, so they'd still hold if a name were matched to the wrong value.
- **Which text is accepted is only tested.** That includes a comment never hiding a statement, there being room for 256 values, and a first block's value being refused just where a branch can skip it. Each call of `assemble` checks that no needed value has been lost, so a bug in choosing spills would give a `no_room` refusal and not wrong bytes.
- **The reason and the line in a refusal are only tested.** So is the reason for invalid bytes, and their offset if they decode but aren't a program.
- **Which instructions are added to text is only tested,** as are the lines of those that can't trap. tests/generated_text.tests compares hundreds of generated and damaged texts with a plain model that works from their words, on results, traps, lines, room and added instructions. It also compares which names are refused, and which branch is said to skip one, on thousands of texts with tangled branches. A checksum there keeps the bytes and lines of generated texts from changing.
- **The wording** of instructions, refusals and traps is only tested.
- **The proofs assume that memory doesn't run out,** and say nothing about speed. `max_depth` is what bounds a run's memory. test/large.stet runs programs with a million instructions, labels and functions, and endless recursion, and test/large_text.stet assembles texts of up to a million lines.
- **Nothing proves that reference.stet, format.stet and meaning.stet say what this page does.** The tests check that from outside. They have bytes written by hand for every opcode and worked examples for each rule, and compare results and whole traps with a second plain machine that really shifts its belt (tests/model.tests), on thousands of generated and damaged programs.

To change the package, or to follow its proofs, start from [AGENTS.md](AGENTS.md).
