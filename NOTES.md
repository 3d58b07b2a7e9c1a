# Notes

## Open questions
None.

## Rules that must always hold
1. Position n is always the nth newest result, with the value that it had when it joined. Only the oldest value ever drops off.
2. Results that finish together always join in the same order: that in which their instructions started.
3. A call changes my belt only by the values that it returns, and can't see or touch my other values or my scratchpad.
4. After a branch, the belt holds exactly the values that I listed, in that order. Carrying the wrong number traps.
5. Referring to an empty position traps, and never gives me a stale or made-up value. The trap's history is what really happened, including each result that the branch which began its belt discarded.
6. No bytes, however damaged, crash the program that imports this package, so long as it has the memory that its limits allow.
7. In text, a name always gives the value that it was given, however long ago, and whatever calls, branches or unfinished results came between.
8. Bytes made from text always load. Run with the right number of arguments, they never trap on an empty position, an empty cell or a wrong count.
9. No text crashes the program that imports this package.
10. Statements act in the order that I wrote them, and one that a branch skips never acts.
11. A refusal's text is always one line of printable ASCII.

## Other rules
### The machine
- Multiplying and dividing take several cycles, so they can finish in the same cycle as a later instruction. One instruction starts in each cycle, and there are no wide bundles.
- A branch that isn't taken traps if it lists an empty position, but not for a wrong count.
- Each call has its own scratchpad.
- A value stays in one place for as long as it's on a belt. A branch, a call or a return copies the values that it lists to the belt that receives them.
- There's no main memory.
- The default limits let honest programs run long and recurse deeply, so they aren't safe for untrusted bytes. With no `max_jumps`, an 11-byte loop never returns, and at the default `max_depth` a 12-byte recursion takes 250 MB.
- Carrying more than 16 values is refused as invalid before anything runs, even if it would never be reached. Any other wrong count traps.
- An instruction with several faults reports the first of: an empty position (in operand order), a wrong count, `max_jumps`, `max_depth`.
- Dividing the lowest number by -1 wraps to itself, with a remainder of 0. A remainder has the dividend's sign.
- Instructions after a `jump` or a `ret`, before the next label, never run. They're checked like any others, so the last of them has to be a `jump` or a `ret` too.
- Running a program with the wrong number of arguments traps at its first instruction, with an empty history.
- A trap's text lists the 8 innermost calls and counts the rest. Its `history.callers` has them all.

### Text
- A number that's too large and a list that's too long are readable, so an earlier fault is reported before them.
- A line with the word `=` defines values, whatever its first word is. An operator or a constant with no name before it is unreadable, and one with too many names has a wrong number of values.
- A constant is digits, with or without a `-`, and has to fit in a signed 64-bit number.
- A call isn't a branch, so a later block can't define a name for itself just because the first block defines it after a call.
- In deciding whether a definition can be skipped, each `jump_if` is taken to go either way, whatever its condition.
- A block that no chain of branches from the first block leads to may use all of the first block's values, and its branches take none away from other blocks.
- A statement that follows its block's `jump` or `ret` is misplaced, and makes no name skipped or unknown, either by branching or by defining it.
- Text is refused as soon as it needs 257 values, though a few more might have fitted on the belt. The line is the one that defines the 257th.
- A lack of room is reported after any other fault in the same function, even on a later line, and before a fault in a later function.
- A name that's defined twice is at fault the second time, and an earlier use of it means the first.
- A block that doesn't end is at fault at its last statement. Text with statements but no function is refused for the first of them, as misplaced. With none at all it has no function, at line 1.
- An added instruction has the line of the statement that it comes before.
- A refusal prints a backslash as it is, so only its reason can tell a byte order mark from the letters `\u{feff}`.
- A byte order mark at the start is skipped.
