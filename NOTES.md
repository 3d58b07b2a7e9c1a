# Notes

## Open questions
None.

## Rules that must always hold
1. Position n is always the nth newest result, with the value that it had when it joined. Only the oldest value ever drops off.
2. Results that finish together always join in the same order: that in which their instructions started.
3. A call changes my belt only by the values that it returns, and can't see or touch my other values or my scratchpad.
4. After a branch, the belt holds exactly the values that I listed, in that order. Carrying the wrong number traps.
5. Referring to an empty position traps, and never gives me a stale or made-up value. The trap's history is what really happened, including each result that the branch which began its belt discarded.
6. No text or bytes, however damaged, crash the program that imports this package. For bytes, it needs the memory that its limits allow.
7. In text, statements act in the order that I wrote them, and one that a branch skips never acts. A name always gives the value that it was given, however long ago, and whatever calls, branches or unfinished results came between.
8. Bytes made from text always load. Run with the right number of arguments, they never trap on an empty position, an empty cell or a wrong count.
9. A refusal's text is always one line of printable ASCII.

## Other rules
### The machine
- There's no main memory.
- A branch that isn't taken traps if it lists an empty position, but not for a wrong count.
- An instruction with several faults reports the first of: an empty position (in operand order), a wrong count, `max_jumps`, `max_depth`.
- Dividing the lowest number by -1 wraps to itself, with a remainder of 0. A remainder has the dividend's sign.
- Instructions after a `jump` or a `ret`, before the next label, never run. They're checked like any others, so the last of them has to be a `jump` or a `ret` too.
- Running a program with the wrong number of arguments traps at its first instruction, with an empty history.
- A trap's text lists the 8 innermost calls and counts the rest. Its `history.callers` has them all.

### Reading text
- A byte order mark at the start is skipped.
- A line with the word `=` defines values, whatever its first word is. An operator or a constant with no name before it is unreadable, and one with too many names has a wrong number of values.
- A constant is digits, with or without a `-`.

### Branches in text
- A call isn't a branch, so a later block can't define a name for itself just because the first block defines it after a call.
- In deciding whether a definition can be skipped, each `jump_if` is taken to go either way, whatever its condition.
- A block that no chain of branches from the first block leads to may use all of the first block's values, and its branches take none away from other blocks.
- A misplaced statement, after its block's `jump` or `ret`, makes no name skipped or unknown, either by branching or by defining it.

### Lines and refusals
- An added instruction has the line of the statement that it comes before.
- A number that's too large and a list that's too long are readable, so an earlier fault is reported before them.
- A lack of room is at the line that defines the 257th needed value, though a few more might have fitted on the belt. It's reported after any other fault in the same function, even on a later line, and before a fault in a later function.
- A name that's defined twice is at fault the second time, and an earlier use of it means the first.
- A block that doesn't end is at fault at its last statement. Text with statements but no function is refused for the first of them, as misplaced. With none at all it has no function, at line 1.
- A refusal prints a backslash as it is, so only its reason can tell a byte order mark from the letters `\u{feff}`.
