# Notes

## Open questions
SPEC.md is a short brief, so these were decided here.

- **When do results finish together?** Read as in the Mill, whose name for the queue is the *belt*: multiplying and dividing take several cycles, so they can finish in the same cycle as a later instruction. One instruction starts in each cycle. There are no wide bundles.
- **Does a branch that isn't taken trap?** It does if it lists an empty position, since it refers to it. It doesn't for a wrong count, since it carries nothing.
- **Is the scratchpad shared between calls?** No. Each call has its own, so recursion works.
- **Does "without shifting any stored values" forbid copying at a branch?** Read as no. A value stays in one place for as long as it's on a belt. A branch, a call or a return copies the values that it lists to the belt that receives them.
- **Is there a main memory?** No, since the brief names none.
- **Should the default limits be safe for untrusted bytes?** They aren't. With no `max_jumps`, an 11-byte loop never returns, and at the default `max_depth` a 12-byte recursion takes 250 MB. Lower defaults would stop honest programs that run long or recurse deeply.
- **Does carrying more than 16 values trap?** No, it's refused as invalid before anything runs, even if it would never be reached. Any other wrong count traps.
- **Should a history list the results in flight that a branch discarded?** It doesn't. It lists only the finished values that the branch could have carried, so a `mul` just before a `jump` leaves no trace.

## Rules that must always hold
1. Position n is always the nth newest result, with the value that it had when it joined. Only the oldest value ever drops off.
2. Results that finish together always join in the same order: that in which their instructions started.
3. A call changes my belt only by the values that it returns, and can't see or touch my other values or my scratchpad.
4. After a branch, the belt holds exactly the values that I listed, in that order. Carrying the wrong number traps.
5. Referring to an empty position traps, and never gives me a stale or made-up value. The trap's history is what really happened.
6. No bytes, however damaged, crash the program that imports this package, so long as it has the memory that its limits allow.

## Other rules
- An instruction with several faults reports the first of: an empty position (in operand order), a wrong count, `max_jumps`, `max_depth`.
- Dividing the lowest number by -1 wraps to itself, with a remainder of 0. A remainder has the dividend's sign.
- Instructions after a `jump` or a `ret`, before the next label, never run. They're checked like any others, so the last of them has to be a `jump` or a `ret` too.
- Running a program with the wrong number of arguments traps at its first instruction, with an empty history.
- A trap's text lists the 8 innermost calls and counts the rest. Its `history.callers` has them all.
