# Reviews

## 2027-01-07, at 6cdbbc1
No bug found. In the texts below, " / " stands for a line break.

### What I tried
- **A model of my own,** which works from the words, on 100,000 generated texts with tangled branches, reused names, 16-value calls and results in flight. Results, traps, refusals and their lines all agreed. The 73,810 that the build before the ticket accepts kept their bytes and lines.
- **The edge of the room,** on 1,500 texts that keep about 256 values across branches. Just those that need more than 256 were refused, on the right line, and the rest gave the right answer.
- **About 50 odd texts:** keywords as names, CR LF, a byte order mark, the ends of the constants' range, lines cut short, doubled labels and misplaced branches.
- **Bytes by hand:** none at all, cut short, padded numbers, three operators that finish together, and wrong counts on taken and untaken branches.
- **Large input.** Nine shapes of about a million lines each took under a second, and the widest text took 8 s and 3.8 GB. Programs with millions of instructions loaded within the README's memory.
- **Both of the README's examples,** from a new project after `stet add`. They print what it says.

### For the owner to decide
NOTES.md names each of these, so none is counted as a bug.
1. **A value that a branch can skip is refused, though the ticket makes no exception.** `function f a -> 1 / jump_if a on / x = constant 5 / jump on / label on / ret x` gives ``line 6: there's no value `x` here``. It's refused even if the condition is the constant 0. Refusing is safe, but the message is the one for a misspelled name, and doesn't say which branch skips `x`. In a long function that branch may be several blocks away.
2. **The default limits don't protect a host from untrusted bytes.** `01 00 00 03 00 00 02 00 03 00 00` was still running when I stopped it after 5 s. `01 01 00 13 ff 00 05 00 01 00 06 00`, run on 1, took about 250 MB before it trapped.
3. **A history doesn't mention a result in flight that a branch discarded.** `function 1 -> 1, mul b0 b0, jump L0 [b0], label takes 1, ret [b1]`, run on 5, traps as `b1` is empty. Nothing in the trap names the `mul`, though a missing wait is the likely mistake.

## 2027-01-07, second review, at 1141830
No bug found. I looked where the review above didn't.

### What I tried
- **Generated bytes,** against a machine of my own that follows the README. Of 160,000 programs, with padded numbers and small limits, about a quarter were damaged. Every result agreed, as did the whole text of each trap, and the offset and reason for invalid bytes. Every kind of fault and flaw came up.
- **Text with several faults.** I made 200,000 texts, and in most of them deleted, doubled or swapped lines or words. The 123,097 that were refused each named the first line at fault, with a reason that's true of it.
- **The instructions that are added,** in the 76,903 that were accepted. Only waits, spills and fills were added, each with the next statement's line. The 152,714 blocks that share and lose nothing got just the waits that they need.
- **Life in a user's project:** assembling in a `const`, 2,000 tasks that share one `Program`, limits at 0, at the edge and at their largest, and `stet test`, `stet release` and `stet prove deps` after `stet add`. Built into a JavaScript and a WebAssembly library, it gave the native answers on 90,000 of the inputs above.
- **Large, odd text:** a line of five million words, a constant of ten million digits, a million 200-letter names that are nearly alike, a million branches with 256 values kept, and a fault or a trap on the last line. Each took under a second.
- **Repeated runs, and memory.** A million short runs or traps in a 5 MB program took under 0.3 s. The worst bytes that I could make took 97 bytes each to load, and recursion that fills every cell took about 250 MB, both within the README's figures.

### For the owner to decide
None of these breaks a written rule. The three above are still open.
1. **A lone CR doesn't end a comment, so it can hide a statement.** `function f x -> 1 / y = add x x / # early<CR>ret y / ret x` is accepted, and returns 1 on 1. An editor that breaks lines at a CR shows a program that returns 2.
2. **A refusal prints its word as it is, even if it can't be seen.** Join two files that each begin with a byte order mark, and the refusal looks like ``line 3: can't read `function` here``. A no-break space looks as innocent, and `ret <ESC>[2Jx` puts that escape code in the message, which would clear a terminal.
3. **A shared value takes room even in a block that's only reached by skipping it.** Begin with `jump_if x out`, and then define 200 values that another block uses. `label out` can use none of them, yet it's refused for lack of room once it needs 57 of its own. The ticket does say that they're needed until the function's end.
