# Reviews

## 2027-01-07, at 6cdbbc1
No bug found. In the texts below, " / " stands for a line break.

### What I tried
- **A model of my own,** which works from the words, on 100,000 generated texts with tangled branches, reused names, 16-value calls and results in flight. Results, traps, refusals and their lines all agreed. The 73,810 that the build before the ticket accepts kept their bytes and lines.
- **The edge of the room,** on 1,500 texts that keep about 256 values across branches. Just those that need more than 256 were refused, on the right line, and the rest gave the right answer.
- **About 50 odd texts:** keywords as names, CR LF, a byte order mark, the ends of the constants' range, lines cut short, doubled labels and misplaced branches.
- **Bytes by hand:** none at all, cut short, padded numbers, three operators that finish together, and wrong counts on taken and untaken branches.
- **Large input.** Nine shapes of about a million lines each took under a second, and the widest text took 8 s and 3.8 GB. Programs with millions of instructions loaded within the README's memory.
- **Both of the README's examples,** from a new project after `stet add`. They print what it says.

### For the owner to decide
NOTES.md names each of these, so none is counted as a bug.
1. **A value that a branch can skip is refused, though the ticket makes no exception.** `function f a -> 1 / jump_if a on / x = constant 5 / jump on / label on / ret x` gives ``line 6: there's no value `x` here``. It's refused even if the condition is the constant 0. Refusing is safe, but the message is the one for a misspelled name, and doesn't say which branch skips `x`. In a long function that branch may be several blocks away.
2. **The default limits don't protect a host from untrusted bytes.** `01 00 00 03 00 00 02 00 03 00 00` was still running when I stopped it after 5 s. `01 01 00 13 ff 00 05 00 01 00 06 00`, run on 1, took about 250 MB before it trapped.
3. **A history doesn't mention a result in flight that a branch discarded.** `function 1 -> 1, mul b0 b0, jump L0 [b0], label takes 1, ret [b1]`, run on 5, traps as `b1` is empty. Nothing in the trap names the `mul`, though a missing wait is the likely mistake.
