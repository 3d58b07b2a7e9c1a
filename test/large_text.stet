// Assembles texts of a million lines, in the shapes that are likeliest to be slow.

import belt { Limits }
import ../tests/texts { numbered, refusal_text }

const size = 1_000_000

fn lines(count: Int, line: fn(Int) -> Text) -> Text {
  List.filled_by(count, n => line(n)).join("\n")
}

fn sixteen(prefix: Str) -> Text { numbered("{prefix}_", 16).join(" ") }

// One block that needs nothing added, until its last line.
fn long_block() -> Text {
  "function f v0 -> 1\n{lines(size, n => "v{n + 1} = add v{n} v{n}")}\nret v0"
}

// One block in which 255 values are always waiting.
fn crowded_block() -> Text {
  start = lines(255, n => "v{n} = add x x")
  "function f x -> 1\n{start}\n{lines(size, n => "v{n + 255} = mul v{n} x")}\nret v{size}"
}

// Each call needs sixteen fills, and its results need sixteen spills.
fn wide_calls(count: Int) -> Text {
  start = lines(8, n => "{sixteen("v{n}")} = call same {"x ".repeat(16)}")
  calls = lines(count, n => "{sixteen("v{n + 8}")} = call same {sixteen("v{n}")}")
  same = "function same {sixteen("p")} -> 16\nret {sixteen("p")}"
  "function f x -> 1\n{start}\n{calls}\nret v{count}_1\n{same}"
}

// Short blocks that share 255 values.
fn many_labels() -> Text {
  start = lines(255, n => "v{n} = add x x")
  labels = lines(size / 3, n => "label l{n} a\nb = add a v{n % 255}\njump l{n + 1} b")
  "function f x -> 1\n{start}\njump l0 x\n{labels}\nlabel l{size / 3} a\nret a"
}

// Each branch has one more value than the last. The blocks take turns to have few and many.
fn many_exits() -> Text {
  count = size / 4
  exits = lines(count, n => "v{n + 1} = add v{n} x\njump_if v0 l{n + 1}")
  labels = lines(count / 2, n => "label l{n + 1}\nret v1\nlabel l{count - n}\nret v{count / 2}")
  "function f x -> 1\nv0 = sub x x\n{exits}\njump l{count}\n{labels}"
}

// Every label has a branch from the first block, and leads back through all those before it.
fn backward_labels() -> Text {
  count = size / 4
  exits = lines(count, n => "v{n + 1} = add v{n} x\njump_if v0 l{count - n}")
  labels = lines(count, n => "label l{n + 1}\njump l{n}")
  "function f x -> 1\nv0 = sub x x\njump_if v0 out\n{exits}\njump l{count}"
    + "\nlabel out\nret x\nlabel l0\nret v1\n{labels}"
}

// The branch on line 2 only comes to the use on line 6 through every other block.
fn distant_skip() -> Text {
  labels = lines(size / 2, n => "label l{n + 1}\njump l{n}")
  "function f a -> 1\njump_if a l{size / 2}\nx = add a a\njump l0\nlabel l0\nret x\n{labels}"
}

fn many_functions() -> Text {
  functions = lines(size / 3, n => "function f{n} a -> 1\nb = call f{n + 1} a\nret b")
  "{functions}\nfunction f{size / 3} a -> 1\nret a"
}

fn check(name: Str, text: Str, expected: Int) -> Bool {
  start = Clock.monotonic()
  bytes = belt.assemble(text).bytes
  elapsed = Clock.monotonic() - start
  report(name, belt.run(bytes, [1], Limits { max_depth: size }) == [expected], elapsed)
}

fn check_refusal(name: Str, text: Str, expected: Str) -> Bool {
  start = Clock.monotonic()
  message = refusal_text(text)
  report(name, message == expected, Clock.monotonic() - start)
}

fn report(name: Str, is_right: Bool, elapsed: Duration) -> Bool {
  // A slow machine passes this, and anything quadratic fails it.
  passed = is_right and elapsed < 60s
  Console.print("{name}: {if passed { "ok" } else { "FAILED" }} in {elapsed.ms()} ms")
  passed
}

fn main() -> u8 {
  checks = [
    check("long block", long_block(), 1),
    check("crowded block", crowded_block(), 2),
    check("wide calls", wide_calls(size / 4), 1),  // Its lines are ten times as long.
    check("many labels", many_labels(), 1 + size / 3 * 2),
    check("many exits", many_exits(), size / 8),
    check("backward labels", backward_labels(), 1),
    check("many functions", many_functions(), 1),
    check("many comments", "function f x -> 1\n{"# café\n".repeat(size)}ret x", 1),
    check_refusal(
      "distant skip",
      distant_skip(),
      "line 6: the branch at line 2 can skip the definition of `x`",
    ),
    check_refusal(
      "long word",
      "é".repeat(size),
      "line 1: can't read `{"\\u\{e9}".repeat(size)}` here",
    ),
  ]

  if checks.has(false) { 1 } else { 0 }
}
