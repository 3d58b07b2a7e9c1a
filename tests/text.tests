// Programs written as text. In these, " / " stands for a line break.

import belt { Assembly, Limits, Refusal, Site, Trap }
import ./texts { numbered, refusal, refusal_text, with_line_breaks }

const gcd = """
  function gcd x y -> 1
    jump test x y
  label test a b
    jump_if b step a b
    ret a
  label step a b
    q r = div a b
    jump test b r
  """

fn assemble(text: Str) -> Assembly { belt.assemble(with_line_breaks(text)) }

fn run(text: Str, arguments: [Int], limits: Limits = Limits {}) -> List<Int> {
  belt.run(assemble(text).bytes, arguments, limits)
}

fn listing(text: Str) -> Text {
  belt.decode(assemble(text).bytes).map(site => "{site.instruction}").join(", ")
}

fn trap(text: Str, arguments: [Int], limits: Limits = Limits {}) -> Trap {
  values = run(text, arguments, limits) catch Trap(found) { return found }
  panic("the program returned {values}")
}

test "Euclid's algorithm waits for its remainder" {
  expect run(gcd, [1071, 462]) == [21]
  expect listing(gcd)
    == "function 2 -> 1, jump L0 [b0 b1], "
      + "label takes 2, jump_if b1 L1 [b0 b1], ret [b0], "
      + "label takes 2, div b0 b1, wait, wait, wait, jump L0 [b3 b1]"
  expect assemble(gcd).lines == [1, 2, 3, 4, 5, 6, 7, 8, 8, 8, 8]
}

test "other statements can stand in for a product's waits" {
  text = "function f a b -> 3 / p = mul a b / s = add a b / d = sub a b / ret p s d"
  expect run(text, [7, 3]) == [21, 10, 4]
  expect listing(text) == "function 2 -> 3, mul b0 b1, add b0 b1, sub b1 b2, ret [b1 b2 b0]"
}

test "a result in flight waits out a call" {
  text = "function f a -> 2 / p = mul a a / t = call twice a / ret p t"
    + " / function twice n -> 1 / m = add n n / ret m"
  expect run(text, [5]) == [25, 10]
  expect listing(text)
    .starts_with("function 1 -> 2, mul b0 b0, call F1 [b0], wait, wait, ret [b0 b1], function")
}

test "a value at b15 is used where it is, though a result is about to push it off" {
  text = "function f {numbered("v", 16).join(" ")} -> 2 / p = mul v1 v2 / z = constant 0"
    + " / s = add v15 z / ret p s"
  expect listing(text) == "function 16 -> 2, mul b0 b1, constant 0, add b15 b0, ret [b1 b0]"
}

test "every block can use the first block's values, and no jump is added" {
  text = "function power base n -> 1 / one = constant 1 / jump test one n"
    + " / label test acc left / jump_if left step acc left / ret acc"
    + " / label step acc left / next = mul acc base / fewer = sub left one / jump test next fewer"
  expect run(text, [3, 4]) == [81] and run(text, [3, 0]) == [1]
  expect run(text, [3, 4], Limits { max_jumps: 9 }) == [81]

  found = trap(text, [3, 4], Limits { max_jumps: 8 })
  expect found.fault == :too_many_jumps and assemble(text).line_of(found.site) == 10

  // Only the blocks that share a value pay for it.
  expect listing(text)
    == "function 2 -> 1, constant 1, spill s0 b1, spill s2 b0, jump L0 [b0 b2], "
      + "label takes 2, jump_if b1 L1 [b0 b1], ret [b0], "
      + "label takes 2, fill s0, mul b1 b0, fill s2, sub b3 b0, jump L0 [b1 b0]"
}

test "a shared result is finished and saved before the first branch, which would discard it" {
  text = "function f a b -> 2 / q r = div a b / jump_if a l / ret a b / label l / ret r q"
  expect run(text, [17, 5]) == [2, 3] and run(text, [0, 5]) == [0, 5]
}

test "a later block can use a quotient that a branch guards" {
  text = """
    function share total people -> 1
      zero = constant 0
      none = equal people zero
      jump_if none nobody
      each rest = div total people
      jump_if rest round_up
      ret each
    label round_up
      one = constant 1
      more = add each one
      ret more
    label nobody
      ret zero
    """
  expect run(text, [7, 2]) == [4] and run(text, [6, 2]) == [3] and run(text, [7, 0]) == [0]
}

test "a loop can use a value that comes after a branch, and no jump is added" {
  text = "function triangle n -> 1 / zero = constant 0 / low = less n zero / jump_if low negative"
    + " / one = constant 1 / jump test zero n"
    + " / label test sum left / jump_if left step sum left / ret sum"
    + " / label step sum left / next = add sum left / fewer = sub left one / jump test next fewer"
    + " / label negative / ret zero"
  expect run(text, [4]) == [10] and run(text, [-3]) == [0]
  expect run(text, [4], Limits { max_jumps: 9 }) == [10]

  found = trap(text, [4], Limits { max_jumps: 8 })
  expect found.fault == :too_many_jumps and assemble(text).line_of(found.site) == 13
}

test "a result that comes after one branch is finished and saved before the next" {
  text = "function f a b -> 1 / jump_if b skip / p = mul a a / jump use"
    + " / label use / ret p / label skip / ret b"
  expect run(text, [5, 0]) == [25] and run(text, [5, 2]) == [2]
  expect listing(text)
    == "function 2 -> 1, spill s1 b1, jump_if b1 L1 [], "
      + "mul b0 b0, wait, wait, spill s0 b0, jump L0 [], "
      + "label takes 0, fill s0, ret [b0], label takes 0, fill s1, ret [b0]"
}

test "a block's own value isn't taken for a shared one that the block can't use" {
  text = "function f a b -> 1 / jump_if b out / x = mul a a / jump use / label use / ret x"
    + " / label out / x = add a b / y = mul x a / ret y"
  expect run(text, [5, 0]) == [25] and run(text, [5, 2]) == [35]
  expect listing(text)
    == "function 2 -> 1, spill s0 b0, spill s1 b1, jump_if b1 L1 [], "
      + "mul b0 b0, wait, wait, spill s2 b0, jump L0 [], "
      + "label takes 0, fill s2, ret [b0], "
      + "label takes 0, fill s0, fill s1, add b1 b0, mul b0 b2, wait, wait, ret [b0]"
  expect assemble(text).lines == [1, 2, 2, 2, 3, 4, 4, 4, 4, 5, 6, 6, 7, 8, 8, 8, 9, 10, 10, 10]
}

test "a value that a branch may have skipped is refused, and not as a misspelled one is" {
  start = "function f a -> 1 / jump_if a on / x = constant 5 / jump on / label on"
  expect refusal_text("{start} / ret x")
    == "line 6: the branch at line 2 can skip the definition of `x`"
  expect refusal_text("{start} / ret z") == "line 6: there's no value `z` here"
  expect refusal_text("{start} / x = add x a / ret x") == "line 6: there's no value `x` here"
}

test "the branch that's named is the earliest that leads to the use" {
  (onward, branch) = each(("use", 3), ("out", 4))
  text = "function f a b c -> 1 / jump_if a out / jump_if b via / jump_if c use / x = constant 5"
    + " / jump use / label use / ret x / label via / jump {onward} / label out / ret a"
  expect refusal_text(text) == "line 8: the branch at line {branch} can skip the definition of `x`"
}

test "a name that a block defines for itself is unknown there until then" {
  start = "function f a -> 1 / jump_if a out / x = constant 5 / jump on / label on / y = add x x"
  expect run("{start} / z = add y y / ret z / label out / ret a", [0]) == [20]
  expect assemble("{start} / x = add y y / ret x / label out / ret a") fails Refusal {
    line: 6,
    reason: :unknown_name(:value, "x"),
  }
}

test "a value that a later block defines stays in that block" {
  text = "function f a -> 1 / jump one / label one / x = add a a / jump two / label two / ret x"
  expect assemble(text) fails Refusal { line: 7, reason: :unknown_name(:value, "x") }

  hiding = "function f a -> 2 / jump_if a out / x = constant 5 / jump one / label out / ret a a"
    + " / label one / x = constant 6 / jump two x / label two y / ret x y"
  expect run(hiding, [0]) == [5, 6]
}

test "a later block can have its own value of a name that the first defines after a branch" {
  text = "function f a -> 1 / jump_if a other / x = constant 5 / y = add x x / jump last y"
    + " / label other / x = constant 6 / ret x / label last x / ret x"
  expect run(text, [0]) == [10] and run(text, [1]) == [6]
  expect assemble(text).lines == [1, 2, 3, 4, 5, 6, 7, 8, 9, 10]
  expect listing(text)
    == "function 1 -> 1, jump_if b0 L0 [], constant 5, add b0 b0, jump L1 [b0], "
      + "label takes 0, constant 6, ret [b0], label takes 1, ret [b0]"
}

// Defines v1 = x + x, v2 = v1 + x, and so on.
fn chain(length: Size) -> Text {
  "function f x -> 1 / v1 = add x x"
    + List.filled_by(length - 1, n => " / v{n + 2} = add v{n + 1} x").join("")
}

fn sum(length: Size) -> Text {
  sums = List.filled_by(length - 2, n => " / s{n + 3} = add s{n + 2} v{n + 3}").join("")
  "s2 = add v1 v2{sums} / ret s{length}"
}

fn chain_and_sum(length: Size) -> Text { "{chain(length)} / {sum(length)}" }

fn guarded_chain_and_sum(length: Size) -> Text {
  start = chain(length).replace("-> 1", "-> 1 / z = sub x x / jump_if z out")
  "{start} / jump total / label total / {sum(length)} / label out / ret z"
}

test "250 values can wait to be used, and 300 can't" {
  expect run(chain_and_sum(250), [1]) == [31625]
  expect run(chain_and_sum(256), [1]) == [33152]
  expect assemble(chain_and_sum(300)) fails Refusal { line: 257, reason: :no_room }
}

test "250 values that come after a branch can be shared, and 300 can't" {
  expect run(guarded_chain_and_sum(250), [1]) == [31625]

  // With x and z, v255 is the 257th.
  expect assemble(guarded_chain_and_sum(300)) fails Refusal { line: 258, reason: :no_room }
}

test "length is no limit" {
  set_time_limit(120s)
  expect run("{chain(100_000)} / ret v100000", [1]) == [100_001]
}

test "a lack of room comes before a fault in a later function, but not in its own" {
  expect assemble("{chain_and_sum(300)} / function f -> 0") fails Refusal {
    line: 257,
    reason: :no_room,
  }

  expect assemble("{chain_and_sum(300)} / label l") fails Refusal {
    line: 602,
    reason: :unended_block,
  }
}

test "sixteen unused results don't lose sixteen parameters" {
  (list, backward) = (numbered("p", 16).join(" "), numbered("p", 16).reversed().join(" "))
  text =
    "function f {list} -> 16 / {numbered("r", 16).join(" ")} = call same {list} / ret {backward}"
      + " / function same {list} -> 16 / ret {list}"
  arguments = List.filled_by(16, n => n + 1)
  expect run(text, arguments) == arguments.reversed()
}

test "results in flight don't push off a call's sixteen, or sixteen fills" {
  (list, results) = (numbered("p", 16).join(" "), numbered("r", 16).join(" "))
  text = "function f {list} -> 16 / _ _2 = div p1 p2 / {results} = call same {list}"
    + " / q r = div r1 r2 / m = mul r3 r4 / ret {results}"
    + " / function same {list} -> 16 / ret {list}"
  arguments = List.filled_by(16, n => n + 1)
  expect run(text, arguments) == arguments
}

test "an unused product doesn't push off the last of a call's sixteen results" {
  results = numbered("r", 16).join(" ")
  text = "function f a -> 16 / unused = mul a a / y = constant 0 / {results} = call sevens"
    + " / z = constant 0 / ret {results} / function sevens -> 16 / s = constant 7 / ret{" s".repeat(16)}"
  expect run(text, [3]) == List.filled(16, 7)
}

test "an unused division has no wait, and still traps" {
  text = "# halves / function f a b -> 1 / q r = div a b / ret a"
  expect run(text, [7, 2]) == [7]
  expect listing(text) == "function 2 -> 1, div b0 b1, ret [b0]"

  found = trap(text, [7, 0])
  expect found.fault == :division_by_zero and assemble(text).line_of(found.site) == 3
}

test "a trap's history can be traced to the text" {
  text = "function f a -> 0 / call g a / ret /  / function g n -> 0 / jump l n"
    + " / label l m / z = constant 0 / q r = div m z / ret"
  (assembly, history) = (assemble(text), trap(text, [1]).history)
  expect assembly.line_of(history.began) == 7
  expect history.entered_by is some(branch) and assembly.line_of(branch) == 6
  expect history.belt.map(held => assembly.line_of(held.source)) == [8, 7]
  expect history.callers.map(site => assembly.line_of(site)) == [2]
  expect assembly.line_of(Site { offset: each(1, assembly.bytes.size), instruction: :wait }) is none
}

test "a slip in Euclid's algorithm is refused at its line" {
  (right, wrong, expected) = each<(Str, Str, Refusal)>(
    ("jump test b r", "jump test b", Refusal { line: 8, reason: :wrong_count("test", 2, 1) }),
    ("ret a", "ret q", Refusal { line: 5, reason: :unknown_name(:value, "q") }),
    ("q r =", "q x =", Refusal { line: 7, reason: :already_defined(:value, "x") }),
    ("q r =", "q =", Refusal { line: 7, reason: :wrong_count("div", 2, 1) }),
    ("\n  jump test b r", "", Refusal { line: 7, reason: :unended_block }),
  )

  expect refusal(gcd.replace(right, wrong)) == expected
}

test "the first line before any function is refused by its verb" {
  (statement, verb) = each(("q r = div a b", "div"), ("call f", "call"))
  expect refusal_text("{statement} / label l / function f -> 0 / ret")
    == "line 1: `{verb}` has to be in a function, and before its block's jump or ret"
}

test "an unreadable line is reported before an earlier fault" {
  expect assemble("function f -> 1 / ret x / ret 1") fails Refusal {
    line: 3,
    reason: :unreadable("1"),
  }
}

test "a refusal can be read by a person" {
  (text, message) = each<(Text, Str)>(
    ("", "line 1: there's no function"),
    ("function f", "line 1: the line ends too soon"),
    ("function f -> 0 / wait", "line 2: can't read `wait` here"),
    ("function f -> 1 / ret", "line 2: expected 1 value for `ret`, but got 0"),
    (
      chain_and_sum(300),
      "line 257: there's no room, as a function can only keep 256 values at once",
    ),
  )

  expect refusal_text(text) == message
}
