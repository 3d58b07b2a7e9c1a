import ./helpers { resolved }
import ./tests/texts { numbered, refusal, refusal_text }

test "values are numbered in order, and each later block starts again after the lasting ones" {
  text = "function f a -> 1 / b = call f a / jump_if b two a / c = add a b / jump one c"
    + " / label one c / d e = div c b / ret e / label two x / jump one x"
  blocks = resolved(text).functions[0].blocks
  expect blocks.map(block => (block.parameters.first, block.parameters.end))
    == [(0, 1), (2, 3), (2, 3)]
  expect blocks.flat_map(block => block.steps.map(step => "{step.action} {step.operands}")) == [
    "call(0) [0]",
    "jump_if(1) [1, 0]",
    "compute(add) [0, 1]",
    "jump(0) [2]",
    "compute(div) [2, 1]",
    "ret [4]",
    "jump(0) [2]",
  ]
}

test "a value is usable from the next statement, in its block or if no branch can skip it" {
  start = "function f a -> 0 / b = add a a / jump_if a l / c = add a a / jump l / label l"
  expect refusal_text("{start} / c = add a b / ret") == "accepted"
  expect refusal_text("{start} / d = add a c / ret")
    == "line 7: the branch at line 3 can skip the definition of `c`"
  expect refusal_text("{start} / d = add d d / ret") == "line 7: there's no value `d` here"
  expect refusal_text("{start} / b = add a a / ret") == "line 7: the value `b` is already defined"
  expect refusal_text("{start} / ret / label m b / ret")
    == "line 8: the value `b` is already defined"
  expect refusal_text("{start} / ret / label m p / ret / label n / jump m p")
    == "line 11: there's no value `p` here"
  expect refusal_text("{start} / ret / function g -> 1 / ret a")
    == "line 9: there's no value `a` here"
}

// `x` is defined on the way to `late`, and not on the way to `early`. The next line is the fifth.
const forked = "function f a -> 1 / jump_if a early / x = add a a / jump late"

fn unknown_x(line: Int) -> Text { "line {line}: there's no value `x` here" }

fn skipped_x(line: Int) -> Text {
  "line {line}: the branch at line 2 can skip the definition of `x`"
}

test "a value is refused in a block that can be reached without it, by any number of branches" {
  expect refusal_text("{forked} / label late / ret x / label early / ret a") == "accepted"
  expect refusal_text("{forked} / label late / ret x / label early / ret x") == skipped_x(8)

  way = each("jump late", "jump_if a late / ret a", "jump via / label via / jump late")
  expect refusal_text("{forked} / label late / ret x / label early / {way}") == skipped_x(6)
}

test "a block that nothing leads to can use any value, and takes none from another" {
  blocks = "label late / ret x / label early / ret a / label dead / jump_if x late / jump early"
  expect refusal_text("{forked} / {blocks}") == "accepted"
}

test "a block's own name hides the first block's, from its start and in no other block" {
  start = "{forked} / label early / ret a / label late"
  expect refusal_text("{start} / x = add x a / ret x") == unknown_x(8)
  expect refusal_text("{start} / y = add x a / q x = div y y / ret q") == unknown_x(8)
  expect refusal_text("{start} / x = add a a / jump next / label next / ret x") == "accepted"
  expect refusal_text("{start} / x = add a a / x = add a a / ret x")
    == "line 9: the value `x` is already defined"
  expect refusal_text("{start} / jump next x / label next x / x = add x x / ret x")
    == "line 10: the value `x` is already defined"
}

test "a skipped name is just unknown in a block that defines it, unless that's misplaced" {
  start = "{forked} / label late / x = add a a / ret x / label early"
  expect refusal_text("{start} / y = add x a / q x = div y y / ret q") == unknown_x(9)
  expect refusal_text("{start} / ret x / x = constant 1") == skipped_x(9)
  expect refusal("{start} / ret x")?.reason == :skipped_definition("x", 2)
}

test "a skipped value is reported before a later fault, and after an earlier one" {
  start = "{forked} / label late / ret x / label early"
  expect refusal_text("{start} / {each("jump late a", "jump_if q late", "call g / jump late")}")
    == skipped_x(6)
  expect refusal_text("{start} / jump nowhere") == "line 8: there's no label `nowhere` here"
  expect refusal_text("{forked} / label early / call g / jump late / label late / ret x")
    == "line 6: there's no function `g` here"
}

test "a call isn't a branch, so no block can reuse a name that's defined after one" {
  text = "function f a -> 1 / b = call g a / c = add b b / jump l / label l / c = add a a / ret c"
    + " / function g n -> 1 / ret n"
  expect refusal_text(text) == "line 6: the value `c` is already defined"
}

test "a branch that's never taken can still skip a definition" {
  text = "function f -> 1 / z = constant 0 / jump_if z on / x = constant 5 / jump on"
    + " / label on / ret x"
  expect refusal_text(text) == "line 7: the branch at line 3 can skip the definition of `x`"
}

test "a statement's faults come in order: each operand, its results and its counts" {
  (statement, expected) = each<(Str, Text)>(
    ("y = add x q", skipped_x(6)),
    ("a = add x", skipped_x(6)),
    ("y = add q x", "line 6: there's no value `q` here"),
    ("a = add a", "line 6: the value `a` is already defined"),
  )

  start = "function f a -> 1 / jump_if a on / x = constant 5 / jump on / label on"
  expect refusal_text("{start} / {statement} / ret a") == expected
}

test "a misplaced statement makes no name unknown" {
  blocks = each(
    "label late / ret x / label early / ret a / jump late",
    "label early / ret a / label late / ret x / x = constant 1",
  )

  expect refusal("{forked} / {blocks}") is some(Refusal { line: 9, reason: :misplaced(_) })
}

test refusal_text {
  "function x x -> 0 / jump x / label x / call x x / ret"            => "accepted"
  "function f -> 1 / x = constant 1 / ret x / label l / ret x"       => "accepted"
  "function f -> 0 / jump f"                                         => "line 2: there's no label `f` here"
  "function f -> 0 / call l / ret / label l / ret"                   => "line 2: there's no function `l` here"
  "function f -> 0 / jump l / function g -> 0 / ret / label l / ret" => "line 2: there's no label `l` here"
  "function f a a -> 0 / ret"                                        => "line 1: the value `a` is already defined"
  "function f a -> 0 / q q = div a a / ret"                          => "line 2: the value `q` is already defined"
  "function f -> 0 / call f / ret / function f a -> 0 / ret"         => "line 4: the function `f` is already defined"
  "function f -> 0 / jump l / label l / ret / label l a / ret"       => "line 5: the label `l` is already defined"
  "function f -> 0 / ret / x = constant 1 / ret"                     => "line 3: `constant` has to be in a function, and before its block's jump or ret"
  "function f -> 0 / # nothing"                                      => "line 1: a block has to end with a jump or a ret"
  "function f a -> 0 / jump_if a l /  / label l / ret"               => "line 2: a block has to end with a jump or a ret"
  "function f -> 0 / ret / label l / function g -> 0 / ret"          => "line 3: a block has to end with a jump or a ret"
}

test "a wrong number of values is refused anywhere" {
  (statement, reason) = each<(Str, Reason)>(
    ("x = add a", :wrong_count("add", 2, 1)),
    ("x = less a a a", :wrong_count("less", 2, 3)),
    ("x y = mul a a", :wrong_count("mul", 1, 2)),
    ("x = div a a", :wrong_count("div", 2, 1)),
    ("x y = constant 1", :wrong_count("constant", 1, 2)),
    ("x y z = call g a", :wrong_count("g", 0, 1)),
    ("call g", :wrong_count("g", 3, 0)),
    ("jump l", :wrong_count("l", 2, 0)),
    ("jump_if a l a", :wrong_count("l", 2, 1)),
    ("ret a a", :wrong_count("ret", 1, 2)),
  )

  text = "function f a -> 1 / {statement} / ret a / label l b c / ret b / function g -> 3"
  expect refusal(text) == Refusal { line: 2, reason }
}

test "a list holds 16 values, counting a branch's condition" {
  (full, long) = (numbered("v", 16).join(" "), numbered("v", 17).join(" "))
  start = "function f {full} -> 0"
  too_many = "`v17` takes a list beyond 16 values"
  expect refusal_text("function f {long} -> 0 / ret") == "line 1: {too_many}"
  expect refusal_text("function f -> 0 / ret / label l {long} / ret") == "line 3: {too_many}"
  expect refusal_text("function f -> 0 / {long} = call f / ret") == "line 2: {too_many}"
  expect refusal_text("{start} / v17 = constant 0 / {each("ret", "call f", "jump l")} {long}")
    == "line 3: {too_many}"
  expect refusal_text("{start} / jump_if v1 l {full}")
    == "line 2: `v16` takes a list beyond 16 values"

  results = each("17", "256", "99999999999999999999")
  expect refusal_text("function f -> {results}")
    == "line 1: `{results}` takes a list beyond 16 values"
}

test "a constant has to fit in 64 bits" {
  fits = each("9223372036854775807", "-9223372036854775808", "-0", "000000000000000000000007")
  expect refusal_text("function f -> 0 / x = constant {fits} / ret") == "accepted"

  large = each("9223372036854775808", "-9223372036854775809")
  expect refusal_text("function f -> 0 / x = constant {large} / ret")
    == "line 2: `{large}` doesn't fit in a signed 64-bit number"
}

test "the first line at fault is reported, whatever is wrong with later ones" {
  later = each(
    "x = constant 99999999999999999999",
    "label l {numbered("v", 17).join(" ")}",
    "function f -> 17",
    "ret / ret",
  )

  expect refusal_text("function f -> 0 / call g / {later}")
    == "line 2: there's no function `g` here"
}
