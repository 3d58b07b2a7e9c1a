// Reads one statement, as the second line of a function.
fn statement(text: Str) -> Text {
  program = "function f -> 0\n{text}"
  found = read_functions(program)[0].blocks[0].statements[0]
  "{found.results.join(" ")} <- {found.verb.word()} {found.operands.join(" ")}"
}

test "each function and label begins a block" {
  functions = read_functions("function f a b -> 1\njump l a\nlabel l c\nret c\nfunction g -> 0")
  expect functions == [
    Function {
      name: "f",
      results: "1",
      blocks: [
        Block {
          line: 1,
          name: "f",
          parameters: ["a", "b"],
          statements: [Statement { line: 2, verb: :jump("l"), operands: ["a"] }],
        },
        Block {
          line: 3,
          name: "l",
          parameters: ["c"],
          statements: [Statement { line: 4, verb: :ret, operands: ["c"] }],
        },
      ],
    },
    Function { name: "g", results: "0", blocks: [Block { line: 5, name: "g", parameters: [] }] },
  ]
}

test "blank lines and comments are skipped, but counted" {
  text = "\u{feff}# café\r\n\r\n \t\n\tfunction \t f -> 0 # ret = \n#\n ret#urn\r\n"
  block = read_functions(text)[0].blocks[0]
  expect block.line == 4 and block.statements == [Statement { line: 6, verb: :ret }]
}

test statement {
  "q _R2 = div a b"         => "q _R2 <- div a b"
  "x = constant -7"         => "x <- constant "
  "x y = call f a b"        => "x y <- call a b"
  "call f a"                => " <- call a"
  "jump_if c l a b"         => " <- jump_if c a b"
  "function = add ret jump" => "function <- add ret jump"
  "label ret = call call"   => "label ret <- call "
  "ret ret"                 => " <- ret ret"
}

test "an unreadable line names the first word that's out of place" {
  (line, word) = each(
    ("x=add a b", "x=add"),
    ("add a b", "add"),
    ("wait", "wait"),
    ("= call f", "="),
    ("x = = add a b", "="),
    ("x = renew a", "renew"),
    ("x = jump l", "jump"),
    ("1x = frob a b", "1x"),
    ("x = add a 1", "1"),
    ("x = add a, b", "a,"),
    ("ret é", "é"),
    ("ret a\u{b}b", "a\u{b}b"),
    ("ret a\rb", "a\rb"),
    ("x = constant 0x10", "0x10"),
    ("x = constant +7", "+7"),
    ("x = constant -", "-"),
    ("x = constant --7", "--7"),
    ("x = constant 1 2", "2"),
    ("x = call 2 a", "2"),
    ("jump 0", "0"),
    ("jump_if 1 l", "1"),
    ("label l -> 1", "->"),
    ("function -> 1", "->"),
    ("function g a 1", "1"),
    ("function g -> x", "x"),
    ("function g -> -1", "-1"),
    ("function g -> 1 1", "1"),
  )

  expect statement(line) fails Refusal { line: 2, reason: :unreadable(word) }
}

test "a line that ends too soon is unreadable" {
  line = each("x =", "x = constant", "x = call", "call", "jump", "jump_if c", "label", "function")
  expect statement(line) fails Refusal { line: 2, reason: :unreadable(none) }
  expect statement(each("function g a", "function g ->")) fails Refusal {
    line: 2,
    reason: :unreadable(none),
  }
}

test "text has to begin with a function" {
  expect read_functions(each("", "\n# nothing\n")) fails Refusal { line: 1, reason: :no_function }
  expect read_functions("\nlabel l\nret") fails Refusal { line: 2, reason: :misplaced("label") }
  expect read_functions("ret\nlabel l\nfunction f -> 0\nret") fails Refusal {
    line: 1,
    reason: :misplaced("ret"),
  }

  expect read_functions("ret\n?") fails Refusal { line: 2, reason: :unreadable("?") }
}
