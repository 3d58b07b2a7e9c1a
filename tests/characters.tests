// Characters that can't be seen, or that editors disagree about.

import belt { Refusal }
import ./text_model
import ./texts { refusal, refusal_text }

fn unreadable(line: Int, take word: Text?) -> Refusal {
  Refusal { line, reason: :unreadable(word) }
}

// Some editors break a line at each of these, and others don't.
const breaks: List<Text> = ["\r", "\u{b}", "\u{c}", "\u{85}", "\u{2028}", "\u{2029}"]

test "a comment can't hide a statement" {
  hidden = each(breaks)
  expect refusal("function f x -> 1\ny = add x x\n# early{hidden}ret y\nret x")
    == unreadable(3, hidden)
  expect refusal("# doubles\rfunction f x -> 1\ry = add x x\rret y\r") == unreadable(1, "\r")
}

test "a comment can end with CR LF, and needn't be ASCII" {
  text = "# café\r\nfunction f x -> 1\r\ny = add x x # twice\r\nret y\r\n"
  expect belt.run(belt.assemble(text).bytes, [1]) == [2]
}

test "a line that's unreadable before its comment is refused for that" {
  expect refusal("function f x -> 1\nret 7 # a\rb") == unreadable(2, "7")
  expect refusal("function f x -> 1\njump # a\rb") == unreadable(2, none)
}

test "a comment's break takes its turn among unreadable lines, and comes before other faults" {
  expect refusal("function f -> 0\n# \rb\nret 7") == unreadable(2, "\r")
  expect refusal("function f -> 0\nret 7\n# \rb") == unreadable(2, "7")
  expect refusal("{each("function f -> 1", "ret")}\nret q\n# \rb") == unreadable(3, "\r")
}

test "accepted text is the same program, on the same lines, wherever an editor breaks it" {
  text = "# doubles\nfunction f x -> 1\r\ny = add x x # ret y\n\nret x #"
  pieces = breaks + ["\n", "#", " ", "é"]
  var accepted = 0
  for at in 0..=text.size {
    for added in pieces.flat_map(first => pieces.map(second => first + second)) + pieces {
      written = "{text[..at]}{added}{text[at..]}"
      assembly = belt.assemble(written) catch _ { continue }
      accepted += 1
      for ending in breaks {
        shown = belt.assemble(written.replace("\r\n", "\n").replace(ending, "\n"))
        expect shown.bytes == assembly.bytes and shown.lines == assembly.lines
      }
    }
  }

  expect accepted >= 200
}

test "every short comment is refused just where the model says" {
  // The others are next to a break in Unicode, or share some of its bytes.
  pieces = breaks + ["", "#", "\n#", "\t", "\u{e}", "\u{84}", "\u{86}", "Å", "\u{2027}", "\u{202a}"]
  text = "function f -> 0\nret #{each(pieces)}{each(pieces)}{each(pieces)}"
  expect refusal(text) == text_model.first_bad_comment(text)
}

test "a refusal shows a byte order mark, and its reason has the mark itself" {
  text = "\u{feff}function f x -> 1\nret x\n\u{feff}function g -> 0\nret"
  expect refusal(text) == unreadable(3, "\u{feff}function")
  expect refusal_text(text) == "line 3: can't read `\\u\{feff}function` here"
}

test "a refusal spells out each character that isn't printable ASCII" {
  (line, shown) = each(
    ("ret\u{a0}x", `ret\u{a0}x`),
    ("ret \u{1b}[2Jx", `\u{1b}[2Jx`),
    ("ret é", `\u{e9}`),
    ("ret a,", "a,"),
    ("ret \u{0}\u{1f}!\\~\u{7f}\u{10ffff}", `\u{0}\u{1f}!\~\u{7f}\u{10ffff}`),
    ("# early\rret x", `\u{d}`),
    ("# early\u{b}ret x", `\u{b}`),
    ("# early\u{c}ret x", `\u{c}`),
    ("# early\u{85}ret x", `\u{85}`),
    ("# early\u{2028}ret x", `\u{2028}`),
    ("# early\u{2029}ret x", `\u{2029}`),
  )

  expect refusal_text("function f x -> 1\n{line}") == "line 2: can't read `{shown}` here"
}
