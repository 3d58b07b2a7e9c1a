// Reads text into functions, blocks and statements, without looking at what their words refer to.

import ./instructions { Operator }
import ./refusals { Reason, Refusal }

// Digits, after a minus sign if it's a constant. One that's too large is still readable.
pub type Numeral = Str

pub data Function { name: Str, results: Numeral, blocks: List<Block> } where blocks.size > 0

// A function's first block has the function's line, name and parameters.
pub data Block { line: Int, name: Str, parameters: List<Str>, statements: List<Statement> = [] }

// Leaves out any statements that are misplaced after the block's jump or ret.
pub fn Block.body(self) -> [Statement] {
  last = @statements.find_where(each => each.verb is :jump(_) | :ret) else return @statements
  @statements[..last + 1]
}

// The first operand of a jump_if is its condition.
pub data Statement { line: Int, results: List<Str> = [], verb: Verb, operands: List<Str> = [] }
  where match verb {
    :jump(_) | :ret => results.is_empty()
    :jump_if(_) => results.is_empty() and not operands.is_empty()
    :constant(_) => operands.is_empty()
    :call(_) | :compute(_) => true
  }

pub type Verb = jump(Str) | jump_if(Str) | call(Str) | ret | constant(Numeral) | compute(Operator)

pub fn Verb.word(self) -> Str {
  match self {
    :jump(_) => "jump"
    :jump_if(_) => "jump_if"
    :call(_) => "call"
    :ret => "ret"
    :constant(_) => "constant"
    :compute(operator) => operator.name
  }
}

type Line = empty | function(Function) | member(Member)

// A line that belongs to the function above it.
type Member = label(Block) | statement(Statement)

fn Member.word(self) -> Str {
  if self is :statement(statement) { statement.verb.word() } else { "label" }
}

fn Function.add(edit self, take member: Member) {
  from member

  match take member {
    :label(block) => @blocks.push(block)
    :statement(statement) => @blocks[@blocks.size - 1].statements.push(statement)
  }
}

const blank = ascii_set(" \t")
const plain = ascii_set_where(byte => byte is ' '..='~')

pub fn read_functions(text: Str) -> List<Function> fails Refusal {
  claim never panics
  claim terminates
  claim if succeeds { result.size > 0 }

  // A line that comes before any function is only reported if all the others are readable.
  var functions = List<Function>(), stray: Refusal? = none
  for index, content in text.lines() {
    line = index + 1
    found = read_line(content, line) catch reason { fail Refusal { line, reason } }
    match take found {
      :empty => {}
      :function(function) => functions.push(function)
      :member(member) => if edit functions.last() is some(function) {
        function.add(member)
      } else if stray is none {
        stray = Refusal { line, reason: :misplaced(member.word()) }
      }
    }
  }

  if stray is some(refusal) { fail refusal }
  if functions.is_empty() { fail Refusal { line: 1, reason: :no_function } }
  functions
}

fn read_line(content: Str, line: Int) -> Line fails Reason {
  (code, comment) = content.cut('#')
  words = code.split_in(blank).filter(word => not word.is_empty())
  found = read_words(words, line)
  if comment is some(text) { check_comment(text) }
  found
}

// Some editors break a line at these characters, and would show what follows as a statement.
fn check_comment(comment: Str) fails Reason {
  // Most comments are plain, and this is much faster than decoding them.
  if comment.bytes.skip(0, plain) == comment.size { return }

  for char in comment.chars {
    if char is '\r' | '\u{b}' | '\u{c}' | '\u{85}' | '\u{2028}' | '\u{2029}' {
      fail :unreadable("{char}")
    }
  }
}

fn read_words(words: [Str], line: Int) -> Line fails Reason {
  first = words.first() else return :empty

  // No word is reserved, so only the = can tell `ret = add a b` from a ret.
  if words.find("=") is some(equals) and equals > 0 {
    return :member(:statement(read_definition(names(words[..equals]), words[equals + 1..], line)))
  }

  match first {
    "function" => :function(read_function(words, line))
    "label" =>
      :member(:label(Block { line, name: name_at(words, 1), parameters: names(words[2..]) }))
    else => :member(:statement(read_command(words, line)))
  }
}

fn read_function(words: [Str], line: Int) -> Function fails Reason {
  name = name_at(words, 1)
  rest = words[2..]
  arrow = rest.find("->") else rest.size
  parameters = names(rest[..arrow])
  results = word_at(rest, arrow + 1)
  if not is_digits(results) { fail :unreadable(results) }
  if rest.get(arrow + 2) is some(extra) { fail :unreadable(extra) }
  Function { name, results, blocks: [Block { line, name, parameters }] }
}

// Reads a statement that has no =.
fn read_command(words: [Str], line: Int) -> Statement fails Reason {
  first = word_at(words, 0)
  match first {
    "jump" => Statement { line, verb: :jump(name_at(words, 1)), operands: names(words[2..]) }
    "jump_if" => {
      (condition, label) = (name_at(words, 1), name_at(words, 2))
      Statement { line, verb: :jump_if(label), operands: [condition] + names(words[3..]) }
    }
    "call" => read_call([], words, line)
    "ret" => Statement { line, verb: :ret, operands: names(words[1..]) }
    else => fail :unreadable(first)
  }
}

// Reads the words that follow an =.
fn read_definition(take results: List<Str>, words: [Str], line: Int) -> Statement fails Reason {
  first = word_at(words, 0)
  match first {
    "call" => read_call(results, words, line)
    "constant" => {
      numeral = word_at(words, 1)
      if not is_digits(numeral.trim_prefix("-")) { fail :unreadable(numeral) }
      if words.get(2) is some(extra) { fail :unreadable(extra) }
      Statement { line, results, verb: :constant(numeral) }
    }
    else => {
      operator = Operator.from_name(first) else fail :unreadable(first)
      Statement { line, results, verb: :compute(operator), operands: names(words[1..]) }
    }
  }
}

fn read_call(take results: List<Str>, words: [Str], line: Int) -> Statement fails Reason {
  Statement { line, results, verb: :call(name_at(words, 1)), operands: names(words[2..]) }
}

fn word_at(words: [Str], at: Int) -> Str fails Reason { words.get(at) else fail :unreadable(none) }

fn name_at(words: [Str], at: Int) -> Str fails Reason {
  word = word_at(words, at)
  if not is_name(word) { fail :unreadable(word) }
  word
}

fn names(words: [Str]) -> List<Str> fails Reason {
  if words.first_where(word => not is_name(word)) is some(word) { fail :unreadable(word) }
  copy words
}

fn is_name(word: Str) -> Bool {
  word.bytes.first() is some(first)
    and not first.is_digit()
    and word.bytes.all(byte => byte.is_letter() or byte.is_digit() or byte == '_')
}

fn is_digits(word: Str) -> Bool {
  not word.is_empty() and word.bytes.all(byte => byte.is_digit())
}
