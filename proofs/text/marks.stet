// Which function and block each assembled instruction is in, and what's known just after it.

import ../../room { Home, homes_in }
import ../../steps { Function }
import ../../writer { Written }
import ./block_code { Known, follow }

// `homes` has all of the function's.
pub spec data Mark { function: Int, block: Int, homes: [Home], known: Known }

pub spec fn Mark.block_homes(self, functions: [Function]) -> [Home] {
  function = functions.get(@function) else return []
  homes_in(function, @block, @homes)
}

// `marks` has one for each instruction of `code`.
pub spec data Marked { functions: [Function], code: [Written] = [], marks: [Mark] = [] }

// Whether this is the code of each block of each function, in order.
pub spec fn is_code_of(functions: [Function], code: [Written]) -> Bool {
  opaque

  any marked: Marked {
    marked.functions == functions and marked.code == code and marked.is_whole()
  }
}

pub spec fn Marked.is_whole(self) -> Bool { @is_up_to(@functions.size, 0, []) }

// Whether the code is right so far, and this block comes next.
pub spec fn Marked.is_up_to(self, function: Int, block: Int, homes: [Home]) -> Bool {
  @is_right() and comes_next(@functions, @marks.last(), function, block, homes)
}

pub spec fn Marked.is_right(self) -> Bool {
  @marks.size == @code.size
    and every at, mark in @marks { leads_to(@functions, @marks.get(at - 1), @code[at], mark) }
}

pub spec fn leads_to(functions: [Function], before: Mark?, written: Written, mark: Mark) -> Bool {
  opaque

  function = functions.get(mark.function) else return false
  block = function.blocks.get(mark.block) else return false
  if written.instruction.begins_block() {
    written.instruction == function.header(mark.block)
      and mark.known == Known.start(block, mark.block_homes(functions))
      and comes_next(functions, before, mark.function, mark.block, mark.homes)
  } else {
    before is some(previous)
      and mark == Mark { ..previous, known: mark.known }
      and previous.known.next(block, mark.block_homes(functions), written) == mark.known
  }
}

// Whether a mark is at the end of the block before this one. A function's blocks have the same
// homes.
pub spec fn comes_next(
  functions: [Function],
  before: Mark?,
  function: Int,
  block: Int,
  homes: [Home],
) -> Bool {
  mark = before else return function == 0 and block == 0
  own = functions.get(mark.function) else return false
  own.blocks.get(mark.block)?.steps.size == mark.known.done
    and if block == 0 {
      function == mark.function + 1 and mark.block + 1 == own.blocks.size
    } else {
      function == mark.function and block == mark.block + 1 and homes == mark.homes
    }
}

// Adds a block's function or label, and then some of its body.
pub spec fn Marked.with_block(self, first: Mark, header: Written, body: [Written]) -> Marked {
  last = body.last() else return @with_one(header, first)
  block = @functions.get(first.function)?.blocks.get(first.block) else return self
  known = follow(block, first.block_homes(@functions), body) else return self
  @with_block(first, header, body[..body.size - 1]).with_one(last, Mark { ..first, known })
}

spec fn Marked.with_one(self, written: Written, mark: Mark) -> Marked {
  Marked { ..self, code: @code + [written], marks: @marks + [mark] }
}

pub proof fn adding_a_block(marked: Marked, first: Mark, header: Written, body: [Written]) {
  require marked.is_right()
  require header.instruction.begins_block(),
    leads_to(marked.functions, marked.marks.last(), header, first)
  require marked.functions.get(first.function)?.blocks.get(first.block) is some(block)
    and follow(block, first.block_homes(marked.functions), body) is not none

  spec after = marked.with_block(first, header, body)
  spec own = marked.functions[first.function].blocks[first.block]
  claim after.is_right() and after.functions == marked.functions
  claim after.code == marked.code + [header] + body
  claim follow(own, first.block_homes(marked.functions), body) is some(known)
    and after.marks.last() == Mark { ..first, known }

  if body.last() is some(last) { adding_a_block(marked, first, header, body[..body.size - 1]) }
}
