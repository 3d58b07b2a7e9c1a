// Assembled code is a program, whose functions and labels are where their numbers say.

import ../../instructions { Site }
import ../../reference {
  begins_block, function_of, function_starts, is_function, is_label, is_program, label_starts,
  stays_inside,
}
import ../../steps { Block, Function, is_well_formed }
import ../../writer { Written }
import ./block_code { Known }
import ./marks { Marked, is_code_of, leads_to }

// Whether these are the instructions of some accepted text.
pub spec fn is_assembled(marked: Marked, sites: [Site]) -> Bool {
  opaque

  marked.functions.size > 0
    and is_well_formed(marked.functions)
    and marked.is_whole()
    and has_sites(marked.code, sites)
}

// Whether these are the instructions of some functions, and the line of each.
pub spec fn is_assembly_of(functions: [Function], sites: [Site], lines: [Int]) -> Bool {
  opaque

  any marked: Marked {
    marked.functions == functions
      and is_assembled(marked, sites)
      and marked.code.map(each => each.line) == lines
  }
}

pub spec fn has_sites(code: [Written], sites: [Site]) -> Bool {
  sites.map(site => site.instruction) == code.map(each => each.instruction)
}

// Whether an instruction is in a real block, which is then `block_at`.
pub spec fn is_inside(marked: Marked, at: Int) -> Bool {
  0 <= at < marked.marks.size
    and 0 <= marked.marks[at].function < marked.functions.size
    and 0 <= marked.marks[at].block < marked.functions[marked.marks[at].function].blocks.size
}

pub spec fn function_at(marked: Marked, at: Int) -> Function {
  require is_inside(marked, at)

  marked.functions[marked.marks[at].function]
}

pub spec fn block_at(marked: Marked, at: Int) -> Block {
  require is_inside(marked, at)

  function_at(marked, at).blocks[marked.marks[at].block]
}

// What a mark says, in terms of the instruction that it's for.
pub proof fn at_mark(marked: Marked, sites: [Site], at: Int) {
  require is_assembled(marked, sites), 0 <= at < sites.size
  claim is_inside(marked, at) and marked.code.size == sites.size and marked.marks.size == sites.size

  spec mark = marked.marks[at]
  spec block = block_at(marked, at)
  claim sites[at].instruction == marked.code[at].instruction
  claim leads_to(marked.functions, marked.marks.get(at - 1), marked.code[at], mark)
  claim function_at(marked, at).is_well_formed(marked.functions.map(each => each.signature()))
    and block.is_well_formed()
  claim if begins_block(sites, at) {
    sites[at].instruction == function_at(marked, at).header(mark.block)
      and mark.known == Known.start(block, mark.block_homes(marked.functions))
  }
}

// A block's last step is its only jump or ret, and the next block begins just after it.
pub proof fn after_mark(marked: Marked, sites: [Site], at: Int) {
  require is_assembled(marked, sites), 0 <= at < sites.size
  claim is_inside(marked, at)

  spec mark = marked.marks[at]
  claim sites[at].instruction.ends_block() == (mark.known.done == block_at(marked, at).steps.size)
  claim sites[at].instruction.ends_block()
    or (at + 1 < sites.size and not begins_block(sites, at + 1))
}

pub proof fn function_number(marked: Marked, sites: [Site], at: Int) {
  require is_assembled(marked, sites), 0 <= at < sites.size
  claim is_inside(marked, at) and function_of(sites, at) == marked.marks[at].function

  at_mark(marked, sites, at)
  if at > 0 { function_number(marked, sites, at - 1) }
}

proof fn functions_so_far(marked: Marked, sites: [Site], last: Int) {
  require is_assembled(marked, sites), 0 <= last < sites.size

  spec starts = range_list(0, last + 1).filter(at => is_function(sites, at))
  claim is_inside(marked, last) and starts.size == marked.marks[last].function + 1
  claim every number, at in starts {
    is_inside(marked, at) and marked.marks[at].function == number
  }

  at_mark(marked, sites, last)
  if last > 0 { functions_so_far(marked, sites, last - 1) }
}

proof fn labels_so_far(marked: Marked, sites: [Site], last: Int, function: Int) {
  require is_assembled(marked, sites), 0 <= last < sites.size, 0 <= function < marked.functions.size

  spec starts =
    range_list(0, last + 1).filter(at => is_label(sites, at) and function_of(sites, at) == function)
  spec mark = marked.marks[last]
  claim is_inside(marked, last)
  claim starts.size
    == if function < mark.function {
      marked.functions[function].blocks.size - 1
    } else if function == mark.function {
      mark.block
    } else {
      0
    }

  claim every label, at in starts {
    is_inside(marked, at) and marked.marks[at].block == label + 1
  }

  at_mark(marked, sites, last)
  function_number(marked, sites, last)
  if last > 0 { labels_so_far(marked, sites, last - 1, function) }
}

pub proof fn finding_a_function(marked: Marked, sites: [Site], function: Int) {
  require is_assembled(marked, sites), 0 <= function < marked.functions.size
  claim function_starts(sites).get(function) is some(at)
    and is_function(sites, at)
    and is_inside(marked, at)
    and marked.marks[at].function == function
    and marked.marks[at].block == 0

  functions_so_far(marked, sites, sites.size - 1)
  if function_starts(sites).get(function) is some(at) { at_mark(marked, sites, at) }
}

pub proof fn finding_a_label(marked: Marked, sites: [Site], function: Int, label: Int) {
  require is_assembled(marked, sites), 0 <= function < marked.functions.size
  require 0 <= label < marked.functions[function].blocks.size - 1
  claim label_starts(sites, function).get(label) is some(at)
    and is_label(sites, at)
    and is_inside(marked, at)
    and marked.marks[at].function == function
    and marked.marks[at].block == label + 1

  labels_so_far(marked, sites, sites.size - 1, function)
  if label_starts(sites, function).get(label) is some(at) { function_number(marked, sites, at) }
}

proof fn stays(marked: Marked, sites: [Site], at: Int) {
  require is_assembled(marked, sites), 0 <= at < sites.size
  claim stays_inside(sites, at)

  at_mark(marked, sites, at)
  after_mark(marked, sites, at)
  function_number(marked, sites, at)
  match sites[at].instruction {
    :jump(label, _) | :jump_if(_, label, _) =>
      finding_a_label(marked, sites, marked.marks[at].function, label)
    :call(function, _) => finding_a_function(marked, sites, function)
    else => {}
  }
}

pub proof fn is_a_program(functions: [Function], code: [Written], sites: [Site]) {
  require functions.size > 0,
    is_well_formed(functions),
    is_code_of(functions, code),
    has_sites(code, sites)
  claim is_program(sites) and is_assembly_of(functions, sites, code.map(each => each.line))

  prove every marked: Marked {
    if marked.functions == functions and marked.code == code and marked.is_whole() {
      is_program(sites) and is_assembly_of(functions, sites, code.map(each => each.line))
    }
  } by {
    prove is_assembled(marked, sites)
    prove every at in 0..sites.size { stays_inside(sites, at) } by { stays(marked, sites, at) }
  }
}

pub proof fn same_homes(marked: Marked, sites: [Site], earlier: Int, later: Int) {
  require is_assembled(marked, sites), 0 <= earlier <= later < sites.size
  require is_inside(marked, earlier), is_inside(marked, later)
  require marked.marks[earlier].function == marked.marks[later].function
  claim marked.marks[earlier].homes == marked.marks[later].homes

  if earlier == later { return }
  at_mark(marked, sites, later)
  function_number(marked, sites, earlier)
  function_number(marked, sites, later - 1)
  same_homes(marked, sites, earlier, later - 1)
}
