// What an outline says about its instructions, and facts about numbering functions and labels.

import ../../instructions { Count, Site }
import ../../outline { Function }
import ../../reference {
  begins_block, function_of, function_starts, is_function, is_label, is_program, label_starts,
}

// Whether these are the functions and labels of the instructions before `end`, in order.
pub spec fn is_outline(functions: [Function], sites: [Site], end: Int) -> Bool {
  functions.size == function_of(sites, end - 1) + 1
    and functions.map(function => Int(function.entry.start))
      == range_list(0, end).filter(at => is_function(sites, at))
    and every number, function in functions { describes(function, number, sites, end) }
}

pub spec fn describes(function: Function, number: Int, sites: [Site], end: Int) -> Bool {
  function.entry.start < min(end, sites.size)
    and sites[function.entry.start].instruction == :function(function.entry.count, function.results)
    and function_of(sites, function.entry.start) == number
    and function.labels.map(label => Int(label.start))
      == range_list(0, end).filter(at => is_label(sites, at) and function_of(sites, at) == number)
    and every label in function.labels {
      label.start < sites.size
        and sites[label.start].instruction == :label(label.count)
        and function_of(sites, label.start) == number
    }
}

pub proof fn function_numbers_rise(sites: [Site], earlier: Int, later: Int) {
  require earlier <= later
  claim function_of(sites, earlier) <= function_of(sites, later)
}

pub proof fn next_function_number(sites: [Site], index: Int) {
  require index >= 0
  claim function_of(sites, index)
    == function_of(sites, index - 1) + if is_function(sites, index) { 1 } else { 0 }
}

// A function has no labels before its own first instruction.
pub proof fn no_earlier_labels(sites: [Site], end: Int, number: Int) {
  require function_of(sites, end - 1) < number
  claim range_list(0, end).filter(at => is_label(sites, at) and function_of(sites, at) == number)
    == []
}

// The label or function that an instruction goes to. For a ret, it's the function that it leaves.
pub spec fn target_of(sites: [Site], index: Int) -> Int {
  opaque

  function = function_of(sites, index)
  target = match sites.get(index)?.instruction {
    some(:jump(label, _) | :jump_if(_, label, _)) => label_starts(sites, function).get(label)
    some(:call(callee, _)) => function_starts(sites).get(callee)
    else => function_starts(sites).get(function)
  }

  target else 0
}

// How many values the label or function at an index takes.
pub spec fn count_at(sites: [Site], index: Int) -> Count {
  if sites.get(index)?.instruction is some(:label(count) | :function(count, _)) { count } else { 0 }
}

pub spec fn results_at(sites: [Site], index: Int) -> Count {
  if sites.get(index)?.instruction is some(:function(_, count)) { count } else { 0 }
}

pub spec fn is_outlined_program(sites: [Site], functions: [Function]) -> Bool {
  opaque

  is_program(sites) and is_outline(functions, sites, sites.size)
}

// The outline has the target of each instruction.
pub proof fn outline_has_target(sites: [Site], functions: [Function], index: Int) {
  require is_outlined_program(sites, functions), 0 <= index < sites.size

  spec number = function_of(sites, index)
  spec target = target_of(sites, index)
  claim 0 <= number < functions.size and 0 <= target < sites.size
  claim match sites[index].instruction {
    :jump(label, _) | :jump_if(_, label, _) => label < functions[number].labels.size
      and functions[number].labels[label].start == target
      and functions[number].labels[label].count == count_at(sites, target)
    :call(callee, _) => callee < functions.size
      and functions[callee].entry.start == target
      and functions[callee].entry.count == count_at(sites, target)
      and functions[callee].results == results_at(sites, target)
    else => functions[number].results == results_at(sites, target)
  }

  next_function_number(sites, 0)
  function_numbers_rise(sites, index, sites.size - 1)
}

// An instruction is in the last function that starts at or before it.
pub proof fn is_in_function(sites: [Site], functions: [Function], index: Int, number: Int) {
  require is_outlined_program(sites, functions), 0 <= index < sites.size
  require -1 <= number < functions.size
  require number == -1 or functions[number].entry.start <= index
  require number + 1 == functions.size or index < functions[number + 1].entry.start
  claim number >= 0 and number == function_of(sites, index)

  next_function_number(sites, 0)
  function_numbers_rise(sites, index, sites.size - 1)
  if number >= 0 {
    function_numbers_rise(sites, functions[number].entry.start, index)
  }

  if number + 1 < functions.size {
    next = functions[number + 1].entry.start
    next_function_number(sites, next)
    function_numbers_rise(sites, index, next - 1)
  }
}

// Where an instruction of a program may lead.
pub proof fn control_stays_inside(sites: [Site], functions: [Function], index: Int) {
  require is_outlined_program(sites, functions), 0 <= index < sites.size

  spec number = function_of(sites, index)
  spec target = target_of(sites, index)
  claim is_function(sites, 0) and function_of(sites, 0) == 0
  claim sites[index].instruction is :jump(_, _) | :ret(_)
    or (index + 1 < sites.size
      and not begins_block(sites, index + 1)
      and function_of(sites, index + 1) == number)
  claim match sites[index].instruction {
    :jump(label, _) | :jump_if(_, label, _) => label_starts(sites, number).get(label) == target
      and is_label(sites, target)
      and function_of(sites, target) == number
    :call(callee, _) => function_starts(sites).get(callee) == target
      and is_function(sites, target)
      and function_of(sites, target) == callee
    else => function_starts(sites).get(number) == target and is_function(sites, target)
  }

  unfold is_outlined_program(sites, functions)
  outline_has_target(sites, functions, index)
}

pub proof fn first_function(sites: [Site], functions: [Function]) {
  require is_outlined_program(sites, functions)
  claim is_function(sites, 0)
    and functions.size > 0
    and functions[0].entry.count == count_at(sites, 0)

  unfold is_outlined_program(sites, functions)
  control_stays_inside(sites, functions, 0)
  start = functions[0].entry.start
  if start > 0 { next_function_number(sites, start) }
}
