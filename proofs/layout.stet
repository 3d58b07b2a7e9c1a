// What an outline says about its instructions, and facts about numbering functions and labels.

import ../instructions { Site }
import ../outline { Function }
import ../reference { function_of, function_starts, is_function, is_label, label_starts }

// Whether these are the functions and labels of the instructions before `end`, in order.
pub spec fn is_outline(functions: [Function], sites: [Site], end: Int) -> Bool {
  functions.size == function_of(sites, end - 1) + 1
    and functions.map(function => Int(function.entry.start))
      == range_list(0, end).filter(at => is_function(sites, at))
    and every number, function in functions { describes(function, number, sites, end) }
}

pub spec fn describes(function: Function, number: Int, sites: [Site], end: Int) -> Bool {
  function.entry.start < min(end, sites.size)
    and sites[function.entry.start].instruction == :function(function.entry.count, function.results)
    and function_of(sites, function.entry.start) == number
    and function.labels.map(label => Int(label.start))
      == range_list(0, end).filter(at => is_label(sites, at) and function_of(sites, at) == number)
    and every label in function.labels {
      label.start < sites.size
        and sites[label.start].instruction == :label(label.count)
        and function_of(sites, label.start) == number
    }
}

pub proof fn function_numbers_rise(sites: [Site], earlier: Int, later: Int) {
  require earlier <= later
  claim function_of(sites, earlier) <= function_of(sites, later)
}

pub proof fn next_function_number(sites: [Site], index: Int) {
  require index >= 0
  claim function_of(sites, index)
    == function_of(sites, index - 1) + if is_function(sites, index) { 1 } else { 0 }
}

// A function has no labels before its own first instruction.
pub proof fn no_earlier_labels(sites: [Site], end: Int, number: Int) {
  require function_of(sites, end - 1) < number
  claim range_list(0, end).filter(at => is_label(sites, at) and function_of(sites, at) == number)
    == []

  prove every at in 0..end { function_of(sites, at) < number } by {
    function_numbers_rise(sites, at, end - 1)
  }
}
