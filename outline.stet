// Finds a program's functions and labels, and checks that control can't wander out of them.

import ./instructions { Count, Invalid, Site }
import ./proofs/run/layout { is_outline }
import ./reference { function_of, is_function, is_label, is_program, stays_inside }

// A place that control can be sent to: the index of its instruction, and how many values it takes.
pub data Entry { start: Size, count: Count }

pub data Function { entry: Entry, results: Count, labels: List<Entry> = [] }

pub fn find_functions(sites: [Site]) -> List<Function> fails Invalid {
  claim never panics
  claim succeeds == is_program(sites)
  claim if succeeds { is_outline(result, sites, sites.size) }

  if sites.first()?.instruction is not some(:function(_, _)) {
    fail Invalid { offset: 0, flaw: :no_function }
  }

  var functions = List<Function>()
  for start, site in sites {
    invariant is_outline(functions, sites, start)
    invariant start == 0 or functions.size > 0

    proof layout.next_function_number(sites, start)
    proof layout.no_earlier_labels(sites, start, functions.size)
    match site.instruction {
      :function(count, results) =>
        functions.push(Function { entry: Entry { start, count }, results })
      :label(count) => functions[functions.size - 1].labels.push(Entry { start, count })
      else => {}
    }
  }

  check_control(sites, functions)
  functions
}

// Returns the index of the function or label that begins an instruction's block.
pub fn block_start(sites: [Site], index: Size) -> Size {
  proved require index < sites.size and is_function(sites, 0)
  claim result <= index and (is_function(sites, result) or is_label(sites, result))
  claim every at in result + 1..=index { not is_function(sites, at) and not is_label(sites, at) }

  sites[..index + 1].find_last_where(site => site.instruction.begins_block()) else never
}

fn check_control(sites: [Site], functions: [Function]) fails Invalid {
  proved require is_function(sites, 0) and is_outline(functions, sites, sites.size)
  claim succeeds == is_program(sites)

  var current = -1
  for index, site in sites {
    invariant current == function_of(sites, index - 1)
    invariant every done in 0..index { stays_inside(sites, done) }

    proof { layout.next_function_number(sites, index) }

    match site.instruction {
      :function(_, _) => current += 1
      :jump(label, _) | :jump_if(_, label, _) if label >= functions[current].labels.size => {
        fail Invalid { offset: site.offset, flaw: :unknown_label(label) }
      }
      :call(function, _) if function >= functions.size => {
        fail Invalid { offset: site.offset, flaw: :unknown_function(function) }
      }
      else => {}
    }

    // Falling into a label would carry values there without listing them.
    is_last_of_block = index + 1 == sites.size or sites[index + 1].instruction.begins_block()
    if is_last_of_block and not site.instruction.ends_block() {
      fail Invalid { offset: site.offset, flaw: :falls_through }
    }
  }
}
