// Finds a program's functions and labels, and checks that control can't wander out of them.

import ./instructions { Count, Flaw, Invalid, Site }

// A place that control can be sent to: the index of its instruction, and how many values it takes.
pub data Entry { start: Size, count: Count }

pub data Function { entry: Entry, results: Count, labels: List<Entry> = [] }

pub fn find_functions(sites: [Site]) -> List<Function> fails Invalid {
  if sites.first()?.instruction is not some(:function(_, _)) {
    fail Invalid { offset: 0, flaw: :no_function }
  }

  var functions = List<Function>()
  for start, site in sites {
    match site.instruction {
      :function(count, results) =>
        functions.push(Function { entry: Entry { start, count }, results })
      :label(count) => functions[functions.size - 1].labels.push(Entry { start, count })
      else => {}
    }
  }

  check_control(sites, functions)
  functions
}

// Returns the index of the function or label that begins an instruction's block.
pub fn block_start(sites: [Site], index: Size) -> Size {
  sites[..index + 1].find_last_where(site => site.instruction.begins_block())
    else panic("a program begins with a function")
}

fn check_control(sites: [Site], functions: [Function]) fails Invalid {
  var current = -1
  for index, site in sites {
    match site.instruction {
      :function(_, _) => current += 1
      :jump(label, _) | :jump_if(_, label, _) if label >= functions[current].labels.size => {
        fail Invalid { offset: site.offset, flaw: :unknown_label(label) }
      }
      :call(function, _) if function >= functions.size => {
        fail Invalid { offset: site.offset, flaw: :unknown_function(function) }
      }
      else => {}
    }

    // Falling into a label would carry values there without listing them.
    is_last_of_block = index + 1 == sites.size or sites[index + 1].instruction.begins_block()
    if is_last_of_block and not site.instruction.ends_block() {
      fail Invalid { offset: site.offset, flaw: :falls_through }
    }
  }
}
