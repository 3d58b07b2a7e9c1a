// Finds a program's functions, and checks that control can't wander out of them.

import ./instructions { Count, Flaw, Instruction, Invalid, Site }

// `start` is the index of the function's first instruction.
pub data Function { start: Size, parameters: Count, results: Count }

pub fn find_functions(sites: [Site]) -> List<Function> fails Invalid {
  if sites.first()?.instruction is not some(:function(_, _)) {
    fail Invalid { offset: 0, flaw: :no_function }
  }

  var functions = List<Function>()
  for index, site in sites {
    if site.instruction is :function(parameters, results) {
      functions.push(Function { start: index, parameters, results })
    }

    is_last_of_block = index + 1 == sites.size or sites[index + 1].instruction.begins_block()
    if is_last_of_block and not site.instruction.ends_block() {
      fail Invalid { offset: site.offset, flaw: :falls_through }
    }
  }

  functions
}
