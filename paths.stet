// Follows a function's branches, to find how many of the first block's values are sure to have been
// defined at each label. They're defined in order, so a count says which.

import ./steps { Block }

// `onward` has the labels that each label's block branches to. A label that nothing leads to gets
// all `total` values.
pub fn count_lasting(first: Block, onward: [List<Size>], total: Size) -> List<Size> {
  var counts = List.filled(onward.size, total)

  // An earlier branch has no more values than a later one, so each count is lowered at most once.
  for step in first.steps {
    if step.action.label() is some(label) { lower(edit counts, onward, label, step.results.first) }
  }

  counts
}

// Lowers the count of a label to a limit, and those of all the labels that it leads to.
fn lower(edit counts: List<Size>, onward: [List<Size>], start: Size, limit: Size) {
  var pending: List<Size> = [start]
  while pending.pop() is some(label) {
    if counts[label] > limit {
      counts[label] = limit
      pending.extend(onward[label])
    }
  }
}
