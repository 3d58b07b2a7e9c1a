// Follows a function's branches, to find how many of the first block's values are sure to have been
// defined at each label. They're defined in order, so a count says which.

import ./steps { Block, Step }

// `onward` has the labels that each label's block branches to. A label that nothing leads to gets
// all `total` values.
pub fn count_lasting(first: Block, onward: [List<Size>], total: Size) -> List<Size> {
  proved require stays_inside(onward)
  proved require every step in first.steps {
    if step.action.label() is some(label) { label < onward.size }
  }

  // No label has a value that may have been skipped, and none could safely have more.
  claim is_safe(result, first.steps, onward, total)
  claim every other: List<Size> {
    if is_safe(other, first.steps, onward, total) { is_at_most(other, result) }
  }

  var counts = List.filled(onward.size, total)

  // An earlier branch has no more values than a later one, so each count is lowered at most once.
  for step in first.steps {
    if step.action.label() is some(label) { lower(edit counts, onward, label, step.results.first) }
  }

  counts
}

// Lowers the count of a label to a limit, and those of all the labels that it leads to.
fn lower(edit counts: List<Size>, onward: [List<Size>], start: Size, limit: Size) {
  proved require start < counts.size and never_gains(counts, onward)
  claim never_gains(counts, onward) and is_at_most(counts, old counts) and counts[start] <= limit
  claim every other: List<Size> {
    if never_gains(other, onward) and is_at_most(other, old counts) and other[start] <= limit {
      is_at_most(other, counts)
    }
  }

  var pending: List<Size> = [start]
  while pending.pop() is some(label) {
    invariant is_at_most(counts, old counts) and every each in pending { each < counts.size }
    invariant counts[start] <= limit or pending.has(start)

    // A label only has more than one that leads to it while it's waiting to be lowered.
    invariant every from, labels in onward {
      every to in labels {
        counts[to] <= counts[from] or (counts[from] == limit and pending.has(to))
      }
    }

    invariant every other: List<Size> {
      if never_gains(other, onward) and is_at_most(other, old counts) and other[start] <= limit {
        is_at_most(other, counts) and every each in pending { other[each] <= limit }
      }
    }

    decreases (counts.count(count => count > limit), pending.size)

    if counts[label] > limit {
      counts[label] = limit
      pending.extend(onward[label])
    }
  }
}

// Whether no branch, of the first block's or a later one's, has fewer values than its label.
spec fn is_safe(counts: [Size], first: [Step], onward: [List<Size>], total: Size) -> Bool {
  never_gains(counts, onward)
    and (every count in counts { count <= total })
    and every step in first {
      if step.action.label() is some(label) {
        label < counts.size and counts[label] <= step.results.first
      }
    }
}

spec fn never_gains(counts: [Size], onward: [List<Size>]) -> Bool {
  counts.size == onward.size and stays_inside(onward) and every from, labels in onward {
    every to in labels { counts[to] <= counts[from] }
  }
}

spec fn stays_inside(onward: [List<Size>]) -> Bool {
  every labels in onward {
    every label in labels { label < onward.size }
  }
}

spec fn is_at_most(counts: [Size], limits: [Size]) -> Bool {
  counts.size == limits.size and every label, count in counts { count <= limits[label] }
}
