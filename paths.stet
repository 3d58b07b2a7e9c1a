// Follows a function's branches, to find each label's exit: the position of the first block's
// earliest step that leads to it. Only the values before that step are sure to have been defined.

import ./steps { Block, Step }

// `onward` has the labels that each label's block branches to. A label that nothing leads to gets
// the last step, which comes after every value.
pub fn find_exits(first: Block, onward: [List<Size>]) -> List<Size> {
  proved require first.steps.size > 0 and stays_inside(onward)
  proved require every step in first.steps {
    if step.action.label() is some(label) { label < onward.size }
  }

  // No label can be reached from before its exit, and no exit could safely be later.
  claim is_safe(result, first.steps, onward)
  claim every other: List<Size> {
    if is_safe(other, first.steps, onward) { is_at_most(other, result) }
  }

  var exits = List.filled(onward.size, Size(first.steps.size - 1))

  // The steps are taken in order, so each exit is lowered at most once.
  for at, step in first.steps {
    if step.action.label() is some(label) { lower(edit exits, onward, label, at) }
  }

  exits
}

// Lowers the exit of a label to a limit, and those of all the labels that it leads to.
fn lower(edit exits: List<Size>, onward: [List<Size>], start: Size, limit: Size) {
  proved require start < exits.size and never_gains(exits, onward)
  claim never_gains(exits, onward) and is_at_most(exits, old exits) and exits[start] <= limit
  claim every other: List<Size> {
    if never_gains(other, onward) and is_at_most(other, old exits) and other[start] <= limit {
      is_at_most(other, exits)
    }
  }

  var pending: List<Size> = [start]
  while pending.pop() is some(label) {
    invariant is_at_most(exits, old exits) and every each in pending { each < exits.size }
    invariant exits[start] <= limit or pending.has(start)

    // A label only has a later exit than one that leads to it while it's waiting to be lowered.
    invariant every from, labels in onward {
      every to in labels {
        exits[to] <= exits[from] or (exits[from] == limit and pending.has(to))
      }
    }

    invariant every other: List<Size> {
      if never_gains(other, onward) and is_at_most(other, old exits) and other[start] <= limit {
        is_at_most(other, exits) and every each in pending { other[each] <= limit }
      }
    }

    decreases (exits.count(exit => exit > limit), pending.size)

    if exits[label] > limit {
      exits[label] = limit
      pending.extend(onward[label])
    }
  }
}

// Whether each exit is a step of the first block, and none that's earlier leads to its label.
pub spec fn is_safe(exits: [Size], first: [Step], onward: [List<Size>]) -> Bool {
  never_gains(exits, onward)
    and (every exit in exits { exit < first.size })
    and every at, step in first {
      if step.action.label() is some(label) { label < exits.size and exits[label] <= at }
    }
}

spec fn never_gains(exits: [Size], onward: [List<Size>]) -> Bool {
  exits.size == onward.size and stays_inside(onward) and every from, labels in onward {
    every to in labels { exits[to] <= exits[from] }
  }
}

spec fn stays_inside(onward: [List<Size>]) -> Bool {
  every labels in onward {
    every label in labels { label < onward.size }
  }
}

spec fn is_at_most(exits: [Size], limits: [Size]) -> Bool {
  exits.size == limits.size and every label, exit in exits { exit <= limits[label] }
}
