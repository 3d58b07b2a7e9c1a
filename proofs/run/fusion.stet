// What each fused op stands for.

import ../../machine { Op }

// An op that isn't fused is its own first half.
pub spec fn first_half(op: Op) -> Op {
  match op {
    :constant_add(pair)
      | :constant_sub(pair)
      | :constant_mul(pair)
      | :constant_and(pair)
      | :constant_shift_left(pair)
      | :constant_shift_right(pair) => :constant(pair.slot, pair.value)
    :jump_if_equal(to, left, right, _) => :equal(to, left, right)
    :jump_if_less(to, left, right, _) => :less(to, left, right)
    else => op
  }
}

pub spec fn second_half(op: Op) -> Op? {
  match op {
    :constant_add(pair) => :add(pair.to, pair.left, pair.slot)
    :constant_sub(pair) => :sub(pair.to, pair.left, pair.slot)
    :constant_mul(pair) => :mul(pair.to, pair.left, pair.slot)
    :constant_and(pair) => :bit_and(pair.to, pair.left, pair.slot)
    :constant_shift_left(pair) => :shift_left(pair.to, pair.left, pair.slot)
    :constant_shift_right(pair) => :shift_right(pair.to, pair.left, pair.slot)
    :jump_if_equal(to, _, _, branch) | :jump_if_less(to, _, _, branch) => :jump_if(to, branch)
    else => none
  }
}

// Whether an op stands for the plain one at an index, and for the next one too if it's fused.
pub spec fn stands_for(op: Op, plain: [Op], at: Int) -> Bool {
  opaque

  0 <= at < plain.size
    and first_half(op) == plain[at]
    and (second_half(op) is none or (at + 1 < plain.size and second_half(op) == plain[at + 1]))
}
