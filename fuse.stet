// Joins common pairs of ops into one, since much of a run's time goes to choosing the next op.
//
// A fused op takes the first one's place and steps over the second, so no index changes. It still
// writes every slot that the pair would, since later ops and a trap's history may read them.

import ./machine { Op, WithConstant }
import ./proofs/run/fusion { first_half, second_half, stands_for }
import ./timeline { Slot }

pub fn fuse(edit ops: [Op]) {
  proved require every op in ops { second_half(op) is none }
  claim ops.size == old ops.size and every at, op in ops { stands_for(op, old ops, at) }

  for at in 1..ops.size {
    if fused(ops[at - 1], ops[at]) is some(op) { ops[at - 1] = op }
  }
}

fn fused(first: Op, second: Op) -> Op? {
  claim if result is some(op) { first_half(op) == first and second_half(op) == second }

  match (first, second) {
    (:constant(slot, value), _) => with_constant(slot, value, second)
    (:equal(to, left, right), :jump_if(condition, branch)) if condition == to => {
      :jump_if_equal(to, left, right, branch)
    }
    (:less(to, left, right), :jump_if(condition, branch)) if condition == to => {
      :jump_if_less(to, left, right, branch)
    }
    else => none
  }
}

fn with_constant(slot: Slot, value: Int, op: Op) -> Op? {
  match op {
    :add(to, left, right) if right == slot => {
      :constant_add(WithConstant { slot, value, to, left })
    }
    :sub(to, left, right) if right == slot => {
      :constant_sub(WithConstant { slot, value, to, left })
    }
    :mul(to, left, right) if right == slot => {
      :constant_mul(WithConstant { slot, value, to, left })
    }
    :bit_and(to, left, right) if right == slot => {
      :constant_and(WithConstant { slot, value, to, left })
    }
    :shift_left(to, left, right) if right == slot => {
      :constant_shift_left(WithConstant { slot, value, to, left })
    }
    :shift_right(to, left, right) if right == slot => {
      :constant_shift_right(WithConstant { slot, value, to, left })
    }
    else => none
  }
}
