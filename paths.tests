import ./helpers { resolved }

// The first block's step 0 is a branch to label 0, step 2 is one to label 1, and step 4 is its
// last.
fn exits_with(onward: [List<Size>]) -> List<Size> {
  text = "function f a -> 0 / jump_if a l0 / b = add a a / jump_if a l1 / c = add a a"
    + " / jump l0 / label l0 / ret / label l1 / ret"
  find_exits(resolved(text).functions[0].blocks[0], onward)
}

test "a label's exit is the earliest branch to it" { expect exits_with([[], []]) == [0, 2] }

test "a label's exit is no later than that of any that leads to it, forward or back" {
  expect exits_with([[], [2], [3], [0]]) == [0, 2, 2, 2]
  expect exits_with([[3], [], [1], [2]]) == [0, 0, 0, 0]
}

test "a loop makes no exit earlier" { expect exits_with([[0], [1, 2], [1]]) == [0, 2, 2] }

test "a label that nothing leads to has the last step, and changes no other's exit" {
  expect exits_with([[], [], [1, 3], [2]]) == [0, 2, 4, 4]
}
