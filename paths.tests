import ./names
import ./syntax

// The first block has 1 value at its branch to label 0, 2 at that to label 1, and 3 in all.
fn counts(onward: [List<Size>]) -> List<Size> {
  text = "function f a -> 0 / jump_if a l0 / b = add a a / jump_if a l1 / c = add a a"
    + " / jump l0 / label l0 / ret / label l1 / ret"
  resolved = names.resolve(syntax.read_functions(text.replace(" / ", "\n")))
  count_lasting(resolved.functions[0].blocks[0], onward, 3)
}

test "a label has the values that come before the earliest branch to it" {
  expect counts([[], []]) == [1, 2]
}

test "a label has no more values than any that leads to it, forward or back" {
  expect counts([[], [2], [3], [0]]) == [1, 2, 2, 2]
  expect counts([[3], [], [1], [2]]) == [1, 1, 1, 1]
}

test "a loop loses no values" { expect counts([[0], [1, 2], [1]]) == [1, 2, 2] }

test "a label that nothing leads to has every value, and takes none from another" {
  expect counts([[], [], [1, 3], [2]]) == [1, 2, 3, 3]
}
