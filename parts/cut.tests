// Options 1 and 2 both require option 0.
fn checked(gains: [i128], amounts: [i128], heights: [u32]) -> List<Bool>? {
  checked_best(gains, Graph.of_lists([[], [0], [0]]), amounts, heights)
}

const all_chosen: List<u32> = [unreachable, unreachable, unreachable]

test "a flow that pays every loss shows that all the options are worth choosing" {
  expect checked([-5, 3, 3], [3, 2], all_chosen) == [true, true, true]
  expect checked([-5, 3, 3], [3, 1], all_chosen) is none
  expect checked([-5, 3, 1], [3, 2], all_chosen) is none
}

test "options are rejected only if their gains are used up, and still leave a loss" {
  expect checked([-5, 3, 1], [3, 1], [0, 1, 1]) == [false, false, false]
  expect checked([-5, 3, 3], [3, 1], [0, 1, 1]) is none

  // These break even, and a tie goes to the larger set.
  expect checked([-5, 3, 2], [3, 2], [0, 1, 1]) is none
}

test "evidence that breaks the rules of a flow is refused" {
  // 1 is chosen without what it requires.
  expect checked([-5, 3, 1], [0, 1], [0, unreachable, 1]) is none

  // 0 pays for 1, which it doesn't require.
  expect checked([5, -3, 0], [-3, 0], all_chosen) is none

  // 0 is paid for by 1, which isn't chosen.
  expect checked([-2, 1, -1], [2, 0], [unreachable, 0, 0]) is none
}
