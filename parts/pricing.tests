// The real limit takes tens of gigabytes to reach, so these pass a small one.
fn links(dependents: [List<Size>], limit: Size) -> List<List<Int>> {
  // The leaves are 2, 3 and 4, so the forks are 0 and 1.
  tree = Tree.new([0, 0, 1, 1, 0])
  groups = dependents.map(others => {
    Group { items: [0], size: 1, needed_at: [2, 3, 4], dependents: others }
  })

  options = options_for(tree, groups.map(group => group.needed_at))
  requirements(options, groups, limit, proof_only(tree.size())).to_lists()
}

test "choices are refused only if there are more than the limit" {
  expect links([[], []], 4) == [[1], [], [3], []]
  expect links([[], []], 3) fails :too_many_choices
}

test "the links between choices are refused only if there are more than the limit" {
  expect links([[], [0], [0, 1]], 9) == [[1, 2, 4], [3, 5], [3, 4], [5], [5], []]
  expect links([[], [0], [0, 1]], 8) fails :too_many_choices
}
