import ./input { Item, Node }

// Items are named by their positions.
fn with_dependencies(dependencies: [List<Int>]) -> Numbered {
  items = List.filled_by(dependencies.size, item => Item {
    name: "{item}",
    size: 1,
    needs: dependencies[item].map(other => "{other}"),
  })

  numbering.number([Node { name: "app" }], items)
}

test "items can share a label only if each leads to the other" {
  numbered = with_dependencies([[1], [2], [0, 3], [], [0]])
  expect are_cycles(numbered, [1, 1, 1, 2, 0])

  // 3 doesn't lead back to the cycle, and the cycle doesn't lead to 4.
  expect not are_cycles(numbered, [1, 1, 1, 1, 0])
  expect not are_cycles(numbered, [0, 0, 0, 1, 0])
}

test "two cycles aren't one" {
  numbered = with_dependencies([[1], [0], [3], [2, 0]])
  expect are_cycles(numbered, [1, 1, 0, 0]) and not are_cycles(numbered, [0, 0, 0, 0])
}
