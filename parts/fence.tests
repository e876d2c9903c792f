// 0
// ├─ 1
// │  ├─ 2
// │  │  ├─ 3
// │  │  └─ 4
// │  └─ 5
// ├─ 6
// │  ├─ 7
// │  └─ 8
// └─ 9
fn sample() -> Tree { Tree.new([0, 0, 1, 2, 2, 1, 0, 6, 6, 0]) }

// The nodes that are open to a group, given each member's areas.
fn open_nodes(members: [List<Size>]) -> List<Size> {
  tree = sample()
  fence = Fence.new(members.flat_map(areas => gaps_between(tree, areas)))
  List.filled_by(tree.size(), node => Size(node)).filter(node => not fence.keeps_out(node))
}

test "areas can overlap or repeat, and an empty list leaves nothing open" {
  expect open_nodes([[7, 3, 1, 7]]) == [1, 2, 3, 4, 5, 7]
  expect open_nodes([[1, 7], [2, 6, 9]]) == [2, 3, 4, 7]
  expect open_nodes([[0], []]).is_empty() and open_nodes([]).size == 10
}

test "a node is open if every member has an area at or above it" (picks: List<List<u8>>) {
  tree = sample()
  members = picks.first_items(4).map(areas => areas.map(pick => Size(Int(pick) % tree.size())))
  open = open_nodes(members)
  for node in 0..tree.size() {
    expect open.has(node) == members.all(areas => areas.any(area => tree.covers(area, node)))
  }
}
