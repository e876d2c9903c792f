// Each number says how many levels to climb from the latest node before adding a child.
fn grown(climbs: [u8]) -> Tree {
  var parents: List<Size> = [0]
  for climb in climbs {
    var parent = parents.size - 1
    for _ in 0..climb % 4 { parent = parents[parent] }
    parents.push(parent)
  }

  Tree.new(parents)
}

// The node and its ancestors, lowest first.
fn path_up(tree: Tree, node: Size) -> List<Size> {
  var path: List<Size> = [node], at = node
  while at != 0 {
    at = tree.parents[at]
    path.push(at)
  }

  path
}

test "ancestors are those that a walk up the parents finds" (climbs: List<u8>) {
  tree = grown(climbs.first_items(30))
  for first in 0..tree.size() {
    for second in 0..tree.size() {
      above_second = path_up(tree, second)
      expect tree.covers(first, second) == above_second.has(first)
      lowest = path_up(tree, first).filter(node => above_second.has(node))[0]
      expect tree.common_ancestor(first, second) == lowest
    }
  }
}

test "the topmost nodes have no other above them" (climbs: List<u8>, picks: List<u8>) {
  tree = grown(climbs)
  nodes = picks.map(pick => Size(Int(pick) % tree.size()))
  var expected = nodes.filter(node => not path_up(tree, node)[1..].any(up => nodes.has(up)))
  expected.sort()
  expected.dedup()
  expect tree.topmost(nodes) == expected
}

test "a climb up a long chain doesn't visit every node" {
  length = 100_000
  var parents = List.filled_by(length, node => Size(max(node - 1, 0)))
  parents.push(0)
  tree = Tree.new(parents)
  for node in 0..length { expect tree.common_ancestor(node, length) == 0 }
}
