// Adds up what each leaf carries.
import ./groups { Group }
import ./tree { Tree }

// The total sizes of the items at a leaf's ancestors, and of those at the leaf itself.
pub data Load { inherited: Int, own: Int }

// Returns each leaf with its load, in order. `homes` has an entry for each group.
internal fn of_leaves(tree: Tree, groups: [Group], homes: [List<Size>]) -> List<(Size, Load)> {
  proved require homes.size == groups.size and every nodes in homes { tree.is_once_per_path(nodes) }
  claim every node in 0..tree.size() {
    if tree.is_childless(node) {
      any entry in result { entry.0 == node }
    }
  }

  claim every entry in result {
    entry.0 < tree.size()
      and tree.is_childless(entry.0)
      and is_load_of(entry.1, entry.0, tree, groups, homes)
  }

  own = own_sizes(tree, groups, homes)
  var loads = List<Load>(), leaves = List<(Size, Load)>()
  for node, parent in tree.parents {
    invariant loads.size == node
      and every done, load in loads { is_load_of(load, done, tree, groups, homes) }

    proof found_here_or_above(tree, node, groups, homes, homes.size)
    inherited = if node == 0 { 0 } else { loads[parent].inherited + loads[parent].own }
    load = Load { inherited, own: own[node] }
    loads.push(load)
    if tree.is_leaf(node) { leaves.push((node, load)) }
  }

  leaves
}

// Returns the total size of the groups at each node.
fn own_sizes(tree: Tree, groups: [Group], homes: [List<Size>]) -> List<Int> {
  proved require homes.size == groups.size and every nodes in homes { tree.is_once_per_path(nodes) }
  claim result.size == tree.size()
  claim every node, total in result {
    total == size_of(groups, groups.size, group => is_at(node, homes, group))
  }

  var totals = List.filled(tree.size(), 0)
  for index, nodes in homes {
    invariant every node, total in totals {
      total == size_of(groups, index, group => is_at(node, homes, group))
    }

    spec before = totals
    for at, home in nodes {
      invariant every node, total in totals {
        total == before[node] + if nodes[..at].has(node) { groups[index].size } else { 0 }
      }

      prove not nodes[..at].has(home)
      totals[home] += groups[index].size
    }
  }

  totals
}

pub spec fn is_load_of(
  load: Load,
  node: Size,
  tree: Tree,
  groups: [Group],
  homes: [List<Size>],
) -> Bool {
  load.own == size_of(groups, groups.size, group => is_at(node, homes, group))
    and load.inherited + load.own
      == size_of(groups, groups.size, group => is_found(tree, node, homes, group))
}

// The total size of those among the first `count` groups that pass a test.
pub spec fn size_of(groups: [Group], count: Int, passes: fn(Int) -> Bool) -> Int {
  range_list(0, count)
    .sum(group => if 0 <= group < groups.size and passes(group) { groups[group].size } else { 0 })
}

pub spec fn is_at(node: Int, homes: [List<Size>], group: Int) -> Bool {
  0 <= group < homes.size and any home in homes[group] { home == node }
}

pub spec fn is_found(tree: Tree, node: Int, homes: [List<Size>], group: Int) -> Bool {
  0 <= group < homes.size and tree.finds(node, homes[group])
}

// A node finds what's at itself and what its parent finds, and no group is both.
proof fn found_here_or_above(
  tree: Tree,
  node: Size,
  groups: [Group],
  homes: [List<Size>],
  count: Int,
) {
  require node < tree.size(),
    0 <= count <= homes.size,
    every nodes in homes { tree.is_once_per_path(nodes) }
  decreases count
  claim size_of(groups, count, group => is_found(tree, node, homes, group))
    == size_of(groups, count, group => is_at(node, homes, group))
      + if node == 0 {
        0
      } else {
        size_of(groups, count, group => is_found(tree, tree.parents[node], homes, group))
      }

  if count > 0 {
    found_here_or_above(tree, node, groups, homes, count - 1)
    own = homes[count - 1]
    is_above = node > 0 and tree.finds(tree.parents[node], own)
    prove tree.finds(node, own) == (own.has(node) or is_above)
    prove not (own.has(node) and is_above)
  }
}
