// Adds up what each leaf carries.
import ./groups { Group }
import ./tree { Tree }

// The total sizes of the items at a leaf's ancestors, and of those at the leaf itself.
pub data Load { inherited: Int, own: Int }

// Returns each leaf with its load, in order. `homes` has an entry for each group.
pub fn of_leaves(tree: Tree, groups: [Group], homes: [List<Size>]) -> List<(Size, Load)> {
  var loads = List.filled(tree.size(), Load { inherited: 0, own: 0 })
  for group, nodes in homes {
    for node in nodes { loads[node].own += groups[group].size }
  }

  var leaves = List<(Size, Load)>()
  for node, parent in tree.parents {
    if node != 0 {
      loads[node].inherited = loads[parent].inherited + loads[parent].own
    }

    if tree.is_leaf(node) { leaves.push((node, loads[node])) }
  }

  leaves
}
