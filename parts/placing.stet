// Gives each group its homes. A group's users are the nodes that need it and the homes of the
// groups that depend on it, so groups are placed in order, with dependents first.
import ./groups { Group }
import ./tree { Tree }

// Puts each group at the lowest common ancestor of its users, or nowhere if it has none.
pub fn without_copies(tree: Tree, groups: [Group]) -> List<List<Size>> {
  var homes = List<List<Size>>()
  for group in groups {
    homes.push(if tree.ancestor_of_all(users(group, homes)) is some(home) { [home] } else { [] })
  }

  homes
}

// Puts each group at the topmost of its users and of the nodes that `hoists` has for it.
pub fn with_copies(tree: Tree, groups: [Group], hoists: [List<Size>]) -> List<List<Size>> {
  var homes = List<List<Size>>()
  for index, group in groups {
    homes.push(tree.topmost(users(group, homes) + hoists[index]))
  }

  homes
}

fn users(group: Group, homes: [List<Size>]) -> List<Size> {
  var nodes = copy group.needed_at
  for dependent in group.dependents { nodes.extend(homes[dependent]) }
  nodes
}
