// Gives each group its homes. A group's users are the nodes that need it and the homes of the
// groups that depend on it, so groups are placed in order, with dependents first.
import ../proofs/cover { all_find, are_apart, is_in_order }
import ./groups { Group }
import ./tree { Tree, is_at_or_above }

// Gives each group its only home, at the lowest common ancestor of its users, or none if it has no
// users.
pub fn without_copies(tree: Tree, groups: [Group]) -> List<List<Size>> {
  claim result.size == groups.size
  claim every index, group in groups { is_served(tree, group, result[index], result) }
  claim every index, group in groups { is_only_home(tree, group, result[index], result) }
  claim every nodes in result { tree.has_all(nodes) }

  var homes = List<List<Size>>()
  for index, group in groups {
    invariant homes.size == index
    invariant every done in 0..index { is_served(tree, groups[done], homes[done], homes) }
    invariant every done in 0..index { is_only_home(tree, groups[done], homes[done], homes) }

    homes.push(only_home(tree, group, homes))
  }

  homes
}

fn only_home(tree: Tree, group: Group, homes: [List<Size>]) -> List<Size> {
  claim is_served(tree, group, result, homes)
  claim is_only_home(tree, group, result, homes)

  if tree.ancestor_of_all(users(group, homes)) is some(home) { [home] } else { [] }
}

// Puts each group at the topmost of its users and of the nodes that `hoists` has for it. So a
// mistake in `hoists` can make a placement dear, but can't make it wrong.
pub fn with_copies(tree: Tree, groups: [Group], hoists: [List<Size>]) -> List<List<Size>> {
  claim result.size == groups.size
  claim every index, group in groups { is_served(tree, group, result[index], result) }
  claim every nodes in result { are_apart(tree, nodes) and is_in_order(nodes) }
  claim every index, group in groups {
    index < hoists.size and is_drawn_from(tree, group, hoists[index], result[index], result)
  }

  var homes = List<List<Size>>()
  for index, group in groups {
    invariant homes.size == index
    invariant every done in 0..index {
      done < hoists.size and is_drawn_from(tree, groups[done], hoists[done], homes[done], homes)
    }

    homes.push(topmost_homes(tree, group, hoists[index], homes))
  }

  homes
}

fn topmost_homes(tree: Tree, group: Group, hoists: [Size], homes: [List<Size>]) -> List<Size> {
  claim is_served(tree, group, result, homes)
  claim are_apart(tree, result) and is_in_order(result)
  claim is_drawn_from(tree, group, hoists, result, homes)

  tree.topmost(users(group, homes) + hoists)
}

pub fn users(group: Group, homes: [List<Size>]) -> List<Size> {
  claim every dependent in group.dependents { dependent < homes.size }
  claim every node: Size { result.has(node) == is_user(node, group, homes) }

  var nodes = copy group.needed_at
  for dependent in group.dependents { nodes.extend(homes[dependent]) }
  nodes
}

// In these, `own` is the group's homes, and `homes` is those of every group.

pub spec fn is_user(node: Size, group: Group, homes: [List<Size>]) -> Bool {
  group.needed_at.has(node)
    or any dependent in group.dependents { dependent < homes.size and homes[dependent].has(node) }
}

// Every node that needs the group finds it, and so does every copy of a dependent.
pub spec fn is_served(tree: Tree, group: Group, own: [Size], homes: [List<Size>]) -> Bool {
  (every node in group.needed_at { tree.finds(node, own) })
    and every dependent in group.dependents {
      dependent < homes.size and every node in homes[dependent] { tree.finds(node, own) }
    }
}

// Each home is at a user or a hoist, and each hoist finds a home.
pub spec fn is_drawn_from(
  tree: Tree,
  group: Group,
  hoists: [Size],
  own: [Size],
  homes: [List<Size>],
) -> Bool {
  all_find(tree, hoists, own)
    and every home in own { hoists.has(home) or is_user(home, group, homes) }
}

// A group with no users has no home. Any other has one, and no lower node is above all its users.
pub spec fn is_only_home(tree: Tree, group: Group, own: [Size], homes: [List<Size>]) -> Bool {
  if every node: Size { not is_user(node, group, homes) } { return own.size == 0 }
  own.size == 1 and every upper in 0..tree.parents.size {
    is_at_or_above(tree.parents, upper, own[0]) == every node: Size {
      if is_user(node, group, homes) { is_at_or_above(tree.parents, upper, node) }
    }
  }
}
