// A fork is a node where the paths up from an item's users meet. Only forks are worth hoisting to:
// a copy anywhere else could move down, and still serve the same users.
import ./tree { Tree }

// The counts compare one copy at this fork with one at the next fork or user down each branch.
pub data Fork {
  node: Size,
  // The index of the next fork up.
  parent: Size?,
  copies_saved: Int,
  leaves_burdened: Int,
}

// Returns the forks in the order of their nodes. The users have to be in order, with none above
// another.
pub fn between(tree: Tree, users: [Size]) -> List<Fork> {
  // In preorder, every fork is the common ancestor of two users that are next to each other.
  var nodes = copy users
  for index in 1..users.size {
    nodes.push(tree.common_ancestor(users[index - 1], users[index]))
  }

  nodes.sort_by_int(node => node)
  nodes.dedup()

  var forks = List<Fork>(), parent: Size? = none
  for index, node in nodes {
    while parent is some(fork) and not tree.covers(forks[fork].node, node) {
      parent = forks[fork].parent
    }

    leaves = tree.leaf_count(node)
    if parent is some(fork) {
      forks[fork].copies_saved += 1
      forks[fork].leaves_burdened -= leaves
    }

    is_fork = nodes.get(index + 1) is some(next) and tree.covers(node, next)
    if is_fork {
      // Its own copy counts against those that its branches will save.
      forks.push(Fork { node, parent, copies_saved: -1, leaves_burdened: leaves })
      parent = forks.size - 1
    }
  }

  forks
}

// Returns the index of the fork at a node, if there is one.
pub fn find(forks: [Fork], node: Size) -> Size? {
  index = forks.partition_point(fork => fork.node < node)
  if forks.get(index)?.node == node { index } else { none }
}
