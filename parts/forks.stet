// A fork is a node where the paths up from an item's users meet. Only forks are worth hoisting to:
// a copy anywhere else could move down, and still serve the same users.
import ../proofs/cover { all_find, are_apart, is_in_order, leaves_finding }
import ../proofs/points
import ./tree { Tree, is_at_or_above }

// The counts compare one copy at this fork with one at the next fork or user down each branch.
pub data Fork {
  node: Size,
  // The index of the next fork up.
  parent: Size?,
  copies_saved: Int,
  leaves_burdened: Int,
}

// Returns the forks in the order of their nodes.
internal fn between(tree: Tree, users: [Size]) -> List<Fork> {
  proved require is_in_order(users) and are_apart(tree, users)
  claim are_forks_of(result, tree, users)
  claim are_within(result, tree.parents.size)
  claim every homes: List<Size> {
    if are_apart(tree, homes) and all_find(tree, users, homes) {
      counts_hold(result, tree, users, homes)
    }
  }

  nodes = users_and_forks(tree, users)
  var forks = List<Fork>(), parent: Size? = none
  for index, node in nodes {
    // The counts so far add up to those of the points that have been read.
    invariant points.has_read(forks, tree, users, nodes, index)
    invariant index == nodes.size or points.is_within_all(forks, parent, tree, nodes[index])
    invariant forks.sum(fork => fork.copies_saved) <= index
    invariant every fork in forks { fork.leaves_burdened <= tree.parents.size }

    spec before = forks
    parent = next_up(forks, parent, tree, node)
    spec above = parent
    leaves = tree.leaf_count(node)
    if parent is some(fork) {
      forks[fork].copies_saved += 1
      forks[fork].leaves_burdened -= leaves
    }

    spec counted = forks
    is_fork = nodes.get(index + 1) is some(next) and tree.covers(node, next)
    proof points.forks_cover_the_next(tree, users, nodes, index)
    if is_fork {
      // Its own copy counts against those that its branches will save.
      forks.push(Fork { node, parent, copies_saved: -1, leaves_burdened: leaves })
      parent = forks.size - 1
    }

    proof points.reads_one_more(before, counted, forks, above, tree, users, nodes, index)
  }

  proof pigeonhole_in_range(nodes, node => node, 0, tree.parents.size)
  proof points.has_read_all(forks, tree, users, nodes)
  forks
}

// Returns the nodes of both, in order.
fn users_and_forks(tree: Tree, users: [Size]) -> List<Size> {
  proved require is_in_order(users) and are_apart(tree, users)
  claim points.are_points_of(result, tree, users)

  // In preorder, every fork is the common ancestor of two users that are next to each other.
  var nodes = copy users
  for index in 1..users.size {
    invariant every node in nodes {
      node < tree.size() and (users.has(node) or is_fork_of(node, tree, users))
    }

    invariant every done in 1..index {
      any node in nodes { is_meeting(tree, node, users[done - 1], users[done]) }
    }

    nodes.push(tree.common_ancestor(users[index - 1], users[index]))
  }

  nodes.sort_by_int(node => node)
  nodes.dedup()
  proof points.neighbors_meet_everywhere(tree, users, nodes)
  nodes
}

// Climbs from a fork to the first one that's above a node.
fn next_up(forks: [Fork], start: Size?, tree: Tree, node: Size) -> Size? {
  proved require node < tree.size()
    and are_linked(forks, tree)
    and points.is_within_all(forks, start, tree, node)
  claim points.is_next_up(forks, result, tree, node)

  var parent = start
  while parent is some(fork) and not tree.covers(forks[fork].node, node) {
    parent = forks[fork].parent
  }

  parent
}

// Returns the index of the fork at a node, if there is one.
pub fn find(forks: [Fork], node: Size) -> Size? {
  claim if result is some(index) { index < forks.size and forks[index].node == node }
  claim if every j in 0..forks.size {
    every i in 0..j { forks[i].node < forks[j].node }
  } {
    every index, fork in forks {
      if fork.node == node { result == index }
    }
  }

  index = forks.partition_point(fork => fork.node < node)
  if forks.get(index)?.node == node { index } else { none }
}

// Whether these are exactly the nodes where two users' paths meet, and each saves a copy.
pub spec fn are_forks_of(forks: [Fork], tree: Tree, users: [Size]) -> Bool {
  are_linked(forks, tree)
    and (every fork in forks { is_fork_of(fork.node, tree, users) and fork.copies_saved > 0 })
    and every node in 0..tree.parents.size {
      if is_fork_of(node, tree, users) {
        any fork in forks { fork.node == node }
      }
    }
}

// Whether the forks' counts are ones that a tree with that many nodes could have.
pub spec fn are_within(forks: [Fork], node_count: Int) -> Bool {
  forks.size <= node_count
    and forks.sum(fork => fork.copies_saved) <= node_count
    and every fork in forks { fork.copies_saved > 0 and fork.leaves_burdened <= node_count }
}

pub spec fn is_fork_of(node: Int, tree: Tree, users: [Size]) -> Bool {
  any first in users {
    any second in users { first != second and is_meeting(tree, node, first, second) }
  }
}

// Whether a node is the lowest common ancestor of two others.
pub spec fn is_meeting(tree: Tree, node: Int, first: Int, second: Int) -> Bool {
  0 <= node < tree.parents.size
    and is_at_or_above(tree.parents, node, first)
    and is_at_or_above(tree.parents, node, second)
    and every upper in 0..tree.parents.size {
      if is_at_or_above(tree.parents, upper, first)
          and is_at_or_above(tree.parents, upper, second) {
        is_at_or_above(tree.parents, upper, node)
      }
    }
}

// Whether the forks are in order, and each has the next one up as its parent.
pub spec fn are_linked(forks: [Fork], tree: Tree) -> Bool {
  every index, fork in forks {
    fork.node < tree.parents.size
      and (if fork.parent is some(parent) {
        parent < index and is_at_or_above(tree.parents, forks[parent].node, fork.node)
      })
      and every earlier in 0..index {
        forks[earlier].node < fork.node
          and if is_at_or_above(tree.parents, forks[earlier].node, fork.node) {
            fork.parent is some(parent)
              and is_at_or_above(tree.parents, forks[earlier].node, forks[parent].node)
          }
      }
  }
}

// Whether the counts of the forks that find some homes compare those homes with a copy at each
// user. They're exact if every home is at a user or a fork, and other homes can only do worse.
pub spec fn counts_hold(forks: [Fork], tree: Tree, users: [Size], homes: [Size]) -> Bool {
  copies = users.size - saved_by(forks, tree, homes)
  leaves = leaves_finding(tree, users) + burdened_by(forks, tree, homes)
  if every home in homes { users.has(home) or is_fork_of(home, tree, users) } {
    homes.size == copies and leaves_finding(tree, homes) == leaves
  } else {
    homes.size >= copies and leaves_finding(tree, homes) >= leaves
  }
}

pub spec fn saved_by(forks: [Fork], tree: Tree, homes: [Size]) -> Int {
  forks.sum(fork => if tree.finds(fork.node, homes) { fork.copies_saved } else { 0 })
}

pub spec fn burdened_by(forks: [Fork], tree: Tree, homes: [Size]) -> Int {
  forks.sum(fork => if tree.finds(fork.node, homes) { fork.leaves_burdened } else { 0 })
}
