// Facts about a tree's subtrees, and about lists of homes in it.
import ../parts/tree { Tree, is_at_or_above }

// Whether the homes are in the tree, and no path has two of them.
pub spec fn are_apart(tree: Tree, homes: [Size]) -> Bool {
  (every home in homes { home < tree.parents.size }) and tree.is_once_per_path(homes)
}

pub spec fn is_in_order(nodes: [Size]) -> Bool {
  every j in 0..nodes.size {
    every i in 0..j { nodes[i] < nodes[j] }
  }
}

// Whether each of the nodes finds one of the homes.
pub spec fn all_find(tree: Tree, nodes: [Size], homes: [Size]) -> Bool {
  every node in nodes { tree.finds(node, homes) }
}

pub spec fn leaves_finding(tree: Tree, homes: [Size]) -> Int {
  range_list(0, tree.parents.size)
    .count(node => tree.is_childless(node) and tree.finds(node, homes))
}

pub proof fn finding_is_transitive(tree: Tree, near: [Size], far: [Size]) {
  require all_find(tree, near, far)
  claim every node in 0..tree.parents.size {
    if tree.finds(node, near) { tree.finds(node, far) }
  } by {
    tree.finds_through(node, near, far)
  }
}

pub proof fn higher_homes_serve_more(tree: Tree, near: [Size], far: [Size]) {
  require all_find(tree, near, far)
  claim leaves_finding(tree, near) <= leaves_finding(tree, far)

  finding_is_transitive(tree, near, far)
}

// No leaf is below two homes that are apart.
pub proof fn leaves_add_up(tree: Tree, homes: [Size]) {
  require are_apart(tree, homes)
  decreases homes.size
  claim leaves_finding(tree, homes) == homes.sum(home => tree.leaves_below(home))

  if homes.last() is some(last) {
    rest = homes[..homes.size - 1]
    leaves_add_up(tree, rest)

    prove every node in 0..tree.parents.size {
      not (tree.finds(node, rest) and is_at_or_above(tree.parents, last, node))
    }
  }
}

// Homes that are apart are settled by which nodes find them.
pub proof fn homes_are_the_same(tree: Tree, first: [Size], second: [Size]) {
  require are_apart(tree, first),
    are_apart(tree, second),
    all_find(tree, first, second),
    all_find(tree, second, first)
  claim first.size == second.size and leaves_finding(tree, first) == leaves_finding(tree, second)

  tree.subtrees_nest()
  pigeonhole(first, home => home, second)
  pigeonhole(second, home => home, first)
  higher_homes_serve_more(tree, first, second)
}

// If no two of the nodes find the same home, there are at least as many homes.
pub proof fn each_has_its_own(tree: Tree, nodes: [Size], homes: [Size]) {
  require is_in_order(nodes), all_find(tree, nodes, homes)
  require every first in nodes {
    every second in nodes {
      every home in homes {
        if is_at_or_above(tree.parents, home, first)
            and is_at_or_above(tree.parents, home, second) {
          first == second
        }
      }
    }
  }

  claim nodes.size <= homes.size

  pigeonhole_in_range(
    nodes,
    node => homes.find_where(home => is_at_or_above(tree.parents, home, node)) else 0,
    0,
    homes.size,
  )
}

// Homes that are apart are few enough for code to hold.
pub proof fn fits_in_tree(tree: Tree, homes: [Size]) {
  require are_apart(tree, homes)
  claim homes.size <= tree.parents.size

  pigeonhole_in_range(homes, home => home, 0, tree.parents.size)
}
