// Shows that the reader accepts the nodes just when they make one tree.
import ../parts/input { Node }
import ../parts/rules { climbs_to }
import ../parts/tree_reading { is_tree_of }

pub spec fn have_known_parents(nodes: [Node]) -> Bool {
  every node in nodes {
    node.parent is none or any parent in nodes { node.parent == parent.name }
  }
}

pub spec fn have_one_root(nodes: [Node]) -> Bool {
  any root in 0..nodes.size {
    every index, node in nodes { (node.parent is none) == (index == root) }
  }
}

// Whether `parents` has the index of each node's parent.
pub spec fn are_parents_of(nodes: [Node], parents: [Size?]) -> Bool {
  parents.size == nodes.size and every index, parent in parents {
    match parent {
      some(it) => it < nodes.size and nodes[index].parent == nodes[it].name
      none => nodes[index].parent is none
    }
  }
}

// A list that has the root, and the children of all that it has, has every node below the root.
pub proof fn one_tree_is_walked(nodes: [Node], parents: [Size?], order: [Size]) {
  require nodes.size <= 1 << 56, are_parents_of(nodes, parents), is_closed(parents, order)
  claim if rules.is_one_tree(nodes) {
    every index in 0..nodes.size { order.has(index) }
  }

  claim every top in nodes {
    every index, node in nodes {
      if nodes.all_distinct(it => it.name)
          and top.parent is none
          and climbs_to(nodes, top.name, node.name, nodes.size) {
        order.has(index)
      }
    }
  }

  if nodes.all_distinct(it => it.name) {
    prove every root, top in nodes {
      every index, node in nodes {
        if top.parent is none and climbs_to(nodes, top.name, node.name, nodes.size) {
          order.has(index)
        }
      }
    } by {
      climb_is_walked(nodes, parents, order, root, index, nodes.size)
    }
  }
}

spec fn is_closed(parents: [Size?], order: [Size]) -> Bool {
  every child, parent in parents {
    order.has(child) or (parent is some(it) and not order.has(it))
  }
}

proof fn climb_is_walked(
  nodes: [Node],
  parents: [Size?],
  order: [Size],
  root: Size,
  index: Size,
  steps: Int,
) {
  require nodes.all_distinct(it => it.name),
    are_parents_of(nodes, parents),
    is_closed(parents, order)
  require root < nodes.size, index < nodes.size, order.has(root), steps >= 0
  decreases steps
  claim if climbs_to(nodes, nodes[root].name, nodes[index].name, steps) { order.has(index) }

  if steps > 0 and parents[index] is some(parent) {
    climb_is_walked(nodes, parents, order, root, parent, steps - 1)
  }
}

pub proof fn is_one_tree(nodes: [Node], order: [Size], parents: [Size]) {
  require is_tree_of(nodes, order, parents)
  claim rules.is_one_tree(nodes)

  prove every node, index in order {
    climbs_to(nodes, nodes[order[0]].name, nodes[index].name, nodes.size)
  } by {
    climbs_to_root(nodes, order, parents, node, nodes.size)
  }
}

proof fn climbs_to_root(nodes: [Node], order: [Size], parents: [Size], node: Int, steps: Int) {
  require is_tree_of(nodes, order, parents), 0 <= node < nodes.size, node <= steps
  decreases node
  claim climbs_to(nodes, nodes[order[0]].name, nodes[order[node]].name, steps)

  if node > 0 {
    climbs_to_root(nodes, order, parents, parents[node], steps - 1)
  }
}
