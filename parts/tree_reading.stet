// Checks that the nodes make one tree, and numbers them in the order of a depth-first walk.
import ../proofs/roots
import ./input { Node }
import ./problems { Problem, Unknown }
import ./rules
import ./tree { Tree }

// Returns the tree, and the index in `nodes` of each of its nodes.
internal fn read_tree(nodes: [Node]) -> (Tree, List<Size>) fails Problem {
  claim succeeds == rules.is_one_tree(nodes)
  claim if fails Problem(problem) { rules.is_true_of_nodes(nodes, problem) }
  claim if succeeds { is_tree_of(nodes, result.1, result.0.parents) }

  parents = parent_indexes(nodes)
  order = preorder(parents, find_root(nodes))
  proof roots.one_tree_is_walked(nodes, parents, order)
  var numbers = List<Size?>.filled(nodes.size, none)
  for node, index in order {
    invariant every done in 0..node { numbers[order[done]] == done }
    invariant every given, number in numbers {
      if number is some(it) { it < node and order[it] == given }
    }

    numbers[index] = node
  }

  var tree_parents = List.filled(nodes.size, Size(0))
  for index, number in numbers {
    invariant every done in 0..index {
      numbers[done] is some(node)
        and if parents[done] is some(parent) { numbers[parent] == tree_parents[node] }
    }

    node = number else fail :cut_off(nodes[index].name)
    if parents[index] is some(parent) {
      tree_parents[node] = numbers[parent] else panic("a node is reached through its parent")
    }
  }

  proof pigeonhole_in_range(order, index => index, 0, nodes.size)
  proof pigeonhole_in_range(numbers, number => number else 0, 0, order.size)
  tree = Tree.new(tree_parents)
  proof roots.is_one_tree(nodes, order, tree.parents)
  (tree, order)
}

fn parent_indexes(nodes: [Node]) -> List<Size?> fails Problem {
  claim succeeds == (nodes.all_distinct(node => node.name) and roots.have_known_parents(nodes))
  claim if fails Problem(problem) { rules.is_true_of_nodes(nodes, problem) }
  claim if succeeds { roots.are_parents_of(nodes, result) }

  var indexes = Map<Str, Size>()
  for index, node in nodes {
    invariant every done in 0..index { indexes.get(nodes[done].name) == done }
    invariant every name, given in indexes { given < index and nodes[given].name == name }

    if indexes.has(node.name) { fail :repeated_node(node.name) }
    indexes[node.name] = index
  }

  nodes.map(node => {
    name = node.parent else return none
    indexes.get(name) else fail Problem.unknown_parent(Unknown { name, named_by: node.name })
  })
}

fn find_root(nodes: [Node]) -> Size fails Problem {
  proved require nodes.all_distinct(node => node.name)
  claim succeeds == roots.have_one_root(nodes)
  claim if fails Problem(problem) { rules.is_true_of_nodes(nodes, problem) }
  claim if succeeds {
    result < nodes.size
      and every index, node in nodes { (node.parent is none) == (index == result) }
  }

  root = nodes.find_where(node => node.parent is none) else fail :no_root
  if nodes[root + 1..].first_where(node => node.parent is none) is some(second) {
    fail :two_roots(nodes[root].name, second.name)
  }

  root
}

// Lists the nodes that the root leads to. Siblings stay in the order that they were given.
fn preorder(parents: [Size?], root: Size) -> List<Size> {
  proved require root < parents.size and parents[root] is none
  claim result.size > 0 and result[0] == root
  claim result.all_distinct(index => index) and every index in result { index < parents.size }
  claim every child, parent in parents {
    if parent is some(it) and result.has(it) { result.has(child) }
  }

  children = children_of(parents)
  var order = List<Size>(), pending: List<Size> = [root]
  while pending.pop() is some(index) {
    invariant if order.size == 0 { pending == [root] } else { order[0] == root }
    invariant every node in pending { node < parents.size and not order.has(node) }
    invariant order.all_distinct(node => node) and pending.all_distinct(node => node)
    invariant every node, parent in parents {
      (order.has(node) or pending.has(node))
        == (node == root or (parent is some(it) and order.has(it)))
    }

    order.push(index)
    pending.extend(children[index])
  }

  order
}

// Lists each node's children, with the last one first.
fn children_of(parents: [Size?]) -> List<List<Size>> {
  claim result.size == parents.size
  claim every index, children in result {
    children.all_distinct(child => child)
      and every child in children { child < parents.size and parents[child] == index }
  }

  claim every child, parent in parents {
    if parent is some(it) { it < parents.size and result[it].has(child) }
  }

  var children = List.filled(parents.size, List<Size>())
  for child, parent in reverse parents {
    invariant every index, own in children {
      own.all_distinct(it => it)
        and every it in own { child <= it < parents.size and parents[it] == index }
    }

    if parent is some(index) { children[index].push(child) }
  }

  children
}

// Whether `order` has each of the nodes once, and `parents` has their parents' positions in it.
pub spec fn is_tree_of(nodes: [Node], order: [Size], parents: [Size]) -> Bool {
  nodes.all_distinct(node => node.name)
    and order.size == nodes.size
    and parents.size == nodes.size
    and order.all_distinct(index => index)
    and (every index in order { index < nodes.size })
    and (every index in 0..nodes.size { order.has(index) })
    and nodes.size > 0
    and nodes[order[0]].parent is none
    and every node in 1..nodes.size {
      parents[node] < node and nodes[order[node]].parent == nodes[order[parents[node]]].name
    }
}
