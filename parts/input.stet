// Checks what a caller gives, and turns its names into numbers.
import graph { Graph }
import ./tree { Tree }

// A place where items can live, such as a page, a component or a department. Only the root has no
// parent. `needs` names the items that the node itself uses.
pub data Node { name: Text, parent: Text? = none, needs: List<Text> = [] }

// Something that nodes share. `needs` names the items that it depends on, which may depend on it in
// turn.
pub data Item { name: Text, size: Size, needs: List<Text> = [] }

// A reference to a `name` that isn't defined, made by the node or item that's called `named_by`.
pub data Unknown { name: Text, named_by: Text }

pub type Problem =
  | repeated_node(Text)
  | repeated_item(Text)
  | unknown_parent(Unknown)
  | unknown_need(Unknown)
  | unknown_dependency(Unknown)
  | no_root
  | two_roots(Text, Text)
  | cut_off(Text)
  | sizes_too_large
  | costs_too_large
  | too_many_choices

pub Problem is Shown {
  fn text(self) -> Text {
    match self {
      :repeated_node(name) => "two nodes are named \"{name}\""
      :repeated_item(name) => "two items are named \"{name}\""
      :unknown_parent(it) => "node \"{it.named_by}\" has the unknown parent \"{it.name}\""
      :unknown_need(it) => "node \"{it.named_by}\" needs the unknown item \"{it.name}\""
      :unknown_dependency(it) => "item \"{it.named_by}\" needs the unknown item \"{it.name}\""
      :no_root => "the tree needs a root, which is a node with no parent"
      :two_roots(first, second) => "neither \"{first}\" nor \"{second}\" has a parent"
      :cut_off(name) => "the parents of node \"{name}\" go round in a cycle"
      :sizes_too_large => "the items' total size doesn't fit in 64 bits"
      :costs_too_large => "the costs don't fit in 64 bits, so use smaller prices or larger units"
      :too_many_choices => "there are more than 2^30 choices of home, or links between them"
    }
  }
}

// Nodes have the tree's numbers, and items are numbered in the order that they were given.
pub data Numbered {
  tree: Tree,
  node_names: List<Text>,
  // Their total fits in an Int, and so does any load, since no item is on a path twice.
  sizes: List<Size>,
  // For each item, the nodes that name it in their needs, once each.
  needed_at: List<List<Size>>,
  // An edge from each item to each other one that it needs, with no repeats.
  dependencies: Graph,
}

pub fn number(nodes: [Node], items: [Item]) -> Numbered fails Problem {
  (tree, order) = read_tree(nodes)
  var item_numbers = Map<Str, Size>(), total_size = 0
  for index, item in items {
    if item_numbers.has(item.name) { fail :repeated_item(item.name) }
    item_numbers[item.name] = index
    total_size = total_size.checked_add(item.size) else fail :sizes_too_large
  }

  var needed_at = List.filled(items.size, List<Size>())
  for node, index in order {
    for name in nodes[index].needs {
      item = item_numbers.get(name)
        else fail :unknown_need(Unknown { name, named_by: nodes[index].name })
      needed_at[item].push(node)
    }
  }

  for edit users in needed_at { users.dedup() }

  var dependencies = Graph.new()
  for index, item in items {
    var needed = item.needs.map(name => {
      item_numbers.get(name)
        else fail Problem.unknown_dependency(Unknown { name, named_by: item.name })
    })

    needed.sort()
    needed.dedup()
    for dependency in needed {
      if dependency != index { dependencies.add(dependency) }
    }

    dependencies.end_node()
  }

  node_names = order.map(index => nodes[index].name)
  Numbered { tree, node_names, sizes: items.map(item => item.size), needed_at, dependencies }
}

// Returns the tree, and the index in `nodes` of each of its nodes.
fn read_tree(nodes: [Node]) -> (Tree, List<Size>) fails Problem {
  parents = parent_indexes(nodes)
  order = preorder(parents, find_root(nodes))
  var numbers = List<Size?>.filled(nodes.size, none)
  for node, index in order { numbers[index] = node }

  var tree_parents = List.filled(nodes.size, Size(0))
  for index, number in numbers {
    node = number else fail :cut_off(nodes[index].name)
    if parents[index] is some(parent) {
      tree_parents[node] = numbers[parent] else panic("a node is reached through its parent")
    }
  }

  (Tree.new(tree_parents), order)
}

fn parent_indexes(nodes: [Node]) -> List<Size?> fails Problem {
  var indexes = Map<Str, Size>()
  for index, node in nodes {
    if indexes.has(node.name) { fail :repeated_node(node.name) }
    indexes[node.name] = index
  }

  nodes.map(node => {
    name = node.parent else return none
    indexes.get(name) else fail Problem.unknown_parent(Unknown { name, named_by: node.name })
  })
}

fn find_root(nodes: [Node]) -> Size fails Problem {
  root = nodes.find_where(node => node.parent is none) else fail :no_root
  if nodes[root + 1..].first_where(node => node.parent is none) is some(second) {
    fail :two_roots(nodes[root].name, second.name)
  }

  root
}

// Lists the nodes that the root leads to. Siblings stay in the order that they were given.
fn preorder(parents: [Size?], root: Size) -> List<Size> {
  var children = List.filled(parents.size, List<Size>())
  for child, parent in parents {
    if parent is some(index) { children[index].push(child) }
  }

  var order = List<Size>(), pending: List<Size> = [root]
  while pending.pop() is some(index) {
    order.push(index)
    for child in reverse children[index] { pending.push(child) }
  }

  order
}
