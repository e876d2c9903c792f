// Checks what a caller gives, and turns its names into numbers.
import graph { Graph }
import ../proofs/chains
import ../proofs/roots
import ./conflicts { Conflict }
import ./rules
import ./tree { Tree, is_at_or_above }

// A place where items can live, such as a page, a component or a department. Only the root has no
// parent. `needs` names the items that the node itself uses.
pub data Node { name: Text, parent: Text? = none, needs: List<Text> = [] }

// Something that nodes share. `needs` names the items that it depends on, which may depend on it in
// turn.
pub data Item {
  name: Text,
  size: Size,
  needs: List<Text> = [],
  // A single item has one home at most, whatever the price.
  is_single: Bool = false,
  // If there's a list, each copy has to be at one of these nodes or below one. So an empty list
  // allows no home at all.
  areas: List<Text>? = none,
  // A local item is never hoisted. It's only at nodes that need it, directly or through other
  // items.
  is_local: Bool = false,
}

// A reference to a `name` that isn't defined, made by the node or item that's called `named_by`.
pub data Unknown { name: Text, named_by: Text }

pub type Problem =
  | repeated_node(Text)
  | repeated_item(Text)
  | unknown_parent(Unknown)
  | unknown_need(Unknown)
  | unknown_dependency(Unknown)
  | unknown_area(Unknown)
  | no_root
  | two_roots(Text, Text)
  | cut_off(Text)
  | sizes_too_large
  | cannot_confine(Conflict)
  | costs_too_large
  | too_many_choices

pub Problem is Shown {
  fn text(self) -> Text {
    match self {
      :repeated_node(name) => "two nodes are named \"{name}\""
      :repeated_item(name) => "two items are named \"{name}\""
      :unknown_parent(it) => "node \"{it.named_by}\" has the unknown parent \"{it.name}\""
      :unknown_need(it) => "node \"{it.named_by}\" needs the unknown item \"{it.name}\""
      :unknown_dependency(it) => "item \"{it.named_by}\" needs the unknown item \"{it.name}\""
      :unknown_area(it) => "item \"{it.named_by}\" is confined to the unknown node \"{it.name}\""
      :no_root => "the tree needs a root, which is a node with no parent"
      :two_roots(first, second) => "neither \"{first}\" nor \"{second}\" has a parent"
      :cut_off(name) => "the parents of node \"{name}\" go round in a cycle"
      :sizes_too_large => "the items' total size doesn't fit in 64 bits"
      :cannot_confine(conflict) => "{conflict}"
      :costs_too_large => "the costs don't fit in 128 bits, so use smaller prices or larger units"
      :too_many_choices => "there are more than 2^30 choices of home, or links between them"
    }
  }
}

// Nodes have the tree's numbers, and items are numbered in the order that they were given.
pub type Numbered {
  pub readonly tree: Tree,
  pub readonly node_names: List<Text>,
  // Their total fits in an Int, and so does any load, since no item is on a path twice.
  pub readonly sizes: List<Size>,
  // For each item, the nodes that name it in their needs, once each.
  pub readonly needed_at: List<List<Size>>,
  // An edge from each item to each other one that it needs, with no repeats.
  pub readonly dependencies: Graph,
  pub readonly is_single: List<Bool>,
  pub readonly areas: List<List<Size>?>,
  pub readonly is_local: List<Bool>,
  // Where each node was in the caller's list.
  pub readonly order: ProofOnly<List<Size>>,
}
  claim @node_names.size == @tree.parents.size and @order.size == @tree.parents.size
  claim @needed_at.size == @sizes.size and @dependencies.node_count == @sizes.size
  claim @is_single.size == @sizes.size and @areas.size == @sizes.size
  claim @is_local.size == @sizes.size
  claim every own in @areas { are_below(own, @tree.parents.size) }
  claim every users in @needed_at {
    every node in users { node < @tree.parents.size }
  }
  claim every item in 0..@sizes.size {
    every needed in @dependencies.successors(item) { needed < @sizes.size }
  }

// Whether the numbers say what the caller's nodes and items do, and nothing more.
pub spec fn Numbered.stands_for(self, nodes: [Node], items: [Item]) -> Bool {
  is_tree_of(nodes, @order, @tree.parents)
    and (every node, index in @order { @node_names[node] == nodes[index].name })
    and @sizes.size == items.size
    and (every index, item in items { @sizes[index] == item.size })
    and items.all_distinct(item => item.name)
    and (every node in nodes { are_defined(node.needs, items) })
    and (every item in items { are_defined(item.needs, items) })
    and (every index, item in items {
      every node, given in @order {
        @needed_at[index].has(node) == nodes[given].needs.has(item.name)
      }
    })
    and every index, item in items {
      every other, needed in items {
        @depends(index, other) == (other != index and item.needs.has(needed.name))
      }
    }
}

// Whether the numbers have the same restrictions as the caller's items.
pub spec fn Numbered.has_restrictions_of(self, items: [Item]) -> Bool {
  @sizes.size == items.size and every index, item in items {
    @is_single[index] == item.is_single
      and @is_local[index] == item.is_local
      and are_areas_of(item, @areas[index], @node_names)
  }
}

pub spec fn are_areas_of(item: Item, areas: List<Size>?, node_names: [Text]) -> Bool {
  names = item.areas else return areas is none
  areas is some(nodes)
    and nodes.size == names.size
    and every at, node in nodes { node < node_names.size and node_names[node] == names[at] }
}

spec fn are_below(areas: List<Size>?, limit: Int) -> Bool {
  if areas is some(nodes) {
    every node in nodes { node < limit }
  }
}

pub spec fn Numbered.depends(self, item: Int, needed: Int) -> Bool {
  0 <= item < @sizes.size and any target in @dependencies.successors(item) { target == needed }
}

pub spec fn Numbered.dependency_count(self, item: Int) -> Int {
  if 0 <= item < @sizes.size { @dependencies.successors(item).size } else { 0 }
}

// How many dependencies the first `count` items have.
pub spec fn Numbered.dependencies_before(self, count: Int) -> Int {
  range_list(0, count).sum(item => @dependency_count(item))
}

// Rules 1 to 3 in numbers, given each item's homes.
pub spec fn Numbered.is_sound(self, homes: [List<Size>]) -> Bool {
  homes.size == @sizes.size and every item, own in homes {
    (every node in @needed_at[item] { @tree.finds(node, own) })
      and (every needed in @dependencies.successors(item) {
        every home in own { @tree.finds(home, homes[needed]) }
      })
      and @tree.is_once_per_path(own)
  }
}

pub spec fn Numbered.is_outside(self, node: Int, item: Int) -> Bool {
  0 <= item < @areas.size and @areas[item] is some(areas) and not @tree.finds(node, areas)
}

// Whether an item is local, and nothing on a node's path needs it.
pub spec fn Numbered.is_shielded(self, node: Int, item: Int) -> Bool {
  0 <= item < @is_local.size and @is_local[item] and not any upper in 0..@tree.parents.size {
    is_at_or_above(@tree.parents, upper, node) and chains.needs(self, upper, item)
  }
}

// Whether an item's own restrictions keep it off a node's path.
pub spec fn Numbered.is_kept_from(self, node: Int, item: Int) -> Bool {
  @is_outside(node, item) or @is_shielded(node, item)
}

// Rule 7 in numbers, given each item's homes.
pub spec fn Numbered.keeps_restrictions(self, homes: [List<Size>]) -> Bool {
  homes.size == @sizes.size and every item, own in homes {
    (own.size <= 1 or not @is_single[item])
      and (every home in own { not @is_outside(home, item) })
      and every home in own {
        if @is_local[item] { chains.needs(self, home, item) }
      }
  }
}

pub spec fn are_defined(names: [Text], items: [Item]) -> Bool {
  every name in names {
    any item in items { item.name == name }
  }
}

// Whether `order` has each of the nodes once, and `parents` has their parents' positions in it.
pub spec fn is_tree_of(nodes: [Node], order: [Size], parents: [Size]) -> Bool {
  nodes.all_distinct(node => node.name)
    and order.size == nodes.size
    and parents.size == nodes.size
    and order.all_distinct(index => index)
    and (every index in order { index < nodes.size })
    and (every index in 0..nodes.size { order.has(index) })
    and nodes.size > 0
    and nodes[order[0]].parent is none
    and every node in 1..nodes.size {
      parents[node] < node and nodes[order[node]].parent == nodes[order[parents[node]]].name
    }
}

pub fn number(nodes: [Node], items: [Item]) -> Numbered fails Problem {
  claim succeeds == (rules.is_one_tree(nodes) and rules.are_valid_items(nodes, items))
  claim if fails Problem(problem) { rules.is_true_problem(nodes, items, problem) }
  claim if succeeds {
    result.stands_for(nodes, items) and result.has_restrictions_of(items)
  }

  claim if succeeds {
    every index, item in items { result.dependency_count(index) <= item.needs.size }
  }

  (tree, order) = read_tree(nodes)
  item_numbers = number_items(items)
  needed_at = read_needs(nodes, order, item_numbers)
  dependencies = read_dependencies(items, item_numbers)
  node_names = order.map(index => nodes[index].name)
  areas = read_areas(items, node_names)
  Numbered {
    tree,
    node_names,
    sizes: items.map(item => item.size),
    needed_at,
    dependencies,
    is_single: items.map(item => item.is_single),
    areas,
    is_local: items.map(item => item.is_local),
    order: proof_only(order),
  }
}

fn number_items(items: [Item]) -> Map<Str, Size> fails Problem {
  claim succeeds
    == (items.all_distinct(item => item.name) and items.sum(item => item.size) <= Int.max_value())
  claim if fails Problem(problem) { rules.is_true_of_items(items, problem) }
  claim if succeeds { are_numbers_of(items, result) }

  var numbers = Map<Str, Size>(), total_size = 0
  for index, item in items {
    invariant every done in 0..index { numbers.get(items[done].name) == done }

    if numbers.has(item.name) { fail :repeated_item(item.name) }
    numbers[item.name] = index
    total_size = total_size.checked_add(item.size) else fail :sizes_too_large
  }

  numbers
}

spec fn are_numbers_of(items: [Item], numbers: Map<Str, Size>) -> Bool {
  numbers.size == items.size
    and (every index, item in items { numbers.get(item.name) == index })
    and every name, number in numbers { number < items.size and items[number].name == name }
}

// Returns the nodes that name each item.
fn read_needs(nodes: [Node], order: [Size], item_numbers: Map<Str, Size>) -> List<List<Size>>
    fails Problem {
  proved require every index in order { index < nodes.size }
  claim succeeds
    or (fails :unknown_need(it)
      and not item_numbers.has(it.name)
      and any node in nodes { node.name == it.named_by and node.needs.has(it.name) })
  claim if succeeds { result.size == item_numbers.size }
  claim succeeds == every index in order {
    every name in nodes[index].needs { item_numbers.has(name) }
  }

  claim if succeeds {
    every users in result {
      every node in users { node < order.size }
    }
  }

  claim if succeeds {
    every item, users in result {
      every node, index in order {
        users.has(node) == mentions(nodes[index].needs, item, item_numbers)
      }
    }
  }

  var needed_at = List.filled(item_numbers.size, List<Size>())
  for node, index in order {
    invariant every users in needed_at {
      every user in users { user < node }
    }

    for at, name in nodes[index].needs {
      invariant every item, users in needed_at {
        users.has(node) == mentions(nodes[index].needs[..at], item, item_numbers)
      }

      item = item_numbers.get(name)
        else fail :unknown_need(Unknown { name, named_by: nodes[index].name })
      if needed_at[item].last() != node { needed_at[item].push(node) }
    }
  }

  needed_at
}

spec fn mentions(names: [Text], item: Int, item_numbers: Map<Str, Size>) -> Bool {
  any name in names { item_numbers.get(name) is some(number) and number == item }
}

fn read_dependencies(items: [Item], item_numbers: Map<Str, Size>) -> Graph fails Problem {
  claim succeeds
    or (fails :unknown_dependency(it)
      and not item_numbers.has(it.name)
      and any item in items { item.name == it.named_by and item.needs.has(it.name) })
  claim if succeeds { result.node_count == items.size }
  claim succeeds == every item in items {
    every name in item.needs { item_numbers.has(name) }
  }

  claim if succeeds {
    every index, item in items {
      are_needs_of(index, item, result.successors(index), item_numbers)
    }
  }

  var dependencies = Graph.new()
  for index, item in items {
    invariant dependencies.node_count == index

    add_node(edit dependencies, needs_of(index, item, item_numbers))
  }

  dependencies
}

fn add_node(edit graph: Graph, targets: [u32]) {
  proved require graph.first_edge(graph.node_count) == graph.targets.size
  claim graph.first_edge(graph.node_count) == graph.targets.size
  claim graph.node_count == old graph.node_count + 1
  claim graph.successors(old graph.node_count) == targets
  claim every node in 0..old graph.node_count {
    graph.successors(node) == (old graph).successors(node)
  }

  for target in targets { graph.add(target) }

  graph.end_node()
}

// Returns the other items that an item names, in order and once each.
fn needs_of(index: Size, item: Item, item_numbers: Map<Str, Size>) -> List<u32> fails Problem {
  claim succeeds == every name in item.needs { item_numbers.has(name) }

  claim if succeeds { are_needs_of(index, item, result, item_numbers) }

  var needed = List<u32>()
  for at, name in item.needs {
    invariant are_needs_of(index, Item { ..item, needs: item.needs[..at] }, needed, item_numbers)

    number =
      item_numbers.get(name) else fail :unknown_dependency(Unknown { name, named_by: item.name })
    if number != index { needed.push(u32(number)) }
  }

  needed.sort()
  needed.dedup()
  needed
}

spec fn are_needs_of(index: Int, item: Item, targets: [u32], item_numbers: Map<Str, Size>) -> Bool {
  targets.size <= item.needs.size
    and (every target in targets {
      target != index and mentions(item.needs, target, item_numbers)
    })
    and every name in item.needs {
      item_numbers.get(name) is some(number)
        and (number == index or any target in targets { target == number })
    }
}

// Returns each item's areas, or none for one that isn't confined.
fn read_areas(items: [Item], node_names: [Text]) -> List<List<Size>?> fails Problem {
  claim succeeds == every item in items {
    if item.areas is some(names) {
      every name in names { node_names.has(name) }
    }
  }

  claim succeeds
    or (fails :unknown_area(it) and not node_names.has(it.name) and any item in items {
      item.name == it.named_by and item.areas is some(names) and names.has(it.name)
    })

  claim if succeeds {
    result.size == items.size
      and every index, item in items { are_areas_of(item, result[index], node_names) }
  }

  var areas = List<List<Size>?>.filled(items.size, none)

  // Most inputs confine nothing, so the nodes needn't be indexed.
  if items.all(item => item.areas is none) { return areas }
  var node_numbers = Map<Str, Size>()
  for node, name in node_names {
    invariant every done in 0..node { node_numbers.has(node_names[done]) }
    invariant every key, number in node_numbers { number < node and node_names[number] == key }

    node_numbers[name] = node
  }

  for index, item in items {
    if item.areas is some(names) { areas[index] = number_areas(item, names, node_numbers) }
  }

  areas
}

fn number_areas(item: Item, names: [Text], node_numbers: Map<Str, Size>) -> List<Size>
    fails Problem {
  claim succeeds == every name in names { node_numbers.has(name) }
  claim succeeds
    or (fails :unknown_area(it)
      and it.named_by == item.name
      and names.has(it.name)
      and not node_numbers.has(it.name))
  claim if succeeds {
    result.size == names.size and every at, name in names { node_numbers.get(name) == result[at] }
  }

  names.map(name => {
    node_numbers.get(name) else fail Problem.unknown_area(Unknown { name, named_by: item.name })
  })
}

// Returns the tree, and the index in `nodes` of each of its nodes.
fn read_tree(nodes: [Node]) -> (Tree, List<Size>) fails Problem {
  claim succeeds == rules.is_one_tree(nodes)
  claim if fails Problem(problem) { rules.is_true_of_nodes(nodes, problem) }
  claim if succeeds { is_tree_of(nodes, result.1, result.0.parents) }

  parents = parent_indexes(nodes)
  order = preorder(parents, find_root(nodes))
  proof roots.one_tree_is_walked(nodes, parents, order)
  var numbers = List<Size?>.filled(nodes.size, none)
  for node, index in order {
    invariant every done in 0..node { numbers[order[done]] == done }
    invariant every given, number in numbers {
      if number is some(it) { it < node and order[it] == given }
    }

    numbers[index] = node
  }

  var tree_parents = List.filled(nodes.size, Size(0))
  for index, number in numbers {
    invariant every done in 0..index {
      numbers[done] is some(node)
        and if parents[done] is some(parent) { numbers[parent] == tree_parents[node] }
    }

    node = number else fail :cut_off(nodes[index].name)
    if parents[index] is some(parent) {
      tree_parents[node] = numbers[parent] else panic("a node is reached through its parent")
    }
  }

  proof pigeonhole_in_range(order, index => index, 0, nodes.size)
  proof pigeonhole_in_range(numbers, number => number else 0, 0, order.size)
  tree = Tree.new(tree_parents)
  proof roots.is_one_tree(nodes, order, tree.parents)
  (tree, order)
}

fn parent_indexes(nodes: [Node]) -> List<Size?> fails Problem {
  claim succeeds == (nodes.all_distinct(node => node.name) and roots.have_known_parents(nodes))
  claim if fails Problem(problem) { rules.is_true_of_nodes(nodes, problem) }
  claim if succeeds { roots.are_parents_of(nodes, result) }

  var indexes = Map<Str, Size>()
  for index, node in nodes {
    invariant every done in 0..index { indexes.get(nodes[done].name) == done }
    invariant every name, given in indexes { given < index and nodes[given].name == name }

    if indexes.has(node.name) { fail :repeated_node(node.name) }
    indexes[node.name] = index
  }

  nodes.map(node => {
    name = node.parent else return none
    indexes.get(name) else fail Problem.unknown_parent(Unknown { name, named_by: node.name })
  })
}

fn find_root(nodes: [Node]) -> Size fails Problem {
  proved require nodes.all_distinct(node => node.name)
  claim succeeds == roots.have_one_root(nodes)
  claim if fails Problem(problem) { rules.is_true_of_nodes(nodes, problem) }
  claim if succeeds {
    result < nodes.size
      and every index, node in nodes { (node.parent is none) == (index == result) }
  }

  root = nodes.find_where(node => node.parent is none) else fail :no_root
  if nodes[root + 1..].first_where(node => node.parent is none) is some(second) {
    fail :two_roots(nodes[root].name, second.name)
  }

  root
}

// Lists the nodes that the root leads to. Siblings stay in the order that they were given.
fn preorder(parents: [Size?], root: Size) -> List<Size> {
  proved require root < parents.size and parents[root] is none
  claim result.size > 0 and result[0] == root
  claim result.all_distinct(index => index) and every index in result { index < parents.size }
  claim every child, parent in parents {
    if parent is some(it) and result.has(it) { result.has(child) }
  }

  children = children_of(parents)
  var order = List<Size>(), pending: List<Size> = [root]
  while pending.pop() is some(index) {
    invariant if order.size == 0 { pending == [root] } else { order[0] == root }
    invariant every node in pending { node < parents.size and not order.has(node) }
    invariant order.all_distinct(node => node) and pending.all_distinct(node => node)
    invariant every node, parent in parents {
      (order.has(node) or pending.has(node))
        == (node == root or (parent is some(it) and order.has(it)))
    }

    order.push(index)
    pending.extend(children[index])
  }

  order
}

// Lists each node's children, with the last one first.
fn children_of(parents: [Size?]) -> List<List<Size>> {
  claim result.size == parents.size
  claim every index, children in result {
    children.all_distinct(child => child)
      and every child in children { child < parents.size and parents[child] == index }
  }

  claim every child, parent in parents {
    if parent is some(it) { it < parents.size and result[it].has(child) }
  }

  var children = List.filled(parents.size, List<Size>())
  for child, parent in reverse parents {
    invariant every index, own in children {
      own.all_distinct(it => it)
        and every it in own { child <= it < parents.size and parents[it] == index }
    }

    if parent is some(index) { children[index].push(child) }
  }

  children
}
