// Checks what a caller gives, and turns its names into numbers, which the later stages work in.
part numbered_rules

import graph { Graph }
import ../proofs/chains
import ./input { Item, Node }
import ./item_reading { are_areas_of, number_items, read_areas, read_dependencies, read_needs }
import ./problems { Problem }
import ./rules
import ./tree { Tree, is_at_or_above }
import ./tree_reading { is_tree_of, read_tree }

// Nodes have the tree's numbers, and items are numbered in the order that they were given.
pub type Numbered {
  pub readonly tree: Tree,
  pub readonly node_names: List<Text>,
  // Their total fits in an Int, and so does any load, since no item is on a path twice.
  pub readonly sizes: List<Size>,
  // For each item, the nodes that name it in their needs, once each.
  pub readonly needed_at: List<List<Size>>,
  // An edge from each item to each other one that it needs, with no repeats.
  pub readonly dependencies: Graph,
  pub readonly is_single: List<Bool>,
  pub readonly areas: List<List<Size>?>,
  pub readonly is_local: List<Bool>,
  // Where each node was in the caller's list.
  pub readonly order: ProofOnly<List<Size>>,
}
  claim @node_names.size == @tree.parents.size and @order.size == @tree.parents.size
  claim @needed_at.size == @sizes.size and @dependencies.node_count == @sizes.size
  claim @is_single.size == @sizes.size and @areas.size == @sizes.size
  claim @is_local.size == @sizes.size
  claim every own in @areas { are_below(own, @tree.parents.size) }
  claim every users in @needed_at {
    every node in users { node < @tree.parents.size }
  }
  claim every item in 0..@sizes.size {
    every needed in @dependencies.successors(item) { needed < @sizes.size }
  }

pub fn number(nodes: [Node], items: [Item]) -> Numbered fails Problem {
  claim succeeds == (rules.is_one_tree(nodes) and rules.are_valid_items(nodes, items))
  claim if fails Problem(problem) { rules.is_true_problem(nodes, items, problem) }
  claim if succeeds {
    result.stands_for(nodes, items) and result.has_restrictions_of(items)
  }

  claim if succeeds {
    every index, item in items { result.dependency_count(index) <= item.needs.size }
  }

  (tree, order) = read_tree(nodes)
  item_numbers = number_items(items)
  needed_at = read_needs(nodes, order, item_numbers)
  dependencies = read_dependencies(items, item_numbers)
  node_names = order.map(index => nodes[index].name)
  areas = read_areas(items, node_names)
  Numbered {
    tree,
    node_names,
    sizes: items.map(item => item.size),
    needed_at,
    dependencies,
    is_single: items.map(item => item.is_single),
    areas,
    is_local: items.map(item => item.is_local),
    order: proof_only(order),
  }
}

// Whether the numbers say what the caller's nodes and items do, and nothing more.
pub spec fn Numbered.stands_for(self, nodes: [Node], items: [Item]) -> Bool {
  is_tree_of(nodes, @order, @tree.parents)
    and (every node, index in @order { @node_names[node] == nodes[index].name })
    and @sizes.size == items.size
    and (every index, item in items { @sizes[index] == item.size })
    and items.all_distinct(item => item.name)
    and (every node in nodes { are_defined(node.needs, items) })
    and (every item in items { are_defined(item.needs, items) })
    and (every index, item in items {
      every node, given in @order {
        @needed_at[index].has(node) == nodes[given].needs.has(item.name)
      }
    })
    and every index, item in items {
      every other, needed in items {
        @depends(index, other) == (other != index and item.needs.has(needed.name))
      }
    }
}

// Whether the numbers have the same restrictions as the caller's items.
pub spec fn Numbered.has_restrictions_of(self, items: [Item]) -> Bool {
  @sizes.size == items.size and every index, item in items {
    @is_single[index] == item.is_single
      and @is_local[index] == item.is_local
      and are_areas_of(item, @areas[index], @node_names)
  }
}

spec fn are_below(areas: List<Size>?, limit: Int) -> Bool {
  if areas is some(nodes) {
    every node in nodes { node < limit }
  }
}

pub spec fn Numbered.depends(self, item: Int, needed: Int) -> Bool {
  0 <= item < @sizes.size and any target in @dependencies.successors(item) { target == needed }
}

pub spec fn Numbered.dependency_count(self, item: Int) -> Int {
  if 0 <= item < @sizes.size { @dependencies.successors(item).size } else { 0 }
}

// How many dependencies the first `count` items have.
pub spec fn Numbered.dependencies_before(self, count: Int) -> Int {
  range_list(0, count).sum(item => @dependency_count(item))
}

pub spec fn are_defined(names: [Text], items: [Item]) -> Bool {
  every name in names {
    any item in items { item.name == name }
  }
}
