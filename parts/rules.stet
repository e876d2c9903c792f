// The rules in NOTES.md, in terms of the caller's own nodes and items. `place` claims these.
// Nothing here runs, or shares any code with the rest of the package.
import ./input { Item, Node }
import ./loads { Load }
import ./reasons { Home }

// Each item's copies, by the item's name.
pub type Homes = Map<Text, List<Home>>

// Whether `upper` is `lower` or one of its ancestors. No path has more steps than there are nodes.
pub spec fn is_at_or_above(nodes: [Node], upper: Text, lower: Text) -> Bool {
  climbs_to(nodes, upper, lower, nodes.size)
}

pub spec fn climbs_to(nodes: [Node], upper: Text, lower: Text, most_steps: Int) -> Bool {
  decreases max(most_steps, 0)

  upper == lower
    or (most_steps > 0 and any node in nodes {
      node.name == lower
        and node.parent is some(parent)
        and climbs_to(nodes, upper, parent, most_steps - 1)
    })
}

// Whether a node has a copy of an item at itself or an ancestor.
pub spec fn finds(nodes: [Node], node: Text, item: Text, homes: Homes) -> Bool {
  homes.has(item) and any home in homes[item] { is_at_or_above(nodes, home.node, node) }
}

// Every item is listed, and every copy is at one of the nodes.
pub spec fn lists_items(nodes: [Node], items: [Item], homes: Homes) -> Bool {
  every item in items {
    homes.has(item.name) and every home in homes[item.name] {
      any node in nodes { node.name == home.node }
    }
  }
}

// Rules 1 to 3.
pub spec fn is_sound(nodes: [Node], items: [Item], homes: Homes) -> Bool {
  lists_items(nodes, items, homes)
    and (every node in nodes {
      every need in node.needs { finds(nodes, node.name, need, homes) }
    })
    and (every item in items {
      every home in homes[item.name] {
        every need in item.needs { finds(nodes, home.node, need, homes) }
      }
    })
    and every item in items { is_once_per_path(nodes, homes[item.name]) }
}

pub spec fn is_once_per_path(nodes: [Node], copies: [Home]) -> Bool {
  every i, upper in copies {
    every j, lower in copies { i == j or not is_at_or_above(nodes, upper.node, lower.node) }
  }
}

// A number of steps, which can be larger than any Int.
pub spec data Steps { count: Int } where count >= 0

// Whether `from` is `to`, or depends on it through a chain of at most that many steps.
pub spec fn leads_within(items: [Item], from: Text, to: Text, most_steps: Int) -> Bool {
  decreases max(most_steps, 0)

  from == to
    or (most_steps > 0 and any user in items {
      user.needs.has(to) and leads_within(items, from, user.name, most_steps - 1)
    })
}

// Whether a node needs an item, by name or through other items.
pub spec fn needs(items: [Item], node: Node, item: Text) -> Bool {
  any first in node.needs {
    any steps: Steps { leads_within(items, first, item, steps.count) }
  }
}

// Rule 4. An item that nobody needs has no home. Any other has one, and the nodes at or above it
// are exactly those that are at or above everything that needs it.
pub spec fn is_at_lowest_common_ancestor(
  nodes: [Node],
  items: [Item],
  item: Text,
  copies: [Home],
) -> Bool {
  if not any node in nodes { needs(items, node, item) } { return copies.size == 0 }
  copies.size == 1 and every upper in nodes {
    is_at_or_above(nodes, upper.name, copies[0].node) == every node in nodes {
      if needs(items, node, item) { is_at_or_above(nodes, upper.name, node.name) }
    }
  }
}

pub spec fn is_leaf(nodes: [Node], name: Text) -> Bool {
  (any node in nodes { node.name == name }) and not any node in nodes { node.parent == name }
}

// The first half of rule 6. Each leaf has a load, which is the size of what's on its path, and
// nothing else has one.
pub spec fn are_true_loads(
  nodes: [Node],
  items: [Item],
  homes: Homes,
  loads: Map<Text, Load>,
) -> Bool {
  (every node in nodes {
    if is_leaf(nodes, node.name) { loads.has(node.name) }
  })
    and every leaf, load in loads {
      is_leaf(nodes, leaf) and is_true_load(nodes, items, homes, leaf, load)
    }
}

pub spec fn is_true_load(
  nodes: [Node],
  items: [Item],
  homes: Homes,
  leaf: Text,
  load: Load,
) -> Bool {
  load.own == items.sum(item => if holds(leaf, item.name, homes) { Int(item.size) } else { 0 })
    and load.inherited + load.own
      == items.sum(item => if finds(nodes, leaf, item.name, homes) { Int(item.size) } else { 0 })
}

// Whether a node has a copy of an item at itself.
pub spec fn holds(node: Text, item: Text, homes: Homes) -> Bool {
  homes.has(item) and any home in homes[item] { home.node == node }
}
