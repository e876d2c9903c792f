// Rules 1 to 8 of NOTES.md, in terms of the caller's own nodes and items. `place` claims these.
// Nothing here runs, or shares any code with the rest of the package.
import ../homes { Duplication }
import ./conflicts { Conflict }
import ./input { Item, Node }
import ./loads { Load }
import ./pricing { Price }
import ./problems { Problem }
import ./reasons { Home, User }

// Each item's copies, by the item's name.
pub type Homes = Map<Text, List<Home>>

// Whether the nodes make one tree, with no name repeated.
pub spec fn is_one_tree(nodes: [Node]) -> Bool {
  nodes.all_distinct(node => node.name) and any root in nodes {
    root.parent is none and every node in nodes { is_at_or_above(nodes, root.name, node.name) }
  }
}

// Whether each name that's needed is that of just one item, each area is a node, and the sizes can
// be added up.
pub spec fn are_valid_items(nodes: [Node], items: [Item]) -> Bool {
  items.all_distinct(item => item.name)
    and (every node in nodes {
      every need in node.needs {
        any item in items { item.name == need }
      }
    })
    and (every user in items {
      every need in user.needs {
        any item in items { item.name == need }
      }
    })
    and (every item in items { has_known_areas(nodes, item) })
    and items.sum(item => item.size) <= Int.max_value()
}

pub spec fn has_known_areas(nodes: [Node], item: Item) -> Bool {
  if item.areas is some(areas) {
    every area in areas { has_node(nodes, area) }
  }
}

// Whether what a refusal says of the input is so. A conflict and the limits on a price have claims
// of their own.
pub spec fn is_true_problem(nodes: [Node], items: [Item], problem: Problem) -> Bool {
  match problem {
    :unknown_need(it) => not has_item(items, it.name)
      and any node in nodes { node.name == it.named_by and node.needs.has(it.name) }
    :unknown_area(it) => not has_node(nodes, it.name) and any item in items {
      item.name == it.named_by and item.areas is some(areas) and areas.has(it.name)
    }
    :cannot_confine(_) | :costs_too_large | :too_many_choices =>
      is_one_tree(nodes) and are_valid_items(nodes, items)
    else => is_true_of_nodes(nodes, problem) or is_true_of_items(items, problem)
  }
}

pub spec fn is_true_of_nodes(nodes: [Node], problem: Problem) -> Bool {
  match problem {
    :repeated_node(name) => any j in 0..nodes.size {
      any i in 0..j { nodes[i].name == name and nodes[j].name == name }
    }
    :unknown_parent(it) => not has_node(nodes, it.name)
      and any node in nodes { node.name == it.named_by and node.parent == it.name }
    :no_root => every node in nodes { node.parent is not none }
    :two_roots(first, second) =>
      first != second and is_root(nodes, first) and is_root(nodes, second)
    :cut_off(name) => has_node(nodes, name) and not any root in nodes {
      root.parent is none and is_at_or_above(nodes, root.name, name)
    }
    else => false
  }
}

pub spec fn is_true_of_items(items: [Item], problem: Problem) -> Bool {
  match problem {
    :repeated_item(name) => any j in 0..items.size {
      any i in 0..j { items[i].name == name and items[j].name == name }
    }
    :unknown_dependency(it) => not has_item(items, it.name)
      and any item in items { item.name == it.named_by and item.needs.has(it.name) }
    :sizes_too_large => items.sum(item => item.size) > Int.max_value()
    else => false
  }
}

pub spec fn has_node(nodes: [Node], name: Text) -> Bool {
  any node in nodes { node.name == name }
}

pub spec fn has_item(items: [Item], name: Text) -> Bool {
  any item in items { item.name == name }
}

pub spec fn is_root(nodes: [Node], name: Text) -> Bool {
  any node in nodes { node.name == name and node.parent is none }
}

// What it would cost if every node were charged every price for every item.
pub spec fn cost_ceiling(nodes: [Node], items: [Item], price: Price) -> Int {
  nodes.size * items.sum(item => {
    item.size * (price.per_unit_copied + price.per_unit_carried) + price.per_leaf_burdened
  })
}

// How many choices and links there would be if every item and dependency had one at every node.
pub spec fn choice_ceiling(nodes: [Node], items: [Item]) -> Int {
  nodes.size * items.sum(item => 1 + item.needs.size)
}

// Rules 1 to 3.
pub spec fn is_sound(nodes: [Node], items: [Item], homes: Homes) -> Bool {
  lists_items(nodes, items, homes)
    and (every node in nodes {
      every need in node.needs { finds(nodes, node.name, need, homes) }
    })
    and (every item in items {
      every home in homes[item.name] {
        every need in item.needs { finds(nodes, home.node, need, homes) }
      }
    })
    and every item in items { is_once_per_path(nodes, homes[item.name]) }
}

// Every item is listed, and every copy is at one of the nodes.
pub spec fn lists_items(nodes: [Node], items: [Item], homes: Homes) -> Bool {
  every item in items {
    homes.has(item.name) and every home in homes[item.name] {
      any node in nodes { node.name == home.node }
    }
  }
}

pub spec fn is_once_per_path(nodes: [Node], copies: [Home]) -> Bool {
  every i, upper in copies {
    every j, lower in copies { i == j or not is_at_or_above(nodes, upper.node, lower.node) }
  }
}

// Rule 4. An item that nobody needs has no home, and any other has one.
pub spec fn is_at_lowest_common_ancestor(
  nodes: [Node],
  items: [Item],
  item: Text,
  copies: [Home],
) -> Bool {
  if not any node in nodes { needs(items, node, item) } { return copies.size == 0 }
  copies.size == 1 and is_where_needs_meet(nodes, items, item, copies[0].node)
}

// Whether the nodes at or above `meeting` are exactly those that are at or above everything that
// needs an item.
pub spec fn is_where_needs_meet(nodes: [Node], items: [Item], item: Text, meeting: Text) -> Bool {
  every upper in nodes {
    is_at_or_above(nodes, upper.name, meeting) == every node in nodes {
      if needs(items, node, item) { is_at_or_above(nodes, upper.name, node.name) }
    }
  }
}

// Rule 5. Every other sound placement that keeps the restrictions costs more, or ties and loses for
// each item.
pub spec fn is_cheapest(nodes: [Node], items: [Item], homes: Homes, price: Price) -> Bool {
  every other: Homes {
    if is_sound(nodes, items, other) and keeps_restrictions(nodes, items, other) {
      is_as_good(nodes, items, homes, other, price)
    }
  }
}

pub spec fn is_as_good(
  nodes: [Node],
  items: [Item],
  homes: Homes,
  other: Homes,
  price: Price,
) -> Bool {
  ours = items.sum(item => cost(nodes, items, item, homes, price))
  theirs = items.sum(item => cost(nodes, items, item, other, price))
  ours < theirs
    or (ours == theirs and every item in items { wins_tie(nodes, item.name, homes, other) })
}

pub spec fn cost(nodes: [Node], items: [Item], item: Item, homes: Homes, price: Price) -> Int {
  extra_copies = max(copies_of(item.name, homes).size - 1, 0)
  burdened = nodes.count(leaf => is_burdened(nodes, items, leaf.name, item.name, homes))
  extra_copies * item.size * price.per_unit_copied
    + burdened * (price.per_leaf_burdened + item.size * price.per_unit_carried)
}

// Whether a leaf carries an item that no node on its path needs.
pub spec fn is_burdened(
  nodes: [Node],
  items: [Item],
  leaf: Text,
  item: Text,
  homes: Homes,
) -> Bool {
  is_leaf(nodes, leaf) and finds(nodes, leaf, item, homes) and not any node in nodes {
    is_at_or_above(nodes, node.name, leaf) and needs(items, node, item)
  }
}

// Whether an item has fewer copies than in the other placement, or as many and none higher.
pub spec fn wins_tie(nodes: [Node], item: Text, homes: Homes, other: Homes) -> Bool {
  ours = copies_of(item, homes)
  theirs = copies_of(item, other)
  ours.size < theirs.size
    or (ours.size == theirs.size and every home in ours { finds(nodes, home.node, item, other) })
}

// The first half of rule 6. Each leaf has a load, which is the size of what's on its path, and
// nothing else has one.
pub spec fn are_true_loads(
  nodes: [Node],
  items: [Item],
  homes: Homes,
  loads: Map<Text, Load>,
) -> Bool {
  (every node in nodes {
    if is_leaf(nodes, node.name) { loads.has(node.name) }
  })
    and every leaf, load in loads {
      is_leaf(nodes, leaf) and is_true_load(nodes, items, homes, leaf, load)
    }
}

pub spec fn is_true_load(
  nodes: [Node],
  items: [Item],
  homes: Homes,
  leaf: Text,
  load: Load,
) -> Bool {
  load.own == items.sum(item => if holds(leaf, item.name, homes) { Int(item.size) } else { 0 })
    and load.inherited + load.own
      == items.sum(item => if finds(nodes, leaf, item.name, homes) { Int(item.size) } else { 0 })
}

// The second half of rule 6. A copy names some real users, and is at their lowest common ancestor.
pub spec fn has_true_reasons(
  nodes: [Node],
  items: [Item],
  homes: Homes,
  item: Text,
  home: Home,
) -> Bool {
  home.forced_by.size > 0
    and (every user in home.forced_by { is_user_of(nodes, items, homes, item, user) })
    and every upper in nodes {
      is_at_or_above(nodes, upper.name, home.node)
        == every user in home.forced_by { is_at_or_above(nodes, upper.name, node_of(user)) }
    }
}

// Whether each of an item's users is named, unless a named one is at a node above its own.
pub spec fn names_every_user(nodes: [Node], items: [Item], homes: Homes, item: Text) -> Bool {
  every user: User {
    if is_user_of(nodes, items, homes, item, user) {
      accounts_for(nodes, copies_of(item, homes), user)
    }
  }
}

pub spec fn accounts_for(nodes: [Node], copies: [Home], user: User) -> Bool {
  any home in copies {
    any named in home.forced_by {
      named == user
        or (node_of(named) != node_of(user)
          and is_at_or_above(nodes, node_of(named), node_of(user)))
    }
  }
}

pub spec fn is_user_of(nodes: [Node], items: [Item], homes: Homes, item: Text, user: User) -> Bool {
  match user {
    :node(name) => any node in nodes { node.name == name and node.needs.has(item) }
    :item(it) => it.name != item
      and holds(it.node, it.name, homes)
      and any other in items { other.name == it.name and other.needs.has(item) }
  }
}

pub spec fn node_of(user: User) -> Text {
  match user {
    :node(name) => name
    :item(it) => it.node
  }
}

// Rule 7.
pub spec fn keeps_restrictions(nodes: [Node], items: [Item], homes: Homes) -> Bool {
  every item in items {
    (if item.is_single { copies_of(item.name, homes).size <= 1 })
      and (every home in copies_of(item.name, homes) { not is_outside(nodes, home.node, item) })
      and every home in copies_of(item.name, homes) {
        if item.is_local { is_needed_at(nodes, items, home.node, item.name) }
      }
  }
}

pub spec fn is_needed_at(nodes: [Node], items: [Item], name: Text, item: Text) -> Bool {
  any node in nodes { node.name == name and needs(items, node, item) }
}

// Whether an item is local, and neither a node nor any of its ancestors needs it.
pub spec fn is_shielded(nodes: [Node], items: [Item], node: Text, item: Item) -> Bool {
  item.is_local and not any upper in nodes {
    is_at_or_above(nodes, upper.name, node) and needs(items, upper, item.name)
  }
}

// Whether an item is confined, and a node is neither one of its areas nor below one.
pub spec fn is_outside(nodes: [Node], node: Text, item: Item) -> Bool {
  item.areas is some(areas) and not any area in areas { is_at_or_above(nodes, area, node) }
}

// The harm that confining prevents: a node outside an item's areas has it on its path.
pub spec fn is_leaked(nodes: [Node], item: Item, homes: Homes) -> Bool {
  any node in nodes {
    is_outside(nodes, node.name, item) and finds(nodes, node.name, item.name, homes)
  }
}

// What being local means for each node. It inherits the item just when an ancestor needs it, and
// otherwise it holds a copy just when it needs the item itself.
pub spec fn is_kept_local(nodes: [Node], items: [Item], item: Text, homes: Homes) -> Bool {
  every node in nodes {
    if is_needed_above(nodes, items, node.name, item) {
      finds(nodes, node.name, item, homes) and not holds(node.name, item, homes)
    } else if needs(items, node, item) {
      holds(node.name, item, homes)
    } else {
      not finds(nodes, node.name, item, homes)
    }
  }
}

pub spec fn is_needed_above(nodes: [Node], items: [Item], node: Text, item: Text) -> Bool {
  any upper in nodes {
    upper.name != node and is_at_or_above(nodes, upper.name, node) and needs(items, upper, item)
  }
}

// For the first half of rule 8. With duplication forbidden, this allows an item's one home to be
// anywhere, so a refusal rules out more than the placement of rule 4.
pub spec fn is_allowed(
  nodes: [Node],
  items: [Item],
  homes: Homes,
  duplication: Duplication,
) -> Bool {
  is_sound(nodes, items, homes)
    and keeps_restrictions(nodes, items, homes)
    and if duplication is :forbidden {
      every item in items { copies_of(item.name, homes).size <= 1 }
    }
}

// The second half of rule 8.
pub spec fn is_true_conflict(
  nodes: [Node],
  items: [Item],
  duplication: Duplication,
  conflict: Conflict,
) -> Bool {
  chain = conflict.chain
  has_node(nodes, conflict.node)
    and (any item in items {
      item.name == chain[chain.size - 1] and match conflict.restriction {
        :confined => is_outside(nodes, conflict.node, item)
        :local => is_shielded(nodes, items, conflict.node, item)
      }
    })
    and chain.all_distinct(name => name)
    and (every at in 1..chain.size { depends_on(items, chain[at - 1], chain[at]) })
    and match conflict.cause {
      :needed_there => any node in nodes { node.name == conflict.node and node.needs.has(chain[0]) }
      :one_home => (any item in items {
        item.name == chain[0] and (item.is_single or duplication is :forbidden)
      })
        and (any node in nodes { needs(items, node, chain[0]) })
        and is_where_needs_meet(nodes, items, chain[0], conflict.node)
    }
}

pub spec fn depends_on(items: [Item], user: Text, needed: Text) -> Bool {
  any item in items { item.name == user and item.needs.has(needed) }
}

// Whether `upper` is `lower` or one of its ancestors. No path has more steps than there are nodes.
pub spec fn is_at_or_above(nodes: [Node], upper: Text, lower: Text) -> Bool {
  climbs_to(nodes, upper, lower, nodes.size)
}

pub spec fn climbs_to(nodes: [Node], upper: Text, lower: Text, most_steps: Int) -> Bool {
  decreases max(most_steps, 0)

  upper == lower
    or (most_steps > 0 and any node in nodes {
      node.name == lower
        and node.parent is some(parent)
        and climbs_to(nodes, upper, parent, most_steps - 1)
    })
}

pub spec fn is_leaf(nodes: [Node], name: Text) -> Bool {
  (any node in nodes { node.name == name }) and not any node in nodes { node.parent == name }
}

// Whether a node has a copy of an item at itself or an ancestor.
pub spec fn finds(nodes: [Node], node: Text, item: Text, homes: Homes) -> Bool {
  homes.has(item) and any home in homes[item] { is_at_or_above(nodes, home.node, node) }
}

// Whether a node has a copy of an item at itself.
pub spec fn holds(node: Text, item: Text, homes: Homes) -> Bool {
  homes.has(item) and any home in homes[item] { home.node == node }
}

pub spec fn copies_of(item: Text, homes: Homes) -> [Home] {
  if homes.has(item) { homes[item] } else { [] }
}

// Whether a node needs an item, by name or through other items.
pub spec fn needs(items: [Item], node: Node, item: Text) -> Bool {
  any first in node.needs {
    any steps: Steps { leads_within(items, first, item, steps.count) }
  }
}

// Whether `from` is `to`, or depends on it through a chain of at most that many steps.
pub spec fn leads_within(items: [Item], from: Text, to: Text, most_steps: Int) -> Bool {
  decreases max(most_steps, 0)

  from == to
    or (most_steps > 0 and any user in items {
      user.needs.has(to) and leads_within(items, from, user.name, most_steps - 1)
    })
}

// A number of steps, which can be larger than any Int.
pub spec data Steps { count: Int } where count >= 0
