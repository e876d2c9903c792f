// Places each shared item at the lowest node of a tree that serves all its users.

pub module

import ./parts/groups
import ./parts/input
import ./parts/placing

pub type Node = input.Node
pub type Item = input.Item
pub type Problem = input.Problem
pub type Unknown = input.Unknown

// One copy of an item.
pub data Home { node: Text }

pub data Plan {
  // Every item's copies, by the item's name. An item that nobody needs has none.
  homes: Map<Text, List<Home>>,
}

// Finds a home for every item. The nodes and the items can come in any order.
pub fn place(nodes: [Node], items: [Item]) -> Plan fails Problem {
  numbered = input.number(nodes, items)
  grouping = groups.find(numbered)
  group_homes = placing.without_copies(numbered.tree, grouping.groups)

  var homes = Map<Text, List<Home>>()
  for index, item in items {
    homes[item.name] =
      group_homes[grouping.group_of[index]].map(node => Home { node: numbered.node_names[node] })
  }

  Plan { homes }
}
