// Places each shared item at the lowest node of a tree that serves all its users.

pub module

import ./parts/groups
import ./parts/input
import ./parts/loads
import ./parts/placing
import ./parts/reasons

pub type Node = input.Node
pub type Item = input.Item
pub type Problem = input.Problem
pub type Unknown = input.Unknown
pub type Load = loads.Load
pub type Home = reasons.Home
pub type User = reasons.User
pub type ItemCopy = reasons.ItemCopy

pub data Plan {
  // Every item's copies, by the item's name. An item that nobody needs has none.
  homes: Map<Text, List<Home>>,
  // What each leaf carries, by the leaf's name.
  loads: Map<Text, Load>,
}

// Finds a home for every item. The nodes and the items can come in any order.
pub fn place(nodes: [Node], items: [Item]) -> Plan fails Problem {
  numbered = input.number(nodes, items)
  grouping = groups.find(numbered)
  group_homes = placing.without_copies(numbered.tree, grouping.groups)
  leaves = loads.of_leaves(numbered.tree, grouping.groups, group_homes)
  Plan {
    homes: reasons.explain(items, numbered, grouping, group_homes),
    loads: Map.of(leaves, ((leaf, load)) => (numbered.node_names[leaf], load)),
  }
}
