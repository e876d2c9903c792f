// Places each shared item at the lowest node of a tree that serves all its users, duplicating small
// items when hoisting them would burden too many others.

pub module

import ./parts/groups
import ./parts/input
import ./parts/loads
import ./parts/placing
import ./parts/pricing
import ./parts/reasons

pub type Node = input.Node
pub type Item = input.Item
pub type Price = pricing.Price
pub type Problem = input.Problem
pub type Unknown = input.Unknown
pub type Load = loads.Load
pub type Home = reasons.Home
pub type User = reasons.User
pub type ItemCopy = reasons.ItemCopy

pub type Duplication = forbidden | priced(Price)

pub data Plan {
  // Every item's copies, by the item's name. An item that nobody needs has none.
  homes: Map<Text, List<Home>>,
  // What each leaf carries, by the leaf's name.
  loads: Map<Text, Load>,
}

// Finds a home for every item. The nodes and the items can come in any order.
//
// With a price, the placement is the cheapest there is. A tie goes to the fewest copies, and then
// to the lowest homes.
pub fn place(nodes: [Node], items: [Item], duplication: Duplication) -> Plan fails Problem {
  numbered = input.number(nodes, items)
  grouping = groups.find(numbered)
  group_homes = match duplication {
    :forbidden => placing.without_copies(numbered.tree, grouping.groups)
    :priced(price) => {
      hoists = pricing.hoists(numbered.tree, grouping.groups, price)
      placing.with_copies(numbered.tree, grouping.groups, hoists)
    }
  }

  leaves = loads.of_leaves(numbered.tree, grouping.groups, group_homes)
  Plan {
    homes: reasons.explain(items, numbered, grouping, group_homes),
    loads: Map.of(leaves, ((leaf, load)) => (numbered.node_names[leaf], load)),
  }
}
