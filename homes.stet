// Places each shared item at the lowest node of a tree that serves all its users, duplicating small
// items when hoisting them would burden too many others.

pub module

import ./parts/groups
import ./parts/input
import ./parts/loads
import ./parts/placing
import ./parts/pricing
import ./parts/reasons
import ./parts/rules
import ./proofs/cover
import ./proofs/forcing
import ./proofs/lowest
import ./proofs/names
import ./proofs/rivals
import ./proofs/totals

pub type Node = input.Node
pub type Item = input.Item
pub type Price = pricing.Price
pub type Problem = input.Problem
pub type Unknown = input.Unknown
pub type Load = loads.Load
pub type Home = reasons.Home
pub type User = reasons.User
pub type ItemCopy = reasons.ItemCopy

pub type Duplication = forbidden | priced(Price)

pub data Plan {
  // Every item's copies, by the item's name. An item that nobody needs has none.
  homes: Map<Text, List<Home>>,
  // What each leaf carries, by the leaf's name.
  loads: Map<Text, Load>,
}

// Finds a home for every item. The nodes and the items can come in any order.
//
// With a price, the placement is the cheapest there is. A tie goes to the fewest copies, and then
// to the lowest homes.
pub fn place(nodes: [Node], items: [Item], duplication: Duplication) -> Plan fails Problem {
  spec is_valid = rules.is_one_tree(nodes) and rules.are_valid_items(nodes, items)

  // Exactly the bad inputs are refused, unless a price makes the problem too large.
  claim if succeeds { is_valid }
  claim if is_valid {
    succeeds or (duplication is :priced(_) and (fails :costs_too_large or fails :too_many_choices))
  }

  // These are the rules in NOTES.md, in order.
  claim if succeeds { rules.is_sound(nodes, items, result.homes) }
  claim if succeeds and duplication is :forbidden {
    every item in items {
      rules.is_at_lowest_common_ancestor(nodes, items, item.name, result.homes[item.name])
    }
  }

  claim if succeeds and duplication is :priced(price) {
    rules.is_cheapest(nodes, items, result.homes, price)
  }

  claim if succeeds {
    rules.are_true_loads(nodes, items, result.homes, result.loads)
  }

  claim if succeeds {
    every item in items {
      every home in result.homes[item.name] {
        rules.has_true_reasons(nodes, items, result.homes, item.name, home)
      }
    }
  }

  claim if succeeds { result.homes.keys() == items.map(item => item.name) }

  numbered = input.number(nodes, items)
  Placement { grouping, homes } = choose_homes(numbered, duplication)
  leaves = loads.of_leaves(numbered.tree, grouping.groups, homes)
  named = reasons.explain(items, numbered, grouping, homes)

  // What holds of the numbers holds of the names.
  proof {
    by_item = grouping.by_item(homes)
    names.names_match(nodes, items, numbered)
    names.leaves_match(nodes, items, numbered)
    names.is_sound_by_name(nodes, items, numbered, by_item, named)
    totals.loads_are_true(nodes, items, numbered, grouping, homes, named)
    forcing.reasons_are_true(nodes, items, numbered, by_item, named)
    if duplication is :priced(price) {
      rivals.is_cheapest_by_name(nodes, items, numbered, grouping, homes, named, price)
    } else {
      names.is_lowest_by_name(nodes, items, numbered, by_item, named)
    }
  }

  Plan { homes: named, loads: Map.of(leaves, ((leaf, load)) => (numbered.node_names[leaf], load)) }
}

// `homes` has an entry for each group.
data Placement { grouping: groups.Grouping, homes: List<List<Size>> }

fn choose_homes(numbered: input.Numbered, duplication: Duplication) -> Placement fails Problem {
  claim succeeds or fails :costs_too_large or fails :too_many_choices
  claim if duplication is :forbidden {
    succeeds and every item, own in result.by_item() { lowest.is_lowest(numbered, item, own) }
  }

  claim if succeeds and duplication is :priced(price) {
    any unhoisted: List<List<Size>> {
      rivals.is_cheapest(result.homes, unhoisted, numbered, result.grouping, price)
    }
  }

  claim if succeeds {
    numbered.is_sound(result.by_item()) and forcing.are_tight(result.by_item(), numbered)
  }

  claim if succeeds {
    result.grouping.is_of(numbered) and result.homes.size == result.grouping.groups.size
  }

  claim if succeeds {
    every nodes in result.homes {
      cover.are_apart(numbered.tree, nodes) and cover.is_in_order(nodes)
    }
  }

  grouping = groups.find(numbered)
  homes = match duplication {
    :forbidden => {
      single = placing.without_copies(numbered.tree, grouping.groups)
      proof lowest.homes_are_lowest(numbered, grouping, single)
      proof forcing.lowest_homes_are_tight(grouping.by_item(single), numbered)
      single
    }
    :priced(price) => {
      no_hoists = List.filled(grouping.groups.size, List<Size>())
      unhoisted = placing.with_copies(numbered.tree, grouping.groups, no_hoists)
      spec topmost_users = unhoisted
      cheapest = pricing.cheapest(numbered.tree, grouping.groups, unhoisted, price)
      proof rivals.items_are_sound(cheapest, numbered, grouping)
      proof forcing.priced_homes_are_tight(cheapest, topmost_users, numbered, grouping)
      cheapest
    }
  }

  Placement { grouping, homes }
}

spec fn Placement.by_item(self) -> [List<Size>] { @grouping.by_item(@homes) }
