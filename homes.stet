// Places each shared item at the lowest node of a tree that serves all its users, duplicating small
// items when hoisting them would burden too many others.

pub module

import json { Json }
import ./parts/conflicts
import ./parts/input
import ./parts/loads
import ./parts/planning
import ./parts/pricing
import ./parts/problems
import ./parts/reasons
import ./parts/rules

pub type Node = input.Node
pub type Item = input.Item
pub type Price = pricing.Price
pub type Problem = problems.Problem
pub type Unknown = problems.Unknown
pub type Conflict = conflicts.Conflict
pub type Cause = conflicts.Cause
pub type Restriction = conflicts.Restriction
pub type Load = loads.Load
pub type Home = reasons.Home
pub type User = reasons.User
pub type ItemCopy = reasons.ItemCopy

pub type Duplication = forbidden | priced(Price)

pub data Plan is Json {
  // Every item's copies, by the item's name. An item that nobody needs has none.
  homes: Map<Text, List<Home>>,
  // What each leaf carries, by the leaf's name.
  loads: Map<Text, Load>,
}

// Rule 10. A plan that's written as JSON reads back as the same plan, in the same order.
claim every plan: Plan { json.is_copy(json.try_decode<Plan>(json.encode(plan)), plan) }

// Finds a home for every item. The nodes and the items can come in any order.
//
// With a price, the placement is the cheapest that keeps the items' restrictions. A tie goes to the
// fewest copies, and then to the lowest homes.
pub fn place(nodes: [Node], items: [Item], duplication: Duplication) -> Plan fails Problem {
  spec is_valid = rules.is_one_tree(nodes) and rules.are_valid_items(nodes, items)

  // Exactly the bad inputs are refused, unless the restrictions conflict, or a price makes the
  // problem too large.
  claim if succeeds { is_valid }
  claim if is_valid {
    succeeds
      or fails :cannot_confine(_)
      or (duplication is :priced(_) and (fails :costs_too_large or fails :too_many_choices))
  }

  // A refusal tells the truth, and a price is only refused beyond these limits.
  claim if fails Problem(problem) { rules.is_true_problem(nodes, items, problem) }
  claim if is_valid and duplication is :priced(price) and fails :costs_too_large {
    rules.cost_ceiling(nodes, items, price) > i128.max_value()
  }

  claim if is_valid and fails :too_many_choices { rules.choice_ceiling(nodes, items) > 1 << 30 }

  // These are rules 1 to 8 of NOTES.md, in order.
  claim if succeeds { rules.is_sound(nodes, items, result.homes) }
  claim if succeeds and duplication is :forbidden {
    every item in items {
      rules.is_at_lowest_common_ancestor(nodes, items, item.name, result.homes[item.name])
    }
  }

  claim if succeeds and duplication is :priced(price) {
    rules.is_cheapest(nodes, items, result.homes, price)
  }

  claim if succeeds {
    rules.are_true_loads(nodes, items, result.homes, result.loads)
  }

  claim if succeeds {
    every item in items {
      every home in result.homes[item.name] {
        rules.has_true_reasons(nodes, items, result.homes, item.name, home)
      }
    }
  }

  claim if succeeds {
    every item in items {
      rules.names_every_user(nodes, items, result.homes, item.name)
    }
  }

  claim if succeeds { rules.keeps_restrictions(nodes, items, result.homes) }
  claim if fails :cannot_confine(conflict) {
    rules.is_true_conflict(nodes, items, duplication, conflict)
      and every other: rules.Homes { not rules.is_allowed(nodes, items, other, duplication) }
  }

  // No node outside a confined item's areas holds it or inherits it.
  claim if succeeds {
    every item in items { not rules.is_leaked(nodes, item, result.homes) }
  }

  // A local item reaches no path that doesn't need it, and each node that does has its own copy,
  // unless an ancestor needs it too.
  claim if succeeds {
    every item in items {
      if item.is_local { rules.is_kept_local(nodes, items, item.name, result.homes) }
    }
  }

  claim if succeeds { result.homes.keys() == items.map(item => item.name) }

  planning.plan(nodes, items, duplication)
}
