// Shows that a breach is a true conflict, and that no allowed placement can avoid it. Its node has
// to find each item of the chain in turn, and a node that an item is kept from can't find a copy
// that keeps its restrictions.
import ../homes { Duplication }
import ../parts/conflicts { Breach, Conflict }
import ../parts/input { Item, Node }
import ../parts/numbering { Numbered }
import ../parts/reasons { names_homes }
import ../parts/rules { Homes }
import ./lowest { is_lowest }
import ./names
import ./rivals

// An item's only home serves all who need it, so it's at or above the node where their paths meet.
pub proof fn one_home_is_found(numbered: Numbered, homes: [List<Size>], item: Int, meeting: Size) {
  require numbered.is_sound(homes), 0 <= item < homes.size, homes[item].size <= 1
  require is_lowest(numbered, item, [meeting])
  claim numbered.tree.finds(meeting, homes[item])

  lowest.needs_are_found(numbered, homes)
}

// Whatever finds a copy that's inside an item's areas is inside them too, and whatever finds a
// copy at a node that needs it has that node on its path.
pub proof fn finders_are_inside(numbered: Numbered, homes: [List<Size>], item: Int, node: Int) {
  require numbered.keeps_restrictions(homes), 0 <= item < homes.size
  claim if numbered.tree.finds(node, homes[item]) { not numbered.is_kept_from(node, item) }
}

pub proof fn nothing_leaks(
  nodes: [Node],
  items: [Item],
  numbered: Numbered,
  homes: [List<Size>],
  named: Homes,
) {
  require numbered.stands_for(nodes, items), numbered.has_restrictions_of(items)
  require names_homes(named, items, numbered, homes), numbered.keeps_restrictions(homes)
  claim every item in items { not rules.is_leaked(nodes, item, named) }

  names.names_match(nodes, items, numbered)
  prove every index, item in items {
    every node, name in numbered.node_names {
      not (rules.is_outside(nodes, name, item) and rules.finds(nodes, name, item.name, named))
    }
  } by {
    names.outsides_match(nodes, items, numbered)
    names.finds_match(nodes, items, numbered, homes, named)
    finders_are_inside(numbered, homes, index, node)
  }
}

proof fn chain_is_found(numbered: Numbered, homes: [List<Size>], breach: Breach, at: Int) {
  require numbered.is_sound(homes), conflicts.is_chain(breach.chain, numbered)
  require 0 <= at < breach.chain.size, numbered.tree.finds(breach.node, homes[breach.chain[0]])
  decreases at
  claim numbered.tree.finds(breach.node, homes[breach.chain[at]])

  if at > 0 {
    chain_is_found(numbered, homes, breach, at - 1)
    numbered.tree.finds_through(breach.node, homes[breach.chain[at - 1]], homes[breach.chain[at]])
  }
}

proof fn none_avoids(numbered: Numbered, homes: [List<Size>], breach: Breach, allows_copies: Bool) {
  require breach.is_true(numbered, allows_copies), numbered.is_sound(homes)
  require allows_copies or every own in homes { own.size <= 1 }
  claim not numbered.keeps_restrictions(homes)

  if numbered.keeps_restrictions(homes) {
    last = breach.chain.size - 1
    if breach.cause is :one_home {
      one_home_is_found(numbered, homes, breach.chain[0], breach.node)
    }

    chain_is_found(numbered, homes, breach, last)
  }
}

pub proof fn is_impossible(
  nodes: [Node],
  items: [Item],
  numbered: Numbered,
  duplication: Duplication,
  breach: Breach,
) {
  require numbered.stands_for(nodes, items), numbered.has_restrictions_of(items)
  require breach.is_true(numbered, duplication is :priced(_))
  claim every other: Homes { not rules.is_allowed(nodes, items, other, duplication) } by {
    if rules.is_allowed(nodes, items, other, duplication) {
      homes = rivals.numbers_of(other, items, numbered)
      rivals.is_sound_by_number(nodes, items, numbered, other)
      names.restrictions_match(nodes, items, numbered, homes, other)
      none_avoids(numbered, homes, breach, duplication is :priced(_))
    }
  }
}

pub proof fn is_true_by_name(
  nodes: [Node],
  items: [Item],
  numbered: Numbered,
  duplication: Duplication,
  breach: Breach,
  conflict: Conflict,
) {
  require numbered.stands_for(nodes, items), numbered.has_restrictions_of(items)
  require breach.is_true(numbered, duplication is :priced(_)),
    breach.is_named(conflict, items, numbered)
  claim rules.is_true_conflict(nodes, items, duplication, conflict)

  first = breach.chain[0]
  last = breach.chain[breach.chain.size - 1]
  if breach.restriction is :confined {
    prove rules.is_outside(nodes, conflict.node, items[last]) by {
      names.outsides_match(nodes, items, numbered)
    }
  } else {
    prove rules.is_shielded(nodes, items, conflict.node, items[last]) by {
      names.shields_match(nodes, items, numbered)
    }
  }

  if breach.cause is :one_home {
    names.meeting_matches(nodes, items, numbered, first, breach.node)
  }
}
