// Shows that each rule means the same in numbers as in the caller's names.
import ../parts/input { Item, Node }
import ../parts/numbering { Numbered }
import ../parts/reasons { Home, are_at, names_homes }
import ../parts/rules { Homes, Steps }
import ../parts/tree { is_at_or_above }
import ./chains { leads_to, leads_within, needs }
import ./lowest { is_lowest }

// Each node has one number, and each number one node.
pub proof fn names_match(nodes: [Node], items: [Item], numbered: Numbered) {
  require numbered.stands_for(nodes, items)
  claim numbered.node_names.all_distinct(name => name)
  claim every node in nodes {
    any number, index in numbered.order {
      numbered.node_names[number] == node.name and identical(nodes[index], node)
    }
  }
}

pub proof fn ancestors_match(nodes: [Node], items: [Item], numbered: Numbered) {
  require numbered.stands_for(nodes, items)
  claim every upper, upper_name in numbered.node_names {
    every lower, lower_name in numbered.node_names {
      rules.is_at_or_above(nodes, upper_name, lower_name)
        == is_at_or_above(numbered.tree.parents, upper, lower)
    }
  } by {
    climb_matches(nodes, items, numbered, upper, lower, nodes.size)
  }
}

proof fn climb_matches(
  nodes: [Node],
  items: [Item],
  numbered: Numbered,
  upper: Int,
  lower: Int,
  steps: Int,
) {
  require numbered.stands_for(nodes, items),
    0 <= upper < nodes.size,
    0 <= lower < nodes.size,
    lower <= steps
  decreases lower
  claim rules.climbs_to(nodes, numbered.node_names[upper], numbered.node_names[lower], steps)
    == is_at_or_above(numbered.tree.parents, upper, lower)

  if lower > 0 {
    climb_matches(nodes, items, numbered, upper, numbered.tree.parents[lower], steps - 1)
  }
}

pub proof fn finds_match(
  nodes: [Node],
  items: [Item],
  numbered: Numbered,
  homes: [List<Size>],
  named: Homes,
) {
  require numbered.stands_for(nodes, items), names_homes(named, items, numbered, homes)
  claim every index, item in items {
    every node, name in numbered.node_names {
      rules.finds(nodes, name, item.name, named) == numbered.tree.finds(node, homes[index])
    }
  }

  ancestors_match(nodes, items, numbered)
}

pub proof fn is_sound_by_name(
  nodes: [Node],
  items: [Item],
  numbered: Numbered,
  homes: [List<Size>],
  named: Homes,
) {
  require numbered.stands_for(nodes, items), names_homes(named, items, numbered, homes)
  require numbered.is_sound(homes)
  claim rules.is_sound(nodes, items, named)

  names_match(nodes, items, numbered)
  ancestors_match(nodes, items, numbered)
  finds_match(nodes, items, numbered, homes, named)
  prove every node in nodes {
    every need in node.needs { rules.finds(nodes, node.name, need, named) }
  }

  prove every item in items {
    every home in named[item.name] {
      every need in item.needs { rules.finds(nodes, home.node, need, named) }
    }
  }
}

pub proof fn needs_match(nodes: [Node], items: [Item], numbered: Numbered) {
  require numbered.stands_for(nodes, items)
  claim every index, item in items {
    every node, given in numbered.order {
      rules.needs(items, nodes[given], item.name) == needs(numbered, node, index)
    }
  }

  prove every from, first in items {
    every to, last in items {
      leads_to(numbered, from, to) == any steps: Steps {
        rules.leads_within(items, first.name, last.name, steps.count)
      }
    }
  } by {
    prove every steps: Steps {
      rules.leads_within(items, first.name, last.name, steps.count)
        == leads_within(numbered, from, to, steps.count)
    } by {
      chain_matches(nodes, items, numbered, from, to, steps.count)
    }
  }
}

proof fn chain_matches(
  nodes: [Node],
  items: [Item],
  numbered: Numbered,
  from: Int,
  to: Int,
  steps: Int,
) {
  require numbered.stands_for(nodes, items),
    0 <= from < items.size,
    0 <= to < items.size,
    steps >= 0
  decreases steps
  claim rules.leads_within(items, items[from].name, items[to].name, steps)
    == leads_within(numbered, from, to, steps)

  if steps > 0 {
    prove every user in 0..items.size {
      rules.leads_within(items, items[from].name, items[user].name, steps - 1)
        == leads_within(numbered, from, user, steps - 1)
    } by {
      chain_matches(nodes, items, numbered, from, user, steps - 1)
    }

    // An item's need for itself has no edge, but only makes a chain longer.
    chains.more_steps_do(numbered, from, to, steps - 1, steps)
  }
}

pub proof fn is_lowest_by_name(
  nodes: [Node],
  items: [Item],
  numbered: Numbered,
  homes: [List<Size>],
  named: Homes,
) {
  require numbered.stands_for(nodes, items), names_homes(named, items, numbered, homes)
  require every item, own in homes { is_lowest(numbered, item, own) }
  claim every index in 0..items.size {
    rules.is_at_lowest_common_ancestor(nodes, items, items[index].name, named[items[index].name])
  } by {
    one_is_lowest(nodes, items, numbered, index, homes[index], named[items[index].name])
  }
}

proof fn one_is_lowest(
  nodes: [Node],
  items: [Item],
  numbered: Numbered,
  item: Int,
  own: [Size],
  copies: [Home],
) {
  require numbered.stands_for(nodes, items),
    0 <= item < items.size,
    are_at(copies, own, numbered),
    is_lowest(numbered, item, own)
  claim rules.is_at_lowest_common_ancestor(nodes, items, items[item].name, copies)

  needs_match(nodes, items, numbered)
  if own.size == 1 { meeting_matches(nodes, items, numbered, item, own[0]) }
}

pub proof fn meeting_matches(
  nodes: [Node],
  items: [Item],
  numbered: Numbered,
  item: Int,
  meeting: Size,
) {
  require numbered.stands_for(nodes, items),
    0 <= item < items.size,
    meeting < nodes.size,
    is_lowest(numbered, item, [meeting])

  spec name = items[item].name

  claim any node in nodes { rules.needs(items, node, name) } by {
    needs_match(nodes, items, numbered)
  }

  claim rules.is_where_needs_meet(nodes, items, name, numbered.node_names[meeting])

  prove every upper, given in numbered.order {
    rules.is_at_or_above(nodes, nodes[given].name, numbered.node_names[meeting])
      == every node in nodes {
        if rules.needs(items, node, name) {
          rules.is_at_or_above(nodes, nodes[given].name, node.name)
        }
      }
  } by {
    ancestors_match(nodes, items, numbered)
    needers_match(nodes, items, numbered, item, upper)
  }
}

proof fn needers_match(nodes: [Node], items: [Item], numbered: Numbered, item: Int, upper: Int) {
  require numbered.stands_for(nodes, items), 0 <= item < items.size, 0 <= upper < nodes.size
  claim (every node in nodes {
    if rules.needs(items, node, items[item].name) {
      rules.is_at_or_above(nodes, numbered.node_names[upper], node.name)
    }
  })
    == every node in 0..nodes.size {
      if needs(numbered, node, item) { is_at_or_above(numbered.tree.parents, upper, node) }
    }

  ancestors_match(nodes, items, numbered)
  needs_match(nodes, items, numbered)
}

pub proof fn leaves_match(nodes: [Node], items: [Item], numbered: Numbered) {
  require numbered.stands_for(nodes, items)
  claim every node, name in numbered.node_names {
    rules.is_leaf(nodes, name) == numbered.tree.is_childless(node)
  }

  names_match(nodes, items, numbered)
}

pub proof fn outsides_match(nodes: [Node], items: [Item], numbered: Numbered) {
  require numbered.stands_for(nodes, items), numbered.has_restrictions_of(items)
  claim every index, item in items {
    every node, name in numbered.node_names {
      rules.is_outside(nodes, name, item) == numbered.is_outside(node, index)
    }
  }

  ancestors_match(nodes, items, numbered)
}

pub proof fn shields_match(nodes: [Node], items: [Item], numbered: Numbered) {
  require numbered.stands_for(nodes, items), numbered.has_restrictions_of(items)
  claim every index, item in items {
    every node, name in numbered.node_names {
      rules.is_shielded(nodes, items, name, item) == numbered.is_shielded(node, index)
    }
  }

  names_match(nodes, items, numbered)
  ancestors_match(nodes, items, numbered)
  needs_match(nodes, items, numbered)
}

pub proof fn restrictions_match(
  nodes: [Node],
  items: [Item],
  numbered: Numbered,
  homes: [List<Size>],
  named: Homes,
) {
  require numbered.stands_for(nodes, items), numbered.has_restrictions_of(items)
  require names_homes(named, items, numbered, homes)
  claim rules.keeps_restrictions(nodes, items, named) == numbered.keeps_restrictions(homes)

  outsides_match(nodes, items, numbered)
  prove every index, item in items {
    every node, name in numbered.node_names {
      rules.is_needed_at(nodes, items, name, item.name) == needs(numbered, node, index)
    }
  } by {
    needs_match(nodes, items, numbered)
  }
}
