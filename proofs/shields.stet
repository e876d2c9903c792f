// Shows that an item is only at nodes that need it just when it's only on paths that need it. A
// node that needs an item finds a copy, and no path has two, so there's no copy below that node.
import ../parts/groups { Grouping }
import ../parts/input { Item, Node }
import ../parts/locals { are_needing, hoists_none }
import ../parts/numbering { Numbered }
import ../parts/placing { is_user }
import ../parts/reasons { names_homes }
import ../parts/rules { Homes, Steps }
import ../parts/tree { is_at_or_above }
import ./chains { leads_within, needs }
import ./costs { is_placement }
import ./lowest { needs_group }
import ./names
import ./rivals

// In these, `homes` has an entry for each item.
pub proof fn no_home_is_below_a_need(numbered: Numbered, homes: [List<Size>]) {
  require numbered.is_sound(homes)
  claim every item, own in homes {
    every home in own {
      every node in 0..numbered.tree.parents.size {
        if needs(numbered, node, item) and is_at_or_above(numbered.tree.parents, node, home) {
          node == home
        }
      }
    }
  } by {
    lowest.needs_are_found(numbered, homes)
    prove every other in own {
      if is_at_or_above(numbered.tree.parents, other, node) { other == home }
    } by {
      tree.is_transitive(numbered.tree.parents, other, node, home)
    }
  }
}

pub proof fn locals_are_kept(
  nodes: [Node],
  items: [Item],
  numbered: Numbered,
  homes: [List<Size>],
  named: Homes,
) {
  require numbered.stands_for(nodes, items), numbered.has_restrictions_of(items)
  require names_homes(named, items, numbered, homes)
  require numbered.is_sound(homes), numbered.keeps_restrictions(homes)
  claim every item in items {
    if item.is_local { rules.is_kept_local(nodes, items, item.name, named) }
  }

  prove every index, item in items {
    if item.is_local { rules.is_kept_local(nodes, items, item.name, named) }
  } by {
    one_is_kept(nodes, items, numbered, homes, named, index)
  }
}

proof fn one_is_kept(
  nodes: [Node],
  items: [Item],
  numbered: Numbered,
  homes: [List<Size>],
  named: Homes,
  item: Int,
) {
  require numbered.stands_for(nodes, items), names_homes(named, items, numbered, homes)
  require numbered.is_sound(homes), 0 <= item < items.size
  require every home in homes[item] { needs(numbered, home, item) }
  claim rules.is_kept_local(nodes, items, items[item].name, named)

  name = items[item].name
  names.names_match(nodes, items, numbered)
  names.needs_match(nodes, items, numbered)
  names.finds_match(nodes, items, numbered, homes, named)
  prove every node, node_name in numbered.node_names {
    rules.holds(node_name, name, named) == homes[item].has(node)
  }

  prove every node, node_name in numbered.node_names {
    rules.is_needed_above(nodes, items, node_name, name) == any upper in 0..nodes.size {
      upper != node
        and is_at_or_above(numbered.tree.parents, upper, node)
        and needs(numbered, upper, item)
    }
  } by {
    names.ancestors_match(nodes, items, numbered)
  }

  prove every node, node_name in numbered.node_names {
    if rules.is_needed_above(nodes, items, node_name, name) {
      numbered.tree.finds(node, homes[item]) and not homes[item].has(node)
    } else if needs(numbered, node, item) {
      homes[item].has(node)
    } else {
      not numbered.tree.finds(node, homes[item])
    }
  } by {
    lowest.needs_are_found(numbered, homes)
    numbered.tree.subtrees_nest()
  }
}

// In the rest, `homes` has an entry for each group.

pub proof fn hoisted_homes_are_shielded(
  homes: [List<Size>],
  numbered: Numbered,
  grouping: Grouping,
) {
  require grouping.is_of(numbered), is_placement(homes, numbered.tree, grouping.groups)
  claim every item, group in grouping.group_of {
    every home in homes[group] {
      numbered.is_shielded(home, item)
        == (numbered.is_local[item] and not needs(numbered, home, item))
    }
  }

  rivals.items_are_sound(homes, numbered, grouping)
  no_home_is_below_a_need(numbered, grouping.by_item(homes))
}

// If no local item is hoisted, each is found from exactly the nodes that aren't shielded from it.
pub proof fn homes_mark_the_shield(homes: [List<Size>], numbered: Numbered, grouping: Grouping) {
  require grouping.is_of(numbered), is_placement(homes, numbered.tree, grouping.groups)
  require hoists_none(homes, numbered, grouping)
  claim every item, group in grouping.group_of {
    every node in 0..numbered.tree.parents.size {
      numbered.is_shielded(node, item)
        == (numbered.is_local[item] and not numbered.tree.finds(node, homes[group]))
    }
  }

  rivals.items_are_sound(homes, numbered, grouping)
  lowest.needs_are_found(numbered, grouping.by_item(homes))
  numbered.tree.subtrees_nest()
}

// A node that needs a group names one of its items, or else needs one of its dependents.
proof fn needs_enter_the_group(numbered: Numbered, grouping: Grouping, node: Size, group: Int) {
  require grouping.is_of(numbered), 0 <= group < grouping.groups.size
  claim if needs_group(numbered, grouping, node, group) { enters(numbered, grouping, node, group) }

  prove every first, users in numbered.needed_at {
    every item, it in grouping.group_of {
      every steps: Steps {
        if users.has(node) and it == group and leads_within(numbered, first, item, steps.count) {
          enters(numbered, grouping, node, group)
        }
      }
    }
  } by {
    chain_enters_the_group(numbered, grouping, node, first, item, steps.count)
  }
}

spec fn enters(numbered: Numbered, grouping: Grouping, node: Size, group: Int) -> Bool {
  0 <= group < grouping.groups.size
    and (grouping.groups[group].needed_at.has(node)
      or any dependent in grouping.groups[group].dependents {
        needs_group(numbered, grouping, node, dependent)
      })
}

proof fn chain_enters_the_group(
  numbered: Numbered,
  grouping: Grouping,
  node: Size,
  first: Int,
  item: Int,
  steps: Int,
) {
  require grouping.is_of(numbered),
    0 <= first < numbered.sizes.size,
    0 <= item < numbered.sizes.size
  require numbered.needed_at[first].has(node), steps >= 0
  decreases steps
  claim if leads_within(numbered, first, item, steps) {
    enters(numbered, grouping, node, grouping.group_of[item])
  }

  if steps > 0 {
    prove every user in 0..numbered.sizes.size {
      if numbered.depends(user, item) and leads_within(numbered, first, user, steps - 1) {
        enters(numbered, grouping, node, grouping.group_of[item])
      }
    } by {
      chain_enters_the_group(numbered, grouping, node, first, user, steps - 1)
      prove needs_group(numbered, grouping, node, grouping.group_of[user])
    }
  }
}

// A home needs its group just when it names it, or is the home of a dependent that it needs.
pub proof fn needs_come_from_homes(
  needing: [List<Size>],
  homes: [List<Size>],
  numbered: Numbered,
  grouping: Grouping,
  group: Int,
) {
  require grouping.is_of(numbered), is_placement(homes, numbered.tree, grouping.groups)
  require needing.size == group < homes.size
  require every done in 0..group {
    are_needing(needing[done], homes[done], done, numbered, grouping)
  }

  claim every home in homes[group] {
    is_user(home, grouping.groups[group], needing) == needs_group(numbered, grouping, home, group)
  } by {
    lowest.groups_pass_needs_on(numbered, grouping)
    needs_enter_the_group(numbered, grouping, home, group)
    prove every dependent in grouping.groups[group].dependents {
      if needs_group(numbered, grouping, home, dependent) { homes[dependent].has(home) }
    } by {
      rivals.items_are_sound(homes, numbered, grouping)
      lowest.needs_are_found(numbered, grouping.by_item(homes))
      prove numbered.tree.finds(home, homes[dependent])
      numbered.tree.subtrees_nest()
    }
  }
}
