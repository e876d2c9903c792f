// Shows that a copy is at the lowest common ancestor of the users that it names. It's at that of
// the nodes below it that need the item, and each of those has a named user at or above it.
import ../parts/forks
import ../parts/groups { Grouping }
import ../parts/input { Item, Node, Numbered }
import ../parts/reasons { Use, User, are_explained, are_forcing, are_at, lists_uses, names_homes }
import ../parts/rules { Homes, Steps }
import ../parts/tree { is_at_or_above }
import ./chains { leads_to, leads_within, needs }
import ./costs
import ./lowest
import ./names
import ./rivals

// Whether each home is the lowest common ancestor of the nodes below it that need its item.
pub spec fn are_tight(homes: [List<Size>], numbered: Numbered) -> Bool {
  every item, own in homes {
    every home in own { is_tight(home, item, numbered) }
  }
}

spec fn is_tight(home: Int, item: Int, numbered: Numbered) -> Bool {
  parents = numbered.tree.parents
  (any node in 0..parents.size {
    needs(numbered, node, item) and is_at_or_above(parents, home, node)
  })
    and every upper in 0..parents.size {
      is_at_or_above(parents, upper, home) or any node in 0..parents.size {
        needs(numbered, node, item)
          and is_at_or_above(parents, home, node)
          and not is_at_or_above(parents, upper, node)
      }
    }
}

pub proof fn lowest_homes_are_tight(homes: [List<Size>], numbered: Numbered) {
  require every item, own in homes {
    lowest.is_lowest(numbered, item, own)
      and every home in own { home < numbered.tree.parents.size }
  }

  claim are_tight(homes, numbered)
}

pub proof fn priced_homes_are_tight(
  homes: [List<Size>],
  unhoisted: [List<Size>],
  numbered: Numbered,
  grouping: Grouping,
) {
  require grouping.is_of(numbered),
    costs.is_unhoisted(unhoisted, numbered.tree, grouping.groups),
    homes.size == unhoisted.size
  require every group, own in homes { costs.are_at_points(own, unhoisted[group], numbered.tree) }
  claim are_tight(grouping.by_item(homes), numbered)

  prove every item, group in grouping.group_of {
    every home in homes[group] { is_tight(home, item, numbered) }
  } by {
    rivals.topmost_users_need_it(unhoisted, numbered, grouping, unhoisted.size)
    lowest.groups_pass_needs_on(numbered, grouping)
    prove every user in unhoisted[group] {
      user < numbered.tree.parents.size and needs(numbered, user, item)
    }

    prove is_at_or_above(numbered.tree.parents, home, home)
  }
}

// A node that needs an item names it, or else needs one of its dependents.
proof fn needs_come_from_users(numbered: Numbered, node: Size, item: Int) {
  require needs(numbered, node, item), 0 <= item < numbered.sizes.size
  claim numbered.needed_at[item].has(node) or any user in 0..numbered.sizes.size {
    numbered.depends(user, item) and needs(numbered, node, user)
  }
}

// A node that needs an item is at or below a use, which has the same home.
proof fn needs_have_uses(
  uses: [Use],
  homes: [List<Size>],
  numbered: Numbered,
  item: Int,
  home: Size,
  node: Size,
) {
  require numbered.is_sound(homes),
    0 <= item < homes.size,
    are_forcing(uses, item, numbered, homes),
    homes[item].has(home)
  require node < numbered.tree.parents.size,
    needs(numbered, node, item),
    is_at_or_above(numbered.tree.parents, home, node)
  claim any use in uses {
    is_at_or_above(numbered.tree.parents, home, use.node)
      and is_at_or_above(numbered.tree.parents, use.node, node)
  }

  needs_come_from_users(numbered, node, item)
  lowest.needs_are_found(numbered, homes)
  numbered.tree.subtrees_nest()
  prove any use in uses { is_at_or_above(numbered.tree.parents, use.node, node) }
  prove every use in uses { numbered.tree.finds(use.node, homes[item]) }
}

pub proof fn reasons_are_true(
  nodes: [Node],
  items: [Item],
  numbered: Numbered,
  homes: [List<Size>],
  named: Homes,
) {
  require numbered.stands_for(nodes, items),
    numbered.is_sound(homes),
    are_tight(homes, numbered),
    names_homes(named, items, numbered, homes)
  require every index, item in items {
    are_explained(named[item.name], index, items, numbered, homes)
  }

  claim every item in items {
    every home in named[item.name] { rules.has_true_reasons(nodes, items, named, item.name, home) }
  }

  prove every index, item in items {
    every at, home in named[item.name] {
      every uses: List<Use> {
        if are_forcing(uses, index, numbered, homes)
            and lists_uses(home, homes[index][at], uses, items, numbered) {
          rules.has_true_reasons(nodes, items, named, item.name, home)
        }
      }
    }
  } by {
    one_copy(nodes, items, numbered, homes, named, uses, index, at)
  }
}

proof fn one_copy(
  nodes: [Node],
  items: [Item],
  numbered: Numbered,
  homes: [List<Size>],
  named: Homes,
  uses: [Use],
  item: Int,
  at: Int,
) {
  require numbered.stands_for(nodes, items),
    numbered.is_sound(homes),
    are_tight(homes, numbered),
    names_homes(named, items, numbered, homes)
  require 0 <= item < items.size,
    0 <= at < homes[item].size,
    are_forcing(uses, item, numbered, homes)
  require lists_uses(named[items[item].name][at], homes[item][at], uses, items, numbered)
  claim rules.has_true_reasons(nodes, items, named, items[item].name, named[items[item].name][at])

  parents = numbered.tree.parents
  name = items[item].name
  users = named[name][at].forced_by
  home = homes[item][at]
  prove is_tight(home, item, numbered)
  prove every node in 0..parents.size {
    if needs(numbered, node, item) and is_at_or_above(parents, home, node) {
      any use in uses {
        is_at_or_above(parents, home, use.node) and is_at_or_above(parents, use.node, node)
      }
    }
  } by {
    needs_have_uses(uses, homes, numbered, item, home, node)
  }

  prove every use in uses {
    every user in users {
      if reasons.is_named(user, use, items, numbered) {
        rules.is_user_of(nodes, items, named, name, user)
      }
    }
  } by {
    use_is_real(nodes, items, numbered, homes, named, item, use, user)
  }

  prove every upper in 0..parents.size {
    is_at_or_above(parents, upper, home) == every use in uses {
      if is_at_or_above(parents, home, use.node) { is_at_or_above(parents, upper, use.node) }
    }
  } by {
    numbered.tree.subtrees_nest()
  }

  names.names_match(nodes, items, numbered)
  names.ancestors_match(nodes, items, numbered)
  prove every upper, upper_name in numbered.node_names {
    is_at_or_above(parents, upper, home)
      == every user in users { rules.is_at_or_above(nodes, upper_name, rules.node_of(user)) }
  }
}

proof fn use_is_real(
  nodes: [Node],
  items: [Item],
  numbered: Numbered,
  homes: [List<Size>],
  named: Homes,
  item: Int,
  use: Use,
  user: User,
) {
  require numbered.stands_for(nodes, items),
    names_homes(named, items, numbered, homes),
    0 <= item < items.size
  require reasons.is_use(use, item, numbered, homes), reasons.is_named(user, use, items, numbered)
  claim rules.is_user_of(nodes, items, named, items[item].name, user)
}

pub proof fn users_are_named(
  nodes: [Node],
  items: [Item],
  numbered: Numbered,
  homes: [List<Size>],
  named: Homes,
) {
  require numbered.stands_for(nodes, items),
    numbered.is_sound(homes),
    names_homes(named, items, numbered, homes)
  require every index, item in items {
    are_explained(named[item.name], index, items, numbered, homes)
  }

  claim every item in items { rules.names_every_user(nodes, items, named, item.name) }

  prove every index, item in items {
    every user: User {
      every uses: List<Use> {
        if rules.is_user_of(nodes, items, named, item.name, user)
            and are_forcing(uses, index, numbered, homes)
            and every at, node in homes[index] {
              lists_uses(named[item.name][at], node, uses, items, numbered)
            } {
          rules.accounts_for(nodes, named[item.name], user)
        }
      }
    }
  } by {
    one_user(nodes, items, numbered, homes, named, uses, index, user)
  }
}

proof fn one_user(
  nodes: [Node],
  items: [Item],
  numbered: Numbered,
  homes: [List<Size>],
  named: Homes,
  uses: [Use],
  item: Int,
  user: User,
) {
  require numbered.stands_for(nodes, items),
    numbered.is_sound(homes),
    names_homes(named, items, numbered, homes)
  require 0 <= item < items.size,
    are_forcing(uses, item, numbered, homes),
    rules.is_user_of(nodes, items, named, items[item].name, user)
  require every at, node in homes[item] {
    lists_uses(named[items[item].name][at], node, uses, items, numbered)
  }

  claim rules.accounts_for(nodes, named[items[item].name], user)

  names.names_match(nodes, items, numbered)
  prove any node, name in numbered.node_names {
    name == rules.node_of(user) and any use in uses {
      is_at_or_above(numbered.tree.parents, use.node, node)
        and (use.node != node or reasons.is_named(user, use, items, numbered))
    }
  }

  prove every use in uses { numbered.tree.finds(use.node, homes[item]) }
  prove every use in uses {
    any home in named[items[item].name] {
      any it in home.forced_by { reasons.is_named(it, use, items, numbered) }
    }
  }

  names.ancestors_match(nodes, items, numbered)
}
