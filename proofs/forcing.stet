// Shows that a copy is at the lowest common ancestor of the users that it names. It's at that of
// the nodes below it that need the item, and each of those has a named user at or above it.
import ../parts/forks
import ../parts/groups { Grouping }
import ../parts/input { Item, Node }
import ../parts/numbering { Numbered }
import ../parts/reasons { Use, User, are_explained, are_forcing, are_at, lists_uses, names_homes }
import ../parts/restrictions { are_pins }
import ../parts/rules { Homes, Steps }
import ../parts/tree { is_at_or_above }
import ./chains { leads_to, leads_within, needs }
import ./costs
import ./cover
import ./lowest
import ./names

// Whether each home is the lowest common ancestor of the nodes below it that need its item.
pub spec fn are_tight(homes: [List<Size>], numbered: Numbered) -> Bool {
  every item, own in homes {
    every home in own { is_tight(home, item, numbered) }
  }
}

spec fn is_tight(home: Int, item: Int, numbered: Numbered) -> Bool {
  parents = numbered.tree.parents
  (any node in 0..parents.size {
    needs(numbered, node, item) and is_at_or_above(parents, home, node)
  })
    and every upper in 0..parents.size {
      is_at_or_above(parents, upper, home) or any node in 0..parents.size {
        needs(numbered, node, item)
          and is_at_or_above(parents, home, node)
          and not is_at_or_above(parents, upper, node)
      }
    }
}

pub proof fn lowest_homes_are_tight(homes: [List<Size>], numbered: Numbered) {
  require every item, own in homes {
    lowest.is_lowest(numbered, item, own)
      and every home in own { home < numbered.tree.parents.size }
  }

  claim are_tight(homes, numbered)
}

// A pin is tight for its single item, and what's tight for an item is tight for all that it needs.
proof fn unhoisted_homes_are_tight(
  unhoisted: [List<Size>],
  pins: [List<Size>],
  numbered: Numbered,
  grouping: Grouping,
  count: Int,
) {
  require grouping.is_of(numbered), are_pins(pins, numbered, grouping)
  require costs.is_unhoisted(unhoisted, pins, numbered.tree, grouping.groups),
    0 <= count <= unhoisted.size
  decreases count
  claim every item, group in grouping.group_of {
    every home in unhoisted[group] {
      if group < count { is_tight(home, item, numbered) }
    }
  }

  if count > 0 {
    last = count - 1
    unhoisted_homes_are_tight(unhoisted, pins, numbered, grouping, last)
    prove every item, group in grouping.group_of {
      every other, others_group in grouping.group_of {
        every home in unhoisted[last] {
          if group == last
              and (others_group == last or grouping.groups[last].dependents.has(others_group))
              and is_tight(home, other, numbered) {
            is_tight(home, item, numbered)
          }
        }
      }
    } by {
      lowest.groups_pass_needs_on(numbered, grouping)
    }

    prove every item, group in grouping.group_of {
      every home in unhoisted[last] {
        if group == last { is_tight(home, item, numbered) }
      }
    } by {
      if pins[last].has(home) {
        prove any other, it in grouping.group_of { it == last and is_tight(home, other, numbered) }
      } else if grouping.groups[last].needed_at.has(home) {
        // A node that needs an item is tight for it, being the highest of the needs below itself.
        lowest.groups_pass_needs_on(numbered, grouping)
        prove needs(numbered, home, item) and is_at_or_above(numbered.tree.parents, home, home)
      } else {
        prove any other, it in grouping.group_of {
          grouping.groups[last].dependents.has(it) and it < last and unhoisted[it].has(home)
        }
      }
    }
  }
}

proof fn meetings_are_tight(
  numbered: Numbered,
  item: Int,
  meeting: Int,
  first: Size,
  second: Size,
) {
  require is_tight(first, item, numbered), is_tight(second, item, numbered)
  require first < numbered.tree.parents.size, second < numbered.tree.parents.size
  require forks.is_meeting(numbered.tree, meeting, first, second)
  claim is_tight(meeting, item, numbered)

  numbered.tree.subtrees_nest()
}

pub proof fn priced_homes_are_tight(
  homes: [List<Size>],
  unhoisted: [List<Size>],
  pins: [List<Size>],
  numbered: Numbered,
  grouping: Grouping,
) {
  require grouping.is_of(numbered),
    are_pins(pins, numbered, grouping),
    costs.is_unhoisted(unhoisted, pins, numbered.tree, grouping.groups),
    homes.size == unhoisted.size
  require every group, own in homes { costs.are_at_points(own, unhoisted[group], numbered.tree) }
  claim are_tight(grouping.by_item(homes), numbered)

  unhoisted_homes_are_tight(unhoisted, pins, numbered, grouping, unhoisted.size)
  prove every item, group in grouping.group_of {
    every home in homes[group] { is_tight(home, item, numbered) }
  } by {
    prove every first in unhoisted[group] {
      every second in unhoisted[group] {
        if forks.is_meeting(numbered.tree, home, first, second) { is_tight(home, item, numbered) }
      }
    } by {
      meetings_are_tight(numbered, item, home, first, second)
    }
  }
}

// A tight home is at or below the pin, and some home is at or above it, so they're the same.
proof fn pinned_item_has_one_home(numbered: Numbered, item: Int, own: [Size], pins: [Size]) {
  require lowest.is_lowest(numbered, item, pins),
    every pin in pins { pin < numbered.tree.parents.size }
  require cover.are_apart(numbered.tree, own), cover.all_find(numbered.tree, pins, own)
  require every home in own { is_tight(home, item, numbered) }
  claim own.size <= 1

  if own.size > 0 {
    prove is_tight(own[0], item, numbered)
    prove every home in own { is_at_or_above(numbered.tree.parents, pins[0], home) }
  }
}

pub proof fn singles_have_one_home(
  homes: [List<Size>],
  pins: [List<Size>],
  numbered: Numbered,
  grouping: Grouping,
) {
  require grouping.is_of(numbered),
    are_pins(pins, numbered, grouping),
    are_tight(grouping.by_item(homes), numbered)
  require costs.is_placement(homes, numbered.tree, grouping.groups),
    costs.are_served(pins, homes, numbered.tree)
  claim every item, group in grouping.group_of {
    if numbered.is_single[item] { homes[group].size <= 1 }
  } by {
    pinned_item_has_one_home(numbered, item, homes[group], pins[group])
  }
}

// A node that needs an item names it, or else needs one of its dependents.
proof fn needs_come_from_users(numbered: Numbered, node: Size, item: Int) {
  require needs(numbered, node, item), 0 <= item < numbered.sizes.size
  claim numbered.needed_at[item].has(node) or any user in 0..numbered.sizes.size {
    numbered.depends(user, item) and needs(numbered, node, user)
  }
}

// A node that needs an item is at or below a use, which has the same home.
proof fn needs_have_uses(
  uses: [Use],
  homes: [List<Size>],
  numbered: Numbered,
  item: Int,
  home: Size,
  node: Size,
) {
  require numbered.is_sound(homes),
    0 <= item < homes.size,
    are_forcing(uses, item, numbered, homes),
    homes[item].has(home)
  require node < numbered.tree.parents.size,
    needs(numbered, node, item),
    is_at_or_above(numbered.tree.parents, home, node)
  claim any use in uses {
    is_at_or_above(numbered.tree.parents, home, use.node)
      and is_at_or_above(numbered.tree.parents, use.node, node)
  }

  needs_come_from_users(numbered, node, item)
  lowest.needs_are_found(numbered, homes)
  numbered.tree.subtrees_nest()
  prove any use in uses { is_at_or_above(numbered.tree.parents, use.node, node) }
  prove every use in uses { numbered.tree.finds(use.node, homes[item]) }
}

pub proof fn reasons_are_true(
  nodes: [Node],
  items: [Item],
  numbered: Numbered,
  homes: [List<Size>],
  named: Homes,
) {
  require numbered.stands_for(nodes, items),
    numbered.is_sound(homes),
    are_tight(homes, numbered),
    names_homes(named, items, numbered, homes)
  require every index, item in items {
    are_explained(named[item.name], index, items, numbered, homes)
  }

  claim every item in items {
    every home in named[item.name] { rules.has_true_reasons(nodes, items, named, item.name, home) }
  }

  prove every index, item in items {
    every at, home in named[item.name] {
      every uses: List<Use> {
        if are_forcing(uses, index, numbered, homes)
            and lists_uses(home, homes[index][at], uses, items, numbered) {
          rules.has_true_reasons(nodes, items, named, item.name, home)
        }
      }
    }
  } by {
    one_copy(nodes, items, numbered, homes, named, uses, index, at)
  }
}

proof fn one_copy(
  nodes: [Node],
  items: [Item],
  numbered: Numbered,
  homes: [List<Size>],
  named: Homes,
  uses: [Use],
  item: Int,
  at: Int,
) {
  require numbered.stands_for(nodes, items),
    numbered.is_sound(homes),
    are_tight(homes, numbered),
    names_homes(named, items, numbered, homes)
  require 0 <= item < items.size,
    0 <= at < homes[item].size,
    are_forcing(uses, item, numbered, homes)
  require lists_uses(named[items[item].name][at], homes[item][at], uses, items, numbered)
  claim rules.has_true_reasons(nodes, items, named, items[item].name, named[items[item].name][at])

  parents = numbered.tree.parents
  name = items[item].name
  users = named[name][at].forced_by
  home = homes[item][at]
  prove is_tight(home, item, numbered)
  prove every node in 0..parents.size {
    if needs(numbered, node, item) and is_at_or_above(parents, home, node) {
      any use in uses {
        is_at_or_above(parents, home, use.node) and is_at_or_above(parents, use.node, node)
      }
    }
  } by {
    needs_have_uses(uses, homes, numbered, item, home, node)
  }

  prove every use in uses {
    every user in users {
      if reasons.is_named(user, use, items, numbered) {
        rules.is_user_of(nodes, items, named, name, user)
      }
    }
  } by {
    use_is_real(nodes, items, numbered, homes, named, item, use, user)
  }

  prove every upper in 0..parents.size {
    is_at_or_above(parents, upper, home) == every use in uses {
      if is_at_or_above(parents, home, use.node) { is_at_or_above(parents, upper, use.node) }
    }
  } by {
    numbered.tree.subtrees_nest()
  }

  names.names_match(nodes, items, numbered)
  names.ancestors_match(nodes, items, numbered)
  prove every upper, upper_name in numbered.node_names {
    is_at_or_above(parents, upper, home)
      == every user in users { rules.is_at_or_above(nodes, upper_name, rules.node_of(user)) }
  }
}

proof fn use_is_real(
  nodes: [Node],
  items: [Item],
  numbered: Numbered,
  homes: [List<Size>],
  named: Homes,
  item: Int,
  use: Use,
  user: User,
) {
  require numbered.stands_for(nodes, items),
    names_homes(named, items, numbered, homes),
    0 <= item < items.size
  require reasons.is_use(use, item, numbered, homes), reasons.is_named(user, use, items, numbered)
  claim rules.is_user_of(nodes, items, named, items[item].name, user)
}

pub proof fn users_are_named(
  nodes: [Node],
  items: [Item],
  numbered: Numbered,
  homes: [List<Size>],
  named: Homes,
) {
  require numbered.stands_for(nodes, items),
    numbered.is_sound(homes),
    names_homes(named, items, numbered, homes)
  require every index, item in items {
    are_explained(named[item.name], index, items, numbered, homes)
  }

  claim every item in items { rules.names_every_user(nodes, items, named, item.name) }

  prove every index, item in items {
    every user: User {
      every uses: List<Use> {
        if rules.is_user_of(nodes, items, named, item.name, user)
            and are_forcing(uses, index, numbered, homes)
            and every at, node in homes[index] {
              lists_uses(named[item.name][at], node, uses, items, numbered)
            } {
          rules.accounts_for(nodes, named[item.name], user)
        }
      }
    }
  } by {
    one_user(nodes, items, numbered, homes, named, uses, index, user)
  }
}

proof fn one_user(
  nodes: [Node],
  items: [Item],
  numbered: Numbered,
  homes: [List<Size>],
  named: Homes,
  uses: [Use],
  item: Int,
  user: User,
) {
  require numbered.stands_for(nodes, items),
    numbered.is_sound(homes),
    names_homes(named, items, numbered, homes)
  require 0 <= item < items.size,
    are_forcing(uses, item, numbered, homes),
    rules.is_user_of(nodes, items, named, items[item].name, user)
  require every at, node in homes[item] {
    lists_uses(named[items[item].name][at], node, uses, items, numbered)
  }

  claim rules.accounts_for(nodes, named[items[item].name], user)

  names.names_match(nodes, items, numbered)
  prove any node, name in numbered.node_names {
    name == rules.node_of(user) and any use in uses {
      is_at_or_above(numbered.tree.parents, use.node, node)
        and (use.node != node or reasons.is_named(user, use, items, numbered))
    }
  }

  prove every use in uses { numbered.tree.finds(use.node, homes[item]) }
  prove every use in uses {
    any home in named[items[item].name] {
      any it in home.forced_by { reasons.is_named(it, use, items, numbered) }
    }
  }

  names.ancestors_match(nodes, items, numbered)
}
