// Shows that a group's users stand for exactly the nodes that need its items, so that their lowest
// common ancestor is the one that rule 4 asks for.
import ../parts/groups { Grouping }
import ../parts/numbering { Numbered }
import ../parts/placing { is_only_home, is_user }
import ../parts/rules { Steps }
import ../parts/tree { is_at_or_above }
import ./chains { chains_join, leads_to, leads_within, needs }

// Rule 4 in numbers.
pub spec fn is_lowest(numbered: Numbered, item: Int, own: [Size]) -> Bool {
  parents = numbered.tree.parents
  if not any node in 0..parents.size { needs(numbered, node, item) } { return own.size == 0 }
  own.size == 1 and every upper in 0..parents.size {
    is_at_or_above(parents, upper, own[0]) == every node in 0..parents.size {
      if needs(numbered, node, item) { is_at_or_above(parents, upper, node) }
    }
  }
}

// Whether a node needs one of a group's items.
pub spec fn needs_group(numbered: Numbered, grouping: Grouping, node: Size, group: Int) -> Bool {
  any item, its_group in grouping.group_of { its_group == group and needs(numbered, node, item) }
}

// A node needs all of a group's items or none, and needs all that they depend on.
pub proof fn groups_pass_needs_on(numbered: Numbered, grouping: Grouping) {
  require grouping.is_of(numbered)

  spec count = numbered.tree.parents.size

  claim every item, group in grouping.group_of {
    every node in 0..count {
      needs_group(numbered, grouping, node, group) == needs(numbered, node, item)
    }
  }

  claim every index, group in grouping.groups {
    every node in group.needed_at {
      node < count and needs_group(numbered, grouping, node, index)
    }
  }

  claim every index, group in grouping.groups {
    every dependent in group.dependents {
      dependent < index and every node in 0..count {
        if needs_group(numbered, grouping, node, dependent) {
          needs_group(numbered, grouping, node, index)
        }
      }
    }
  }

  chains_join(numbered)
}

// In any sound placement, a node that finds an item finds all that the item leads to.
pub proof fn chains_are_found(
  numbered: Numbered,
  homes: [List<Size>],
  node: Int,
  from: Int,
  to: Int,
) {
  require numbered.is_sound(homes), 0 <= from < homes.size, 0 <= to < homes.size
  claim if numbered.tree.finds(node, homes[from]) and leads_to(numbered, from, to) {
    numbered.tree.finds(node, homes[to])
  }

  prove every steps: Steps {
    if numbered.tree.finds(node, homes[from]) and leads_within(numbered, from, to, steps.count) {
      numbered.tree.finds(node, homes[to])
    }
  } by {
    steps_are_found(numbered, homes, node, from, to, steps.count)
  }
}

proof fn steps_are_found(
  numbered: Numbered,
  homes: [List<Size>],
  node: Int,
  from: Int,
  to: Int,
  steps: Int,
) {
  require numbered.is_sound(homes), 0 <= from < homes.size, 0 <= to < homes.size, steps >= 0
  decreases steps
  claim if numbered.tree.finds(node, homes[from]) and leads_within(numbered, from, to, steps) {
    numbered.tree.finds(node, homes[to])
  }

  if steps > 0 and numbered.tree.finds(node, homes[from]) {
    prove every user in 0..homes.size {
      if numbered.depends(user, to) and leads_within(numbered, from, user, steps - 1) {
        numbered.tree.finds(node, homes[to])
      }
    } by {
      steps_are_found(numbered, homes, node, from, user, steps - 1)
      numbered.tree.finds_through(node, homes[user], homes[to])
    }
  }
}

pub proof fn needs_are_found(numbered: Numbered, homes: [List<Size>]) {
  require numbered.is_sound(homes)
  claim every item, own in homes {
    every node in 0..numbered.tree.parents.size {
      if needs(numbered, node, item) { numbered.tree.finds(node, own) }
    }
  } by {
    prove every first in 0..homes.size {
      if numbered.needed_at[first].has(node) and leads_to(numbered, first, item) {
        numbered.tree.finds(node, own)
      }
    } by {
      chains_are_found(numbered, homes, node, first, item)
    }
  }
}

pub proof fn homes_are_lowest(numbered: Numbered, grouping: Grouping, homes: [List<Size>]) {
  require grouping.is_of(numbered),
    homes.size == grouping.groups.size,
    numbered.is_sound(grouping.by_item(homes))
  require every index, group in grouping.groups {
    is_only_home(numbered.tree, group, homes[index], homes)
  }

  claim every item, own in grouping.by_item(homes) { is_lowest(numbered, item, own) } by {
    groups_pass_needs_on(numbered, grouping)
    needs_are_found(numbered, grouping.by_item(homes))
    none_is_too_high(numbered, grouping, homes, homes.size)
    prove is_low_enough(numbered, grouping, grouping.group_of[item], own)
    prove every upper in 0..numbered.tree.parents.size {
      every node in 0..numbered.tree.parents.size {
        if own.size == 1
            and is_at_or_above(numbered.tree.parents, upper, own[0])
            and needs(numbered, node, item) {
          is_at_or_above(numbered.tree.parents, upper, node)
        }
      }
    } by {
      tree.is_transitive(numbered.tree.parents, upper, own[0], node)
    }
  }
}

// Whether each home has a node that needs it, and is at or below whatever is above all such nodes.
spec fn is_low_enough(numbered: Numbered, grouping: Grouping, group: Int, own: [Size]) -> Bool {
  parents = numbered.tree.parents
  every home in own {
    (any node in 0..parents.size { needs_group(numbered, grouping, node, group) })
      and every upper in 0..parents.size {
        if every node in 0..parents.size {
          if needs_group(numbered, grouping, node, group) { is_at_or_above(parents, upper, node) }
        } {
          is_at_or_above(parents, upper, home)
        }
      }
  }
}

proof fn none_is_too_high(numbered: Numbered, grouping: Grouping, homes: [List<Size>], count: Int) {
  require grouping.is_of(numbered), 0 <= count <= homes.size == grouping.groups.size
  require every index, group in grouping.groups {
    is_only_home(numbered.tree, group, homes[index], homes)
  }

  decreases count
  claim every group in 0..count { is_low_enough(numbered, grouping, group, homes[group]) }

  if count > 0 {
    none_is_too_high(numbered, grouping, homes, count - 1)
    groups_pass_needs_on(numbered, grouping)
    prove every user: Size {
      if is_user(user, grouping.groups[count - 1], homes) {
        is_low_enough(numbered, grouping, count - 1, [user])
      }
    }

    prove is_low_enough(numbered, grouping, count - 1, homes[count - 1])
  }
}
