// Items that depend on each other in a cycle have to share their homes, so they're placed as one
// group. Any other item is a group by itself.
import ../proofs/chains { leads_to }
import ./cycles
import ./numbering { Numbered }

pub data Group {
  items: List<Size>,
  // The total size of the items.
  size: Int,
  // The nodes that need one of the items.
  needed_at: List<Size>,
  // The other groups that depend on this one. They all come before it.
  dependents: List<Size>,
}

pub data Grouping { groups: List<Group>, group_of: List<Size> }

// Each item's homes, given each group's.
pub spec fn Grouping.by_item(self, homes: [List<Size>]) -> [List<Size>] {
  claim result.size == @group_of.size
  claim every item, group in @group_of {
    if group < homes.size { result[item] == homes[group] }
  }

  @group_of.map(group => homes.get(group) else [])
}

pub fn find(numbered: Numbered) -> Grouping {
  claim result.is_of(numbered)
  claim result.groups.size <= numbered.sizes.size
  claim result.groups.sum(group => group.dependents.size)
    <= numbered.dependencies_before(numbered.sizes.size)

  components = numbered.dependencies.strongly_connected_components()

  // Components come with dependencies first, and groups are the other way round.
  group_of = components.labels.map(label => Size(components.count - 1 - label))
  if not cycles.are_cycles(numbered, group_of) {
    panic("items that aren't in a cycle were grouped")
  }

  dependents = dependent_groups(numbered, group_of, components.count)
  var groups =
    dependents.map(others => Group { items: [], size: 0, needed_at: [], dependents: others })
  for item, group in group_of {
    invariant groups.size == dependents.size
    invariant every index, it in groups { it.dependents == dependents[index] }
    invariant every index, it in groups { has_members(it, index, item, numbered, group_of) }

    groups[group].items.push(item)
    groups[group].size += numbered.sizes[item]
    groups[group].needed_at.extend(numbered.needed_at[item])
  }

  Grouping { groups, group_of }
}

// Returns the other groups that depend on each one, in order and once each.
fn dependent_groups(numbered: Numbered, group_of: [Size], count: Size) -> List<List<Size>> {
  proved require group_of.size == numbered.sizes.size and every group in group_of { group < count }
  claim result.size == count
  claim result.sum(others => others.size) <= numbered.dependencies_before(numbered.sizes.size)
  claim every group, others in result { are_dependents(others, group, numbered, group_of) }
  claim every item in 0..group_of.size { is_dependent(item, result, numbered, group_of) }

  var dependents = List.filled(count, List<Size>())
  for item, group in group_of {
    invariant every index, others in dependents {
      are_dependents(others, index, numbered, group_of)
    }

    invariant every done in 0..item { is_dependent(done, dependents, numbered, group_of) }
    invariant dependents.sum(others => others.size) <= numbered.dependencies_before(item)

    for at, dependency in numbered.dependencies.successors(item) {
      invariant dependents.sum(others => others.size) <= numbered.dependencies_before(item) + at

      if group_of[dependency] < group { panic("a group comes before one that depends on it") }
      if group_of[dependency] != group { dependents[group_of[dependency]].push(group) }
    }
  }

  for edit others in dependents {
    others.sort()
    others.dedup()
  }

  dependents
}

// Whether the groups say who needs each item and what it needs, and nothing more.
pub spec fn Grouping.is_of(self, numbered: Numbered) -> Bool {
  @group_of.size == numbered.sizes.size
    and (every group in @group_of { group < @groups.size })
    and (every index, group in @groups {
      has_members(group, index, @group_of.size, numbered, @group_of)
        and are_dependents(group.dependents, index, numbered, @group_of)
    })
    and (every item, group in @group_of {
      every needed in numbered.dependencies.successors(item) {
        @group_of[needed] == group or @groups[@group_of[needed]].dependents.has(group)
      }
    })
    and every from, group in @group_of {
      every to, other in @group_of {
        if group == other { leads_to(numbered, from, to) }
      }
    }
}

// Whether a group has exactly the size and the needs of its members among the first `count` items.
pub spec fn has_members(
  group: Group,
  index: Int,
  count: Int,
  numbered: Numbered,
  group_of: [Size],
) -> Bool {
  0 <= count <= group_of.size == numbered.sizes.size
    and group.items.size
      == range_list(0, count).count(item => group_of.get(item) is some(it) and it == index)
    and group.size
      == range_list(0, count).sum(item => if group_of.get(item) is some(it) and it == index {
        numbered.sizes.get(item) else 0
      } else {
        0
      })
    and (every item in 0..count {
      if group_of[item] == index {
        every node in numbered.needed_at[item] { group.needed_at.has(node) }
      }
    })
    and every node in group.needed_at {
      any item in 0..count {
        group_of[item] == index and numbered.needed_at[item].has(node)
      }
    }
}

// Whether each of the others is an earlier group, with an item that depends on one of this group's.
pub spec fn are_dependents(
  others: [Size],
  group: Int,
  numbered: Numbered,
  group_of: [Size],
) -> Bool {
  every other in others {
    other < group and any user, users_group in group_of {
      users_group == other and any item, items_group in group_of {
        items_group == group and numbered.depends(user, item)
      }
    }
  }
}

// Whether an item's group is among the dependents of each other group that the item needs.
spec fn is_dependent(
  item: Size,
  dependents: [List<Size>],
  numbered: Numbered,
  group_of: [Size],
) -> Bool {
  item < group_of.size == numbered.sizes.size
    and every needed in numbered.dependencies.successors(item) {
      group_of[needed] == group_of[item]
        or (group_of[needed] < dependents.size and dependents[group_of[needed]].has(group_of[item]))
    }
}
