// Items that depend on each other in a cycle have to share their homes, so they're placed as one
// group. Any other item is a group by itself.
import ./input { Numbered }

pub data Group {
  items: List<Size>,
  // The total size of the items.
  size: Int,
  // The nodes that need one of the items.
  needed_at: List<Size>,
  // The other groups that depend on this one. They all come before it.
  dependents: List<Size>,
}

pub data Grouping { groups: List<Group>, group_of: List<Size> }

// Each item's homes, given each group's.
pub spec fn Grouping.by_item(self, homes: [List<Size>]) -> [List<Size>] {
  claim result.size == @group_of.size
  claim every item, group in @group_of {
    if group < homes.size { result[item] == homes[group] }
  }

  @group_of.map(group => homes.get(group) else [])
}

pub fn find(numbered: Numbered) -> Grouping {
  claim result.group_of.size == numbered.dependencies.node_count
  claim every item in 0..result.group_of.size {
    has_needs_of(item, numbered, result.group_of, result.groups)
  }

  components = numbered.dependencies.strongly_connected_components()

  // Components come with dependencies first, and groups are the other way round.
  group_of = components.labels.map(label => Size(components.count - 1 - label))
  empty = Group { items: [], size: 0, needed_at: [], dependents: [] }
  var groups = List.filled(components.count, empty)
  for item, group in group_of {
    invariant every done in 0..item { has_needs_of(done, numbered, group_of, groups) }

    groups[group].items.push(item)
    groups[group].size += numbered.sizes[item]
    groups[group].needed_at.extend(numbered.needed_at[item])
    for dependency in numbered.dependencies.successors(item) {
      if group_of[dependency] != group { groups[group_of[dependency]].dependents.push(group) }
    }
  }

  for edit group in groups {
    group.dependents.sort()
    group.dependents.dedup()
  }

  Grouping { groups, group_of }
}

// Whether the groups record who needs an item, and what the item needs.
pub spec fn has_needs_of(
  item: Size,
  numbered: Numbered,
  group_of: [Size],
  groups: [Group],
) -> Bool {
  item < group_of.size
    and item < numbered.needed_at.size
    and item < numbered.dependencies.node_count
    and group_of[item] < groups.size
    and (every node in numbered.needed_at[item] { groups[group_of[item]].needed_at.has(node) })
    and every needed in numbered.dependencies.successors(item) {
      needed < group_of.size
        and group_of[needed] < groups.size
        and (group_of[needed] == group_of[item]
          or groups[group_of[needed]].dependents.has(group_of[item]))
    }
}
