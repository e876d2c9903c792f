// Items that depend on each other in a cycle have to share their homes, so they're placed as one
// group. Any other item is a group by itself.
import ./input { Numbered }

pub data Group {
  items: List<Size>,
  // The total size of the items.
  size: Int,
  // The nodes that need one of the items.
  needed_at: List<Size>,
  // The other groups that depend on this one. They all come before it.
  dependents: List<Size>,
}

pub data Grouping { groups: List<Group>, group_of: List<Size> }

pub fn find(numbered: Numbered) -> Grouping {
  components = numbered.dependencies.strongly_connected_components()

  // Components come with dependencies first, and groups are the other way round.
  group_of = components.labels.map(label => Size(components.count - 1 - label))
  empty = Group { items: [], size: 0, needed_at: [], dependents: [] }
  var groups = List.filled(components.count, empty)
  for item, group in group_of {
    groups[group].items.push(item)
    groups[group].size += numbered.sizes[item]
    groups[group].needed_at.extend(numbered.needed_at[item])
    for dependency in numbered.dependencies.successors(item) {
      if group_of[dependency] != group { groups[group_of[dependency]].dependents.push(group) }
    }
  }

  for edit group in groups {
    group.dependents.sort()
    group.dependents.dedup()
  }

  Grouping { groups, group_of }
}
