// Finds out whether a placement hoists a local item. It only looks at the homes, since listing all
// the nodes that need each item could take as long as the nodes times the items.
import ./groups { Group, Grouping }
import ./input { Numbered }
import ./placing

// Returns a local item and a home of its that doesn't need it, if there is one.
internal fn find_hoisted(
  homes: [List<Size>],
  numbered: Numbered,
  grouping: Grouping,
) -> (Size, Size)? {
  if not numbered.is_local.has(true) { return none }

  hoisted = first_hoisted_homes(homes, numbered, grouping)
  for item, group in grouping.group_of {
    if numbered.is_local[item] and hoisted[group] is some(home) { return (item, home) }
  }

  none
}

// Returns each group's first home that doesn't need it. No path has two copies of a group, so a
// home that needs it through a dependent is that dependent's home too.
fn first_hoisted_homes(homes: [List<Size>], numbered: Numbered, grouping: Grouping) -> List<Size?> {
  var needing = List<List<Size>>(), hoisted = List<Size?>()

  // The latest group that each node was found to need.
  var latest = List<Size?>.filled(numbered.tree.size(), none)
  for index, group in grouping.groups {
    for node in placing.users(group, needing) { latest[node] = index }
    needing.push(homes[index].filter(home => latest[home] == index))
    hoisted.push(homes[index].first_where(home => latest[home] != index))
  }

  hoisted
}
