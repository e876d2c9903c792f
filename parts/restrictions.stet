// Turns the items' restrictions into limits on where their groups can go. The members of a group
// share their homes, so one member's restrictions bind them all.
import ./fence { Fence, Gap }
import ./groups { Grouping }
import ./input { Numbered }
import ./placing

// Returns the nodes that each group has to be hoisted to, whatever the price. A group with a single
// item is pinned where it would be with duplication forbidden. That serves all its users, so it
// gets no other copy, and has no fork left to go higher.
internal fn pins(numbered: Numbered, grouping: Grouping) -> List<List<Size>> {
  var pins = List.filled(grouping.groups.size, List<Size>())
  if not numbered.is_single.has(true) { return pins }

  only_homes = placing.without_copies(numbered.tree, grouping.groups)
  for item, group in grouping.group_of {
    if numbered.is_single[item] { pins[group] = only_homes[group] }
  }

  pins
}

// Returns what each group is kept out of by its own members. What's confined through a dependency
// needs no fence, since it can't go anywhere that the dependency can't.
internal fn fences(numbered: Numbered, grouping: Grouping) -> List<Fence> {
  var gaps = List.filled(grouping.groups.size, List<Gap>())
  for item, group in grouping.group_of {
    if numbered.areas[item] is some(areas) {
      gaps[group].append(fence.gaps_between(numbered.tree, areas))
    }
  }

  gaps.map(own => Fence.new(own))
}
