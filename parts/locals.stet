// Finds out whether a placement hoists a local item. It only looks at the homes, since listing all
// the nodes that need each item could take as long as the nodes times the items.
import ../proofs/chains { needs }
import ../proofs/costs { is_placement }
import ../proofs/lowest { needs_group }
import ../proofs/shields
import ./groups { Grouping }
import ./numbering { Numbered }
import ./placing

// Returns a local item and a home of its that doesn't need it, if there is one.
internal fn find_hoisted(
  homes: [List<Size>],
  numbered: Numbered,
  grouping: Grouping,
) -> (Size, Size)? {
  proved require grouping.is_of(numbered) and is_placement(homes, numbered.tree, grouping.groups)
  claim if result is some((item, home)) {
    home < numbered.tree.size() and numbered.is_shielded(home, item)
  } else {
    hoists_none(homes, numbered, grouping)
  }

  if not numbered.is_local.has(true) { return none }

  hoisted = first_hoisted_homes(homes, numbered, grouping)
  proof shields.hoisted_homes_are_shielded(homes, numbered, grouping)
  proof lowest.groups_pass_needs_on(numbered, grouping)
  for item, group in grouping.group_of {
    if numbered.is_local[item] and hoisted[group] is some(home) { return (item, home) }
  }

  none
}

// Returns each group's first home that doesn't need it. No path has two copies of a group, so a
// home that needs it through a dependent is that dependent's home too.
fn first_hoisted_homes(homes: [List<Size>], numbered: Numbered, grouping: Grouping) -> List<Size?> {
  proved require grouping.is_of(numbered) and is_placement(homes, numbered.tree, grouping.groups)
  claim result.size == homes.size
  claim every group, first in result { is_hoisted(first, homes[group], group, numbered, grouping) }

  var needing = List<List<Size>>(), hoisted = List<Size?>()

  // The latest group that each node was found to need.
  var latest = List<Size?>.filled(numbered.tree.size(), none)
  for index, group in grouping.groups {
    // Dependents come first, so it's already known which of their homes need them.
    invariant needing.size == index and every done in 0..index {
      are_needing(needing[done], homes[done], done, numbered, grouping)
    }

    invariant latest.size == numbered.tree.size() and every it in latest { (it else -1) < index }

    users = placing.users(group, needing)
    for at, node in users {
      invariant every other, it in latest {
        (it else -1) <= index and (it == index) == users[..at].has(other)
      }

      latest[node] = index
    }

    proof shields.needs_come_from_homes(needing, homes, numbered, grouping, index)
    needing.push(homes[index].filter(home => latest[home] == index))
    hoisted.push(homes[index].first_where(home => latest[home] != index))
  }

  hoisted
}

// Whether each home of a local item needs it. `homes` has an entry for each group.
pub spec fn hoists_none(homes: [List<Size>], numbered: Numbered, grouping: Grouping) -> Bool {
  grouping.group_of.size == numbered.sizes.size and every item, group in grouping.group_of {
    group < homes.size and every home in homes[group] {
      if numbered.is_local[item] { needs(numbered, home, item) }
    }
  }
}

// Whether these are exactly those of a group's own homes that need it.
pub spec fn are_needing(
  nodes: [Size],
  own: [Size],
  group: Int,
  numbered: Numbered,
  grouping: Grouping,
) -> Bool {
  (every node in nodes {
    own.has(node) and needs_group(numbered, grouping, node, group)
  })
    and every home in own {
      if needs_group(numbered, grouping, home, group) { nodes.has(home) }
    }
}

// Whether `found` is one of a group's own homes that doesn't need it, or else there's no such home.
spec fn is_hoisted(
  found: Size?,
  own: [Size],
  group: Int,
  numbered: Numbered,
  grouping: Grouping,
) -> Bool {
  match found {
    some(home) => own.has(home) and not needs_group(numbered, grouping, home, group)
    none => every home in own { needs_group(numbered, grouping, home, group) }
  }
}
