// Turns the items' restrictions into limits on where their groups can go. The members of a group
// share their homes, so one member's restrictions bind them all.
import ../proofs/costs { is_placement }
import ../proofs/lowest { is_lowest }
import ../proofs/shields
import ./fence { Fence, Gap, is_in_gap }
import ./groups { Grouping }
import ./locals { hoists_none }
import ./numbering { Numbered }
import ./placing

// Returns the nodes that each group has to be hoisted to, whatever the price. A group with a single
// item is pinned where it would be with duplication forbidden. That serves all its users, so it
// gets no other copy, and has no fork left to go higher.
internal fn pins(numbered: Numbered, grouping: Grouping) -> List<List<Size>> {
  proved require grouping.is_of(numbered)
  claim are_pins(result, numbered, grouping)

  var pins = List.filled(grouping.groups.size, List<Size>())
  if not numbered.is_single.has(true) { return pins }

  only_homes = placing.without_copies(numbered.tree, grouping.groups)
  proof lowest.homes_are_lowest(numbered, grouping, only_homes)
  for item, group in grouping.group_of {
    if numbered.is_single[item] { pins[group] = only_homes[group] }
  }

  pins
}

// Returns what each group is kept out of by its own members. What's confined through a dependency
// needs no fence, since it can't go anywhere that the dependency can't. The `homes` have to hoist
// no local item.
internal fn fences(homes: [List<Size>], numbered: Numbered, grouping: Grouping) -> List<Fence> {
  proved require grouping.is_of(numbered) and is_placement(homes, numbered.tree, grouping.groups)
  proved require hoists_none(homes, numbered, grouping)
  claim are_fences(result, numbered, grouping)

  if numbered.areas.all(areas => areas is none) and not numbered.is_local.has(true) {
    return List.filled(grouping.groups.size, Fence.new([]))
  }

  var gaps = gaps_outside_areas(numbered, grouping)
  add_gaps_around_locals(edit gaps, homes, numbered, grouping)
  proof shields.homes_mark_the_shield(homes, numbered, grouping)
  gaps.map(own => Fence.new(own))
}

// Returns, for each group, the nodes that are outside the areas of one of its members.
fn gaps_outside_areas(numbered: Numbered, grouping: Grouping) -> List<List<Gap>> {
  proved require grouping.is_of(numbered)
  claim result.size == grouping.groups.size
  claim every index, own in result {
    every node in 0..numbered.tree.size() {
      is_in_gap(node, own)
        == any item, it in grouping.group_of { it == index and numbered.is_outside(node, item) }
    }
  }

  var gaps = List.filled(grouping.groups.size, List<Gap>())
  for item, group in grouping.group_of {
    invariant every index, own in gaps {
      every node in 0..numbered.tree.size() {
        is_in_gap(node, own) == any done in 0..item {
          grouping.group_of[done] == index and numbered.is_outside(node, done)
        }
      }
    }

    if numbered.areas[item] is some(areas) {
      gaps[group].append(fence.gaps_between(numbered.tree, areas))
    }
  }

  gaps
}

// Keeps each group with a local item at or below its `homes`. This is done once for each group,
// since a long cycle may have many local items and many homes.
fn add_gaps_around_locals(
  edit gaps: [List<Gap>],
  homes: [List<Size>],
  numbered: Numbered,
  grouping: Grouping,
) {
  proved require grouping.is_of(numbered) and gaps.size == homes.size == grouping.groups.size
  claim every index, own in gaps {
    every node in 0..numbered.tree.size() {
      is_in_gap(node, own)
        == (is_in_gap(node, (old gaps)[index])
          or (has_local(index, numbered, grouping) and not numbered.tree.finds(node, homes[index])))
    }
  }

  is_local = local_groups(numbered, grouping)
  for group, own in homes {
    if is_local[group] { gaps[group].append(fence.gaps_between(numbered.tree, own)) }
  }
}

// Says whether each group has a local item.
fn local_groups(numbered: Numbered, grouping: Grouping) -> List<Bool> {
  proved require grouping.is_of(numbered)
  claim result.size == grouping.groups.size
  claim every index, it in result { it == has_local(index, numbered, grouping) }

  var is_local = List.filled(grouping.groups.size, false)
  for item, group in grouping.group_of {
    if numbered.is_local[item] { is_local[group] = true }
  }

  is_local
}

// Whether each group with a single item is pinned as rule 4 would place that item, and no other is.
pub spec fn are_pins(pins: [List<Size>], numbered: Numbered, grouping: Grouping) -> Bool {
  pins.size == grouping.groups.size
    and grouping.group_of.size == numbered.sizes.size
    and (every item, group in grouping.group_of {
      if numbered.is_single[item] { group < pins.size and is_lowest(numbered, item, pins[group]) }
    })
    and every group, own in pins {
      every pin in own {
        pin < numbered.tree.parents.size and has_single(group, numbered, grouping)
      }
    }
}

pub spec fn has_single(group: Int, numbered: Numbered, grouping: Grouping) -> Bool {
  any item, it in grouping.group_of { it == group and numbered.is_single.get(item) == true }
}

spec fn has_local(group: Int, numbered: Numbered, grouping: Grouping) -> Bool {
  any item, it in grouping.group_of { it == group and numbered.is_local.get(item) == true }
}

// Whether each group's fence bars exactly the nodes that some member is kept from.
pub spec fn are_fences(fences: [Fence], numbered: Numbered, grouping: Grouping) -> Bool {
  fences.size == grouping.groups.size and every group, own in fences {
    every node in 0..numbered.tree.parents.size {
      own.bars(node)
        == any item, it in grouping.group_of { it == group and numbered.is_kept_from(node, item) }
    }
  }
}
