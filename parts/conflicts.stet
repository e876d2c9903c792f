// Finds out whether the confined items can be kept in their areas, and the local ones at the nodes
// that need them, and if not, why.
import ../proofs/costs { is_placement }
import ../proofs/lowest { is_lowest }
import ./fence { Fence }
import ./groups { Grouping }
import ./input { Item }
import ./locals
import ./numbering { Numbered }
import ./placing
import ./restrictions { are_fences }

// Why an item would have to be found from a node that its `restriction` keeps it from. `chain` ends
// with that item, and each of the others depends directly on the next. `cause` says why the first
// has to be found from the node.
pub data Conflict {
  node: Text,
  chain: List<Text>,
  cause: Cause,
  restriction: Restriction = :confined,
} where chain.size > 0

// Either the node names the item as a need, or else the item may have only one home, and the node
// is the lowest common ancestor of all those that need it, directly or not.
pub type Cause = needed_there | one_home

// Either the node is outside the item's areas, or else the item is local, and neither the node nor
// any of its ancestors needs it.
pub type Restriction = confined | local

pub Conflict is Shown {
  fn text(self) -> Text {
    first = @chain[0]
    reason = match @cause {
      :needed_there => "\"{@node}\" needs \"{first}\""
      :one_home =>
        "\"{first}\" may have only one home, and \"{@node}\" is the lowest common ancestor"
          + " of the nodes that need it"
    }

    breach = match @restriction {
      :confined => "must be found from node \"{@node}\", which is outside its areas"
      :local => "is local, but must be hoisted to node \"{@node}\", which doesn't need it"
    }

    chain = @chain.map(name => "\"{name}\"").join(" -> ")
    "item \"{@chain[@chain.size - 1]}\" {breach}, because {reason} (chain: {chain})"
  }
}

// A conflict in numbers.
pub data Breach { node: Size, chain: List<Size>, cause: Cause, restriction: Restriction }

pub fn Breach.named(self, items: [Item], numbered: Numbered) -> Conflict {
  claim @is_named(result, items, numbered)

  chain = @chain.map(item => items[item].name)
  Conflict { node: numbered.node_names[@node], chain, cause: @cause, restriction: @restriction }
}

// Returns each group's fence, or fails if these homes break a restriction. They have to be as low
// as any placement's can be, since then every other placement would break it too.
//
// Local items have to be checked first. A local item's fence is drawn round these homes, so it's
// only right if none of them is hoisted. That's also why a conflict about a local item is given
// before one about areas.
internal fn checked_fences(
  homes: [List<Size>],
  numbered: Numbered,
  grouping: Grouping,
  allows_copies: Bool,
) -> List<Fence> fails Breach {
  proved require grouping.is_of(numbered) and is_placement(homes, numbered.tree, grouping.groups)
  claim if succeeds { locals.hoists_none(homes, numbered, grouping) }
  claim if succeeds {
    are_fences(result, numbered, grouping) and are_inside(homes, result)
  }

  claim if fails Breach(breach) { breach.is_true(numbered, allows_copies) }

  check_local(homes, numbered, grouping, allows_copies)
  fences = restrictions.fences(homes, numbered, grouping)
  check_areas(homes, fences, numbered, grouping, allows_copies)
  fences
}

// Fails if a local item has a home that doesn't need it.
fn check_local(homes: [List<Size>], numbered: Numbered, grouping: Grouping, allows_copies: Bool)
    fails Breach {
  proved require grouping.is_of(numbered) and is_placement(homes, numbered.tree, grouping.groups)
  claim if succeeds { locals.hoists_none(homes, numbered, grouping) }
  claim if fails Breach(breach) { breach.is_true(numbered, allows_copies) }

  if locals.find_hoisted(homes, numbered, grouping) is some((item, home)) {
    fail find_breach(home, item, :local, numbered, grouping, allows_copies)
  }
}

// Fails if a confined item has a home outside its areas. A local item's part of a fence never keeps
// out the homes that it was drawn round.
fn check_areas(
  homes: [List<Size>],
  fences: [Fence],
  numbered: Numbered,
  grouping: Grouping,
  allows_copies: Bool,
) fails Breach {
  proved require grouping.is_of(numbered) and are_fences(fences, numbered, grouping)
  proved require homes.size == fences.size and every own in homes { numbered.tree.has_all(own) }
  claim succeeds == are_inside(homes, fences)
  claim if fails Breach(breach) { breach.is_true(numbered, allows_copies) }

  for group, own in homes {
    for home in own {
      if fences[group].keeps_out(home) {
        confined = grouping.groups[group].items.first_where(
          item => is_outside(home, item, numbered)
        ) else panic("a fence only keeps out what one of its items does")
        fail find_breach(home, confined, :confined, numbered, grouping, allows_copies)
      }
    }
  }
}

// Searches back through an item's dependents for the nearest item that has to be found from a node.
fn find_breach(
  node: Size,
  last: Size,
  restriction: Restriction,
  numbered: Numbered,
  grouping: Grouping,
  allows_copies: Bool,
) -> Breach {
  proved require grouping.is_of(numbered) and node < numbered.tree.size()
  proved require is_broken(restriction, node, last, numbered)
  claim result.is_true(numbered, allows_copies)

  only_homes = placing.without_copies(numbered.tree, grouping.groups)
  proof lowest.homes_are_lowest(numbered, grouping, only_homes)
  causes = List.filled_by(numbered.sizes.size, item => {
    cause_of(node, item, only_homes[grouping.group_of[item]], numbered, allows_copies)
  })

  prove every item, cause in causes {
    if cause is some(it) { is_cause(it, node, item, numbered, allows_copies) }
  }

  if causes[last] is some(cause) { return Breach { node, chain: [last], cause, restriction } }
  path = numbered.dependencies.reversed().shortest_path(last, item => causes[item] is not none)
    else panic("a lowest home is where some dependent is needed, or has its only home")

  chain = path.reversed().map(item => Size(item))
  if not is_chain_to(last, chain, numbered) { panic("the search didn't find a chain") }
  cause = causes[chain[0]] else panic("the search ends at a cause")
  Breach { node, chain, cause, restriction }
}

// `graph` doesn't prove that its paths are right.
fn is_chain_to(last: Size, chain: [Size], numbered: Numbered) -> Bool {
  claim if result { is_chain(chain, numbered) and chain[chain.size - 1] == last }

  var is_seen = List.filled(numbered.sizes.size, false)
  for at, item in chain {
    invariant every done in chain[..at] { done < is_seen.size and is_seen[done] }
    invariant at == 0 or is_chain(chain[..at], numbered)

    if is_seen[item] { return false }
    if at > 0 and not numbered.dependencies.successors(chain[at - 1]).has(u32(item)) {
      return false
    }

    is_seen[item] = true
  }

  chain.last() == last
}

fn is_outside(node: Size, item: Size, numbered: Numbered) -> Bool {
  claim if node < numbered.tree.size() { result == numbered.is_outside(node, item) }

  numbered.areas[item] is some(areas) and not areas.any(area => numbered.tree.covers(area, node))
}

// `only_home` is where the item would be with duplication forbidden.
fn cause_of(
  node: Size,
  item: Size,
  only_home: [Size],
  numbered: Numbered,
  allows_copies: Bool,
) -> Cause? {
  if numbered.needed_at[item].has(node) { return :needed_there }
  if (numbered.is_single[item] or not allows_copies) and only_home.has(node) { return :one_home }
  none
}

// Whether no group has a home that its fence bars.
pub spec fn are_inside(homes: [List<Size>], fences: [Fence]) -> Bool {
  homes.size == fences.size and every group, own in homes {
    every home in own { not fences[group].bars(home) }
  }
}

// The second half of rule 8, in numbers.
pub spec fn Breach.is_true(self, numbered: Numbered, allows_copies: Bool) -> Bool {
  @node < numbered.tree.parents.size
    and is_chain(@chain, numbered)
    and is_broken(@restriction, @node, @chain[@chain.size - 1], numbered)
    and is_cause(@cause, @node, @chain[0], numbered, allows_copies)
}

// Whether it would break a restriction for a node to find an item.
spec fn is_broken(restriction: Restriction, node: Size, item: Size, numbered: Numbered) -> Bool {
  match restriction {
    :confined => numbered.is_outside(node, item)
    :local => numbered.is_shielded(node, item)
  }
}

pub spec fn is_chain(chain: [Size], numbered: Numbered) -> Bool {
  chain.size > 0
    and (every item in chain { item < numbered.sizes.size })
    and chain.all_distinct(item => item)
    and every at in 1..chain.size { numbered.depends(chain[at - 1], chain[at]) }
}

spec fn is_cause(
  cause: Cause,
  node: Size,
  item: Int,
  numbered: Numbered,
  allows_copies: Bool,
) -> Bool {
  0 <= item < numbered.sizes.size and match cause {
    :needed_there => numbered.needed_at[item].has(node)
    :one_home =>
      (numbered.is_single[item] or not allows_copies) and is_lowest(numbered, item, [node])
  }
}

pub spec fn Breach.is_named(self, conflict: Conflict, items: [Item], numbered: Numbered) -> Bool {
  numbered.node_names.get(@node) == conflict.node
    and conflict.cause == @cause
    and conflict.restriction == @restriction
    and conflict.chain.size == @chain.size
    and every at, item in @chain { item < items.size and conflict.chain[at] == items[item].name }
}
