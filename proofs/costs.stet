// Shows that the best set of options makes the cheapest placement of the groups.
//
// Any allowed placement makes a closed set, of the forks that find their group in it, and saves at
// most that set's gains. The placement that's built from a closed set saves exactly its gains.
import graph { Graph }
import ../parts/bars { avoids_bars, barred, total_before }
import ../parts/conflicts { are_inside }
import ../parts/cut
import ../parts/fence { Fence }
import ../parts/forks { Fork, burdened_by, is_fork_of, is_meeting, saved_by }
import ../parts/groups { Group }
import ../parts/placing { is_served, is_user }
import ../parts/pricing { Options, Price, gain, has_option, per_copy, per_leaf }
import ../parts/tree { Tree, is_at_or_above }
import ./cover { all_find, are_apart, is_in_order, leaves_finding }
import ./points

// Rules 1 to 3, given each group's homes.
pub spec fn is_placement(homes: [List<Size>], tree: Tree, groups: [Group]) -> Bool {
  homes.size == groups.size and every index, group in groups {
    are_apart(tree, homes[index]) and is_served(tree, group, homes[index], homes)
  }
}

// Whether each group's nodes find its homes.
pub spec fn are_served(nodes: [List<Size>], homes: [List<Size>], tree: Tree) -> Bool {
  nodes.size == homes.size and every group, own in homes { all_find(tree, nodes[group], own) }
}

// Whether each group is found from its pins, and from no node that its fence bars.
pub spec fn is_allowed(
  homes: [List<Size>],
  pins: [List<Size>],
  fences: [Fence],
  tree: Tree,
  groups: [Group],
) -> Bool {
  is_placement(homes, tree, groups)
    and are_served(pins, homes, tree)
    and fences.size == homes.size
    and every group, own in homes {
      every node in 0..tree.parents.size {
        not (tree.finds(node, own) and fences[group].bars(node))
      }
    }
}

// Whether each group is at the topmost of its pins and its users, direct or not.
pub spec fn is_unhoisted(
  unhoisted: [List<Size>],
  pins: [List<Size>],
  tree: Tree,
  groups: [Group],
) -> Bool {
  is_baseline(unhoisted, tree, groups)
    and are_served(pins, unhoisted, tree)
    and every index, group in groups {
      every home in unhoisted[index] { pins[index].has(home) or is_user(home, group, unhoisted) }
    }
}

// Whether savings can be counted from a placement. Its homes then stand in for each group's users.
spec fn is_baseline(unhoisted: [List<Size>], tree: Tree, groups: [Group]) -> Bool {
  is_placement(unhoisted, tree, groups) and every index, group in groups {
    group.size >= 0
      and is_in_order(unhoisted[index])
      and (every dependent in group.dependents { dependent < index })
  }
}

// What a group's homes cost. This charges for the leaves that need the group too, which adds the
// same to every placement.
pub spec fn cost_of(own: [Size], tree: Tree, group: Group, price: Price) -> Int {
  max(own.size - 1, 0) * per_copy(group, price) + leaves_finding(tree, own) * per_leaf(group, price)
}

// What the first `count` groups cost.
pub spec fn cost(
  homes: [List<Size>],
  tree: Tree,
  groups: [Group],
  price: Price,
  count: Int,
) -> Int {
  range_list(0, count).sum(group => {
    if 0 <= group < min(groups.size, homes.size) {
      cost_of(homes[group], tree, groups[group], price)
    } else {
      0
    }
  })
}

// Whether these homes are fewer than the others, or as many and no higher.
pub spec fn wins_tie(own: [Size], others: [Size], tree: Tree) -> Bool {
  own.size < others.size or (own.size == others.size and all_find(tree, own, others))
}

// Rule 5 for the groups, against one other placement.
pub spec fn is_as_good(
  homes: [List<Size>],
  other: [List<Size>],
  tree: Tree,
  groups: [Group],
  price: Price,
) -> Bool {
  ours = cost(homes, tree, groups, price, groups.size)
  theirs = cost(other, tree, groups, price, groups.size)
  homes.size == other.size
    and (ours < theirs
      or (ours == theirs and every group, own in homes { wins_tie(own, other[group], tree) }))
}

// Any placement that serves the pins serves the unhoisted homes.
pub proof fn unhoisted_homes_are_served(
  homes: [List<Size>],
  unhoisted: [List<Size>],
  pins: [List<Size>],
  tree: Tree,
  groups: [Group],
  count: Int,
) {
  require is_placement(homes, tree, groups),
    are_served(pins, homes, tree),
    is_unhoisted(unhoisted, pins, tree, groups),
    0 <= count <= groups.size
  decreases count
  claim every group in 0..count { all_find(tree, unhoisted[group], homes[group]) }

  if count > 0 {
    last = count - 1
    unhoisted_homes_are_served(homes, unhoisted, pins, tree, groups, last)
    prove every dependent in groups[last].dependents {
      all_find(tree, unhoisted[dependent], homes[last])
    } by {
      cover.finding_is_transitive(tree, homes[dependent], homes[last])
    }
  }
}

// Whether a set has exactly those of a group's forks that find the group.
pub spec fn marks(set: [Bool], start: Int, own_forks: [Fork], own: [Size], tree: Tree) -> Bool {
  every at, fork in own_forks { has_option(set, start + at) == tree.finds(fork.node, own) }
}

spec fn marks_all(set: [Bool], options: Options, homes: [List<Size>], tree: Tree) -> Bool {
  options.are_numbered() and homes.size == options.forks.size and every group, own in homes {
    marks(set, options.starts[group], options.forks[group], own, tree)
  }
}

// The set that a placement makes, for the first `count` groups.
spec fn found_options(options: Options, homes: [List<Size>], tree: Tree, count: Int) -> [Bool] {
  require options.are_numbered(), 0 <= count <= homes.size == options.forks.size
  decreases count
  claim result.size == options.starts[count]
  claim every group in 0..count {
    options.starts[group + 1] <= result.size
      and marks(result, options.starts[group], options.forks[group], homes[group], tree)
  }

  if count == 0 { return [] }
  found_options(options, homes, tree, count - 1)
    + options.forks[count - 1].map(fork => tree.finds(fork.node, homes[count - 1]))
}

proof fn found_options_are_closed(
  set: [Bool],
  options: Options,
  homes: [List<Size>],
  unhoisted: [List<Size>],
  tree: Tree,
  groups: [Group],
) {
  require is_placement(homes, tree, groups),
    options.are_for(tree, unhoisted),
    marks_all(set, options, homes, tree)
  claim every group in 0..groups.size { options.allow_group(set, groups, group) } by {
    prove options.reach_down(set, group) by { tree.subtrees_nest() }
    prove every dependent in groups[group].dependents { options.follow(set, dependent, group) } by {
      cover.finding_is_transitive(tree, homes[dependent], homes[group])
    }
  }
}

// A set has no barred option if no group is found from a fork that its fence bars.
proof fn found_options_avoid_bars(
  set: [Bool],
  gains: [i128],
  options: Options,
  homes: [List<Size>],
  fences: [Fence],
  tree: Tree,
  count: Int,
) {
  require marks_all(set, options, homes, tree),
    options.have_bars(gains, fences),
    0 <= count <= homes.size
  require every group, own in homes {
    every fork in options.forks[group] {
      not (tree.finds(fork.node, own) and fences[group].bars(fork.node))
    }
  }

  decreases count
  claim every option in 0..options.starts[count] {
    not (has_option(set, option) and gains.get(option) == barred)
  }

  if count > 0 {
    last = count - 1
    found_options_avoid_bars(set, gains, options, homes, fences, tree, last)
  }
}

// The gains of a group's marked forks are the price of their counts.
proof fn gains_price_counts(
  set: [Bool],
  gains: [i128],
  start: Int,
  own_forks: [Fork],
  own: [Size],
  tree: Tree,
  group: Group,
  price: Price,
) {
  require start >= 0, marks(set, start, own_forks, own, tree)
  require every at, fork in own_forks {
    start + at < gains.size
      and if has_option(set, start + at) { gains[start + at] == gain(fork, group, price) }
  }

  decreases own_forks.size
  claim total_before(set, gains, start + own_forks.size) - total_before(set, gains, start)
    == saved_by(own_forks, tree, own) * per_copy(group, price)
      - burdened_by(own_forks, tree, own) * per_leaf(group, price)

  if own_forks.last() is some(last) {
    rest = own_forks[..own_forks.size - 1]
    gains_price_counts(set, gains, start, rest, own, tree, group, price)
  }
}

pub spec fn are_at_points(own: [Size], users: [Size], tree: Tree) -> Bool {
  every home in own { users.has(home) or is_fork_of(home, tree, users) }
}

proof fn group_saves_its_gains(
  own: [Size],
  users: [Size],
  own_forks: [Fork],
  tree: Tree,
  group: Group,
  price: Price,
) {
  require forks.are_forks_of(own_forks, tree, users),
    forks.counts_hold(own_forks, tree, users, own),
    all_find(tree, users, own),
    group.size >= 0

  spec saving = cost_of(users, tree, group, price) - cost_of(own, tree, group, price)
  spec gains = saved_by(own_forks, tree, own) * per_copy(group, price)
    - burdened_by(own_forks, tree, own) * per_leaf(group, price)

  claim saving <= gains
  claim if are_at_points(own, users, tree) { saving == gains }
}

proof fn placement_saves_its_gains(
  set: [Bool],
  gains: [i128],
  options: Options,
  homes: [List<Size>],
  unhoisted: [List<Size>],
  tree: Tree,
  groups: [Group],
  price: Price,
  count: Int,
) {
  require is_placement(homes, tree, groups),
    is_baseline(unhoisted, tree, groups),
    are_served(unhoisted, homes, tree),
    0 <= count <= groups.size
  require options.are_for(tree, unhoisted),
    options.have_gains(gains, groups, price),
    marks_all(set, options, homes, tree),
    avoids_bars(set, gains)
  decreases count

  spec saving =
    cost(unhoisted, tree, groups, price, count) - cost(homes, tree, groups, price, count)

  claim saving <= total_before(set, gains, options.starts[count])
  claim if every group in 0..count { are_at_points(homes[group], unhoisted[group], tree) } {
    saving == total_before(set, gains, options.starts[count])
  }

  if count > 0 {
    last = count - 1
    placement_saves_its_gains(set, gains, options, homes, unhoisted, tree, groups, price, last)
    cover.fits_in_tree(tree, homes[last])
    gains_price_counts(
      set,
      gains,
      options.starts[last],
      options.forks[last],
      homes[last],
      tree,
      groups[last],
      price,
    )
    group_saves_its_gains(
      homes[last],
      unhoisted[last],
      options.forks[last],
      tree,
      groups[last],
      price,
    )
  }
}

// Whether each home is a user of the group, one of its chosen forks or no higher than a home in
// `unhoisted`, and each of those finds a home.
pub spec fn is_built_from(
  set: [Bool],
  options: Options,
  homes: [List<Size>],
  unhoisted: [List<Size>],
  groups: [Group],
  tree: Tree,
) -> Bool {
  options.are_numbered()
    and are_served(unhoisted, homes, tree)
    and homes.size == options.forks.size == groups.size
    and every group, own in homes {
      (every home in own {
        is_user(home, groups[group], homes)
          or is_chosen_fork(home, set, options, group)
          or tree.finds(home, unhoisted[group])
      })
        and every at, fork in options.forks[group] {
          if has_option(set, options.starts[group] + at) { tree.finds(fork.node, own) }
        }
    }
}

spec fn is_chosen_fork(node: Int, set: [Bool], options: Options, group: Int) -> Bool {
  0 <= group < min(options.forks.size, options.starts.size)
    and any at, fork in options.forks[group] {
      fork.node == node and has_option(set, options.starts[group] + at)
    }
}

pub proof fn hoists_build_the_homes(
  set: [Bool],
  options: Options,
  hoists: [List<Size>],
  homes: [List<Size>],
  unhoisted: [List<Size>],
  pins: [List<Size>],
  tree: Tree,
  groups: [Group],
) {
  require is_placement(homes, tree, groups), is_unhoisted(unhoisted, pins, tree, groups)
  require options.are_numbered(), hoists.size == options.forks.size == groups.size
  require every group, nodes in hoists {
    pricing.are_hoists(nodes, pins[group], options.forks[group], options.starts[group], set)
      and placing.is_drawn_from(tree, groups[group], nodes, homes[group], homes)
  }

  claim are_served(pins, homes, tree)
  claim is_built_from(set, options, homes, unhoisted, groups, tree)

  unhoisted_homes_are_served(homes, unhoisted, pins, tree, groups, groups.size)
}

// A dependent's fork joins two users, which are below one of this group's users or else two.
proof fn forks_pass_down(node: Int, near: [Size], far: [Size], tree: Tree) {
  require are_apart(tree, near),
    are_apart(tree, far),
    all_find(tree, near, far),
    is_fork_of(node, tree, near)
  claim tree.finds(node, far) or is_fork_of(node, tree, far)

  tree.subtrees_nest()
  prove every first in near {
    every second in near {
      every left in far {
        every right in far {
          if is_meeting(tree, node, first, second)
              and is_at_or_above(tree.parents, left, first)
              and is_at_or_above(tree.parents, right, second) {
            tree.finds(node, far) or (left != right and is_meeting(tree, node, left, right))
          }
        }
      }
    }
  }
}

proof fn homes_are_at_points(
  set: [Bool],
  options: Options,
  homes: [List<Size>],
  unhoisted: [List<Size>],
  tree: Tree,
  groups: [Group],
  count: Int,
) {
  require is_placement(homes, tree, groups),
    is_baseline(unhoisted, tree, groups),
    0 <= count <= groups.size
  require options.are_for(tree, unhoisted),
    options.allow(set, groups),
    is_built_from(set, options, homes, unhoisted, groups, tree)
  decreases count
  claim every group in 0..count {
    every home in homes[group] {
      unhoisted[group].has(home) or is_chosen_fork(home, set, options, group)
    }
  }

  if count > 0 {
    last = count - 1
    homes_are_at_points(set, options, homes, unhoisted, tree, groups, last)
    prove every dependent in groups[last].dependents {
      every home in homes[dependent] {
        tree.finds(home, unhoisted[last]) or is_chosen_fork(home, set, options, last)
      }
    } by {
      prove options.follow(set, dependent, last)
      if not unhoisted[dependent].has(home) {
        prove is_chosen_fork(home, set, options, dependent)
        forks_pass_down(home, unhoisted[dependent], unhoisted[last], tree)
      }
    }

    prove every home in homes[last] {
      if tree.finds(home, unhoisted[last]) { unhoisted[last].has(home) }
    } by {
      tree.subtrees_nest()
    }
  }
}

// A fork below a chosen one is chosen too.
proof fn choices_reach_down(
  set: [Bool],
  options: Options,
  group: Int,
  tree: Tree,
  upper: Int,
  lower: Int,
) {
  require options.reach_down(set, group), forks.are_linked(options.forks[group], tree)
  require 0 <= upper < options.forks[group].size, 0 <= lower < options.forks[group].size
  decreases lower
  claim if is_at_or_above(
    tree.parents,
    options.forks[group][upper].node,
    options.forks[group][lower].node,
  ) {
    pricing.entails(set, options.starts[group] + upper, options.starts[group] + lower)
  }

  if options.forks[group][lower].parent is some(parent) {
    choices_reach_down(set, options, group, tree, upper, parent)
  }
}

pub proof fn built_homes_match_the_set(
  set: [Bool],
  options: Options,
  homes: [List<Size>],
  unhoisted: [List<Size>],
  tree: Tree,
  groups: [Group],
) {
  require is_placement(homes, tree, groups), is_baseline(unhoisted, tree, groups)
  require options.are_for(tree, unhoisted),
    options.allow(set, groups),
    is_built_from(set, options, homes, unhoisted, groups, tree)
  claim every group, own in homes {
    marks(set, options.starts[group], options.forks[group], own, tree)
      and are_at_points(own, unhoisted[group], tree)
      and (every home in own {
        unhoisted[group].has(home) or is_chosen_fork(home, set, options, group)
      })
  } by {
    homes_are_at_points(set, options, homes, unhoisted, tree, groups, groups.size)
    points.forks_are_above_users(tree, unhoisted[group])
    prove every upper, high in options.forks[group] {
      every lower, low in options.forks[group] {
        if is_at_or_above(tree.parents, high.node, low.node) {
          pricing.entails(set, options.starts[group] + upper, options.starts[group] + lower)
        }
      }
    } by {
      choices_reach_down(set, options, group, tree, upper, lower)
    }
  }
}

pub proof fn built_homes_are_inside(
  set: [Bool],
  gains: [i128],
  options: Options,
  homes: [List<Size>],
  unhoisted: [List<Size>],
  fences: [Fence],
) {
  require are_inside(unhoisted, fences), options.have_bars(gains, fences), avoids_bars(set, gains)
  require homes.size == unhoisted.size,
    every group, own in homes {
      every home in own {
        unhoisted[group].has(home) or is_chosen_fork(home, set, options, group)
      }
    }

  claim are_inside(homes, fences)
}

// Each fork saves a copy, so homes that more forks find are fewer.
proof fn more_forks_win_ties(
  own: [Size],
  others: [Size],
  users: [Size],
  own_forks: [Fork],
  tree: Tree,
) {
  require forks.are_forks_of(own_forks, tree, users),
    are_at_points(own, users, tree),
    all_find(tree, users, others)
  require forks.counts_hold(own_forks, tree, users, own),
    forks.counts_hold(own_forks, tree, users, others)
  require every fork in own_forks {
    if tree.finds(fork.node, others) { tree.finds(fork.node, own) }
  }

  claim wins_tie(own, others, tree)

  more_forks_save_more(own, others, own_forks, tree)
}

proof fn more_forks_save_more(own: [Size], others: [Size], own_forks: [Fork], tree: Tree) {
  require every fork in own_forks {
    fork.copies_saved > 0 and if tree.finds(fork.node, others) { tree.finds(fork.node, own) }
  }

  decreases own_forks.size
  claim saved_by(own_forks, tree, others) <= saved_by(own_forks, tree, own)
  claim if saved_by(own_forks, tree, others) == saved_by(own_forks, tree, own) {
    every fork in own_forks {
      if tree.finds(fork.node, own) { tree.finds(fork.node, others) }
    }
  }

  if own_forks.size > 0 {
    more_forks_save_more(own, others, own_forks[..own_forks.size - 1], tree)
  }
}

pub proof fn best_set_is_cheapest(
  chosen: [Bool],
  gains: [i128],
  requires: Graph,
  options: Options,
  homes: [List<Size>],
  other: [List<Size>],
  unhoisted: [List<Size>],
  pins: [List<Size>],
  fences: [Fence],
  tree: Tree,
  groups: [Group],
  price: Price,
) {
  require is_placement(homes, tree, groups),
    is_allowed(other, pins, fences, tree, groups),
    is_unhoisted(unhoisted, pins, tree, groups)
  require options.are_for(tree, unhoisted),
    options.have_gains(gains, groups, price),
    options.have_bars(gains, fences),
    options.have_requirements(requires, groups)
  require bars.is_best(chosen, gains, requires),
    is_built_from(chosen, options, homes, unhoisted, groups, tree)
  claim is_as_good(homes, other, tree, groups, price)

  built_homes_match_the_set(chosen, options, homes, unhoisted, tree, groups)
  placement_saves_its_gains(
    chosen, gains, options, homes, unhoisted, tree, groups, price, groups.size,
  )

  set = found_options(options, other, tree, groups.size)
  found_options_are_closed(set, options, other, unhoisted, tree, groups)
  found_options_avoid_bars(set, gains, options, other, fences, tree, groups.size)
  unhoisted_homes_are_served(other, unhoisted, pins, tree, groups, groups.size)
  placement_saves_its_gains(set, gains, options, other, unhoisted, tree, groups, price, groups.size)
  prove cut.is_as_good(chosen, set, gains)

  if cut.total(set, gains) == cut.total(chosen, gains) {
    prove every group, own in homes { wins_tie(own, other[group], tree) } by {
      cover.fits_in_tree(tree, own)

      more_forks_win_ties(own, other[group], unhoisted[group], options.forks[group], tree)
    }
  }
}
