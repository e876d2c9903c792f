// The proof of `forks.between`. A point is a user or a fork.
//
// Given some homes, call a point a top if it finds one and no point above it does. Each point that
// finds one is counted once for itself, and once against the fork above it unless it's a top. So
// the counts add up to those of the tops, and each top has a home of its own at or above it.
import ../parts/forks {
  Fork, are_forks_of, are_linked, burdened_by, counts_hold, is_fork_of, is_meeting, saved_by,
}
import ../parts/tree { Tree, is_at_or_above }
import ./cover { all_find, are_apart, is_in_order, leaves_finding }

pub spec fn are_points_of(points: [Size], tree: Tree, users: [Size]) -> Bool {
  is_in_order(points)
    and are_apart(tree, users)
    and is_in_order(users)
    and (every user in users { points.has(user) })
    and (every point in points {
      point < tree.parents.size and (users.has(point) or is_fork_of(point, tree, users))
    })
    and every first in users {
      every second in users {
        any point in points { is_meeting(tree, point, first, second) }
      }
    }
}

pub proof fn neighbors_meet_everywhere(tree: Tree, users: [Size], points: [Size]) {
  require is_in_order(users), are_apart(tree, users), every user in users { points.has(user) }
  require every index in 1..users.size {
    any point in points { is_meeting(tree, point, users[index - 1], users[index]) }
  }

  claim every i in 0..users.size {
    every j in 0..users.size {
      any point in points { is_meeting(tree, point, users[i], users[j]) }
    }
  } by {
    two_users_meet(tree, users, points, min(i, j), max(i, j))
  }
}

proof fn two_users_meet(tree: Tree, users: [Size], points: [Size], i: Int, j: Int) {
  require is_in_order(users),
    are_apart(tree, users),
    every user in users { points.has(user) },
    0 <= i <= j < users.size
  require every index in 1..users.size {
    any point in points { is_meeting(tree, point, users[index - 1], users[index]) }
  }

  decreases j
  claim any point in points { is_meeting(tree, point, users[i], users[j]) }

  if i == j {
    prove is_meeting(tree, users[i], users[i], users[j])
  } else {
    two_users_meet(tree, users, points, i, j - 1)
    prove every left in points {
      every right in points {
        if is_meeting(tree, left, users[i], users[j - 1])
            and is_meeting(tree, right, users[j - 1], users[j]) {
          is_meeting(tree, left, users[i], users[j]) or is_meeting(tree, right, users[i], users[j])
        }
      }
    } by {
      higher_meeting_joins(tree, left, right, users[i], users[j - 1], users[j])
    }
  }
}

proof fn higher_meeting_joins(
  tree: Tree,
  left: Int,
  right: Int,
  first: Int,
  middle: Int,
  last: Int,
) {
  require 0 <= first <= middle <= last < tree.parents.size,
    is_meeting(tree, left, first, middle),
    is_meeting(tree, right, middle, last)
  claim is_meeting(tree, min(left, right), first, last)
}

// A fork is strictly above a user, so it isn't at or below one.
pub proof fn forks_are_above_users(tree: Tree, users: [Size]) {
  require are_apart(tree, users)
  claim every node in 0..tree.parents.size {
    if is_fork_of(node, tree, users) { not tree.finds(node, users) }
  }

  tree.subtrees_nest()
}

pub proof fn forks_cover_the_next(tree: Tree, users: [Size], points: [Size], index: Int) {
  require are_points_of(points, tree, users), 0 <= index < points.size
  claim users.has(points[index])
    == not (index + 1 < points.size
      and is_at_or_above(tree.parents, points[index], points[index + 1]))

  tree.subtrees_nest()
}

// Whether a fork is at or below each of those that are above a node.
pub spec fn is_within_all(forks: [Fork], parent: Size?, tree: Tree, node: Int) -> Bool {
  (if parent is some(index) { index < forks.size }) and every fork in forks {
    if is_at_or_above(tree.parents, fork.node, node) {
      parent is some(index) and is_at_or_above(tree.parents, fork.node, forks[index].node)
    }
  }
}

pub spec fn is_next_up(forks: [Fork], parent: Size?, tree: Tree, node: Int) -> Bool {
  is_within_all(forks, parent, tree, node)
    and if parent is some(index) { is_at_or_above(tree.parents, forks[index].node, node) }
}

// What's known of the forks once the first `count` points have been read.
pub spec fn has_read(forks: [Fork], tree: Tree, users: [Size], points: [Size], count: Int) -> Bool {
  0 <= count <= points.size
    and are_linked(forks, tree)
    and are_among(forks, users, points, count)
    and (every fork in forks { has_branches(fork, tree, points, count) })
    and every homes: List<Size> {
      if all_find(tree, users, homes) { adds_up(forks, tree, users, points, count, homes) }
    }
}

spec fn are_among(forks: [Fork], users: [Size], points: [Size], count: Int) -> Bool {
  0 <= count <= points.size
    and (every fork in forks {
      not users.has(fork.node) and any index in 0..count { points[index] == fork.node }
    })
    and every index in 0..count {
      users.has(points[index]) or any fork in forks { fork.node == points[index] }
    }
}

// A fork that saves no copy yet has had at most one branch.
spec fn has_branches(fork: Fork, tree: Tree, points: [Size], count: Int) -> Bool {
  0 <= count <= points.size
    and (fork.copies_saved > 0
      or (fork.copies_saved == -1
        and every index in 0..count { not is_above(tree, fork.node, points[index]) })
      or (fork.copies_saved == 0 and any branch in points {
        is_above(tree, fork.node, branch) and every index in 0..count {
          if is_above(tree, fork.node, points[index]) {
            is_at_or_above(tree.parents, branch, points[index])
          }
        }
      }))
}

spec fn is_above(tree: Tree, upper: Int, lower: Int) -> Bool {
  upper != lower and is_at_or_above(tree.parents, upper, lower)
}

spec fn is_top(point: Int, tree: Tree, points: [Size], homes: [Size]) -> Bool {
  tree.finds(point, homes)
    and not any upper in points { is_above(tree, upper, point) and tree.finds(upper, homes) }
}

spec fn adds_up(
  forks: [Fork],
  tree: Tree,
  users: [Size],
  points: [Size],
  count: Int,
  homes: [Size],
) -> Bool {
  opaque
  if not 0 <= count <= points.size { return false }
  tops = points[..count].filter(point => is_top(point, tree, points, homes))
  read_users = points[..count].filter(point => users.has(point))
  tops.size == read_users.size - saved_by(forks, tree, homes)
    and tops.sum(top => tree.leaves_below(top))
      == read_users.sum(user => tree.leaves_below(user)) + burdened_by(forks, tree, homes)
}

// Whether `counted` is `before` with a point counted against its parent, and `after` has that point
// too if it's a fork.
spec fn is_step(
  before: [Fork],
  counted: [Fork],
  after: [Fork],
  parent: Size?,
  tree: Tree,
  users: [Size],
  point: Size,
) -> Bool {
  leaves = tree.leaves_below(point)
  counted.size == before.size
    and (every index, fork in counted {
      share = Int(parent == index)
      fork.node == before[index].node
        and fork.parent == before[index].parent
        and fork.copies_saved == before[index].copies_saved + share
        and fork.leaves_burdened
          == before[index].leaves_burdened - if share == 1 { leaves } else { 0 }
    })
    and after.size == counted.size + Int(not users.has(point))
    and (every index, fork in counted { after[index] == fork })
    and if not users.has(point) {
      added = after[counted.size]
      added.node == point
        and added.parent == parent
        and added.copies_saved == -1
        and added.leaves_burdened == leaves
    }
}

pub proof fn reads_one_more(
  before: [Fork],
  counted: [Fork],
  after: [Fork],
  parent: Size?,
  tree: Tree,
  users: [Size],
  points: [Size],
  index: Int,
) {
  require are_points_of(points, tree, users),
    0 <= index < points.size,
    has_read(before, tree, users, points, index)
  require is_next_up(before, parent, tree, points[index]),
    is_step(before, counted, after, parent, tree, users, points[index])
  claim has_read(after, tree, users, points, index + 1)
  claim every later in points[index]..tree.parents.size {
    every fork in after {
      if is_at_or_above(tree.parents, fork.node, later) {
        is_at_or_above(tree.parents, fork.node, points[index])
      }
    }
  }

  prove every fork in before { fork.node < points[index] }
  prove are_linked(after, tree)
  prove are_among(after, users, points, index + 1)
  prove every at, fork in before { has_branches(after[at], tree, points, index + 1) } by {
    branches_one_more(fork, after[at], tree, points, index, parent == at)
  }

  prove every homes: List<Size> {
    if all_find(tree, users, homes) { adds_up(after, tree, users, points, index + 1, homes) }
  } by {
    adds_one_more(before, counted, after, parent, tree, users, points, index, homes)
  }
}

proof fn branches_one_more(
  before: Fork,
  after: Fork,
  tree: Tree,
  points: [Size],
  index: Int,
  is_parent: Bool,
) {
  require 0 <= index < points.size,
    has_branches(before, tree, points, index),
    after.node == before.node
  require after.copies_saved == before.copies_saved + Int(is_parent)
  require if is_parent {
    is_above(tree, before.node, points[index])
  } else {
    not is_above(tree, before.node, points[index]) or any earlier in 0..index {
      is_above(tree, before.node, points[earlier])
        and is_at_or_above(tree.parents, points[earlier], points[index])
    }
  }

  require every point in points { point < tree.parents.size }
  claim has_branches(after, tree, points, index + 1)

  tree.subtrees_nest()
}

proof fn adds_one_more(
  before: [Fork],
  counted: [Fork],
  after: [Fork],
  parent: Size?,
  tree: Tree,
  users: [Size],
  points: [Size],
  index: Int,
  homes: [Size],
) {
  require are_points_of(points, tree, users),
    0 <= index < points.size,
    are_among(before, users, points, index)
  require is_next_up(before, parent, tree, points[index]),
    is_step(before, counted, after, parent, tree, users, points[index])
  require all_find(tree, users, homes), adds_up(before, tree, users, points, index, homes)
  claim adds_up(after, tree, users, points, index + 1, homes)

  point = points[index]
  is_served_above = parent is some(it) and tree.finds(before[it].node, homes)
  prove is_top(point, tree, points, homes) == (tree.finds(point, homes) and not is_served_above)
      and (tree.finds(point, homes) or not is_served_above) by {
    tree.subtrees_nest()
    forks_are_above_users(tree, users)
    prove every upper in points {
      if is_above(tree, upper, point) { not users.has(upper) }
    }

    prove every upper in points {
      if is_above(tree, upper, point) {
        any fork in before { fork.node == upper }
      }
    }
  }

  if parent is some(it) {
    prove identical(counted, before.with_item_at(it, counted[it]))
  } else {
    prove identical(counted, before)
  }

  prove saved_by(counted, tree, homes) == saved_by(before, tree, homes) + Int(is_served_above)
  prove burdened_by(counted, tree, homes)
    == burdened_by(before, tree, homes) - if is_served_above { tree.leaves_below(point) } else { 0 }
  prove identical(after, if users.has(point) { counted } else { counted + [after[counted.size]] })
  prove points[..index + 1] == points[..index] + [point]
  unfold adds_up(before, tree, users, points, index, homes)
  unfold adds_up(after, tree, users, points, index + 1, homes)
}

pub proof fn has_read_all(forks: [Fork], tree: Tree, users: [Size], points: [Size]) {
  require are_points_of(points, tree, users), has_read(forks, tree, users, points, points.size)
  claim are_forks_of(forks, tree, users)
  claim every homes: List<Size> {
    if are_apart(tree, homes) and all_find(tree, users, homes) {
      counts_hold(forks, tree, users, homes)
    }
  } by {
    tops_stand_for_homes(forks, tree, users, points, homes)
  }

  forks_are_above_users(tree, users)
  forks_are_points(tree, users, points)
  prove every fork in forks { fork.copies_saved > 0 }
}

proof fn forks_are_points(tree: Tree, users: [Size], points: [Size]) {
  require are_points_of(points, tree, users)
  claim every node in 0..tree.parents.size {
    if is_fork_of(node, tree, users) { points.has(node) }
  }
}

proof fn tops_stand_for_homes(
  forks: [Fork],
  tree: Tree,
  users: [Size],
  points: [Size],
  homes: [Size],
) {
  require are_points_of(points, tree, users),
    adds_up(forks, tree, users, points, points.size, homes)
  require are_apart(tree, homes), all_find(tree, users, homes)
  claim counts_hold(forks, tree, users, homes)

  tops = points.filter(point => is_top(point, tree, points, homes))
  read_users = points.filter(point => users.has(point))
  prove is_in_order(tops) and is_in_order(read_users)
  prove are_apart(tree, tops) and are_apart(tree, read_users)
  cover.homes_are_the_same(tree, read_users, users)
  cover.leaves_add_up(tree, read_users)
  cover.leaves_add_up(tree, tops)

  cover.higher_homes_serve_more(tree, tops, homes)
  prove every first in tops {
    every second in tops {
      every home in homes {
        if is_at_or_above(tree.parents, home, first)
            and is_at_or_above(tree.parents, home, second) {
          first == second
        }
      }
    }
  } by {
    one_top_per_home(tree, users, points, homes, home, first, second)
  }

  cover.each_has_its_own(tree, tops, homes)

  if every home in homes { users.has(home) or is_fork_of(home, tree, users) } {
    forks_are_points(tree, users, points)
    prove every home in homes { is_top(home, tree, points, homes) } by { tree.subtrees_nest() }
    prove all_find(tree, homes, tops)
  }
}

// Two tops below one home would meet at a point that's below it too.
proof fn one_top_per_home(
  tree: Tree,
  users: [Size],
  points: [Size],
  homes: [Size],
  home: Size,
  first: Size,
  second: Size,
) {
  require are_points_of(points, tree, users), homes.has(home), points.has(first), points.has(second)
  require is_top(first, tree, points, homes), is_top(second, tree, points, homes)
  require is_at_or_above(tree.parents, home, first), is_at_or_above(tree.parents, home, second)
  claim first == second

  tree.subtrees_nest()
  prove any user in users { is_at_or_above(tree.parents, first, user) }
  prove every left in users {
    every right in users {
      every point in points {
        if is_at_or_above(tree.parents, first, left)
            and is_at_or_above(tree.parents, second, right)
            and is_meeting(tree, point, left, right) {
          first == second
        }
      }
    }
  }
}
