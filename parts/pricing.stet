// Decides which forks to hoist each group to, under a price.
//
// Groups can't be decided one at a time. Hoisting one drags its dependencies up with it, which may
// cost more than it saves, or be worth it only when several dependents share that cost. But each
// fork adds a fixed amount to the total, and hoisting to it only requires hoisting to certain other
// forks. So the cheapest placement is a maximum closure, which can be found exactly.
import graph { Graph }
import ./closure
import ./forks { Fork }
import ./groups { Group }
import ./input { Problem }
import ./placing
import ./tree { Tree }

// What a placement costs, in any currency. Only the ratios matter. A leaf is burdened by an item if
// it inherits the item, and nothing on its path from the root needs it, even through other items.
pub data Price {
  // For each unit of size in each copy of an item after its first.
  per_unit_copied: Size,
  // For each leaf that an item burdens, whatever the item's size.
  per_leaf_burdened: Size,
  // For each unit of an item's size, for each leaf that it burdens.
  per_unit_carried: Size = 0,
}

// Returns the nodes at which each group should be available. Those that are topmost become homes.
pub fn hoists(tree: Tree, groups: [Group], price: Price) -> List<List<Size>> fails Problem {
  // With nothing hoisted, a group's homes are its topmost users, direct or not.
  lowest = placing.with_copies(tree, groups, List.filled(groups.size, List<Size>()))
  group_forks = lowest.map(users => forks.between(tree, users))

  // Each fork of each group is one option, and a group's options begin at its entry in `starts`.
  var gains = List<Int>(), starts = List<Size>(), total = 0
  for index, group in groups {
    starts.push(gains.size)
    for fork in group_forks[index] {
      gain = gain_at(fork, group, price) else fail :costs_too_large
      total = total.checked_add(max(gain, 0)) else fail :costs_too_large
      gains.push(gain)
    }
  }

  requires = Graph.from_edges(gains.size, requirements(groups, group_forks, starts))
    else fail :too_many_choices
  is_chosen = closure.best(gains, requires)
  List.filled_by(groups.size, group => {
    var nodes = List<Size>()
    for index, fork in group_forks[group] {
      if is_chosen[starts[group] + index] { nodes.push(fork.node) }
    }

    nodes
  })
}

// What hoisting to a fork saves, less what it costs. It's none if either overflows.
fn gain_at(fork: Fork, group: Group, price: Price) -> Int? {
  saving = try charge(group.size, fork.copies_saved, price.per_unit_copied)
  leaf_cost = try charge(group.items.size, fork.leaves_burdened, price.per_leaf_burdened)
  size_cost = try charge(group.size, fork.leaves_burdened, price.per_unit_carried)
  saving - try leaf_cost.checked_add(size_cost)
}

// The price of an amount that's paid for several times. It's none if that overflows.
fn charge(amount: Int, times: Int, unit_price: Size) -> Int? {
  // What's free costs nothing, even if there's too much of it to count.
  if unit_price == 0 { return 0 }
  (try amount.checked_mul(times)).checked_mul(unit_price)
}

// Returns a pair (a, b) for each option a that requires option b.
fn requirements(groups: [Group], group_forks: [List<Fork>], starts: [Size]) -> List<(Int, Int)> {
  var pairs = List<(Int, Int)>()
  for group, own_forks in group_forks {
    // What's available at a fork is available at the forks below it.
    start = starts[group]
    for index, fork in own_forks {
      if fork.parent is some(parent) { pairs.push((start + parent, start + index)) }
    }

    // This group has to be available wherever a dependent is. If a dependent's fork isn't one of
    // this group's, then it's at or below one of this group's users, so that holds already.
    for dependent in groups[group].dependents {
      for index, fork in group_forks[dependent] {
        if forks.find(own_forks, fork.node) is some(own) {
          pairs.push((starts[dependent] + index, start + own))
        }
      }
    }
  }

  pairs
}
