// Decides which forks to hoist each group to, under a price.
//
// Groups can't be decided one at a time. Hoisting one drags its dependencies up with it, which may
// cost more than it saves, or be worth it only when several dependents share that cost. But each
// fork adds a fixed amount to the total, and hoisting to it only requires hoisting to certain other
// forks. So the cheapest placement is a maximum closure, which can be found exactly.
//
// Restrictions only narrow the choices. Pins raise the homes that the forks are drawn between, and
// a fence bars the forks that are outside it.
import graph { Graph }
import ../proofs/costs
import ../proofs/cover { all_find, are_apart, is_in_order }
import ../proofs/limits
import ./bars { barred }
import ./conflicts { are_inside }
import ./cut
import ./fence { Fence }
import ./forks { Fork }
import ./groups { Group }
import ./placing
import ./problems { Problem }
import ./tree { Tree }

// What a placement costs, in any currency. Only the ratios matter. A leaf is burdened by an item if
// the item is on its path from the root, and no node on that path needs it, even through other
// items.
pub data Price {
  // For each unit of size in each copy of an item after its first.
  per_unit_copied: Size,
  // For each leaf that an item burdens, whatever the item's size.
  per_leaf_burdened: Size,
  // For each unit of an item's size, for each leaf that it burdens.
  per_unit_carried: Size = 0,
}

// A Graph holds no more nodes or edges than this.
pub const most_choices = 1 << 30

// Each fork of each group is one option. A group's options begin at its entry in `starts`, which
// ends with how many there are in all.
pub data Options { forks: List<List<Fork>>, starts: List<Size> }

// Returns each group's homes. `unhoisted` has those that it has before any hoist is chosen, at the
// topmost of its users and its `pins`.
internal fn cheapest(
  tree: Tree,
  groups: [Group],
  pins: [List<Size>],
  fences: [Fence],
  take unhoisted: List<List<Size>>,
  price: Price,
) -> List<List<Size>> fails Problem {
  proved require costs.is_unhoisted(unhoisted, pins, tree, groups) and are_inside(unhoisted, fences)
  claim succeeds or fails :costs_too_large or fails :too_many_choices
  claim if fails :costs_too_large {
    tree.parents.size * all_prices(groups, price) > i128.max_value()
  }

  claim if fails :too_many_choices { tree.parents.size * all_links(groups) > most_choices }
  claim if succeeds { costs.is_placement(result, tree, groups) }
  claim if succeeds {
    costs.are_served(pins, result, tree) and are_inside(result, fences)
  }

  claim if succeeds {
    every group, own in result {
      is_in_order(own) and costs.are_at_points(own, (old unhoisted)[group], tree)
    }
  }

  claim if succeeds {
    every other: List<List<Size>> {
      if costs.is_allowed(other, pins, fences, tree, groups) {
        costs.is_as_good(result, other, tree, groups, price)
      }
    }
  }

  options = options_for(tree, unhoisted)
  gains = gains_of(options, groups, fences, price, proof_only(tree.size()))
  requires = requirements(options, groups, most_choices, proof_only(tree.size()))
  spec all_gains = gains
  spec all_requirements = requires
  is_chosen = bars.best(gains, requires, layers_of(options))
  hoists = all_hoists(pins, options, is_chosen)
  homes = placing.with_copies(tree, groups, hoists)
  proof costs.hoists_build_the_homes(
    is_chosen,
    options,
    hoists,
    homes,
    old unhoisted,
    pins,
    tree,
    groups,
  )
  proof costs.built_homes_match_the_set(is_chosen, options, homes, old unhoisted, tree, groups)
  proof costs.built_homes_are_inside(is_chosen, all_gains, options, homes, old unhoisted, fences)
  prove every other: List<List<Size>> {
    if costs.is_allowed(other, pins, fences, tree, groups) {
      costs.is_as_good(homes, other, tree, groups, price)
    }
  } by {
    costs.best_set_is_cheapest(
      is_chosen,
      all_gains,
      all_requirements,
      options,
      homes,
      other,
      old unhoisted,
      pins,
      fences,
      tree,
      groups,
      price,
    )
  }

  homes
}

// It takes `unhoisted` so that it's freed before the solver needs the memory.
fn options_for(tree: Tree, take unhoisted: List<List<Size>>) -> Options {
  proved require every users in unhoisted { is_in_order(users) and are_apart(tree, users) }
  claim result.are_for(tree, old unhoisted)
  claim every own in result.forks { forks.are_within(own, tree.parents.size) }

  var options = Options { forks: [], starts: [0] }
  for index, users in unhoisted {
    own = forks.between(tree, users)
    options.starts.push(options.starts[index] + own.size)
    options.forks.push(own)
  }

  options
}

fn gains_of(
  options: Options,
  groups: [Group],
  fences: [Fence],
  price: Price,
  node_count: ProofOnly<Size>,
) -> List<i128> fails Problem {
  proved require options.are_numbered() and options.forks.size == groups.size
  proved require fences.size == groups.size and every group in groups { group.size >= 0 }
  proved require every own in options.forks { forks.are_within(own, node_count) }
  claim if succeeds {
    options.have_gains(result, groups, price) and options.have_bars(result, fences)
  }

  claim if succeeds { bars.savings(result) <= i128.max_value() }
  claim succeeds
    or (fails :costs_too_large and node_count * all_prices(groups, price) > i128.max_value())

  var gains = List<i128>(), total: i128 = 0
  for index, group in groups {
    invariant gains.size == options.starts[index]
    invariant total == bars.savings(gains)
    invariant total <= node_count * all_prices(groups[..index], price)
    invariant every done in 0..index {
      every at, fork in options.forks[done] {
        options.starts[done] + at < gains.size
          and is_gain_of(gains[options.starts[done] + at], fork, groups[done], fences[done], price)
      }
    }

    spec before = gains
    spec total_before = total
    proof limits.group_is_under(options.forks[index], groups, index, node_count, price)
    for at, fork in options.forks[index] {
      invariant gains.size == before.size + at
        and every option, it in before { gains[option] == it }
      invariant total == bars.savings(gains)
      invariant every done in 0..at {
        is_gain_of(
          gains[before.size + done],
          options.forks[index][done],
          group,
          fences[index],
          price,
        )
      }

      invariant total
        <= total_before + limits.saved(options.forks[index][..at]) * per_copy(group, price)

      proof limits.fork_is_under(options.forks[index], at, group, node_count, price)
      amount = if fences[index].keeps_out(fork.node) {
        barred
      } else {
        gain_at(fork, group, price) else fail :costs_too_large
      }

      total = total.checked_add(max(amount, 0)) else fail :costs_too_large
      gains.push(amount)
    }
  }

  gains
}

// What hoisting to a fork saves, less what it costs. It's none if either overflows.
fn gain_at(fork: Fork, group: Group, price: Price) -> i128? {
  claim if result is some(amount) { amount == gain(fork, group, price) }
  claim if group.size >= 0 {
    if result is some(amount) {
      barred < amount <= fork.copies_saved * per_copy(group, price)
    } else {
      fork.copies_saved * per_copy(group, price) > i128.max_value()
        or fork.leaves_burdened * per_leaf(group, price) > i128.max_value()
    }
  }

  saving = try charge(group.size, fork.copies_saved, price.per_unit_copied)
  leaf_cost = try charge(group.items.size, fork.leaves_burdened, price.per_leaf_burdened)
  size_cost = try charge(group.size, fork.leaves_burdened, price.per_unit_carried)
  saving - try leaf_cost.checked_add(size_cost)
}

// The price of an amount that's paid for several times. It's none if that overflows.
fn charge(amount: Int, times: Size, unit_price: Size) -> i128? {
  spec exact = amount * times * unit_price

  claim if result is some(cost) { cost == exact }
  claim if amount >= 0 { (result is none) == (exact > i128.max_value()) }

  (i128(amount) * times).checked_mul(unit_price)
}

// Returns an edge from each option to each one that it requires, unless there are more than `limit`
// options or edges.
fn requirements(
  options: Options,
  groups: [Group],
  limit: Size,
  node_count: ProofOnly<Size>,
) -> Graph fails Problem {
  proved require options.are_numbered() and options.forks.size == groups.size
  proved require every own in options.forks {
    every j in 0..own.size {
      every i in 0..j { own[i].node < own[j].node }
    }
  }

  proved require every own in options.forks { own.size <= node_count }
  claim if succeeds { options.have_requirements(result, groups) }
  claim succeeds or (fails :too_many_choices and node_count * all_links(groups) > limit)

  var pairs = List<(Int, Int)>()
  for group in 0..groups.size {
    invariant every set: List<Bool> {
      keeps_pairs(set, pairs) == every done in 0..group { options.allow_group(set, groups, done) }
    }

    invariant max(pairs.size, options.starts[group]) <= node_count * all_links(groups[..group])

    spec before = pairs.size
    add_lower_forks(options, group, edit pairs)
    for at, dependent in groups[group].dependents {
      invariant every set: List<Bool> {
        keeps_pairs(set, pairs)
          == ((every done in 0..group { options.allow_group(set, groups, done) })
            and options.reach_down(set, group)
            and every done in 0..at { options.follow(set, groups[group].dependents[done], group) })
      }

      invariant pairs.size <= before + node_count * (1 + at)

      add_shared_forks(options, dependent, group, edit pairs)
    }
  }

  count = options.starts[groups.size]
  if max(count, pairs.size) > limit { fail :too_many_choices }
  Graph.from_edges(count, pairs) else panic("each pair joins two options, and a Graph holds them")
}

// What's available at a fork is available at the forks below it.
fn add_lower_forks(options: Options, group: Size, edit pairs: List<(Int, Int)>) {
  proved require options.are_numbered() and group < options.forks.size
  claim every set: List<Bool> {
    keeps_pairs(set, pairs) == (keeps_pairs(set, old pairs) and options.reach_down(set, group))
  }

  claim pairs.size <= old pairs.size + options.forks[group].size

  start = options.starts[group]
  for index, fork in options.forks[group] {
    if fork.parent is some(parent) { pairs.push((start + parent, start + index)) }
  }
}

// A group has to be available wherever a dependent is. If a dependent's fork isn't one of the
// group's, then it's at or below one of the group's users, so that holds already.
fn add_shared_forks(options: Options, dependent: Size, group: Size, edit pairs: List<(Int, Int)>) {
  proved require options.are_numbered() and group < options.forks.size
  proved require every j in 0..options.forks[group].size {
    every i in 0..j { options.forks[group][i].node < options.forks[group][j].node }
  }

  claim every set: List<Bool> {
    keeps_pairs(set, pairs)
      == (keeps_pairs(set, old pairs) and options.follow(set, dependent, group))
  }

  claim dependent < options.forks.size
    and pairs.size <= old pairs.size + options.forks[dependent].size

  for index, fork in options.forks[dependent] {
    if forks.find(options.forks[group], fork.node) is some(own) {
      pairs.push((options.starts[dependent] + index, options.starts[group] + own))
    }
  }
}

// Returns each option's layer for the solver, which is the number of its group.
fn layers_of(options: Options) -> List<u32> {
  var layers = List<u32>()
  for group, end in options.starts[1..] { layers.grow_to(end, u32(group)) }
  layers
}

// Returns each group's pins, and the nodes of its chosen forks.
fn all_hoists(pins: [List<Size>], options: Options, is_chosen: [Bool]) -> List<List<Size>> {
  proved require options.are_numbered() and pins.size == options.forks.size
  claim result.size == options.forks.size
  claim every group, nodes in result {
    are_hoists(nodes, pins[group], options.forks[group], options.starts[group], is_chosen)
  }

  var hoists = List<List<Size>>()
  for group, own in options.forks {
    var nodes = copy pins[group]
    for index, fork in own {
      if is_chosen[options.starts[group] + index] { nodes.push(fork.node) }
    }

    hoists.push(nodes)
  }

  hoists
}

pub spec fn Options.are_numbered(self) -> Bool {
  @starts.size == @forks.size + 1
    and @starts[0] == 0
    and every group, own in @forks { @starts[group + 1] == @starts[group] + own.size }
}

pub spec fn Options.count(self) -> Int { @starts.last() else 0 }

pub spec fn Options.are_for(self, tree: Tree, unhoisted: [List<Size>]) -> Bool {
  @are_numbered() and @forks.size == unhoisted.size and every group, users in unhoisted {
    forks.are_forks_of(@forks[group], tree, users) and every homes: List<Size> {
      if are_apart(tree, homes) and all_find(tree, users, homes) {
        forks.counts_hold(@forks[group], tree, users, homes)
      }
    }
  }
}

pub spec fn per_copy(group: Group, price: Price) -> Int { group.size * price.per_unit_copied }

pub spec fn per_leaf(group: Group, price: Price) -> Int {
  group.items.size * price.per_leaf_burdened + group.size * price.per_unit_carried
}

// What one copy and one burdened leaf of every group would cost.
pub spec fn all_prices(groups: [Group], price: Price) -> Int {
  groups.sum(group => per_copy(group, price) + per_leaf(group, price))
}

// How many links one node could have: one to each group from the fork above, and one from each
// dependent.
pub spec fn all_links(groups: [Group]) -> Int { groups.sum(group => 1 + group.dependents.size) }

pub spec fn gain(fork: Fork, group: Group, price: Price) -> Int {
  fork.copies_saved * per_copy(group, price) - fork.leaves_burdened * per_leaf(group, price)
}

spec fn is_gain_of(amount: i128, fork: Fork, group: Group, fence: Fence, price: Price) -> Bool {
  if fence.bars(fork.node) { amount == barred } else { barred < amount == gain(fork, group, price) }
}

pub spec fn Options.have_gains(self, gains: [i128], groups: [Group], price: Price) -> Bool {
  @are_numbered()
    and @forks.size == groups.size
    and gains.size == @count()
    and every group, own in @forks {
      every at, fork in own {
        @starts[group] + at < gains.size
          and (gains[@starts[group] + at] == barred
            or gains[@starts[group] + at] == gain(fork, groups[group], price))
      }
    }
}

pub spec fn Options.have_bars(self, gains: [i128], fences: [Fence]) -> Bool {
  @are_numbered() and @forks.size == fences.size and every group, own in @forks {
    every at, fork in own {
      @starts[group] + at < gains.size
        and (gains[@starts[group] + at] == barred) == fences[group].bars(fork.node)
    }
  }
}

pub spec fn Options.have_requirements(self, requires: Graph, groups: [Group]) -> Bool {
  requires.node_count == @count() and every set: List<Bool> {
    if set.size == @count() { cut.is_closed(set, requires) == @allow(set, groups) }
  }
}

// Whether a set of options has all that its members require.
pub spec fn Options.allow(self, set: [Bool], groups: [Group]) -> Bool {
  every group in 0..groups.size { @allow_group(set, groups, group) }
}

pub spec fn Options.allow_group(self, set: [Bool], groups: [Group], group: Int) -> Bool {
  0 <= group < groups.size
    and @reach_down(set, group)
    and every dependent in groups[group].dependents { @follow(set, dependent, group) }
}

pub spec fn Options.reach_down(self, set: [Bool], group: Int) -> Bool {
  0 <= group < @forks.size and group < @starts.size and every at, fork in @forks[group] {
    if fork.parent is some(parent) { entails(set, @starts[group] + parent, @starts[group] + at) }
  }
}

pub spec fn Options.follow(self, set: [Bool], dependent: Int, group: Int) -> Bool {
  if not (0 <= min(dependent, group) and max(dependent, group) < min(@forks.size, @starts.size)) {
    return true
  }

  every index, fork in @forks[dependent] {
    every at, it in @forks[group] {
      if it.node == fork.node {
        entails(set, @starts[dependent] + index, @starts[group] + at)
      }
    }
  }
}

pub spec fn has_option(set: [Bool], option: Int) -> Bool { 0 <= option < set.size and set[option] }

pub spec fn entails(set: [Bool], option: Int, required: Int) -> Bool {
  has_option(set, required) or not has_option(set, option)
}

spec fn keeps_pairs(set: [Bool], pairs: [(Int, Int)]) -> Bool {
  every pair in pairs { entails(set, pair.0, pair.1) }
}

pub spec fn are_hoists(nodes: [Size], pins: [Size], own: [Fork], start: Int, set: [Bool]) -> Bool {
  (every pin in pins { nodes.has(pin) })
    and (every at, fork in own {
      if has_option(set, start + at) { nodes.has(fork.node) }
    })
    and every node in nodes {
      pins.has(node) or any at, fork in own { fork.node == node and has_option(set, start + at) }
    }
}
