// Compares priced plans with two slow models, which know nothing of forks or groups.
import graph { Network }
import homes { Price, place }
import random
import ./worlds { Mix, World, random_price, random_world, restricted }

// Every placement of one of these can be tried.
fn small_world(edit rng: random.Rng, seed: Size) -> World {
  random_world(edit rng, 4 + seed % 4, 1 + seed % 3)
}

fn larger_world(edit rng: random.Rng, _seed: Size) -> World { random_world(edit rng, 40, 25) }

// One way to place one item.
data Choice {
  homes: List<Int>,
  // A bit for each node that finds the item.
  served: Int,
  cost: Int,
}

fn cost_of(world: World, item: Int, homes: [Int], price: Price) -> Int {
  needing = world.all_needing(item)
  burdened =
    world.leaves().count(leaf => world.finds(leaf, homes) and not world.finds(leaf, needing))
  size = world.sizes[item]
  max(homes.size - 1, 0) * size * price.per_unit_copied
    + burdened * (price.per_leaf_burdened + size * price.per_unit_carried)
}

// Every allowed set of homes that serves the nodes that name the item, with no home above another.
fn choices_for(world: World, item: Int, price: Price) -> List<Choice> {
  nodes = world.all_nodes()
  var choices = List<Choice>()
  for bits in 0..1 << nodes.size {
    homes = nodes.filter(node => ((bits >> node) & 1) == 1)
    if not world.allows(item, homes) { continue }
    if homes.any(a => homes.any(b => a != b and world.is_at_or_above(a, b))) { continue }
    if nodes.any(node => world.needs[node].has(item) and not world.finds(node, homes)) { continue }
    served = nodes.filter(node => world.finds(node, homes)).sum(node => 1 << node)
    choices.push(Choice { homes, served, cost: cost_of(world, item, homes, price) })
  }

  choices
}

// Tries every combination of choices in which each copy finds its dependencies. It's none if there
// isn't one.
fn cheapest_by_trying_all(world: World, price: Price) -> List<List<Int>>? {
  var placements: List<List<Choice>> = [[]]
  for item in 0..world.sizes.size {
    choices = choices_for(world, item, price)
    placements = placements.flat_map(earlier => {
      choices.filter(choice => fits(world, earlier, choice)).map(choice => earlier + [choice])
    })
  }

  // Lower homes serve fewer nodes, so their bits add up to less.
  winner = try placements.min_by(all => {
    (all.sum(it => it.cost), all.sum(it => it.homes.size), all.sum(it => it.served))
  })

  winner.map(choice => choice.homes)
}

fn fits(world: World, earlier: [Choice], choice: Choice) -> Bool {
  item = earlier.size
  for other, theirs in earlier {
    if world.dependencies[item].has(other) and (choice.served & ~theirs.served) != 0 {
      return false
    }

    if world.dependencies[other].has(item) and (theirs.served & ~choice.served) != 0 {
      return false
    }
  }

  true
}

test "the plan is the best of all placements, ties included" {
  for seed in 0..600 {
    var rng = random.new(seed)
    world = small_world(edit rng, seed)
    price = random_price(edit rng)
    plan = place(world.nodes(), world.items(), :priced(price))
    expect world.homes_in(plan) == cheapest_by_trying_all(world, price)
  }
}

// It's none if the restrictions are refused as impossible.
fn priced_homes(world: World, price: Price) -> List<List<Int>>? {
  plan = place(world.nodes(), world.items(), :priced(price)) catch :cannot_confine(_) {
    return none
  }

  world.homes_in(plan)
}

// How many plans a mix of restrictions changed, and how many it made impossible. A test would show
// little if either were rare.
data Effects { changed: Int = 0, refused: Int = 0 }

// Expects each restricted world to get the model's homes, or to be refused if the model has none.
fn compare_restricted(
  mix: Mix,
  seeds: Size,
  world_for: fn(edit random.Rng, Size) -> World,
  model: fn(World, Price) -> List<List<Int>>?,
) -> Effects {
  var effects = Effects {}
  for seed in 0..seeds {
    var rng = random.new(seed)
    free = world_for(edit rng, seed)
    world = restricted(edit rng, free, mix)
    price = random_price(edit rng)
    homes = priced_homes(world, price)
    expect homes == model(world, price)

    // Only what the mix is named for counts as its effect.
    without_mix = match mix {
      :single_and_confined => free
      :mainly_local => World { ..world, locals: [] }
    }

    if homes == priced_homes(without_mix, price) { continue }
    if homes is none { effects.refused += 1 } else { effects.changed += 1 }
  }

  effects
}

test "with single and confined items, a plan is the best allowed, or is refused if none is" {
  effects = compare_restricted(:single_and_confined, 2000, small_world, cheapest_by_trying_all)
  expect effects.changed >= 50 and effects.refused >= 50
}

test "with local items, a plan is the best allowed, or is refused if none is" {
  effects = compare_restricted(:mainly_local, 2000, small_world, cheapest_by_trying_all)
  expect effects.changed >= 50 and effects.refused >= 20
}

// For inputs that are too large to try every placement, this cuts a network with a point for every
// item at every node. The points on the source's side are where the item is found. Of the cuts that
// tie, it's the one with the fewest such points, which has the lowest homes.
fn cheapest_by_cutting(world: World, price: Price) -> List<List<Int>>? {
  nodes = world.all_nodes()
  source = nodes.size * world.sizes.size
  sink = source + 1
  uncuttable = 4_000_000_000

  // A unit of cost outweighs any number of copies, so they only settle ties.
  unit = source + 1
  var edges = List<(Int, Int, Int)>()
  for item, size in world.sizes {
    first = item * nodes.size

    // One copy can only serve all its users if it's found where their paths meet.
    if world.singles.has(item)
        and world.lowest_common_ancestor(world.all_needing(item)) is some(top) {
      edges.push((source, first + top, uncuttable))
    }

    // A node that doesn't need a local item can't hold it, so it only finds it if its parent does.
    if world.locals.has(item) {
      needing = world.all_needing(item)
      for node in nodes.filter(it => not needing.has(it)) {
        above = world.parents[node].map(parent => first + parent) else sink
        edges.push((first + node, above, uncuttable))
      }
    }

    for node in nodes {
      // A node holds a copy if it finds the item and its parent doesn't.
      children = nodes.filter(child => world.parents[child] == node)
      carrying = if children.is_empty() {
        price.per_leaf_burdened + size * price.per_unit_carried
      } else {
        0
      }

      cost = (1 - children.size) * (size * price.per_unit_copied * unit + 1) + carrying * unit
      edges.push(if cost > 0 { (first + node, sink, cost) } else { (source, first + node, -cost) })

      if world.needs[node].has(item) { edges.push((source, first + node, uncuttable)) }
      if world.is_outside(node, item) { edges.push((first + node, sink, uncuttable)) }
      for child in children { edges.push((first + node, first + child, uncuttable)) }
      for needed in world.dependencies[item] {
        edges.push((first + node, needed * nodes.size + node, uncuttable))
      }
    }
  }

  network = Network.from_edges(sink + 1, edges.map(edge => (edge.0, edge.1)))
    else panic("every edge joins two points")
  flow = network.max_flow(source, sink, edges.map(edge => u32(edge.2)))
  if flow.total >= uncuttable { return none }
  is_found = flow.is_source_side
  List.filled_by(world.sizes.size, item => {
    found = nodes.filter(node => is_found[item * nodes.size + node])
    found.filter(node => not (world.parents[node] is some(parent) and found.has(parent)))
  })
}

test "the two models agree, ties included" {
  for seed in 0..200 {
    var rng = random.new(seed)
    world = small_world(edit rng, seed)
    price = random_price(edit rng)
    for it in [world] + Mix.all.map(mix => restricted(edit rng, world, mix)) {
      expect cheapest_by_cutting(it, price) == cheapest_by_trying_all(it, price)
    }
  }
}

test "a larger plan is the one that a cut of the whole network finds, ties included" {
  var mixed_plans = 0
  for seed in 0..100 {
    var rng = random.new(seed)
    world = larger_world(edit rng, seed)
    price = random_price(edit rng)
    homes = world.homes_in(place(world.nodes(), world.items(), :priced(price)))
    expect homes == cheapest_by_cutting(world, price)
    if homes.any(nodes => nodes == [0]) and homes.any(nodes => nodes.size > 1) { mixed_plans += 1 }
  }

  // The test would show little if the prices made every decision the same.
  expect mixed_plans >= 30
}

test "with single and confined items, a larger plan or refusal agrees with a cut of the network" {
  effects = compare_restricted(:single_and_confined, 200, larger_world, cheapest_by_cutting)
  expect effects.changed >= 50 and effects.refused >= 20
}

test "with local items, a larger plan or refusal agrees with a cut of the network" {
  effects = compare_restricted(:mainly_local, 200, larger_world, cheapest_by_cutting)
  expect effects.changed >= 50 and effects.refused >= 10
}

test "a deep tree's plan agrees with a cut of the network, where 0s and 1s make many ties" {
  for seed in 0..200 {
    var rng = random.new(seed)
    var world = random_world(edit rng, 50, 8)
    for node in 1..world.parents.size { world.parents[node] = max(node - 1 - rng.below(5), 0) }
    for edit size in world.sizes { size = rng.below(2) }
    for node in world.all_nodes() {
      if world.parents.has(node) and rng.chance(0.9) { world.needs[node].clear() }
    }

    price = Price { per_unit_copied: rng.below(2), per_leaf_burdened: rng.below(2) }
    homes = world.homes_in(place(world.nodes(), world.items(), :priced(price)))
    expect homes == cheapest_by_cutting(world, price)
  }
}

test "only the ratios matter, however large the sizes and the prices are" {
  for seed in 0..300 {
    var rng = random.new(seed)
    world = larger_world(edit rng, seed)
    var price = random_price(edit rng)

    // The price of a burden grows with both of these, so it's dropped if it wouldn't be a Size.
    size_shift = rng.below(54)
    price_shift = rng.below(54)
    if size_shift + price_shift > 53 { price.per_leaf_burdened = 0 }

    larger = World { ..world, sizes: world.sizes.map(size => Size(size << size_shift)) }
    dearer = Price {
      per_unit_copied: price.per_unit_copied << price_shift,
      per_leaf_burdened: (price.per_leaf_burdened << size_shift) << price_shift,
      per_unit_carried: price.per_unit_carried << price_shift,
    }

    expect larger.homes_in(place(larger.nodes(), larger.items(), :priced(dearer)))
      == world.homes_in(place(world.nodes(), world.items(), :priced(price)))
  }
}
