// Checks plans for random inputs against the rules of placement and reporting in NOTES.md.
import homes { Cause, Conflict, Duplication, Home, Item, ItemCopy, Node, Plan, User, place }
import random
import ./worlds { World, number, random_price, random_world, restricted }

fn expect_sound(world: World, plan: Plan) {
  homes = world.homes_in(plan)
  for node, needs in world.needs {
    for item in needs { expect world.finds(node, homes[item]) }
  }

  for item, nodes in homes {
    expect world.allows(item, nodes)
    for node in nodes {
      for dependency in world.dependencies[item] { expect world.finds(node, homes[dependency]) }
      expect nodes.count(other => world.is_at_or_above(other, node)) == 1
    }
  }
}

fn expect_true_loads(world: World, plan: Plan) {
  homes = world.homes_in(plan)
  expect plan.loads.keys().map(name => number(name)).sorted() == world.leaves()
  for leaf in world.leaves() {
    var own = 0, inherited = 0
    for item, size in world.sizes {
      if homes[item].has(leaf) {
        own += size
      } else if world.finds(leaf, homes[item]) {
        inherited += size
      }
    }

    expect plan.loads["{leaf}"].own == own and plan.loads["{leaf}"].inherited == inherited
  }
}

fn node_of(user: User) -> Int {
  match user {
    :node(name) => number(name)
    :item(it) => number(it.node)
  }
}

// Everything that uses an item, other than the item itself.
fn all_users(world: World, homes: [List<Int>], item: Int) -> List<User> {
  needing = world.all_nodes().filter(node => world.needs[node].has(item))
  var users = needing.map(node => User.node("{node}"))
  for other, needed in world.dependencies {
    if other == item or not needed.has(item) { continue }
    for node in homes[other] {
      users.push(:item(ItemCopy { name: "{other}", node: "{node}" }))
    }
  }

  users
}

// A copy names every user that it serves once, less those below a user from outside the item's
// cycle. It's at their lowest common ancestor.
fn expect_true_reasons(world: World, plan: Plan) {
  homes = world.homes_in(plan)
  for item in 0..homes.size {
    users = all_users(world, homes, item)
    hiding = users
      .filter(user => {
        not (user is :item(it) and world.leading_to(number(it.name)).has(item))
      })
      .map(node_of)

    for home in plan.homes["{item}"] {
      expected = users.filter(user => {
        node = node_of(user)
        world.is_at_or_above(number(home.node), node)
          and not hiding.any(upper => upper != node and world.is_at_or_above(upper, node))
      })

      expect home.forced_by.size == expected.size and Set.of(home.forced_by) == Set.of(expected)
      expect world.lowest_common_ancestor(home.forced_by.map(node_of)) == number(home.node)
    }
  }
}

fn leads_to_a_node(plan: Plan, start: Home) -> Bool {
  var users = copy start.forced_by, at = 0
  while at < users.size {
    :item(it) = copy users[at] else return true
    home = plan.homes[it.name].first_where(home => home.node == it.node) else return false
    for user in home.forced_by { users.push_unique(user) }
    at += 1
  }

  false
}

// The names in a depth-first walk that takes siblings as they were given.
fn walk_below(nodes: [Node], parent: Text?) -> List<Text> {
  children = nodes.filter(node => node.parent == parent)
  children.flat_map(child => [child.name] + walk_below(nodes, child.name))
}

fn expect_walk_order(nodes: [Node], plan: Plan) {
  walk = walk_below(nodes, none)
  expect plan.loads.keys() == walk.filter(name => not nodes.any(node => node.parent == name))
  for _, copies in plan.homes {
    names = copies.map(home => home.node)
    expect names == walk.filter(name => names.has(name))
  }
}

fn shuffled_input(edit rng: random.Rng, world: World) -> (List<Node>, List<Item>) {
  var nodes = world.nodes(), items = world.items()
  rng.shuffle(edit nodes)
  rng.shuffle(edit items)
  (nodes, items)
}

// Places a world's nodes and items, given in a random order, and checks all that any plan promises.
fn checked_plan(edit rng: random.Rng, world: World, duplication: Duplication) -> Plan {
  (nodes, items) = shuffled_input(edit rng, world)
  plan = place(nodes, items, duplication)
  expect_sound(world, plan)
  expect_true_loads(world, plan)
  expect_true_reasons(world, plan)
  expect plan.homes.all((_, copies) => copies.all(home => leads_to_a_node(plan, home)))
  expect plan.homes.keys() == items.map(item => item.name)
  expect_walk_order(nodes, plan)
  plan
}

test "with no copies, each item is at the lowest common ancestor of all that need it" {
  for seed in 0..500 {
    var rng = random.new(seed)
    world = random_world(edit rng, 1 + seed % 20, 1 + seed % 7)
    plan = checked_plan(edit rng, world, :forbidden)
    for item, nodes in world.homes_in(plan) {
      expect nodes.size <= 1
      expect nodes.first() == world.lowest_common_ancestor(world.all_needing(item))
    }
  }
}

test "at any price, everyone is served once and the report is true" {
  for seed in 0..500 {
    var rng = random.new(seed)
    world = random_world(edit rng, 1 + seed % 20, 1 + seed % 7)
    price = random_price(edit rng)
    _ = checked_plan(edit rng, world, :priced(price))
  }
}

test "a plan keeps its promises when items have many dependencies, and needs are repeated" {
  for seed in 0..300 {
    var rng = random.new(seed)
    var world = random_world(edit rng, 2 + seed % 20, 2 + seed % 7)
    item_count = world.sizes.size
    for _ in 0..item_count {
      world.dependencies[rng.below(item_count)].push(rng.below(item_count))
      world.needs[rng.below(world.needs.size)].push(rng.below(item_count))
    }

    price = random_price(edit rng)
    _ = checked_plan(edit rng, world, :forbidden)
    _ = checked_plan(edit rng, world, :priced(price))
  }
}

fn expect_true_conflict(world: World, duplication: Duplication, conflict: Conflict) {
  node = number(conflict.node)
  chain = conflict.chain.map(name => number(name))
  last = chain[chain.size - 1]
  expect match conflict.restriction {
    :confined => world.is_outside(node, last)
    :local => world.locals.has(last) and not world.finds(node, world.all_needing(last))
  }

  expect Set.of(chain).size == chain.size
  for at in 1..chain.size { expect world.dependencies[chain[at - 1]].has(chain[at]) }
  expect cause_at(world, duplication, node, chain[0]) == conflict.cause

  // No shorter chain has a cause.
  all_items = List.filled_by(world.sizes.size, item => Int(item))
  var nearer: List<Int> = [last]
  for _ in 1..chain.size {
    expect nearer.all(item => cause_at(world, duplication, node, item) is none)
    nearer += all_items.filter(item => world.dependencies[item].any(it => nearer.has(it)))
  }
}

fn cause_at(world: World, duplication: Duplication, node: Int, item: Int) -> Cause? {
  if world.needs[node].has(item) { return :needed_there }
  has_one_home = duplication is :forbidden or world.singles.has(item)
  is_meeting = world.lowest_common_ancestor(world.all_needing(item)) == node
  if has_one_home and is_meeting { :one_home } else { none }
}

// Whether an item with only one home leads to a local item that nothing on the home's path needs.
fn forces_a_hoist(world: World, duplication: Duplication) -> Bool {
  world.locals.any(local => world.leading_to(local).any(item => {
    (duplication is :forbidden or world.singles.has(item))
      and world.lowest_common_ancestor(world.all_needing(item)) is some(home)
      and not world.finds(home, world.all_needing(local))
  }))
}

type Outcome = planned(Plan) | refused(Conflict)

// Like `checked_plan`, but a world may also be refused, for a reason that's true and always the
// same.
fn checked_outcome(edit rng: random.Rng, world: World, duplication: Duplication) -> Outcome {
  (nodes, items) = shuffled_input(edit rng, world)
  _ = place(nodes, items, duplication) catch :cannot_confine(conflict) {
    expect_true_conflict(world, duplication, conflict)
    expect (conflict.restriction is :local) == forces_a_hoist(world, duplication)
    expect place(nodes, items, duplication) fails :cannot_confine(conflict)
    return :refused(conflict)
  }

  :planned(checked_plan(edit rng, world, duplication))
}

test "with single and confined items, a plan keeps its promises, or else there's a true refusal" {
  var plans = 0, long_chains = Map<Text, Int>()
  for seed in 0..3000 {
    var rng = random.new(seed)
    free = random_world(edit rng, 1 + seed % 20, 1 + seed % 7)
    world = restricted(edit rng, free, :single_and_confined)
    duplication = Duplication.priced(random_price(edit rng))
    match checked_outcome(edit rng, world, duplication) {
      :planned(_) => plans += 1
      :refused(conflict) => if conflict.chain.size > 1 {
        long_chains.increment(conflict.cause.name)
      }
    }
  }

  expect plans >= 1000 and long_chains.size == 2 and long_chains.all((_, count) => count >= 20)
}

test "with no copies, single and confined items move nothing, and only leaving an area is refused" {
  var plans = 0, refusals = 0
  for seed in 0..600 {
    var rng = random.new(seed)
    free = random_world(edit rng, 1 + seed % 20, 1 + seed % 7)
    world = restricted(edit rng, free, :single_and_confined)
    expected = place(free.nodes(), free.items(), :forbidden)
    homes = free.homes_in(expected)
    is_allowed = world.areas.all((item, _) => world.allows(item, homes[item]))
    plan = place(world.nodes(), world.items(), :forbidden) catch :cannot_confine(conflict) {
      expect not is_allowed
      expect_true_conflict(world, :forbidden, conflict)
      refusals += 1
      continue
    }

    expect is_allowed and plan == expected
    plans += 1
  }

  expect plans >= 100 and refusals >= 100
}

// The nodes that need an item, less those below another that does.
fn topmost_needing(world: World, item: Int) -> List<Int> {
  needing = world.all_needing(item)
  needing.filter(node => needing.count(upper => world.is_at_or_above(upper, node)) == 1)
}

test "a local item is at the topmost nodes that need it, or else there's a true refusal" {
  var plans = 0, long_chains = 0, kinds = Map<Text, Int>()
  for seed in 0..3000 {
    var rng = random.new(seed)
    free = random_world(edit rng, 1 + seed % 20, 1 + seed % 7)
    world = restricted(edit rng, free, :mainly_local)
    price = random_price(edit rng)
    duplication: Duplication = if seed % 3 == 0 { :forbidden } else { :priced(price) }
    match checked_outcome(edit rng, world, duplication) {
      :planned(plan) => {
        homes = world.homes_in(plan)
        for item in world.locals { expect homes[item] == topmost_needing(world, item) }
        plans += 1
      }
      :refused(conflict) => {
        kinds.increment(conflict.restriction.name)
        if conflict.restriction is :local and conflict.chain.size > 1 { long_chains += 1 }
      }
    }
  }

  expect plans >= 1000 and long_chains >= 10
  expect kinds.size == 2 and kinds.all((_, count) => count >= 20)
}

test "the order of the nodes and the items doesn't change any home or load" {
  for seed in 0..200 {
    var rng = random.new(seed)
    world = random_world(edit rng, 1 + seed % 20, 1 + seed % 7)
    price = random_price(edit rng)
    plan = place(world.nodes(), world.items(), :priced(price))
    (nodes, items) = shuffled_input(edit rng, world)
    shuffled = place(nodes, items, :priced(price))
    expect world.homes_in(shuffled) == world.homes_in(plan) and shuffled.loads == plan.loads
  }
}
