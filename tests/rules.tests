// Checks plans for random inputs against the rules in NOTES.md.
import homes { Plan, User, place }
import random
import ./worlds { World, number, random_price, random_world }

fn expect_sound(world: World, plan: Plan) {
  homes = world.homes_in(plan)
  for node, needs in world.needs {
    for item in needs { expect world.finds(node, homes[item]) }
  }

  for item, nodes in homes {
    for node in nodes {
      for dependency in world.dependencies[item] { expect world.finds(node, homes[dependency]) }
      expect nodes.count(other => world.is_at_or_above(other, node)) == 1
    }
  }
}

fn expect_true_loads(world: World, plan: Plan) {
  homes = world.homes_in(plan)
  expect plan.loads.keys().map(name => number(name)).sorted() == world.leaves()
  for leaf in world.leaves() {
    var own = 0, inherited = 0
    for item, size in world.sizes {
      if homes[item].has(leaf) {
        own += size
      } else if world.finds(leaf, homes[item]) {
        inherited += size
      }
    }

    expect plan.loads["{leaf}"].own == own and plan.loads["{leaf}"].inherited == inherited
  }
}

fn node_of(user: User) -> Int {
  match user {
    :node(name) => number(name)
    :item(it) => number(it.node)
  }
}

fn expect_true_reasons(world: World, plan: Plan) {
  homes = world.homes_in(plan)
  for item in 0..homes.size {
    for home in plan.homes["{item}"] {
      nodes = home.forced_by.map(node_of)
      expect world.lowest_common_ancestor(nodes) == number(home.node)
      for user in home.forced_by {
        expect home.forced_by.count(other => other == user) == 1
        expect match user {
          :node(name) => world.needs[number(name)].has(item)
          :item(it) => world.dependencies[number(it.name)].has(item)
            and homes[number(it.name)].has(number(it.node))
        }
      }
    }

    // A node that needs the item is named, unless another user above it is.
    named = plan.homes["{item}"].flat_map(home => home.forced_by)
    for node, needs in world.needs {
      if not needs.has(item) or named.has(:node("{node}")) { continue }
      expect named.any(user => node_of(user) != node and world.is_at_or_above(node_of(user), node))
    }
  }
}

test "with no copies, each item is at the lowest common ancestor of all that need it" {
  for seed in 0..500 {
    var rng = random.new(seed)
    world = random_world(edit rng, 1 + seed % 20, 1 + seed % 7)
    plan = place(world.nodes(), world.items(), :forbidden)
    expect_sound(world, plan)
    expect_true_loads(world, plan)
    expect_true_reasons(world, plan)
    for item, nodes in world.homes_in(plan) {
      expect nodes.size <= 1
      expect nodes.first() == world.lowest_common_ancestor(world.all_needing(item))
    }
  }
}

test "at any price, everyone is served once and the report is true" {
  for seed in 0..500 {
    var rng = random.new(seed)
    world = random_world(edit rng, 1 + seed % 20, 1 + seed % 7)
    plan = place(world.nodes(), world.items(), :priced(random_price(edit rng)))
    expect_sound(world, plan)
    expect_true_loads(world, plan)
    expect_true_reasons(world, plan)
  }
}

test "the order of the nodes and the items doesn't change any home or load" {
  for seed in 0..200 {
    var rng = random.new(seed)
    world = random_world(edit rng, 1 + seed % 20, 1 + seed % 7)
    price = random_price(edit rng)
    var nodes = world.nodes(), items = world.items()
    plan = place(nodes, items, :priced(price))
    rng.shuffle(edit nodes)
    rng.shuffle(edit items)
    shuffled = place(nodes, items, :priced(price))
    expect world.homes_in(shuffled) == world.homes_in(plan) and shuffled.loads == plan.loads
  }
}
