// Checks that a price or a restriction doesn't make a long, thin input slow. Each of these has few
// nodes or few items, so weighing the copies should take about as long as reading the input does.
import homes { Duplication, Item, Node, Price }
import random
import ./support/timing { Limit, expect_quick }

// An item of size 100 breaks even if each copy that it saves burdens one leaf.
const priced: Duplication = :priced(Price { per_unit_copied: 1, per_leaf_burdened: 100 })
const length = 60_000

// How many times as long a price may take. It's 20 at most, and time that grew with the square
// of the length would make it hundreds.
const limit: Limit = :slowdown(40)

fn node(index: Int, parent: Int) -> Node {
  Node { name: "n{index}", parent: if index == 0 { none } else { "n{parent}" } }
}

// Each node of a spine has a leaf that needs the item. Every other one also has a leaf that
// doesn't, and the last has many, so many small savings have to pay for one distant burden.
fn savings_far_from_the_burden() {
  var nodes = List.filled_by(length, index => node(index, index - 1))
  for at in 0..length {
    nodes.push(Node { ..node(nodes.size, at), needs: ["x"] })
    idle = if at == length - 2 { length } else { at % 2 }
    for _ in 0..idle { nodes.push(node(nodes.size, at)) }
  }

  expect_quick("a deep tree with one item", nodes, [Item { name: "x", size: 100 }], priced, limit)
}

// Numbers from 0 to 200, in runs that each drift from one level to another. They're often exactly
// 100, since what breaks even neither stops a saving nor adds to it.
fn drifting(edit rng: random.Rng) -> List<Size> {
  runs = 1 << rng.below(5)
  noise = rng.below(60)
  evenness = rng.float()
  levels = List.filled_by(runs + 1, _ => rng.below(201))
  List.filled_by(length, at => {
    run = at * runs / length
    level = levels[run] + (levels[run + 1] - levels[run]) * (at * runs % length) / length
    if rng.chance(evenness) {
      100
    } else {
      (level + rng.below(2 * noise + 1) - noise).clamp(0, 200)
    }
  })
}

// Two of three leaves need the first item. Each item needs the next, and perhaps another nearby.
fn random_chain(seed: Size) {
  var rng = random.new(seed), nodes = List.filled_by(4, index => node(index, 0))
  for edit page in nodes[1..3] { page.needs.push("i0") }
  reach = 1 + seed % 3
  sizes = drifting(edit rng)
  items = List.filled_by(length, index => Item {
    name: "i{index}",
    size: sizes[index],
    needs: [1, 1 + rng.below(reach)].map(step => "i{min(index + step, length - 1)}"),
  })

  expect_quick("chain {seed}", nodes, items, priced, limit)

  // The head of the chain is held down, and its tail is held up.
  var restricted = copy items
  for _ in 0..1 << rng.below(12) {
    restricted[rng.below(length * 3 / 4)].areas = ["n1", "n2"]
    restricted[length - 1 - rng.below(length / 8)].is_single = true
  }

  expect_quick("restricted chain {seed}", nodes, restricted, priced, limit)

  restricted = items
  for _ in 0..1 << rng.below(16) { restricted[rng.below(length * 3 / 4)].is_local = true }
  expect_quick("local chain {seed}", nodes, restricted, priced, limit)
}

// Each node of a spine, which may branch, has a leaf that needs the first of a few items, and up to
// two leaves that need nothing.
fn random_deep_tree(seed: Size) {
  var rng = random.new(seed)
  branching = if seed % 2 == 0 { 0.0 } else { 0.0002 }
  var nodes = List.filled_by(length, index => {
    node(index, if index > 0 and rng.chance(branching) { rng.below(index) } else { index - 1 })
  })

  for at, level in drifting(edit rng) {
    nodes.push(Node { ..node(nodes.size, at), needs: ["i0"] })
    for _ in 0..(level + rng.below(100)) / 100 { nodes.push(node(nodes.size, at)) }
  }

  count = 1 + seed % 3
  items = List.filled_by(count, index => Item {
    name: "i{index}",
    size: 90 + 10 * rng.below(3),
    needs: ["i{min(index + 1, count - 1)}"],
  })

  expect_quick("deep tree {seed}", nodes, items, priced, limit)

  // One item is confined to each leaf that needs it, and to the lower part of the spine.
  var restricted = copy items
  top = rng.below(length)
  areas = nodes[top..length] + nodes.filter(page => not page.needs.is_empty())
  restricted[rng.below(count)].areas = areas.map(area => area.name)
  expect_quick("confined deep tree {seed}", nodes, restricted, priced, limit)

  restricted = copy items
  restricted[rng.below(count)].is_single = true
  expect_quick("single deep tree {seed}", nodes, restricted, priced, limit)

  restricted = items
  restricted[rng.below(count)].is_local = true
  expect_quick("local deep tree {seed}", nodes, restricted, priced, limit)
}

// Every member of a cycle is confined, and the first has as many areas as there are members. The
// cycle has that many users too, so nothing can afford to go through those for each member.
fn confined_cycle() {
  var nodes = List.filled_by(3, index => node(index, 0))
  for _ in 0..length {
    nodes.push(Node { ..node(nodes.size, 1), needs: ["i0"] })
    nodes.push(node(nodes.size, 2))
  }

  var items = List.filled_by(length, index => Item {
    name: "i{index}",
    size: 1,
    needs: ["i{(index + 1) % length}"],
    areas: ["n0"],
  })

  items[0].areas = nodes.filter(page => page.name == "n1" or page.parent == "n2").map(it => it.name)
  expect_quick("a confined cycle", nodes, items, priced, limit)
}

// Many leaves need the head of a chain, which has only one home, and the root needs the local item
// after it. So each item has one copy, but nothing can afford to list the nodes that need each one.
fn local_chain_with_many_users() {
  var nodes = List.filled_by(length, index => Node { ..node(index, 0), needs: ["i0"] })
  nodes[0].needs = ["i1"]
  items = List.filled_by(length, index => Item {
    name: "i{index}",
    size: 1,
    needs: ["i{min(index + 1, length - 1)}"],
    is_single: index == 0,
    is_local: index > 0,
  })

  expect_quick("a local chain with many users, priced", nodes, items, priced, limit)
  expect_quick("a local chain with many users, forbidden", nodes, items, :forbidden, limit)
}

fn main() {
  for seed in 0..24 {
    random_chain(seed)
    random_deep_tree(seed)
  }

  savings_far_from_the_burden()
  confined_cycle()
  local_chain_with_many_users()
}
