// Checks that a price or a restriction doesn't make a long, thin input slow. Each of these has few
// nodes or few items, so weighing the copies should take about as long as reading the input does.
import homes { Duplication, Item, Price }
import random
import ./support/levels
import ./support/shapes { add_leaves, cycle, flat_tree, linked_chain, node, spine }
import ./support/timing { Limit, expect_quick }

// An item of size 100 breaks even if each copy that it saves burdens one leaf.
const priced: Duplication = :priced(Price { per_unit_copied: 1, per_leaf_burdened: 100 })
const length = 60_000

// How many times as long a price may take. It's 20 at most, and time that grew with the square
// of the length would make it hundreds.
const limit: Limit = :slowdown(40)

// Each item needs those that are some steps after it, or the last one if that's nearer.
fn capped_chain(sizes: [Size], steps_from: fn(Int) -> List<Int>) -> List<Item> {
  linked_chain(sizes, at => steps_from(at).map(step => min(step, sizes.size - 1 - at)))
}

// Each node of a spine has a leaf that needs the item. Every other one also has a leaf that
// doesn't, and the last has many, so many small savings have to pay for one distant burden.
fn savings_far_from_the_burden() {
  var nodes = List.filled_by(length, index => node(index, index - 1))
  for at in 0..length {
    add_leaves(edit nodes, at, "x", idle: if at == length - 2 { length } else { at % 2 })
  }

  expect_quick("a deep tree with one item", nodes, [Item { name: "x", size: 100 }], priced, limit)
}

// Two of three leaves need the first item. Each item needs the next, and perhaps another nearby.
fn random_chain(seed: Size) {
  var rng = random.new(seed), nodes = flat_tree(3)
  for edit page in nodes[1..3] { page.needs.push("i0") }
  reach = 1 + seed % 3
  sizes = levels.often_even(edit rng, length)
  items = capped_chain(sizes, _ => [1, 1 + rng.below(reach)])
  expect_quick("chain {seed}", nodes, items, priced, limit)

  // The head of the chain is held down, and its tail is held up.
  var restricted = copy items
  for _ in 0..1 << rng.below(12) {
    restricted[rng.below(length * 3 / 4)].areas = ["n1", "n2"]
    restricted[length - 1 - rng.below(length / 8)].is_single = true
  }

  expect_quick("restricted chain {seed}", nodes, restricted, priced, limit)

  restricted = items
  for _ in 0..1 << rng.below(16) { restricted[rng.below(length * 3 / 4)].is_local = true }
  expect_quick("local chain {seed}", nodes, restricted, priced, limit)
}

// Each node of a spine, which may branch, has a leaf that needs the first of a few items, and up to
// two leaves that need nothing.
fn random_deep_tree(seed: Size) {
  var rng = random.new(seed)
  var nodes = spine(edit rng, length, branching: if seed % 2 == 0 { 0.0 } else { 0.0002 })
  for at, level in levels.often_even(edit rng, length) {
    add_leaves(edit nodes, at, "i0", idle: (level + rng.below(100)) / 100)
  }

  count = 1 + seed % 3
  items = capped_chain(List.filled_by(count, _ => 90 + 10 * rng.below(3)), _ => [1])
  expect_quick("deep tree {seed}", nodes, items, priced, limit)

  // One item is confined to each leaf that needs it, and to the lower part of the spine.
  var restricted = copy items
  top = rng.below(length)
  areas = nodes[top..length] + nodes.filter(page => not page.needs.is_empty())
  restricted[rng.below(count)].areas = areas.map(area => area.name)
  expect_quick("confined deep tree {seed}", nodes, restricted, priced, limit)

  restricted = copy items
  restricted[rng.below(count)].is_single = true
  expect_quick("single deep tree {seed}", nodes, restricted, priced, limit)

  restricted = items
  restricted[rng.below(count)].is_local = true
  expect_quick("local deep tree {seed}", nodes, restricted, priced, limit)
}

// Every member of a cycle is confined, and the first has as many areas as there are members. The
// cycle has that many users too, so nothing can afford to go through those for each member.
fn confined_cycle() {
  var nodes = flat_tree(2)
  for _ in 0..length {
    nodes.push(node(nodes.size, 1, ["i0"]))
    nodes.push(node(nodes.size, 2))
  }

  var items = cycle(length)
  for edit member in items { member.areas = ["n0"] }
  items[0].areas = nodes.filter(page => page.name == "n1" or page.parent == "n2").map(it => it.name)
  expect_quick("a confined cycle", nodes, items, priced, limit)
}

// Many leaves need the head of a chain, which has only one home, and the root needs the local item
// after it. So each item has one copy, but nothing can afford to list the nodes that need each one.
fn local_chain_with_many_users() {
  var nodes = List.filled_by(length, index => node(index, 0, ["i0"]))
  nodes[0].needs = ["i1"]
  var items = capped_chain(List.filled(length, Size(1)), _ => [1])
  items[0].is_single = true
  for edit later in items[1..] { later.is_local = true }
  expect_quick("a local chain with many users, priced", nodes, items, priced, limit)
  expect_quick("a local chain with many users, forbidden", nodes, items, :forbidden, limit)
}

fn main() {
  for seed in 0..24 {
    random_chain(seed)
    random_deep_tree(seed)
  }

  savings_far_from_the_burden()
  confined_cycle()
  local_chain_with_many_users()
}
