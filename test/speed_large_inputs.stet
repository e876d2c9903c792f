// Runs large inputs of six shapes, checks what's known of their answers, and prints the times.
import homes { Duplication, Item, Node, Price, place }
import random
import ./support/shapes { chain, cycle, flat_tree, node, regular_site }
import ./support/timing { timed_plan }

const priced: Duplication = :priced(Price { per_unit_copied: 1, per_leaf_burdened: 100 })

// Most are small, and a few are up to 65,536.
fn random_size(edit rng: random.Rng) -> Size { 1 + rng.below(1 << rng.below(17)) }

// Each page needs ten items, and each item needs three others.
fn wide_site(node_count: Size, item_count: Size) {
  var rng = random.new(1)
  var nodes = List.filled_by(node_count, index => node(index, rng.below(index / 5 + 1)))
  for edit page in nodes[node_count / 5..] {
    for _ in 0..10 { page.needs.push("i{rng.below(item_count)}") }
  }

  items = List.filled_by(item_count, index => {
    size = random_size(edit rng)
    shapes.item(index, size, List.filled_by(min(index, 3), _ => Int(rng.below(index))))
  })

  label = "{node_count} nodes and {item_count} items"
  uncopied = timed_plan("{label}, forbidden", nodes, items, :forbidden)
  copied = timed_plan("{label}, priced", nodes, items, priced)
  if uncopied.homes.any((_, homes) => homes.size > 1) { panic("an item was duplicated") }
  if not copied.homes.any((_, homes) => homes.size > 1) { panic("no item was duplicated") }
  for leaf, load in copied.loads {
    before = uncopied.loads[leaf]
    if load.inherited + load.own > before.inherited + before.own { panic("copies added to a load") }
  }

  confine_site("{label}, priced and confined", nodes, items)
  singles = items.map(item => Item { ..item, is_single: rng.chance(0.002) })
  confine_site("{label}, priced with both restrictions", nodes, singles)
  localize_site("{label}, priced and local", nodes, items)
}

// Makes some items local. Those have to stay at pages that need something.
fn localize_site(label: Str, nodes: [Node], take items: List<Item>) {
  var rng = random.new(3)
  for edit item in items { item.is_local = rng.chance(0.01) }
  plan = timed_plan(label, nodes, items, priced)
  needing = Set.of(nodes.filter(page => not page.needs.is_empty()).map(page => page.name))
  for item in items {
    if item.is_local and not plan.homes[item.name].all(home => needing.has(home.node)) {
      panic("a local item was hoisted")
    }
  }
}

// Confines some items to the homes that they'd have if burdens were dearer. So the areas can be
// kept, but they stop many hoists that would pay.
fn confine_site(label: Str, nodes: [Node], take items: List<Item>) {
  var rng = random.new(2)
  lower = place(nodes, items, :priced(Price { per_unit_copied: 1, per_leaf_burdened: 10_000 }))
  for edit item in items {
    if rng.chance(0.01) { item.areas = lower.homes[item.name].map(home => home.node) }
  }

  plan = timed_plan(label, nodes, items, priced)
  parents = Map.of(nodes, node => (node.name, node.parent))
  for item in items {
    if item.is_single and plan.homes[item.name].size > 1 { panic("a single item was copied") }
    areas = Set.of(item.areas else continue)
    for home in plan.homes[item.name] {
      var name = copy home.node
      while not areas.has(name) { name = parents[name] else panic("an item left its areas") }
    }
  }
}

// Every leaf needs the last item, which leads to all the others. So they all go to the root.
fn shared_framework(node_count: Size, item_count: Size) {
  var rng = random.new(1)
  nodes = regular_site(node_count, "i{item_count - 1}", step: 1)
  items = List.filled_by(item_count, index => {
    size = random_size(edit rng)
    if index == 0 { return shapes.item(index, size) }
    shapes.item(index, size, [index - 1, rng.below(index), rng.below(index)])
  })

  for (way, duplication) in [("forbidden", Duplication.forbidden), ("priced", priced)] {
    plan = timed_plan(
      "{node_count} nodes that share {item_count} items, {way}",
      nodes,
      items,
      duplication,
    )
    if plan.homes.any((_, homes) => homes.map(home => home.node) != ["n0"]) {
      panic("an item isn't at the root")
    }
  }
}

// Each item needs the next, and two of three leaves need the first. So some tail of the chain is
// hoisted, and it should be the one that saves the most.
fn long_chain(length: Size) {
  var rng = random.new(1), nodes = flat_tree(3)
  for edit page in nodes[1..3] { page.needs.push("i0") }
  items = chain(List.filled_by(length, _ => rng.below(201)))

  var saved = 0, most_saved = 0, first_hoisted = length
  for index, item in reverse items {
    saved += item.size - 100
    if saved >= most_saved { (most_saved, first_hoisted) = (saved, index) }
  }

  plan = timed_plan("a chain of {length} items, priced", nodes, items, priced)
  for index, item in items {
    if (plan.homes[item.name].size == 1) != (index >= first_hoisted) { panic("the wrong tail") }
  }
}

// Each item needs the next, and the last is confined to a leaf. Another leaf needs the first.
fn long_conflict(length: Size) {
  var nodes = flat_tree(2)
  nodes[1].needs.push("i0")
  var items = chain(List.filled(length, Size(1)))
  for edit item in items { item.areas = ["n0"] }
  items[length - 1].areas = ["n2"]

  start = Clock.monotonic()
  _ = place(nodes, items, priced) catch :cannot_confine(conflict) {
    message = "{conflict}"
    Console.print("a conflict through {length} items: {Clock.monotonic() - start}")
    if conflict.chain != items.map(item => item.name) { panic("the wrong chain") }
    if message.count(" -> ") != length - 1 { panic("the message leaves out part of the chain") }
    return
  }

  panic("an impossible input was placed")
}

// Each item needs the next, and the last needs the first. Two leaves each need one, so all go to
// the root.
fn long_cycle(length: Size) {
  var nodes = flat_tree(2)
  nodes[1].needs.push("i0")
  nodes[2].needs.push("i{length / 2}")
  items = cycle(length)
  for (way, duplication) in [("forbidden", Duplication.forbidden), ("priced", priced)] {
    plan = timed_plan("a cycle of {length} items, {way}", nodes, items, duplication)
    if plan.homes.any((_, homes) => homes.map(home => home.node) != ["n0"]) {
      panic("the cycle was split")
    }
  }
}

// The even nodes make a spine, and each has a leaf. An item is needed by one leaf and by the last.
fn deep_tree(depth: Size) {
  var nodes = List.filled_by(2 * depth, index => node(index, (index - 1) / 2 * 2))
  items = List.filled_by(depth - 1, index => shapes.item(index, 1 << 30))
  for index, item in items {
    nodes[2 * index + 1].needs.push(item.name)
    nodes[2 * depth - 1].needs.push(item.name)
  }

  restricted = List.filled_by(items.size, index => {
    Item { ..items[index], is_single: index % 2 == 0, areas: ["n{2 * index}"] }
  })

  ways = [
    ("forbidden", Duplication.forbidden, items),
    ("priced", priced, items),
    ("priced and restricted", priced, restricted),
  ]

  for (way, duplication, given) in ways {
    plan = timed_plan("a tree {depth} deep, {way}", nodes, given, duplication)
    for index, item in items {
      if plan.homes[item.name].map(home => home.node) != ["n{2 * index}"] {
        panic("the wrong home")
      }
    }
  }

  locals = items.map(item => Item { ..item, is_local: true })
  plan = timed_plan("a tree {depth} deep, priced and local", nodes, locals, priced)
  for index, item in items {
    if plan.homes[item.name].map(home => home.node) != ["n{2 * index + 1}", "n{2 * depth - 1}"] {
      panic("a local item was hoisted")
    }
  }
}

fn main() {
  wide_site(1_000, 10_000)
  wide_site(5_000, 50_000)
  shared_framework(1_000, 10_000)
  long_chain(100_000)
  long_conflict(100_000)
  long_cycle(100_000)
  deep_tree(100_000)
}
