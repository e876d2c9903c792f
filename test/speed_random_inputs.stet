// Checks that no choice of sizes, price or restriction makes a long input take more than five
// seconds. It draws them for three shapes, at the scale that README.md promises.
//
// To search for longer, build it, and run it with the start and the end of a range of seeds.
import homes { Item, Node, Price }
import random { Rng }
import ./support/levels
import ./support/shapes { add_leaves, linked_chain, node, regular_site, spine }
import ./support/timing { expect_quick, five_seconds }

// Each item needs the next, or the first, fourth and ninth after it, or three of the next `reach`.
fn random_chain(edit rng: Rng, length: Size, reach: Size) -> List<Item> {
  sizes = levels.varied(edit rng, length)
  kind = rng.below(4)
  linked_chain(sizes, _ => match kind {
    0 => [1]
    1 => [1, 4, 9]
    else => List.filled_by(3, _ => 1 + rng.below(reach))
  })
}

// A fifth of the nodes have children, and about half of the others are users.
fn random_site(edit rng: Rng, count: Size) -> List<Node> {
  if rng.chance(0.5) { return regular_site(count, "i0", step: 2) }
  List.filled_by(count, at => {
    parent = rng.below(at / 5 + 1)
    node(at, parent, if at >= count / 5 and rng.chance(0.5) { ["i0"] } else { [] })
  })
}

// Each node of a spine, which may branch, has a user and up to four other leaves.
fn random_deep_tree(edit rng: Rng, depth: Size) -> List<Node> {
  branching = if rng.chance(0.7) { 0.0 } else { 0.0002 }
  var nodes = spine(edit rng, depth, branching)
  spread = 1 + 69 * rng.below(2)
  for at, level in levels.varied(edit rng, depth).reversed() {
    add_leaves(edit nodes, at, "i0", idle: (level + rng.below(spread)) / 70)
  }

  nodes
}

// The hard prices are those at which hoisting about breaks even, in all of the tree or a part.
fn close_price(edit rng: Rng, nodes: [Node], items: [Item]) -> Price {
  users = nodes.count(it => not it.needs.is_empty())
  parents = Set.of(nodes.filter_map(it => it.parent))
  idle = max(nodes.size - parents.size - users, 1)
  per_unit_copied = 6_000
  even = match rng.below(3) {
    0 => per_unit_copied * max(users - 1, 1) / idle
    1 => per_unit_copied * (1 + rng.below(3)) / (1 + rng.below(3))
    else => 1 + rng.below(2 * per_unit_copied)
  }

  per_unit_carried = if rng.chance(0.2) { rng.below(even) } else { 0 }
  per_leaf_burdened = (even - per_unit_carried) * items.sum(item => item.size) / items.size
  Price { per_unit_copied, per_leaf_burdened, per_unit_carried }
}

// Holds some of the first half of the items down, or some of the rest up, in ways that can be kept.
fn restrict(edit rng: Rng, nodes: [Node], edit items: [Item]) {
  half = items.size / 2
  for _ in 0..rng.below(1 << rng.below(5)) {
    early = rng.below(1 + (half >> rng.below(8))).clamp(0, half - 1)
    late = items.size - 1 - rng.below(1 + (half >> rng.below(8))).clamp(0, half - 1)
    share = rng.float()
    match rng.below(4) {
      0 => items[early].is_local = true
      1 => items[late].is_single = true
      else => {
        areas = nodes[1..].filter(it => not it.needs.is_empty() or rng.chance(share.powi(3)))
        items[early].areas = areas.map(area => area.name)
      }
    }
  }
}

// Draws a price, and half the time some restrictions.
fn try_shape(edit rng: Rng, label: Str, take nodes: List<Node>, take items: List<Item>) {
  price = close_price(edit rng, nodes, items)
  if rng.chance(0.5) { restrict(edit rng, nodes, edit items) }
  expect_quick(label, nodes, items, :priced(price), five_seconds)
}

fn try_seed(seed: Int) {
  var rng = random.new(seed)
  try_shape(
    edit rng,
    "many pages {seed}",
    random_site(edit rng, 1_000),
    random_chain(edit rng, 10_000, 10),
  )
  try_shape(
    edit rng,
    "tiny tree {seed}",
    random_site(edit rng, 15),
    random_chain(edit rng, 240_000, 10),
  )
  try_shape(
    edit rng,
    "deep tree {seed}",
    random_deep_tree(edit rng, 200_000),
    random_chain(edit rng, 4, 3),
  )
}

fn main() {
  seeds = Env.args().map(arg => arg.to_int() else panic("a seed is a number"))
  for seed in (seeds.first() else 0)..(seeds.last() else 10) { try_seed(seed) }

  // In its deep tree, the sweep pays the wrong one of two dependencies at thousands of forks.
  if seeds.is_empty() { try_seed(2259) }
}
