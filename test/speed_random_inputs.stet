// Checks that no choice of sizes, price or restriction makes a long input take more than five
// seconds. It draws them for three shapes, at the scale that README.md promises.
//
// To search for longer, build it, and run it with the start and the end of a range of seeds.
import homes { Item, Node, Price }
import random { Rng }
import ./support/timing { expect_quick, five_seconds }

// Numbers from 0 to about 200, which fall in steps, drift, are drawn at random or hardly vary.
fn levels(edit rng: Rng, count: Size) -> List<Size> {
  runs = 2 + rng.below(1 << rng.below(6))
  var marks = List.filled_by(runs + 1, _ => rng.below(201))
  if rng.chance(0.7) { marks.sort_by(mark => -mark) }
  noise = if rng.chance(0.5) { 0 } else { rng.below(50) }
  kind = rng.below(4)
  List.filled_by(count, at => {
    run = at * runs / count
    level = match kind {
      0 => marks[run]
      1 => marks[run] + (marks[run + 1] - marks[run]) * (at * runs % count) / count
      2 => rng.below(201)
      else => 95 + rng.below(11)
    }

    max(level + rng.below(2 * noise + 1) - noise, 0)
  })
}

// Each item needs the next, or the first, fourth and ninth after it, or three of the next `reach`.
fn chain(edit rng: Rng, length: Size, reach: Size) -> List<Item> {
  sizes = levels(edit rng, length)
  kind = rng.below(4)
  List.filled_by(length, at => {
    steps: List<Int> = match kind {
      0 => [1]
      1 => [1, 4, 9]
      else => List.filled_by(3, _ => 1 + rng.below(reach))
    }

    needs = steps.filter(step => at + step < length).map(step => "i{at + step}")
    Item { name: "i{at}", size: sizes[at], needs }
  })
}

fn node(index: Int, parent: Int, is_user: Bool = false) -> Node {
  Node {
    name: "n{index}",
    parent: if index == 0 { none } else { "n{parent}" },
    needs: if is_user { ["i0"] } else { [] },
  }
}

// A fifth of the nodes have children, and about half of the others are users.
fn site(edit rng: Rng, count: Size) -> List<Node> {
  is_regular = rng.chance(0.5)
  List.filled_by(count, at => {
    parent = if is_regular { (at - 1) / 5 } else { rng.below(at / 5 + 1) }
    node(at, parent, at >= count / 5 and if is_regular { at % 2 == 0 } else { rng.chance(0.5) })
  })
}

// Each node of a spine, which may branch, has a user and up to four other leaves.
fn deep_tree(edit rng: Rng, depth: Size) -> List<Node> {
  branching = if rng.chance(0.7) { 0.0 } else { 0.0002 }
  var nodes = List.filled_by(depth, at => {
    node(at, if at > 0 and rng.chance(branching) { rng.below(at) } else { at - 1 })
  })

  spread = 1 + 69 * rng.below(2)
  for at, level in levels(edit rng, depth).reversed() {
    nodes.push(node(nodes.size, at, is_user: true))
    for _ in 0..(level + rng.below(spread)) / 70 { nodes.push(node(nodes.size, at)) }
  }

  nodes
}

// The hard prices are those at which hoisting about breaks even, in all of the tree or a part.
fn close_price(edit rng: Rng, nodes: [Node], items: [Item]) -> Price {
  users = nodes.count(it => not it.needs.is_empty())
  parents = Set.of(nodes.filter_map(it => it.parent))
  idle = max(nodes.size - parents.size - users, 1)
  per_unit_copied = 6_000
  even = match rng.below(3) {
    0 => per_unit_copied * max(users - 1, 1) / idle
    1 => per_unit_copied * (1 + rng.below(3)) / (1 + rng.below(3))
    else => 1 + rng.below(2 * per_unit_copied)
  }

  per_unit_carried = if rng.chance(0.2) { rng.below(even) } else { 0 }
  per_leaf_burdened = (even - per_unit_carried) * items.sum(item => item.size) / items.size
  Price { per_unit_copied, per_leaf_burdened, per_unit_carried }
}

// Holds some of the first half of the items down, or some of the rest up, in ways that can be kept.
fn restrict(edit rng: Rng, nodes: [Node], edit items: [Item]) {
  half = items.size / 2
  for _ in 0..rng.below(1 << rng.below(5)) {
    early = rng.below(1 + (half >> rng.below(8))).clamp(0, half - 1)
    late = items.size - 1 - rng.below(1 + (half >> rng.below(8))).clamp(0, half - 1)
    share = rng.float()
    match rng.below(4) {
      0 => items[early].is_local = true
      1 => items[late].is_single = true
      else => {
        areas = nodes[1..].filter(it => not it.needs.is_empty() or rng.chance(share.powi(3)))
        items[early].areas = areas.map(area => area.name)
      }
    }
  }
}

// Draws a price, and half the time some restrictions.
fn try_shape(edit rng: Rng, label: Str, take nodes: List<Node>, take items: List<Item>) {
  price = close_price(edit rng, nodes, items)
  if rng.chance(0.5) { restrict(edit rng, nodes, edit items) }
  expect_quick(label, nodes, items, :priced(price), five_seconds)
}

fn try_seed(seed: Int) {
  var rng = random.new(seed)
  try_shape(edit rng, "many pages {seed}", site(edit rng, 1_000), chain(edit rng, 10_000, 10))
  try_shape(edit rng, "tiny tree {seed}", site(edit rng, 15), chain(edit rng, 240_000, 10))
  try_shape(edit rng, "deep tree {seed}", deep_tree(edit rng, 200_000), chain(edit rng, 4, 3))
}

fn main() {
  seeds = Env.args().map(arg => arg.to_int() else panic("a seed is a number"))
  for seed in (seeds.first() else 0)..(seeds.last() else 10) { try_seed(seed) }

  // In its deep tree, the sweep pays the wrong one of two dependencies at thousands of forks.
  if seeds.is_empty() { try_seed(2259) }
}
