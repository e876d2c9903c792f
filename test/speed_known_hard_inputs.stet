// Runs the fixed inputs that once took minutes under a price. Each has to get its known plan within
// five seconds.
import homes { Duplication, Item, Node, Plan, Price, place }
import ./support/shapes { chain, linked_chain, node, regular_site }
import ./support/timing { expect_quick, five_seconds }

// Checks the time that a price takes, and returns its plan.
fn try_price(label: Str, nodes: [Node], items: [Item], per_leaf_burdened: Size) -> Plan {
  priced: Duplication = :priced(Price { per_unit_copied: 1, per_leaf_burdened })
  expect_quick("{label}, at {per_leaf_burdened} for each leaf", nodes, items, priced, five_seconds)
  place(nodes, items, priced)
}

fn homes_of(plan: Plan, item: Str) -> List<Text> { plan.homes[item].map(home => home.node) }

fn expect_homes(plan: Plan, items: [Item], nodes: [Text]) {
  expected = nodes.sorted()
  for item in items {
    if homes_of(plan, item.name).sorted() != expected { panic("an item has the wrong homes") }
  }
}

fn needing(nodes: [Node]) -> List<Text> {
  nodes.filter(it => not it.needs.is_empty()).map(it => it.name)
}

// A list in which each of the sizes takes an equal part.
fn in_parts(length: Size, sizes: [Size]) -> List<Size> {
  List.filled_by(length, at => sizes[at * sizes.size / length])
}

// Returns the homes that all the items share.
fn chain_that_many_pages_need() -> List<Text> {
  nodes = regular_site(1_000, "i0", step: 2)
  items = chain(in_parts(10_000, [150, 50]))
  plan = try_price("a chain that 400 pages need", nodes, items, 100)
  shared = homes_of(plan, "i0")
  expect_homes(plan, items, shared)
  if shared.size != 110 or not ["n3", "n5", "n8", "n197", "n200"].all(home => shared.has(home)) {
    panic("the chain has the wrong homes")
  }

  burdened = plan.loads.count((_, load) => load.inherited + load.own > 0) - 400
  cost = items.sum(item => (shared.size - 1) * item.size + burdened * 100)
  if cost != 399_000_000 { panic("the plan has the wrong cost") }

  linked = linked_chain(in_parts(10_000, [150, 50]), _ => [1, 4, 9])
  expect_homes(try_price("the same with more links", nodes, linked, 100), linked, shared)
  expect_homes(try_price("a chain that 400 pages need", nodes, items, 1_000), items, needing(nodes))
  shared
}

fn chain_under_a_restriction(shared: [Text]) {
  nodes = regular_site(1_000, "skin", step: 2)
  skin = Item { name: "skin", size: 10_000_000, needs: ["i0"] }
  var items = [skin] + chain(in_parts(10_000, [150, 50]))
  expect_homes(try_price("a free skin", nodes, items, 100), items, ["n0"])

  ways = [
    ("a local skin", Item { ..skin, is_local: true }),
    ("a confined skin", Item { ..skin, areas: needing(nodes) }),
  ]

  for (label, restricted) in ways {
    items[0] = restricted
    plan = try_price(label, nodes, items, 100)
    expect_homes(plan, items[..1], needing(nodes))
    expect_homes(plan, items[1..], shared)
  }
}

fn chain_in_a_tiny_tree() {
  nodes = [
    Node { name: "app" },
    Node { name: "shop", parent: "app" },
    Node { name: "admin", parent: "app" },
    Node { name: "about", parent: "app", needs: ["i0"] },
    Node { name: "cart", parent: "shop", needs: ["i0"] },
    Node { name: "pay", parent: "shop", needs: ["i0"] },
    Node { name: "browse", parent: "shop" },
    Node { name: "users", parent: "admin", needs: ["i0"] },
    Node { name: "reports", parent: "admin" },
  ]

  items = chain(in_parts(240_000, [12, 8, 1]))
  expect_homes(try_price("a chain in a tiny tree", nodes, items, 10), items, ["app"])
  expect_homes(try_price("a chain in a tiny tree", nodes, items, 20), items, needing(nodes))
}

fn deep_tree_with_few_items() {
  depth = 200_000
  var nodes = List<Node>()
  for at in 0..depth {
    nodes.push(node(at, at - 1))
    nodes.push(Node { name: "user {at}", parent: "n{at}", needs: ["i0"] })
    for idle in 0..at * 4 / depth {
      nodes.push(Node { name: "idle {at} {idle}", parent: "n{at}" })
    }
  }

  items = chain([400, 200, 200, 0])
  expect_homes(try_price("a deep tree", nodes, items, 100), items, ["n0"])
  expect_homes(try_price("a deep tree", nodes, items, 1_000), items, needing(nodes))
}

fn main() {
  chain_under_a_restriction(chain_that_many_pages_need())
  chain_in_a_tiny_tree()
  deep_tree_with_few_items()
}
