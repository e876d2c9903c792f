// app
// ├─ shop
// │  ├─ cart
// │  └─ checkout
// ├─ blog
// └─ about
fn site(needs: [(Str, Str)]) -> List<Node> {
  var nodes: List<Node> = [
    Node { name: "app" },
    Node { name: "shop", parent: "app" },
    Node { name: "cart", parent: "shop" },
    Node { name: "checkout", parent: "shop" },
    Node { name: "blog", parent: "app" },
    Node { name: "about", parent: "app" },
  ]

  for edit node in nodes {
    for (user, item) in needs {
      if user == node.name { node.needs.push(item) }
    }
  }

  nodes
}

fn Plan.nodes_of(self, item: Str) -> List<Text> { @homes[item].map(home => home.node) }

test "an item sits at the lowest common ancestor of its users" {
  items = [Item { name: "x", size: 1 }]
  expect place(site([("cart", "x")]), items, :forbidden).nodes_of("x") == ["cart"]
  expect place(site([("cart", "x"), ("checkout", "x")]), items, :forbidden).nodes_of("x")
    == ["shop"]
  expect place(site([("cart", "x"), ("shop", "x")]), items, :forbidden).nodes_of("x") == ["shop"]
  expect place(site([("cart", "x"), ("blog", "x")]), items, :forbidden).nodes_of("x") == ["app"]
}

test "an item's dependencies go at least as high as it does" {
  items = [
    Item { name: "digits", size: 1 },
    Item { name: "money", size: 1, needs: ["digits"] },
    Item { name: "dates", size: 1, needs: ["digits"] },
  ]

  plan = place(site([("cart", "money"), ("blog", "dates")]), items, :forbidden)
  expect plan.nodes_of("money") == ["cart"] and plan.nodes_of("dates") == ["blog"]
  expect plan.nodes_of("digits") == ["app"]
}

test "items that depend on each other share a home" {
  items = [
    Item { name: "x", size: 1, needs: ["y"] },
    Item { name: "y", size: 1, needs: ["x", "y"] },
  ]
  plan = place(site([("cart", "x"), ("checkout", "y")]), items, :forbidden)
  expect plan.nodes_of("x") == ["shop"] and plan.nodes_of("y") == ["shop"]
}

test "an item that nobody needs has no home, and doesn't pull up its dependencies" {
  items = [Item { name: "unused", size: 1, needs: ["x"] }, Item { name: "x", size: 1 }]
  plan = place(site([("cart", "x")]), items, :forbidden)
  expect plan.nodes_of("unused").is_empty() and plan.nodes_of("x") == ["cart"]
}

test "a leaf carries what's at its ancestors, whether or not it needs it" {
  items = [
    Item { name: "dates", size: 1 },
    Item { name: "money", size: 20 },
    Item { name: "cards", size: 300 },
  ]

  needs = [("cart", "dates"), ("blog", "dates"), ("shop", "money"), ("checkout", "cards")]
  loads = place(site(needs), items, :forbidden).loads
  expect loads.keys() == ["cart", "checkout", "blog", "about"]
  expect loads["cart"] == Load { inherited: 21, own: 0 }
  expect loads["checkout"] == Load { inherited: 21, own: 300 }
  expect loads["about"] == Load { inherited: 1, own: 0 }
}

test "a root by itself is a leaf" {
  plan = place([Node { name: "app", needs: ["x"] }], [Item { name: "x", size: 7 }], :forbidden)
  expect plan.loads["app"] == Load { inherited: 0, own: 7 }
}

test "sizes are refused only if their total would overflow" {
  items = List.filled_by(128, index => Item { name: "{index}", size: 1 << 56 })
  nodes = [Node { name: "app", needs: items[1..].map(item => item.name) }]
  expect place(nodes, items, :forbidden) fails :sizes_too_large
  expect place(nodes, items[1..], :forbidden).loads["app"].own == 127 << 56
}

fn Plan.reasons_for(self, item: Str) -> List<Text> {
  @homes[item].map(home => home.forced_by.map(user => "{user}").join(", "))
}

test "a copy is forced up by its users, apart from those that are below another" {
  items = [Item { name: "money", size: 1, needs: ["digits"] }, Item { name: "digits", size: 1 }]
  needs = [("cart", "money"), ("checkout", "money"), ("cart", "digits"), ("blog", "digits")]
  plan = place(site(needs), items, :forbidden)
  expect plan.reasons_for("money") == ["cart, checkout"]
  forced_by: List<User> = [:item(ItemCopy { name: "money", node: "shop" }), :node("blog")]
  expect plan.homes["digits"] == [Home { node: "app", forced_by }]
}

test "the members of a cycle don't only blame each other" {
  items = [Item { name: "x", size: 1, needs: ["y"] }, Item { name: "y", size: 1, needs: ["x"] }]
  plan = place(site([("cart", "x"), ("blog", "y")]), items, :forbidden)
  expect plan.reasons_for("x") == ["cart, y at app"]
  expect plan.reasons_for("y") == ["blog, x at app"]
}

test "a need counts once however often it's named, and an item isn't its own user" {
  items = [Item { name: "x", size: 1, needs: ["y", "x", "y"] }, Item { name: "y", size: 1 }]
  plan = place(site([("cart", "x"), ("cart", "x")]), items, :forbidden)
  expect plan.reasons_for("x") == ["cart"] and plan.reasons_for("y") == ["x at cart"]
}

// Burdening a leaf costs as much as copying 10 units.
const ten_a_leaf: Duplication = :priced(Price { per_unit_copied: 1, per_leaf_burdened: 10 })

fn sized(size: Size) -> List<Item> { [Item { name: "x", size }] }

test "a small item is duplicated, and a large one is hoisted" {
  // At the root, it would burden checkout and about.
  nodes = site([("cart", "x"), ("blog", "x")])
  small = place(nodes, sized(19), ten_a_leaf)
  expect small.nodes_of("x") == ["cart", "blog"] and small.reasons_for("x") == ["cart", "blog"]
  expect small.loads["about"].inherited == 0
  expect place(nodes, sized(21), ten_a_leaf).nodes_of("x") == ["app"]
}

test "a tie goes to fewer copies" {
  expect place(site([("cart", "x"), ("blog", "x")]), sized(20), ten_a_leaf).nodes_of("x") == ["app"]
  siblings = site([("cart", "x"), ("checkout", "x")])
  expect place(siblings, sized(0), ten_a_leaf).nodes_of("x") == ["shop"]
}

test "an item can be hoisted part of the way" {
  nodes = site([("cart", "x"), ("checkout", "x"), ("blog", "x")])
  plan = place(nodes, sized(5), ten_a_leaf)
  expect plan.nodes_of("x") == ["shop", "blog"]
  expect plan.reasons_for("x") == ["cart, checkout", "blog"]
}

test "an item is hoisted only if that pays for hoisting its dependencies" {
  // At the root, x saves 5, y saves 12, and z loses 15.
  x = Item { name: "x", size: 25, needs: ["z"] }
  y = Item { name: "y", size: 32, needs: ["z"] }
  items = [x, y, Item { name: "z", size: 5 }]
  for name in ["x", "y"] {
    alone = place(site([("cart", name), ("blog", name)]), items, ten_a_leaf)
    expect alone.nodes_of(name) == ["cart", "blog"] and alone.nodes_of("z") == ["cart", "blog"]
  }

  both =
    place(site([("cart", "x"), ("blog", "x"), ("cart", "y"), ("blog", "y")]), items, ten_a_leaf)
  expect ["x", "y", "z"].all(name => both.nodes_of(name) == ["app"])
}

test "a charge for what's carried keeps a large item from the leaves that don't need it" {
  price = Price { per_unit_copied: 1, per_leaf_burdened: 0, per_unit_carried: 1 }
  plan = place(site([("cart", "x"), ("blog", "x")]), sized(1_000_000), :priced(price))
  expect plan.nodes_of("x") == ["cart", "blog"]
}

// Each needs the next, so they're placed together, and their sizes add up to 2^62.
fn huge_cycle() -> List<Item> {
  List.filled_by(64, at => Item { name: "x{at}", size: 1 << 56, needs: ["x{(at + 1) % 64}"] })
}

// A root with some leaves that need an item, and some that don't.
fn flat_site(item: Str, users: Size, others: Size) -> List<Node> {
  [Node { name: "app" }] + List.filled_by(users + others, leaf => Node {
    name: "{leaf}",
    parent: "app",
    needs: if leaf < users { [item] } else { [] },
  })
}

test "costs are refused only if they would overflow" {
  // Each copy or burdened leaf costs 2^118, so 512 of them are too many.
  items = huge_cycle()
  copying: Duplication = :priced(Price { per_unit_copied: 1 << 56, per_leaf_burdened: 1 })
  expect place(flat_site("x0", 512, 1), items, copying).nodes_of("x0") == ["app"]
  expect place(flat_site("x0", 513, 1), items, copying) fails :costs_too_large

  carrying: Duplication =
    :priced(Price { per_unit_copied: 1, per_leaf_burdened: 1, per_unit_carried: 1 << 56 })
  expect place(flat_site("x0", 2, 511), items, carrying).nodes_of("x0") == ["0", "1"]
  expect place(flat_site("x0", 2, 512), items, carrying) fails :costs_too_large

  // Each saving fits, but their sum doesn't.
  more = items + [Item { name: "y", size: 1 << 56, needs: ["x0"] }]
  expect place(flat_site("y", 512, 1), more, copying) fails :costs_too_large
}

test "a price of 0 can't make a cost overflow" {
  var nodes = List.filled_by(200, leaf => Node { name: "{leaf}", parent: "app" })
  nodes.push(Node { name: "app" })

  // Hoisting it burdens 198 leaves, at no charge for its size.
  for edit node in nodes[..2] { node.needs.push("x") }
  expect place(nodes, sized(1 << 56), ten_a_leaf).nodes_of("x") == ["app"]

  // Hoisting it saves 198 copies, which are free.
  for edit node in nodes[..199] { node.needs.push("x") }
  free_copies = Price { per_unit_copied: 0, per_leaf_burdened: 1 }
  expect place(nodes, sized(1 << 56), :priced(free_copies)).homes["x"].size == 199
}

test "a very high price says never to burden a leaf, or never to copy" {
  nodes = flat_site("x", 2, 198)
  never_burden = Price { per_unit_copied: 1, per_leaf_burdened: 1 << 56 }
  expect place(nodes, sized(400), :priced(never_burden)).nodes_of("x") == ["0", "1"]
  never_copy = Price { per_unit_copied: 1 << 56, per_leaf_burdened: 1 }
  expect place(nodes, sized(400), :priced(never_copy)).nodes_of("x") == ["app"]
}
