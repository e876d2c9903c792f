import ./tests/examples {
  flat_site, huge_cycle, nodes_of, problem_with, reasons_for, site, small_site, ten_a_leaf,
}

test "an item sits at the lowest common ancestor of its users" {
  items = [Item { name: "x", size: 1 }]
  expect nodes_of(place(small_site([("cart", "x")]), items, :forbidden), "x") == ["cart"]
  expect nodes_of(place(small_site([("cart", "x"), ("checkout", "x")]), items, :forbidden), "x")
    == ["shop"]
  expect nodes_of(place(small_site([("cart", "x"), ("shop", "x")]), items, :forbidden), "x")
    == ["shop"]
  expect nodes_of(place(small_site([("cart", "x"), ("blog", "x")]), items, :forbidden), "x")
    == ["app"]
}

test "an item's dependencies go at least as high as it does" {
  items = [
    Item { name: "digits", size: 1 },
    Item { name: "money", size: 1, needs: ["digits"] },
    Item { name: "dates", size: 1, needs: ["digits"] },
  ]

  plan = place(small_site([("cart", "money"), ("blog", "dates")]), items, :forbidden)
  expect nodes_of(plan, "money") == ["cart"] and nodes_of(plan, "dates") == ["blog"]
  expect nodes_of(plan, "digits") == ["app"]
}

test "items that depend on each other share a home" {
  items = [
    Item { name: "x", size: 1, needs: ["y"] },
    Item { name: "y", size: 1, needs: ["x", "y"] },
  ]
  plan = place(small_site([("cart", "x"), ("checkout", "y")]), items, :forbidden)
  expect nodes_of(plan, "x") == ["shop"] and nodes_of(plan, "y") == ["shop"]
}

test "an item that nobody needs has no home, and doesn't pull up its dependencies" {
  items = [Item { name: "unused", size: 1, needs: ["x"] }, Item { name: "x", size: 1 }]
  plan = place(small_site([("cart", "x")]), items, :forbidden)
  expect nodes_of(plan, "unused").is_empty() and nodes_of(plan, "x") == ["cart"]
}

test "a leaf carries what's at its ancestors, whether or not it needs it" {
  items = [
    Item { name: "dates", size: 1 },
    Item { name: "money", size: 20 },
    Item { name: "cards", size: 300 },
  ]

  needs = [("cart", "dates"), ("blog", "dates"), ("shop", "money"), ("checkout", "cards")]
  loads = place(small_site(needs), items, :forbidden).loads
  expect loads.keys() == ["cart", "checkout", "blog", "about"]
  expect loads["cart"] == Load { inherited: 21, own: 0 }
  expect loads["checkout"] == Load { inherited: 21, own: 300 }
  expect loads["about"] == Load { inherited: 1, own: 0 }
}

test "a root by itself is a leaf" {
  plan = place([Node { name: "app", needs: ["x"] }], [Item { name: "x", size: 7 }], :forbidden)
  expect plan.loads["app"] == Load { inherited: 0, own: 7 }
}

test "sizes are refused only if their total would overflow" {
  items = List.filled_by(128, index => Item { name: "{index}", size: 1 << 56 })
  nodes = [Node { name: "app", needs: items[1..].map(item => item.name) }]
  expect place(nodes, items, :forbidden) fails :sizes_too_large
  expect place(nodes, items[1..], :forbidden).loads["app"].own == 127 << 56
}

test "a copy is forced up by its users, apart from those that are below another" {
  items = [Item { name: "money", size: 1, needs: ["digits"] }, Item { name: "digits", size: 1 }]
  needs = [("cart", "money"), ("checkout", "money"), ("cart", "digits"), ("blog", "digits")]
  plan = place(small_site(needs), items, :forbidden)
  expect reasons_for(plan, "money") == ["cart, checkout"]
  forced_by: List<User> = [:item(ItemCopy { name: "money", node: "shop" }), :node("blog")]
  expect plan.homes["digits"] == [Home { node: "app", forced_by }]
}

test "the members of a cycle don't only blame each other" {
  items = [Item { name: "x", size: 1, needs: ["y"] }, Item { name: "y", size: 1, needs: ["x"] }]
  plan = place(small_site([("cart", "x"), ("blog", "y")]), items, :forbidden)
  expect reasons_for(plan, "x") == ["cart, y at app"]
  expect reasons_for(plan, "y") == ["blog, x at app"]
}

test "a need counts once however often it's named, and an item isn't its own user" {
  items = [Item { name: "x", size: 1, needs: ["y", "x", "y"] }, Item { name: "y", size: 1 }]
  plan = place(small_site([("cart", "x"), ("cart", "x")]), items, :forbidden)
  expect reasons_for(plan, "x") == ["cart"] and reasons_for(plan, "y") == ["x at cart"]
}

fn sized(size: Size) -> List<Item> { [Item { name: "x", size }] }

test "a small item is duplicated, and a large one is hoisted" {
  // At the root, it would burden checkout and about.
  nodes = small_site([("cart", "x"), ("blog", "x")])
  small = place(nodes, sized(19), ten_a_leaf)
  expect nodes_of(small, "x") == ["cart", "blog"] and reasons_for(small, "x") == ["cart", "blog"]
  expect small.loads["about"].inherited == 0
  expect nodes_of(place(nodes, sized(21), ten_a_leaf), "x") == ["app"]
}

test "a tie goes to fewer copies" {
  expect nodes_of(place(small_site([("cart", "x"), ("blog", "x")]), sized(20), ten_a_leaf), "x")
    == ["app"]
  siblings = small_site([("cart", "x"), ("checkout", "x")])
  expect nodes_of(place(siblings, sized(0), ten_a_leaf), "x") == ["shop"]
}

test "an item can be hoisted part of the way" {
  nodes = small_site([("cart", "x"), ("checkout", "x"), ("blog", "x")])
  plan = place(nodes, sized(5), ten_a_leaf)
  expect nodes_of(plan, "x") == ["shop", "blog"]
  expect reasons_for(plan, "x") == ["cart, checkout", "blog"]
}

test "an item is hoisted only if that pays for hoisting its dependencies" {
  // At the root, x saves 5, y saves 12, and z loses 15.
  x = Item { name: "x", size: 25, needs: ["z"] }
  y = Item { name: "y", size: 32, needs: ["z"] }
  items = [x, y, Item { name: "z", size: 5 }]
  for name in ["x", "y"] {
    alone = place(small_site([("cart", name), ("blog", name)]), items, ten_a_leaf)
    expect nodes_of(alone, name) == ["cart", "blog"] and nodes_of(alone, "z") == ["cart", "blog"]
  }

  both = place(
    small_site([("cart", "x"), ("blog", "x"), ("cart", "y"), ("blog", "y")]),
    items,
    ten_a_leaf,
  )
  expect ["x", "y", "z"].all(name => nodes_of(both, name) == ["app"])
}

test "a charge for what's carried keeps a large item from the leaves that don't need it" {
  price = Price { per_unit_copied: 1, per_leaf_burdened: 0, per_unit_carried: 1 }
  plan = place(small_site([("cart", "x"), ("blog", "x")]), sized(1_000_000), :priced(price))
  expect nodes_of(plan, "x") == ["cart", "blog"]
}

test "costs are refused only if they would overflow" {
  // Each copy or burdened leaf costs 2^118, so 512 of them are too many.
  items = huge_cycle()
  copying: Duplication = :priced(Price { per_unit_copied: 1 << 56, per_leaf_burdened: 1 })
  expect nodes_of(place(flat_site("x0", 512, 1), items, copying), "x0") == ["app"]
  expect place(flat_site("x0", 513, 1), items, copying) fails :costs_too_large

  carrying: Duplication =
    :priced(Price { per_unit_copied: 1, per_leaf_burdened: 1, per_unit_carried: 1 << 56 })
  expect nodes_of(place(flat_site("x0", 2, 511), items, carrying), "x0") == ["0", "1"]
  expect place(flat_site("x0", 2, 512), items, carrying) fails :costs_too_large

  // Each saving fits, but their sum doesn't.
  more = items + [Item { name: "y", size: 1 << 56, needs: ["x0"] }]
  expect place(flat_site("y", 512, 1), more, copying) fails :costs_too_large
}

test "a price of 0 can't make a cost overflow" {
  var nodes = List.filled_by(200, leaf => Node { name: "{leaf}", parent: "app" })
  nodes.push(Node { name: "app" })

  // Hoisting it burdens 198 leaves, at no charge for its size.
  for edit node in nodes[..2] { node.needs.push("x") }
  expect nodes_of(place(nodes, sized(1 << 56), ten_a_leaf), "x") == ["app"]

  // Hoisting it saves 198 copies, which are free.
  for edit node in nodes[..199] { node.needs.push("x") }
  free_copies = Price { per_unit_copied: 0, per_leaf_burdened: 1 }
  expect place(nodes, sized(1 << 56), :priced(free_copies)).homes["x"].size == 199
}

test "a very high price says never to burden a leaf, or never to copy" {
  nodes = flat_site("x", 2, 198)
  never_burden = Price { per_unit_copied: 1, per_leaf_burdened: 1 << 56 }
  expect nodes_of(place(nodes, sized(400), :priced(never_burden)), "x") == ["0", "1"]
  never_copy = Price { per_unit_copied: 1 << 56, per_leaf_burdened: 1 }
  expect nodes_of(place(nodes, sized(400), :priced(never_copy)), "x") == ["app"]
}

test "with no items, there are no homes, and every leaf has a load of 0" {
  plan = place(site([]), [], each(ten_a_leaf, Duplication.forbidden))
  expect plan.homes.is_empty()
  expect plan.loads.keys() == ["cart", "pay", "browse", "users", "reports", "about"]
  expect plan.loads.all((_, load) => load == Load { inherited: 0, own: 0 })
}

test "a node and an item can share a name, and names that differ in case are different" {
  items = [Item { name: "cart", size: 30 }, Item { name: "Cart", size: 5 }]
  plan = place(site([("cart", "cart"), ("pay", "cart"), ("users", "Cart")]), items, ten_a_leaf)
  expect plan.homes["cart"] == [Home { node: "shop", forced_by: [:node("cart"), :node("pay")] }]
  expect nodes_of(plan, "Cart") == ["users"]
  expect plan.loads["browse"].inherited == 30
  expect plan.loads["users"] == Load { inherited: 0, own: 5 }
}

test "if every price is 0, the plan is the one with duplication forbidden" {
  nodes = site([("cart", "form"), ("pay", "form"), ("users", "colors")])
  items = [Item { name: "form", size: 80, needs: ["colors"] }, Item { name: "colors", size: 50 }]
  plan = place(nodes, items, :priced(Price { per_unit_copied: 0, per_leaf_burdened: 0 }))
  expect nodes_of(plan, "form") == ["shop"] and nodes_of(plan, "colors") == ["app"]
  expect reasons_for(plan, "colors") == ["form at shop, users"]
  expect plan == place(nodes, items, :forbidden)
}

test "a tie under a charge for what's carried goes to fewer copies" {
  // Three copies cost 360. Copies at shop and users cost 270, and so does one at app.
  nodes = site([("cart", "charts"), ("pay", "charts"), ("users", "charts")])
  price = Price { per_unit_copied: 2, per_leaf_burdened: 0, per_unit_carried: 1 }
  plan = place(nodes, [Item { name: "charts", size: 90 }], :priced(price))
  expect nodes_of(plan, "charts") == ["app"]
  expect plan.loads.all((_, load) => load.inherited == 90)
}

fn message_for(nodes: [Node], items: [Item] = []) -> Text? {
  problem_with(nodes, items, ten_a_leaf).map(problem => "{problem}")
}

test "a refusal of the nodes says which are at fault" {
  nodes = site([])
  post = Node { name: "post", parent: "blog" }
  expect message_for(nodes + [Node { name: "cart", parent: "admin" }])
    == `two nodes are named "cart"`
  expect message_for(nodes + [Node { name: "blog" }]) == `neither "app" nor "blog" has a parent`
  expect message_for(nodes + [post]) == `node "post" has the unknown parent "blog"`
  expect message_for(nodes + [Node { name: "blog", parent: "post" }, post])
    == `the parents of node "blog" go round in a cycle`
  expect message_for([]) == "the tree needs a root, which is a node with no parent"
}

test "a refusal of the items says which are at fault" {
  form = Item { name: "form", size: 1 }
  expect message_for(site([]), [form, form]) == `two items are named "form"`
  expect message_for(site([]), [Item { ..form, needs: ["auth"] }])
    == `item "form" needs the unknown item "auth"`
}

test "a refusal of too large an input names the limit" {
  expect "{Problem.sizes_too_large}" == "the items' total size doesn't fit in 64 bits"
  expect "{Problem.costs_too_large}"
    == "the costs don't fit in 128 bits, so use smaller prices or larger units"
  expect "{Problem.too_many_choices}"
    == "there are more than 2^30 choices of home, or links between them"
}
