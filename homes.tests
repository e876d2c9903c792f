// app
// ├─ shop
// │  ├─ cart
// │  └─ checkout
// ├─ blog
// └─ about
fn site(needs: [(Str, Str)]) -> List<Node> {
  var nodes: List<Node> = [
    Node { name: "app" },
    Node { name: "shop", parent: "app" },
    Node { name: "cart", parent: "shop" },
    Node { name: "checkout", parent: "shop" },
    Node { name: "blog", parent: "app" },
    Node { name: "about", parent: "app" },
  ]

  for edit node in nodes {
    for (user, item) in needs {
      if user == node.name { node.needs.push(item) }
    }
  }

  nodes
}

fn Plan.nodes_of(self, item: Str) -> List<Text> { @homes[item].map(home => home.node) }

test "an item sits at the lowest common ancestor of its users" {
  items = [Item { name: "x", size: 1 }]
  expect place(site([("cart", "x")]), items).nodes_of("x") == ["cart"]
  expect place(site([("cart", "x"), ("checkout", "x")]), items).nodes_of("x") == ["shop"]
  expect place(site([("cart", "x"), ("shop", "x")]), items).nodes_of("x") == ["shop"]
  expect place(site([("cart", "x"), ("blog", "x")]), items).nodes_of("x") == ["app"]
}

test "an item's dependencies go at least as high as it does" {
  items = [
    Item { name: "digits", size: 1 },
    Item { name: "money", size: 1, needs: ["digits"] },
    Item { name: "dates", size: 1, needs: ["digits"] },
  ]

  plan = place(site([("cart", "money"), ("blog", "dates")]), items)
  expect plan.nodes_of("money") == ["cart"] and plan.nodes_of("dates") == ["blog"]
  expect plan.nodes_of("digits") == ["app"]
}

test "items that depend on each other share a home" {
  items = [
    Item { name: "x", size: 1, needs: ["y"] },
    Item { name: "y", size: 1, needs: ["x", "y"] },
  ]
  plan = place(site([("cart", "x"), ("checkout", "y")]), items)
  expect plan.nodes_of("x") == ["shop"] and plan.nodes_of("y") == ["shop"]
}

test "an item that nobody needs has no home, and doesn't pull up its dependencies" {
  items = [Item { name: "unused", size: 1, needs: ["x"] }, Item { name: "x", size: 1 }]
  plan = place(site([("cart", "x")]), items)
  expect plan.nodes_of("unused").is_empty() and plan.nodes_of("x") == ["cart"]
}
