// Examples of single and confined items.
import homes { Duplication, Item, Load, Node, Plan, Price, place }

// app
// ├─ shop
// │  ├─ cart
// │  ├─ pay
// │  └─ browse
// ├─ admin
// │  ├─ users
// │  └─ reports
// └─ about
fn site(needs: [(Str, Str)]) -> List<Node> {
  var nodes: List<Node> = [
    Node { name: "app" },
    Node { name: "shop", parent: "app" },
    Node { name: "cart", parent: "shop" },
    Node { name: "pay", parent: "shop" },
    Node { name: "browse", parent: "shop" },
    Node { name: "admin", parent: "app" },
    Node { name: "users", parent: "admin" },
    Node { name: "reports", parent: "admin" },
    Node { name: "about", parent: "app" },
  ]

  for edit node in nodes {
    for (user, item) in needs {
      if user == node.name { node.needs.push(item) }
    }
  }

  nodes
}

const ten_a_leaf: Duplication = :priced(Price { per_unit_copied: 1, per_leaf_burdened: 10 })
const never_burden: Duplication = :priced(Price { per_unit_copied: 1, per_leaf_burdened: 1 << 56 })

fn Plan.nodes_of(self, item: Str) -> List<Text> { @homes[item].map(home => home.node) }

fn Plan.reasons_for(self, item: Str) -> List<Text> {
  @homes[item].map(home => home.forced_by.map(user => "{user}").join(", "))
}

test "a single item has one home, whatever the price" {
  nodes = site([("cart", "store"), ("pay", "store")])
  store = Item { name: "store", size: 4 }
  expect place(nodes, [store], ten_a_leaf).nodes_of("store") == ["cart", "pay"]

  duplication = each(ten_a_leaf, never_burden, Duplication.forbidden)
  plan = place(nodes, [Item { ..store, is_single: true }], duplication)
  expect plan.nodes_of("store") == ["shop"] and plan.reasons_for("store") == ["cart, pay"]
  expect plan.loads["browse"].inherited == 4
}

test "what depends on a single item can be copied, and so can what it depends on" {
  items = [
    Item { name: "badge", size: 3, needs: ["store"] },
    Item { name: "store", size: 4, needs: ["util"], is_single: true },
    Item { name: "util", size: 2 },
  ]

  plan = place(site([("cart", "badge"), ("pay", "badge"), ("users", "util")]), items, ten_a_leaf)
  expect plan.nodes_of("badge") == ["cart", "pay"]
  expect plan.nodes_of("store") == ["shop"]
  expect plan.reasons_for("store") == ["badge at cart, badge at pay"]
  expect plan.nodes_of("util") == ["shop", "users"]
  expect plan.reasons_for("util") == ["store at shop", "users"]
  expect plan.loads["cart"] == Load { inherited: 6, own: 3 }
}

test "a dependency that a single item holds up is free for others to join" {
  nodes = site([("cart", "store"), ("pay", "store"), ("cart", "table"), ("pay", "table")])
  var items = [
    Item { name: "store", size: 4, needs: ["util"] },
    Item { name: "table", size: 12, needs: ["util"] },
    Item { name: "util", size: 1 },
  ]

  free = place(nodes, items, ten_a_leaf)
  expect items.all(item => free.nodes_of(item.name) == ["cart", "pay"])

  items[0].is_single = true
  plan = place(nodes, items, ten_a_leaf)
  expect items.all(item => plan.nodes_of(item.name) == ["shop"])
  expect plan.loads["browse"].inherited == 17
}

test "a single item that nobody needs has no home, and pulls nothing up" {
  items = [
    Item { name: "old", size: 1, needs: ["util"], is_single: true },
    Item { name: "util", size: 1 },
  ]

  plan = place(site([("cart", "util"), ("pay", "util")]), items, ten_a_leaf)
  expect plan.nodes_of("old").is_empty() and plan.nodes_of("util") == ["cart", "pay"]
}
