// The trees, items and prices that the examples share, and short ways to read a plan.
import homes { Duplication, Item, Node, Plan, Price, Problem, place }

// Burdening a leaf costs as much as copying 10 units.
pub const ten_a_leaf: Duplication = :priced(Price { per_unit_copied: 1, per_leaf_burdened: 10 })

// Each of the `needs` is a node and an item that it needs.
//
// app
// ├─ shop
// │  ├─ cart
// │  ├─ pay
// │  └─ browse
// ├─ admin
// │  ├─ users
// │  └─ reports
// └─ about
pub fn site(needs: [(Str, Str)]) -> List<Node> {
  // These go level by level, so that their order isn't the one that a plan has.
  nodes = [
    Node { name: "app" },
    Node { name: "shop", parent: "app" },
    Node { name: "admin", parent: "app" },
    Node { name: "about", parent: "app" },
    Node { name: "cart", parent: "shop" },
    Node { name: "pay", parent: "shop" },
    Node { name: "browse", parent: "shop" },
    Node { name: "users", parent: "admin" },
    Node { name: "reports", parent: "admin" },
  ]

  with_needs(nodes, needs)
}

// app
// ├─ shop
// │  ├─ cart
// │  └─ checkout
// ├─ blog
// └─ about
pub fn small_site(needs: [(Str, Str)]) -> List<Node> {
  nodes = [
    Node { name: "app" },
    Node { name: "shop", parent: "app" },
    Node { name: "cart", parent: "shop" },
    Node { name: "checkout", parent: "shop" },
    Node { name: "blog", parent: "app" },
    Node { name: "about", parent: "app" },
  ]

  with_needs(nodes, needs)
}

fn with_needs(nodes: [Node], needs: [(Str, Str)]) -> List<Node> {
  var needing = copy nodes
  for (user, item) in needs {
    edit node = needing.first_where(it => it.name == user) else panic("a user is one of the nodes")
    node.needs.push(item)
  }

  needing
}

// A root with some leaves that need an item, and perhaps some others that don't.
pub fn flat_site(item: Str, users: Size, others: Size = 0) -> List<Node> {
  [Node { name: "app" }] + List.filled_by(users + others, leaf => Node {
    name: "{leaf}",
    parent: "app",
    needs: if leaf < users { [item] } else { [] },
  })
}

// Each needs the next, so they're placed together, and their sizes add up to 2^62. At the highest
// price, each extra copy costs 2^118, so 512 of those are too many.
pub fn huge_cycle() -> List<Item> {
  List.filled_by(64, at => Item { name: "x{at}", size: 1 << 56, needs: ["x{(at + 1) % 64}"] })
}

pub fn nodes_of(plan: Plan, item: Str) -> List<Text> { plan.homes[item].map(home => home.node) }

pub fn reasons_for(plan: Plan, item: Str) -> List<Text> {
  plan.homes[item].map(home => home.forced_by.map(user => "{user}").join(", "))
}

pub fn problem_with(nodes: [Node], items: [Item], duplication: Duplication) -> Problem? {
  _ = place(nodes, items, duplication) catch problem { return problem }
  none
}
