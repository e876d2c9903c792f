// Examples of single, confined and local items.
import homes { Cause, Conflict, Duplication, Item, Load, Price, Problem, Unknown, place }
import ./examples { flat_site, huge_cycle, nodes_of, problem_with, reasons_for, site, ten_a_leaf }

const never_copy: Duplication = :priced(Price { per_unit_copied: 1 << 56, per_leaf_burdened: 10 })
const never_burden: Duplication = :priced(Price { per_unit_copied: 1, per_leaf_burdened: 1 << 56 })

test "a single item has one home, whatever the price" {
  nodes = site([("cart", "store"), ("pay", "store")])
  store = Item { name: "store", size: 4 }
  expect nodes_of(place(nodes, [store], ten_a_leaf), "store") == ["cart", "pay"]

  duplication = each(ten_a_leaf, never_burden, Duplication.forbidden)
  plan = place(nodes, [Item { ..store, is_single: true }], duplication)
  expect nodes_of(plan, "store") == ["shop"] and reasons_for(plan, "store") == ["cart, pay"]
  expect plan.loads["browse"].inherited == 4
}

test "what depends on a single item can be copied, and so can what it depends on" {
  items = [
    Item { name: "badge", size: 3, needs: ["store"] },
    Item { name: "store", size: 4, needs: ["util"], is_single: true },
    Item { name: "util", size: 2 },
  ]

  plan = place(site([("cart", "badge"), ("pay", "badge"), ("users", "util")]), items, ten_a_leaf)
  expect nodes_of(plan, "badge") == ["cart", "pay"]
  expect nodes_of(plan, "store") == ["shop"]
  expect reasons_for(plan, "store") == ["badge at cart, badge at pay"]
  expect nodes_of(plan, "util") == ["shop", "users"]
  expect reasons_for(plan, "util") == ["store at shop", "users"]
  expect plan.loads["cart"] == Load { inherited: 6, own: 3 }
}

test "a dependency that a single item holds up is free for others to join" {
  nodes = site([("cart", "store"), ("pay", "store"), ("cart", "table"), ("pay", "table")])
  var items = [
    Item { name: "store", size: 4, needs: ["util"] },
    Item { name: "table", size: 12, needs: ["util"] },
    Item { name: "util", size: 1 },
  ]

  free = place(nodes, items, ten_a_leaf)
  expect items.all(item => nodes_of(free, item.name) == ["cart", "pay"])

  items[0].is_single = true
  plan = place(nodes, items, ten_a_leaf)
  expect items.all(item => nodes_of(plan, item.name) == ["shop"])
  expect plan.loads["browse"].inherited == 17
}

test "a single item that nobody needs has no home, and pulls nothing up" {
  items = [
    Item { name: "old", size: 1, needs: ["util"], is_single: true },
    Item { name: "util", size: 1 },
  ]

  plan = place(site([("cart", "util"), ("pay", "util")]), items, ten_a_leaf)
  expect nodes_of(plan, "old").is_empty() and nodes_of(plan, "util") == ["cart", "pay"]
}

test "what depends on a confined item stays in its areas, and what it depends on needn't" {
  nodes = site([("cart", "dash"), ("pay", "dash"), ("users", "dash"), ("reports", "dash")])
  var items = [
    Item { name: "dash", size: 80, needs: ["charts"] },
    Item { name: "charts", size: 90, needs: ["colors"] },
    Item { name: "colors", size: 50 },
  ]

  free = place(nodes, items, ten_a_leaf)
  expect items.all(item => nodes_of(free, item.name) == ["app"])

  items[1].areas = ["shop", "admin"]
  plan = place(nodes, items, each(ten_a_leaf, never_copy))
  expect nodes_of(plan, "dash") == ["shop", "admin"]
    and nodes_of(plan, "charts") == ["shop", "admin"]
  expect nodes_of(plan, "colors") == ["app"] and plan.loads["about"].inherited == 50
}

test "savings that nearly fill 128 bits don't outweigh a restriction" {
  nodes = flat_site("x0", 512)
  var items = huge_cycle()
  items[0].needs.push("keys")
  items.push(Item { name: "keys", size: 0, areas: nodes[1..].map(node => node.name) })
  plan = place(nodes, items, never_copy)
  expect plan.homes["keys"].size == 512 and plan.homes["x0"].size == 512
}

test "a hoist that an item's own restrictions settle can't make the costs too large" {
  nodes = flat_site("x0", 513)
  var single = huge_cycle(), confined = huge_cycle(), local = huge_cycle()
  single[5].is_single = true
  confined[5].areas = nodes[1..].map(node => node.name)
  local[5].is_local = true
  expect nodes_of(place(nodes, single, never_copy), "x0") == ["app"]
  expect place(nodes, confined, never_copy).homes["x0"].size == 513
  expect place(nodes, local, never_copy).homes["x0"].size == 513
}

fn refusal(node: Str, take chain: List<Text>, cause: Cause) -> Problem {
  :cannot_confine(Conflict { node, chain, cause })
}

test "a need from outside an item's areas is refused, with the chain that leads to it" {
  items = [
    Item { name: "keys", size: 1, areas: ["admin"] },
    Item { name: "form", size: 1, needs: ["auth"] },
    Item { name: "auth", size: 1, needs: ["keys"] },
  ]

  problem = refusal("about", ["form", "auth", "keys"], :needed_there)
  expect problem_with(site([("users", "keys"), ("about", "form")]), items, ten_a_leaf) == problem
  expect "{problem}"
    == `item "keys" must be found from node "about", which is outside its areas, because "about"`
      + ` needs "form" (chain: "form" -> "auth" -> "keys")`
}

test "a conflict's chain takes the shortest way to the confined item" {
  items = [
    Item { name: "form", size: 1, needs: ["auth", "keys"] },
    Item { name: "auth", size: 1, needs: ["keys"] },
    Item { name: "keys", size: 1, areas: ["admin"] },
  ]

  expect problem_with(site([("about", "form")]), items, ten_a_leaf)
    == refusal("about", ["form", "keys"], :needed_there)
}

test "a node's own need is the cause, even where a single item's one home would be" {
  keys = Item { name: "keys", size: 1, is_single: true, areas: ["admin"] }
  expect problem_with(site([("shop", "keys"), ("cart", "keys")]), [keys], ten_a_leaf)
    == refusal("shop", ["keys"], :needed_there)
}

test "an item with only one home can't serve two areas" {
  keys = Item { name: "keys", size: 1, areas: ["shop", "admin"] }
  session = Item { name: "session", size: 1, needs: ["keys"] }
  nodes = site([("cart", "session"), ("users", "session")])
  plan = place(nodes, [keys, session], ten_a_leaf)
  expect nodes_of(plan, "keys") == ["cart", "users"]
    and nodes_of(plan, "session") == ["cart", "users"]

  problem = refusal("app", ["session", "keys"], :one_home)
  expect problem_with(nodes, [keys, Item { ..session, is_single: true }], ten_a_leaf) == problem
  expect "{problem}"
    == `item "keys" must be found from node "app", which is outside its areas, because "session"`
      + ` may have only one home, and "app" is the lowest common ancestor of the nodes that need it`
      + ` (chain: "session" -> "keys")`

  expect problem_with(site([("cart", "keys"), ("users", "keys")]), [keys], :forbidden)
    == refusal("app", ["keys"], :one_home)
}

test "one member's restrictions bind a whole cycle" {
  nodes = site([("cart", "a"), ("pay", "b")])
  a = Item { name: "a", size: 1, needs: ["b"], is_single: true }
  b = Item { name: "b", size: 1, needs: ["a"] }
  plan = place(nodes, [a, Item { ..b, areas: ["shop", "cart", "shop"] }], ten_a_leaf)
  expect nodes_of(plan, "a") == ["shop"] and nodes_of(plan, "b") == ["shop"]
  expect problem_with(nodes, [a, Item { ..b, areas: ["cart", "pay"] }], ten_a_leaf)
    == refusal("shop", ["a", "b"], :one_home)
}

test "an item with no areas is only refused if it's needed" {
  duplication = each(ten_a_leaf, Duplication.forbidden)
  item = Item { name: "old", size: 1, areas: [] }
  expect nodes_of(place(site([]), [item], duplication), "old").is_empty()
  expect problem_with(site([("about", "old")]), [item], duplication)
    == refusal("about", ["old"], :needed_there)
  expect problem_with(site([]), [Item { ..item, areas: ["attic"] }], duplication)
    == Problem.unknown_area(Unknown { name: "attic", named_by: "old" })
}

test "a conflict comes after bad input, and before a price's costs" {
  nodes = flat_site("x0", 513)
  var items = huge_cycle()
  expect place(nodes, items, never_copy) fails :costs_too_large

  items[0].areas = ["0"]
  expect problem_with(nodes, items, never_copy) == refusal("1", ["x0"], :needed_there)

  items[63].areas = ["attic"]
  expect place(nodes, items, never_copy) fails :unknown_area(_)

  items[63].needs.push("y")
  expect place(nodes, items, never_copy) fails :unknown_dependency(_)
}

const skin = Item { name: "skin", size: 40, is_local: true }

test "each node that needs a local item has its own copy, whatever the price" {
  nodes = site([("cart", "skin"), ("pay", "skin")])
  expect nodes_of(place(nodes, [Item { ..skin, is_local: false }], ten_a_leaf), "skin") == ["shop"]

  plan = place(nodes, [skin], each(ten_a_leaf, never_copy))
  expect nodes_of(plan, "skin") == ["cart", "pay"] and reasons_for(plan, "skin") == ["cart", "pay"]
  expect plan.loads["browse"].inherited == 0
}

test "what depends on a local item is held down, and what it depends on isn't" {
  items = [
    Item { name: "form", size: 80, needs: ["skin"] },
    Item { ..skin, needs: ["colors"] },
    Item { name: "colors", size: 50 },
  ]

  plan = place(site([("cart", "form"), ("pay", "form")]), items, ten_a_leaf)
  expect nodes_of(plan, "form") == ["cart", "pay"] and nodes_of(plan, "skin") == ["cart", "pay"]
  expect nodes_of(plan, "colors") == ["shop"]
  expect reasons_for(plan, "colors") == ["skin at cart, skin at pay"]
  expect plan.loads["cart"] == Load { inherited: 50, own: 120 }
}

test "a local item is inherited from a node that needs it" {
  nodes = site([("shop", "skin"), ("users", "skin")])
  expect nodes_of(place(nodes, [Item { ..skin, is_local: false }], ten_a_leaf), "skin") == ["app"]

  plan = place(nodes, [skin], ten_a_leaf)
  expect nodes_of(plan, "skin") == ["shop", "users"] and plan.loads["cart"].inherited == 40
  expect plan.loads["reports"].inherited == 0 and plan.loads["about"].inherited == 0
}

test "a local item isn't on one path twice, even if two nodes there need it" {
  nodes = site([("shop", "skin"), ("cart", "skin")])
  plan = place(nodes, [skin], each(ten_a_leaf, never_burden, Duplication.forbidden))
  expect nodes_of(plan, "skin") == ["shop"] and reasons_for(plan, "skin") == ["shop"]
  expect plan.loads["cart"] == Load { inherited: 40, own: 0 }
}

test "what depends on a local item can still be hoisted as far as that item is" {
  nodes = site([("shop", "skin"), ("cart", "form"), ("pay", "form"), ("users", "form")])
  plan = place(nodes, [Item { name: "form", size: 80, needs: ["skin"] }, skin], never_copy)
  expect nodes_of(plan, "form") == ["shop", "users"] and nodes_of(plan, "skin") == ["shop", "users"]
}

test "one local member binds a whole cycle" {
  items = [Item { ..skin, needs: ["theme"] }, Item { name: "theme", size: 30, needs: ["skin"] }]
  plan = place(site([("cart", "skin"), ("pay", "theme")]), items, ten_a_leaf)
  expect nodes_of(plan, "skin") == ["cart", "pay"] and nodes_of(plan, "theme") == ["cart", "pay"]
}

test "a local item isn't hoisted within its areas, and has no home if nobody needs it" {
  items = [Item { ..skin, areas: ["shop"] }]
  plan = place(site([("cart", "skin"), ("pay", "skin")]), items, ten_a_leaf)
  expect nodes_of(plan, "skin") == ["cart", "pay"]
  expect nodes_of(place(site([]), items, each(ten_a_leaf, Duplication.forbidden)), "skin")
    .is_empty()
}

// Only an item that may have just one home can force a local one up.
fn local_refusal(node: Str, take chain: List<Text>) -> Problem {
  :cannot_confine(Conflict { node, chain, cause: :one_home, restriction: :local })
}

test "a single item can't drag a local one up" {
  items = [Item { name: "store", size: 4, needs: ["skin"], is_single: true }, skin]
  problem = local_refusal("shop", ["store", "skin"])
  expect problem_with(site([("cart", "store"), ("pay", "store")]), items, ten_a_leaf) == problem
  expect "{problem}"
    == `item "skin" is local, but must be hoisted to node "shop", which doesn't need it, because`
      + ` "store" may have only one home, and "shop" is the lowest common ancestor of the nodes`
      + ` that need it (chain: "store" -> "skin")`

  plan = place(site([("cart", "store"), ("pay", "skin")]), items, ten_a_leaf)
  expect nodes_of(plan, "store") == ["cart"] and nodes_of(plan, "skin") == ["cart", "pay"]
}

test "a local item with only one home can't serve two branches" {
  nodes = site([("cart", "skin"), ("users", "skin")])
  problem = local_refusal("app", ["skin"])
  expect problem_with(nodes, [skin], :forbidden) == problem
  expect problem_with(nodes, [Item { ..skin, is_single: true }], ten_a_leaf) == problem
  expect "{problem}".contains(`"skin" is local`) and not "{problem}".contains("area")

  expect nodes_of(place(site([("cart", "skin")]), [skin], :forbidden), "skin") == ["cart"]
}

test "an item with one home can be wherever a local one is needed, even through other items" {
  items = [
    Item { name: "store", size: 4, needs: ["skin"], is_single: true },
    Item { name: "banner", size: 1, needs: ["skin"] },
    skin,
  ]

  user = each("shop", "app")
  nodes = site([("cart", "store"), ("pay", "store"), (user, each("skin", "banner"))])
  plan = place(nodes, items, each(ten_a_leaf, Duplication.forbidden))
  expect nodes_of(plan, "store") == ["shop"] and nodes_of(plan, "skin") == [user]
}

test "a local item that's also confined is refused for the restriction that it would break" {
  items = [Item { ..skin, areas: ["shop"] }]
  expect problem_with(site([("about", "skin")]), items, each(ten_a_leaf, Duplication.forbidden))
    == refusal("about", ["skin"], :needed_there)
  expect problem_with(site([("cart", "skin"), ("pay", "skin")]), items, :forbidden)
    == local_refusal("shop", ["skin"])

  // This would break both.
  expect problem_with(site([("cart", "skin"), ("users", "skin")]), items, :forbidden)
    == local_refusal("app", ["skin"])
}
