// Writes plans as JSON and reads them back, as a caller would.
import homes { Item, ItemCopy, Node, Plan, User, place }
import json { Json }
import random
import ./examples { site, ten_a_leaf }
import ./worlds { random_price, random_world }

// The shop's second page is given this name. It needs colors, which the cart's form depends on.
fn shop_plan(second_page: Str) -> Plan {
  var nodes = site([("cart", "form"), ("pay", "colors")])
  for edit node in nodes {
    if node.name == "pay" { node.name = second_page }
  }

  items = [
    Item { name: "form", size: 80, needs: ["colors"] },
    Item { name: "colors", size: 50 },
    Item { name: "old", size: 1 },
  ]

  place(nodes, items, ten_a_leaf)
}

test "a plan is written with its own field names and order" {
  plan = shop_plan("pay")
  parts = [
    `{"homes":{`,
    `"form":[{"node":"cart","forced_by":[{"node":"cart"}]}],`,
    `"colors":[{"node":"shop","forced_by":[`,
    `{"item":{"name":"form","node":"cart"}},{"node":"pay"}]}],`,
    `"old":[]`,
    `},"loads":{`,
    `"cart":{"inherited":50,"own":80},`,
    `"pay":{"inherited":50,"own":0},`,
    `"browse":{"inherited":50,"own":0},`,
    `"users":{"inherited":0,"own":0},`,
    `"reports":{"inherited":0,"own":0},`,
    `"about":{"inherited":0,"own":0}`,
    `}}`,
  ]

  expect json.encode(plan) == parts.join("")
  expect json.decode<Plan>(parts.join("")) == plan
}

test "a node that prints like an item's copy is still a node when it's read back" {
  users = json.decode<Plan>(json.encode(shop_plan("form at cart"))).homes["colors"][0].forced_by
  expect users.map(user => "{user}") == ["form at cart", "form at cart"]
  expect users == [User.item(ItemCopy { name: "form", node: "cart" }), User.node("form at cart")]
}

data Build is Json { version: Int, plan: Plan }

test "a plan reads back from inside a caller's record, in the same order" {
  for seed in 0..50 {
    var rng = random.new(seed)
    world = random_world(edit rng, 20, 12)
    plan = place(world.nodes(), world.items(), :priced(random_price(edit rng)))
    saved = json.decode<Build>(json.encode(Build { version: 1, plan })).plan
    expect saved == plan
    expect saved.homes.keys() == plan.homes.keys() and saved.loads.keys() == plan.loads.keys()
  }
}

data Report { last_plan: Plan }

Report is Json { casing = :camel }

test "a caller's casing doesn't rename the plan's fields" {
  plan = shop_plan("pay")
  expect json.encode(Report { last_plan: plan }) == `{"lastPlan":` + json.encode(plan) + "}"
}

test "any names and sizes read back" (node: Text, item: Text, size: Size) {
  plan = place([Node { name: node, needs: [item] }], [Item { name: item, size }], :forbidden)
  expect json.decode<Plan>(json.encode(plan)) == plan
}

test "a plan that no input gives still reads, and is written back the same" {
  text = `{"homes":{"form":[{"node":"nowhere","forced_by":[]}]},"loads":{}}`
  expect json.encode(json.decode<Plan>(text)) == text
}

test "JSON with no loads, or with a user as it prints, doesn't read as a plan" {
  expect json.try_decode<Plan>(`{"homes":{}}`) is none

  printed = `{"homes":{"form":[{"node":"cart","forced_by":["form at cart"]}]},"loads":{}}`
  expect json.try_decode<Plan>(printed) is none
}
