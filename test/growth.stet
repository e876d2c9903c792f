// Checks that a price doesn't make a long, thin input slow. Each of these has few nodes or few
// items, so weighing the copies should take about as long as reading the input does.
import homes { Duplication, Item, Node, Price, place }

// An item of size 100 breaks even if each copy that it saves burdens one leaf.
const priced: Duplication = :priced(Price { per_unit_copied: 1, per_leaf_burdened: 100 })
const length = 60_000

// How many times as long a price may take. It's usually under 5, and time that grew with the square
// of the length would make it hundreds.
const most_slowdown = 40

fn node(index: Int, parent: Int) -> Node {
  Node { name: "n{index}", parent: if index == 0 { none } else { "n{parent}" } }
}

fn time_to_place(nodes: [Node], items: [Item], duplication: Duplication) -> Duration {
  start = Clock.monotonic()
  _ = place(nodes, items, duplication)
  Clock.monotonic() - start
}

fn expect_quick(label: Str, nodes: [Node], items: [Item]) {
  // A busy machine can spoil one measurement.
  for _ in 0..3 {
    without_price = time_to_place(nodes, items, :forbidden)
    with_price = time_to_place(nodes, items, priced)
    Console.print("{label}: {without_price} forbidden, {with_price} priced")
    if with_price <= without_price * most_slowdown { return }
  }

  panic("a price made it too slow")
}

// Each node of a spine has a leaf that needs the item. Every other one also has a leaf that
// doesn't, and the last has many, so many small savings have to pay for one distant burden.
fn savings_far_from_the_burden() {
  var nodes = List.filled_by(length, index => node(index, index - 1))
  for at in 0..length {
    nodes.push(Node { ..node(nodes.size, at), needs: ["x"] })
    idle = if at == length - 2 { length } else { at % 2 }
    for _ in 0..idle { nodes.push(node(nodes.size, at)) }
  }

  expect_quick("a deep tree with one item", nodes, [Item { name: "x", size: 100 }])
}

fn main() { savings_far_from_the_burden() }
