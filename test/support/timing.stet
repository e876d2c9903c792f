// Times `place` for the speed scripts, and prints each time.
import homes { Duplication, Item, Node, Plan, place }

// Either a fixed time, or a multiple of what the same input takes with no price or restriction.
pub type Limit = fixed(Duration) | slowdown(Int)

// Rule 9 says "a few seconds".
pub const five_seconds: Limit = :fixed(5s)

// Panics if placing the items, and then freeing the plan, takes longer than the limit.
pub fn expect_quick(
  label: Str,
  nodes: [Node],
  items: [Item],
  duplication: Duplication,
  limit: Limit,
) {
  // A busy machine can spoil one measurement.
  for _ in 0..3 {
    allowed = match limit {
      :fixed(time) => time
      :slowdown(most) => time_to_place(nodes, unrestricted(items), :forbidden) * most
    }

    time = time_to_place(nodes, items, duplication)
    Console.print("{label}: {time}, of the {allowed} allowed")
    if time <= allowed { return }
  }

  panic("it was too slow three times")
}

fn unrestricted(items: [Item]) -> List<Item> {
  items.map(item => Item { ..item, is_single: false, areas: none, is_local: false })
}

fn time_to_place(nodes: [Node], items: [Item], duplication: Duplication) -> Duration {
  start = Clock.monotonic()
  _ = place(nodes, items, duplication)
  Clock.monotonic() - start
}

// Places the items once, for an input whose time is only reported.
pub fn timed_plan(label: Str, nodes: [Node], items: [Item], duplication: Duplication) -> Plan {
  start = Clock.monotonic()
  plan = place(nodes, items, duplication)
  Console.print("{label}: {Clock.monotonic() - start}")
  plan
}
