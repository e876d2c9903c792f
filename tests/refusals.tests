// Damages random inputs, and checks that exactly the bad ones are refused, each for a true reason.
import homes { Item, Node, Problem, Unknown, place }
import random
import ./worlds { random_price, random_world }

fn reaches_a_root(nodes: [Node], start: Str) -> Bool {
  var name = copy start
  for _ in nodes {
    node = nodes.first_where(node => node.name == name) else return false
    name = node.parent else return true
  }

  false
}

// Everything that's wrong with an input.
fn problems_in(nodes: [Node], items: [Item]) -> List<Problem> {
  node_names = nodes.map(node => node.name)
  item_names = items.map(item => item.name)
  roots = nodes.filter(node => node.parent is none).map(node => node.name)
  var problems = List<Problem>()
  if roots.is_empty() { problems.push(:no_root) }
  if roots is [first, second, ..] { problems.push(:two_roots(first, second)) }

  for node in nodes {
    named_by = node.name
    if node_names.count(name => name == node.name) > 1 { problems.push(:repeated_node(node.name)) }
    if not reaches_a_root(nodes, node.name) { problems.push(:cut_off(node.name)) }
    if node.parent is some(name) and not node_names.has(name) {
      problems.push(:unknown_parent(Unknown { name, named_by }))
    }

    for name in node.needs {
      if not item_names.has(name) { problems.push(:unknown_need(Unknown { name, named_by })) }
    }
  }

  for item in items {
    named_by = item.name
    if item_names.count(name => name == item.name) > 1 { problems.push(:repeated_item(item.name)) }
    for name in item.needs {
      if not item_names.has(name) {
        problems.push(:unknown_dependency(Unknown { name, named_by }))
      }
    }

    for name in item.areas else [] {
      if not node_names.has(name) { problems.push(:unknown_area(Unknown { name, named_by })) }
    }
  }

  problems
}

// Makes one change, which may be harmless. A name is often one that's in use.
fn damage(edit rng: random.Rng, edit nodes: [Node], edit items: [Item]) {
  name = "{rng.below(nodes.size + 1)}"
  every_node = nodes.map(node => node.name)
  edit node = nodes[rng.below(nodes.size)]
  edit item = items[rng.below(items.size)]
  match rng.below(8) {
    0 => node.name = name
    1 => node.parent = none
    2 => node.needs.push(name)
    3 => item.name = name
    4 => item.needs.push(name)
    5 => item.areas = every_node + [name]
    else => node.parent = name
  }
}

test "an input is refused just when something is wrong with it, and the problem says what" {
  var accepted = 0, kinds = Set<Text>()
  for seed in 0..2000 {
    var rng = random.new(seed)
    world = random_world(edit rng, 1 + seed % 8, 1 + seed % 5)
    var nodes = world.nodes(), items = world.items()
    for _ in 0..=seed % 3 { damage(edit rng, edit nodes, edit items) }
    rng.shuffle(edit nodes)

    problems = problems_in(nodes, items)
    _ = place(nodes, items, :priced(random_price(edit rng))) catch problem {
      expect problems.has(problem)
      kinds.add(
        "{problem}".chars.filter(char => not char.is_digit()).map(char => "{char}").join("")
      )
      continue
    }

    expect problems.is_empty()
    accepted += 1
  }

  // Every problem came up, apart from the three about overflow, and so did harmless changes.
  expect kinds.size == 9 and accepted >= 100
}
