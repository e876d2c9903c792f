// Checks the items, and numbers all that refers to them or that they refer to: the nodes' needs,
// their dependencies and their areas.
import graph { Graph }
import ./input { Item, Node }
import ./problems { Problem, Unknown }
import ./rules

// Returns each item's number, by its name.
internal fn number_items(items: [Item]) -> Map<Str, Size> fails Problem {
  claim succeeds
    == (items.all_distinct(item => item.name) and items.sum(item => item.size) <= Int.max_value())
  claim if fails Problem(problem) { rules.is_true_of_items(items, problem) }
  claim if succeeds { are_numbers_of(items, result) }

  var numbers = Map<Str, Size>(), total_size = 0
  for index, item in items {
    invariant every done in 0..index { numbers.get(items[done].name) == done }

    if numbers.has(item.name) { fail :repeated_item(item.name) }
    numbers[item.name] = index
    total_size = total_size.checked_add(item.size) else fail :sizes_too_large
  }

  numbers
}

spec fn are_numbers_of(items: [Item], numbers: Map<Str, Size>) -> Bool {
  numbers.size == items.size
    and (every index, item in items { numbers.get(item.name) == index })
    and every name, number in numbers { number < items.size and items[number].name == name }
}

// Returns the nodes that name each item.
internal fn read_needs(
  nodes: [Node],
  order: [Size],
  item_numbers: Map<Str, Size>,
) -> List<List<Size>> fails Problem {
  proved require every index in order { index < nodes.size }
  claim succeeds
    or (fails :unknown_need(it)
      and not item_numbers.has(it.name)
      and any node in nodes { node.name == it.named_by and node.needs.has(it.name) })
  claim if succeeds { result.size == item_numbers.size }
  claim succeeds == every index in order {
    every name in nodes[index].needs { item_numbers.has(name) }
  }

  claim if succeeds {
    every users in result {
      every node in users { node < order.size }
    }
  }

  claim if succeeds {
    every item, users in result {
      every node, index in order {
        users.has(node) == mentions(nodes[index].needs, item, item_numbers)
      }
    }
  }

  var needed_at = List.filled(item_numbers.size, List<Size>())
  for node, index in order {
    invariant every users in needed_at {
      every user in users { user < node }
    }

    for at, name in nodes[index].needs {
      invariant every item, users in needed_at {
        users.has(node) == mentions(nodes[index].needs[..at], item, item_numbers)
      }

      item = item_numbers.get(name)
        else fail :unknown_need(Unknown { name, named_by: nodes[index].name })
      if needed_at[item].last() != node { needed_at[item].push(node) }
    }
  }

  needed_at
}

spec fn mentions(names: [Text], item: Int, item_numbers: Map<Str, Size>) -> Bool {
  any name in names { item_numbers.get(name) is some(number) and number == item }
}

// Returns an edge from each item to each other one that it needs.
internal fn read_dependencies(items: [Item], item_numbers: Map<Str, Size>) -> Graph fails Problem {
  claim succeeds
    or (fails :unknown_dependency(it)
      and not item_numbers.has(it.name)
      and any item in items { item.name == it.named_by and item.needs.has(it.name) })
  claim if succeeds { result.node_count == items.size }
  claim succeeds == every item in items {
    every name in item.needs { item_numbers.has(name) }
  }

  claim if succeeds {
    every index, item in items {
      are_needs_of(index, item, result.successors(index), item_numbers)
    }
  }

  var dependencies = Graph.new()
  for index, item in items {
    invariant dependencies.node_count == index

    add_node(edit dependencies, needs_of(index, item, item_numbers))
  }

  dependencies
}

fn add_node(edit graph: Graph, targets: [u32]) {
  proved require graph.first_edge(graph.node_count) == graph.targets.size
  claim graph.first_edge(graph.node_count) == graph.targets.size
  claim graph.node_count == old graph.node_count + 1
  claim graph.successors(old graph.node_count) == targets
  claim every node in 0..old graph.node_count {
    graph.successors(node) == (old graph).successors(node)
  }

  for target in targets { graph.add(target) }

  graph.end_node()
}

// Returns the other items that an item names, in order and once each.
fn needs_of(index: Size, item: Item, item_numbers: Map<Str, Size>) -> List<u32> fails Problem {
  claim succeeds == every name in item.needs { item_numbers.has(name) }

  claim if succeeds { are_needs_of(index, item, result, item_numbers) }

  var needed = List<u32>()
  for at, name in item.needs {
    invariant are_needs_of(index, Item { ..item, needs: item.needs[..at] }, needed, item_numbers)

    number =
      item_numbers.get(name) else fail :unknown_dependency(Unknown { name, named_by: item.name })
    if number != index { needed.push(u32(number)) }
  }

  needed.sort()
  needed.dedup()
  needed
}

spec fn are_needs_of(index: Int, item: Item, targets: [u32], item_numbers: Map<Str, Size>) -> Bool {
  targets.size <= item.needs.size
    and (every target in targets {
      target != index and mentions(item.needs, target, item_numbers)
    })
    and every name in item.needs {
      item_numbers.get(name) is some(number)
        and (number == index or any target in targets { target == number })
    }
}

// Returns each item's areas, or none for one that isn't confined.
internal fn read_areas(items: [Item], node_names: [Text]) -> List<List<Size>?> fails Problem {
  claim succeeds == every item in items {
    if item.areas is some(names) {
      every name in names { node_names.has(name) }
    }
  }

  claim succeeds
    or (fails :unknown_area(it) and not node_names.has(it.name) and any item in items {
      item.name == it.named_by and item.areas is some(names) and names.has(it.name)
    })

  claim if succeeds {
    result.size == items.size
      and every index, item in items { are_areas_of(item, result[index], node_names) }
  }

  var areas = List<List<Size>?>.filled(items.size, none)

  // Most inputs confine nothing, so the nodes needn't be indexed.
  if items.all(item => item.areas is none) { return areas }
  var node_numbers = Map<Str, Size>()
  for node, name in node_names {
    invariant every done in 0..node { node_numbers.has(node_names[done]) }
    invariant every key, number in node_numbers { number < node and node_names[number] == key }

    node_numbers[name] = node
  }

  for index, item in items {
    if item.areas is some(names) { areas[index] = number_areas(item, names, node_numbers) }
  }

  areas
}

fn number_areas(item: Item, names: [Text], node_numbers: Map<Str, Size>) -> List<Size>
    fails Problem {
  claim succeeds == every name in names { node_numbers.has(name) }
  claim succeeds
    or (fails :unknown_area(it)
      and it.named_by == item.name
      and names.has(it.name)
      and not node_numbers.has(it.name))
  claim if succeeds {
    result.size == names.size and every at, name in names { node_numbers.get(name) == result[at] }
  }

  names.map(name => {
    node_numbers.get(name) else fail Problem.unknown_area(Unknown { name, named_by: item.name })
  })
}

pub spec fn are_areas_of(item: Item, areas: List<Size>?, node_names: [Text]) -> Bool {
  names = item.areas else return areas is none
  areas is some(nodes)
    and nodes.size == names.size
    and every at, node in nodes { node < node_names.size and node_names[node] == names[at] }
}
