// Says which users hold each copy of an item where it is.
import graph { Graph }
import ./groups { Grouping }
import ./input { Item, Numbered }
import ./tree { Tree }

// A node that needs an item, or a copy of another item that depends on it.
pub type User = node(Text) | item(ItemCopy)

pub data ItemCopy { name: Text, node: Text }

pub User is Shown {
  fn text(self) -> Text {
    match self {
      :node(name) => name
      :item(it) => "{it.name} at {it.node}"
    }
  }
}

// One copy of an item, which is at the lowest common ancestor of the users in `forced_by`. Those
// are the users that it serves, less any that are below another and would be served anyway.
pub data Home { node: Text, forced_by: List<User> }

// A user in numbers. It's the node itself unless there's a dependent item.
data Use { node: Size, dependent: Size? }

// Returns each item's copies, by the item's name. `homes` has an entry for each group.
pub fn explain(
  items: [Item],
  numbered: Numbered,
  grouping: Grouping,
  homes: [List<Size>],
) -> Map<Text, List<Home>> {
  proved require items.all_distinct(item => item.name) and grouping.group_of.size == items.size
  claim result.keys() == items.map(item => item.name)
  claim names_homes(result, items, numbered, grouping.by_item(homes))

  dependents = numbered.dependencies.reversed()
  var explained = Map<Text, List<Home>>()
  for index, item in items {
    invariant explained.keys() == items[..index].map(it => it.name)
    invariant every done in 0..index {
      explained.has(items[done].name)
        and are_at(explained[items[done].name], grouping.by_item(homes)[done], numbered)
    }

    uses = forcing_uses(index, numbered, dependents, grouping, homes)
    explained[item.name] = copies_at(homes[grouping.group_of[index]], uses, items, numbered)
  }

  explained
}

// Whether `named` has the same copies as `homes`, which has an entry for each item.
pub spec fn names_homes(
  named: Map<Text, List<Home>>,
  items: [Item],
  numbered: Numbered,
  homes: [List<Size>],
) -> Bool {
  homes.size == items.size and every index, item in items {
    named.has(item.name) and are_at(named[item.name], homes[index], numbered)
  }
}

pub spec fn are_at(copies: [Home], nodes: [Size], numbered: Numbered) -> Bool {
  copies.size == nodes.size and every at, node in nodes {
    node < numbered.node_names.size and copies[at].node == numbered.node_names[node]
  }
}

// Returns a copy for each of the nodes, with the uses that it serves.
fn copies_at(nodes: [Size], uses: [Use], items: [Item], numbered: Numbered) -> List<Home> {
  claim are_at(result, nodes, numbered)

  var copies = nodes.map(node => Home { node: numbered.node_names[node], forced_by: [] })
  for use in uses {
    invariant are_at(copies, nodes, numbered)

    name = numbered.node_names[use.node]
    user = match use.dependent {
      some(dependent) => User.item(ItemCopy { name: items[dependent].name, node: name })
      none => User.node(name)
    }

    // The homes are in order and none is above another, so the last one so far serves this user.
    copies[nodes.partition_point(node => node <= use.node) - 1].forced_by.push(user)
  }

  copies
}

fn forcing_uses(
  item: Size,
  numbered: Numbered,
  dependents: Graph,
  grouping: Grouping,
  homes: [List<Size>],
) -> List<Use> {
  var outside = numbered.needed_at[item].map(node => Use { node, dependent: none })
  var in_cycle = List<Use>()
  for dependent in dependents.successors(item) {
    group = grouping.group_of[dependent]
    edit uses = if group == grouping.group_of[item] { in_cycle } else { outside }
    for node in homes[group] { uses.push(Use { node, dependent: Size(dependent) }) }
  }

  // An item in the same cycle is always at the home itself. If it hid the users below it, the
  // members of a cycle would only ever blame each other.
  topmost_uses(numbered.tree, outside) + in_cycle
}

// Leaves out each use that's strictly below another.
fn topmost_uses(tree: Tree, take uses: List<Use>) -> List<Use> {
  uses.sort_by_int(use => use.node)
  var tops = List<Use>()
  for use in uses {
    if tops.last() is some(top) and top.node != use.node and tree.covers(top.node, use.node) {
      continue
    }

    tops.push(use)
  }

  tops
}
