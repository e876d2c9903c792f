// Says which users hold each copy of an item where it is.
import graph { Graph }
import ./groups { Grouping }
import ./input { Item, Numbered }
import ./tree { Tree }

// A node that needs an item, or a copy of another item that depends on it.
pub type User = node(Text) | item(ItemCopy)

pub data ItemCopy { name: Text, node: Text }

pub User is Shown {
  fn text(self) -> Text {
    match self {
      :node(name) => name
      :item(it) => "{it.name} at {it.node}"
    }
  }
}

// One copy of an item, which is at the lowest common ancestor of the users in `forced_by`. Those
// are the users that it serves, less any that are below another and would be served anyway.
pub data Home { node: Text, forced_by: List<User> }

// A user in numbers. It's the node itself unless there's a dependent item.
data Use { node: Size, dependent: Size? }

// Returns each item's copies, by the item's name. `homes` has an entry for each group.
pub fn explain(
  items: [Item],
  numbered: Numbered,
  grouping: Grouping,
  homes: [List<Size>],
) -> Map<Text, List<Home>> {
  dependents = numbered.dependencies.reversed()
  var explained = Map<Text, List<Home>>()
  for index, item in items {
    group = grouping.group_of[index]
    nodes = homes[group]
    var copies = nodes.map(node => Home { node: numbered.node_names[node], forced_by: [] })
    for use in forcing_uses(index, numbered, dependents, grouping, homes) {
      name = numbered.node_names[use.node]
      user = match use.dependent {
        some(dependent) => User.item(ItemCopy { name: items[dependent].name, node: name })
        none => User.node(name)
      }

      // The homes are in order and none is above another, so the last one so far serves this user.
      copies[nodes.partition_point(node => node <= use.node) - 1].forced_by.push(user)
    }

    explained[item.name] = copies
  }

  explained
}

fn forcing_uses(
  item: Size,
  numbered: Numbered,
  dependents: Graph,
  grouping: Grouping,
  homes: [List<Size>],
) -> List<Use> {
  var outside = numbered.needed_at[item].map(node => Use { node, dependent: none })
  var in_cycle = List<Use>()
  for dependent in dependents.successors(item) {
    group = grouping.group_of[dependent]
    edit uses = if group == grouping.group_of[item] { in_cycle } else { outside }
    for node in homes[group] { uses.push(Use { node, dependent: Size(dependent) }) }
  }

  // An item in the same cycle is always at the home itself. If it hid the users below it, the
  // members of a cycle would only ever blame each other.
  topmost_uses(numbered.tree, outside) + in_cycle
}

// Leaves out each use that's strictly below another.
fn topmost_uses(tree: Tree, take uses: List<Use>) -> List<Use> {
  uses.sort_by_int(use => use.node)
  var tops = List<Use>()
  for use in uses {
    if tops.last() is some(top) and top.node != use.node and tree.covers(top.node, use.node) {
      continue
    }

    tops.push(use)
  }

  tops
}
