// Says which users hold each copy of an item where it is.
import json { Json }
import ../proofs/cover { are_apart, is_in_order }
import ./groups { Grouping }
import ./input { Item }
import ./numbering { Numbered }
import ./tree { Tree, is_at_or_above }

// A node that needs an item, or a copy of another item that depends on it.
pub type User = node(Text) | item(ItemCopy)

pub data ItemCopy { name: Text, node: Text }

// JSON has a user's parts and not its text, which can be the same for a node and for a copy.
pub User is Json

pub User is Shown {
  fn text(self) -> Text {
    match self {
      :node(name) => name
      :item(it) => "{it.name} at {it.node}"
    }
  }
}

// One copy of an item, which is at the lowest common ancestor of the users in `forced_by`. Those
// are the users that it serves, less any that are below another and would be served anyway. An
// item in the same cycle of dependencies doesn't hide the users below it.
pub data Home { node: Text, forced_by: List<User> }

// A user in numbers. It's the node itself unless there's a dependent item.
pub data Use { node: Size, dependent: Size? }

// Returns each item's copies, by the item's name. `homes` has an entry for each group.
internal fn explain(
  items: [Item],
  numbered: Numbered,
  grouping: Grouping,
  homes: [List<Size>],
) -> Map<Text, List<Home>> {
  spec item_homes = grouping.by_item(homes)

  proved require items.all_distinct(item => item.name)
    and grouping.is_of(numbered)
    and numbered.sizes.size == items.size
  proved require homes.size == grouping.groups.size and numbered.is_sound(item_homes)
  proved require every nodes in homes { is_in_order(nodes) and are_apart(numbered.tree, nodes) }
  claim result.keys() == items.map(item => item.name)
  claim names_homes(result, items, numbered, item_homes)
  claim every index, item in items {
    are_explained(result[item.name], index, items, numbered, item_homes)
  }

  dependents = dependent_items(numbered)
  var explained = Map<Text, List<Home>>()
  for index, item in items {
    invariant explained.keys() == items[..index].map(it => it.name)
    invariant every done in 0..index {
      explained.has(items[done].name)
        and are_at(explained[items[done].name], item_homes[done], numbered)
        and are_explained(explained[items[done].name], done, items, numbered, item_homes)
    }

    uses = forcing_uses(index, numbered, dependents[index], grouping, homes)
    copies = copies_at(homes[grouping.group_of[index]], uses, items, numbered)
    explained[item.name] = copies
  }

  explained
}

// Returns the items that depend on each one, in order. `Graph.reversed` isn't proved to.
fn dependent_items(numbered: Numbered) -> List<List<Size>> {
  claim result.size == numbered.sizes.size
  claim every item, users in result { are_dependents(users, item, numbered.sizes.size, numbered) }

  var dependents = List.filled(numbered.sizes.size, List<Size>())
  for user in 0..numbered.sizes.size {
    invariant every item, users in dependents { are_dependents(users, item, user, numbered) }

    spec before = dependents
    for at, needed in numbered.dependencies.successors(user) {
      invariant every item, users in dependents {
        every it: Size {
          users.has(it)
            == (before[item].has(it)
              or (it == user
                and any done in numbered.dependencies.successors(user)[..at] { done == item }))
        }
      }

      dependents[needed].push(user)
    }
  }

  dependents
}

// Returns a copy for each of the nodes, with the uses that it serves.
fn copies_at(nodes: [Size], uses: [Use], items: [Item], numbered: Numbered) -> List<Home> {
  proved require is_in_order(nodes) and are_apart(numbered.tree, nodes)
  proved require every use in uses { numbered.tree.finds(use.node, nodes) }
  claim are_at(result, nodes, numbered)
  claim every at, node in nodes { lists_uses(result[at], node, uses, items, numbered) }

  var copies = nodes.map(node => Home { node: numbered.node_names[node], forced_by: [] })
  for use in uses {
    invariant are_at(copies, nodes, numbered)

    user = name_user(use, items, numbered)
    copies[serving(nodes, use.node, numbered.tree)].forced_by.push(user)
  }

  copies
}

fn name_user(use: Use, items: [Item], numbered: Numbered) -> User {
  claim is_named(result, use, items, numbered)

  name = numbered.node_names[use.node]
  match use.dependent {
    some(dependent) => User.item(ItemCopy { name: items[dependent].name, node: name })
    none => User.node(name)
  }
}

// Returns the index of the home that a node finds.
fn serving(homes: [Size], node: Size, tree: Tree) -> Int {
  proved require is_in_order(homes) and are_apart(tree, homes) and tree.finds(node, homes)
  claim every at, home in homes { is_at_or_above(tree.parents, home, node) == (at == result) }

  // The homes are in order and none is above another, so it's the last one so far.
  proof tree.subtrees_nest()
  homes.partition_point(home => home <= node) - 1
}

fn forcing_uses(
  item: Size,
  numbered: Numbered,
  dependents: [Size],
  grouping: Grouping,
  homes: [List<Size>],
) -> List<Use> {
  spec item_homes = grouping.by_item(homes)

  proved require grouping.is_of(numbered)
    and homes.size == grouping.groups.size
    and item < numbered.sizes.size
  proved require are_dependents(dependents, item, numbered.sizes.size, numbered)
  proved require every nodes in homes { are_apart(numbered.tree, nodes) }
  claim are_forcing(result, item, numbered, item_homes)

  var outside = numbered.needed_at[item].map(node => Use { node, dependent: none })
  var in_cycle = List<Use>()
  for at, dependent in dependents {
    invariant every use in outside { is_use(use, item, numbered, item_homes) }
    invariant every use in in_cycle { is_use(use, item, numbered, item_homes) }
    invariant every node in numbered.needed_at[item] { has_use(outside, node, none) }
    invariant every done in dependents[..at] {
      every node in item_homes[done] {
        has_use(outside, node, done) or has_use(in_cycle, node, done)
      }
    }

    group = grouping.group_of[dependent]
    edit uses = if group == grouping.group_of[item] { in_cycle } else { outside }
    add_copies(edit uses, dependent, homes[group])
  }

  // An item in the same cycle is always at the home itself. If it hid the users below it, the
  // members of a cycle would only ever blame each other.
  topmost_uses(numbered.tree, outside) + in_cycle
}

fn add_copies(edit uses: List<Use>, dependent: Size, nodes: [Size]) {
  claim uses == old uses + nodes.map(node => Use { node, dependent })

  for node in nodes { uses.push(Use { node, dependent }) }
}

// Leaves out each use that's strictly below another.
fn topmost_uses(tree: Tree, take uses: List<Use>) -> List<Use> {
  proved require every use in uses { use.node < tree.size() }
  claim every top in result { (old uses).has(top) }
  claim every use in old uses { accounts_for(result, use.node, use.dependent, tree) }

  uses.sort_by_int(use => use.node)
  var tops = List<Use>()
  for use in uses {
    if tops.last() is some(top) and top.node != use.node and tree.covers(top.node, use.node) {
      continue
    }

    tops.push(use)
  }

  tops
}

// Whether `named` has the same copies as `homes`, which has an entry for each item.
pub spec fn names_homes(
  named: Map<Text, List<Home>>,
  items: [Item],
  numbered: Numbered,
  homes: [List<Size>],
) -> Bool {
  homes.size == items.size and every index, item in items {
    named.has(item.name) and are_at(named[item.name], homes[index], numbered)
  }
}

pub spec fn are_at(copies: [Home], nodes: [Size], numbered: Numbered) -> Bool {
  copies.size == nodes.size and every at, node in nodes {
    node < numbered.node_names.size and copies[at].node == numbered.node_names[node]
  }
}

// Whether an item's copies share out its forcing uses. In these, `homes` has an entry for each
// item.
pub spec fn are_explained(
  copies: [Home],
  item: Int,
  items: [Item],
  numbered: Numbered,
  homes: [List<Size>],
) -> Bool {
  0 <= item < homes.size and copies.size == homes[item].size and any uses: List<Use> {
    are_forcing(uses, item, numbered, homes)
      and every at, node in homes[item] { lists_uses(copies[at], node, uses, items, numbered) }
  }
}

// Whether these are real uses of an item, and each of its users is one of them or below one.
pub spec fn are_forcing(uses: [Use], item: Int, numbered: Numbered, homes: [List<Size>]) -> Bool {
  0 <= item < numbered.sizes.size
    and (every use in uses { is_use(use, item, numbered, homes) })
    and (every node in numbered.needed_at[item] { accounts_for(uses, node, none, numbered.tree) })
    and every user, nodes in homes {
      if numbered.depends(user, item) {
        every node in nodes { accounts_for(uses, node, user, numbered.tree) }
      }
    }
}

pub spec fn is_use(use: Use, item: Int, numbered: Numbered, homes: [List<Size>]) -> Bool {
  0 <= item < numbered.sizes.size
    and use.node < numbered.tree.parents.size
    and match use.dependent {
      some(user) => user < homes.size and numbered.depends(user, item) and homes[user].has(use.node)
      none => numbered.needed_at[item].has(use.node)
    }
}

spec fn has_use(uses: [Use], node: Size, dependent: Size?) -> Bool {
  any use in uses { use.node == node and use.dependent == dependent }
}

pub spec fn accounts_for(uses: [Use], node: Size, dependent: Int?, tree: Tree) -> Bool {
  any use in uses {
    is_at_or_above(tree.parents, use.node, node)
      and (use.node != node or use.dependent == dependent)
  }
}

// Whether a copy names exactly the uses that are at or below its node.
pub spec fn lists_uses(
  home: Home,
  node: Size,
  uses: [Use],
  items: [Item],
  numbered: Numbered,
) -> Bool {
  (every user in home.forced_by {
    any use in uses {
      is_at_or_above(numbered.tree.parents, node, use.node) and is_named(user, use, items, numbered)
    }
  })
    and every use in uses {
      if is_at_or_above(numbered.tree.parents, node, use.node) {
        any user in home.forced_by { is_named(user, use, items, numbered) }
      }
    }
}

pub spec fn is_named(user: User, use: Use, items: [Item], numbered: Numbered) -> Bool {
  use.node < numbered.node_names.size and match user {
    :node(name) => use.dependent is none and name == numbered.node_names[use.node]
    :item(it) => use.dependent is some(item)
      and item < items.size
      and it.name == items[item].name
      and it.node == numbered.node_names[use.node]
  }
}

// Whether these are the dependents of an item among the first `count` items.
spec fn are_dependents(users: [Size], item: Int, count: Int, numbered: Numbered) -> Bool {
  every user: Size {
    users.has(user) == (user < count and numbered.depends(user, item))
  }
}
