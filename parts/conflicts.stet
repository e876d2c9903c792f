// Finds out whether the confined items can be kept in their areas, and if not, why.
import ./fence { Fence }
import ./groups { Grouping }
import ./input { Item, Numbered }
import ./placing

// Why an item would have to be found from a node that's outside its areas. `chain` ends with that
// item, and each of the others depends directly on the next. `cause` says why the first has to be
// found from the node.
pub data Conflict { node: Text, chain: List<Text>, cause: Cause } where chain.size > 0

// Either the node names the item as a need, or else the item may have only one home, and the node
// is the lowest common ancestor of all those that need it, directly or not.
pub type Cause = needed_there | one_home

pub Conflict is Shown {
  fn text(self) -> Text {
    first = @chain[0]
    reason = match @cause {
      :needed_there => "\"{@node}\" needs \"{first}\""
      :one_home =>
        "\"{first}\" may have only one home, and \"{@node}\" is the lowest common ancestor"
          + " of the nodes that need it"
    }

    chain = @chain.map(name => "\"{name}\"").join(" -> ")
    "item \"{@chain[@chain.size - 1]}\" must be found from node \"{@node}\", which is outside its"
      + " areas, because {reason} (chain: {chain})"
  }
}

// A conflict in numbers.
pub data Breach { node: Size, chain: List<Size>, cause: Cause }

pub fn Breach.named(self, items: [Item], numbered: Numbered) -> Conflict {
  chain = @chain.map(item => items[item].name)
  Conflict { node: numbered.node_names[@node], chain, cause: @cause }
}

// Fails if one of a group's homes is outside its fence. These have to be the lowest homes that are
// allowed, since any others would then be outside too.
internal fn check(
  lowest: [List<Size>],
  fences: [Fence],
  numbered: Numbered,
  grouping: Grouping,
  allows_copies: Bool,
) fails Breach {
  for group, homes in lowest {
    for home in homes {
      if fences[group].keeps_out(home) {
        fail find_breach(home, group, numbered, grouping, allows_copies)
      }
    }
  }
}

// Searches back through a group's dependents for the nearest item that has to be found from a node.
fn find_breach(
  node: Size,
  group: Size,
  numbered: Numbered,
  grouping: Grouping,
  allows_copies: Bool,
) -> Breach {
  confined = grouping.groups[group].items.first_where(item => is_outside(node, item, numbered))
    else panic("a fence only keeps out what one of its items does")

  only_homes = placing.without_copies(numbered.tree, grouping.groups)
  causes = List.filled_by(numbered.sizes.size, item => {
    cause_of(node, item, only_homes[grouping.group_of[item]], numbered, allows_copies)
  })

  if causes[confined] is some(cause) { return Breach { node, chain: [confined], cause } }
  path = numbered.dependencies.reversed().shortest_path(confined, item => causes[item] is not none)
    else panic("a lowest home is where some dependent is needed, or has its only home")

  chain = path.reversed().map(item => Size(item))
  Breach { node, chain, cause: causes[chain[0]] else panic("the search ends at a cause") }
}

fn is_outside(node: Size, item: Size, numbered: Numbered) -> Bool {
  numbered.areas[item] is some(areas) and not areas.any(area => numbered.tree.covers(area, node))
}

// `only_home` is where the item would be with duplication forbidden.
fn cause_of(
  node: Size,
  item: Size,
  only_home: [Size],
  numbered: Numbered,
  allows_copies: Bool,
) -> Cause? {
  if numbered.needed_at[item].has(node) { return :needed_there }
  if (numbered.is_single[item] or not allows_copies) and only_home.has(node) { return :one_home }
  none
}
