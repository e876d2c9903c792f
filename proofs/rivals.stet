// Shows that the cheapest placement of the groups is the cheapest of the caller's items. Any sound
// placement of the items gives those of a group the same homes, so it's one of the groups too, at
// the same cost.
import ../parts/fence { Fence }
import ../parts/groups { Grouping }
import ../parts/input { Item, Node }
import ../parts/numbering { Numbered }
import ../parts/placing { is_served }
import ../parts/pricing { Price }
import ../parts/reasons { Home, are_at, names_homes }
import ../parts/restrictions { are_fences, are_pins }
import ../parts/rules { Homes }
import ../parts/tree { is_at_or_above }
import ./breaches
import ./chains { needs }
import ./costs { is_allowed, is_placement }
import ./cover { all_find, are_apart, leaves_finding }
import ./lowest { needs_group }
import ./names
import ./sums
import ./totals

// Each item's homes in numbers.
pub spec fn numbers_of(named: Homes, items: [Item], numbered: Numbered) -> [List<Size>] {
  claim result.size == items.size
  claim every index, item in items {
    result[index] == nodes_of(rules.copies_of(item.name, named), numbered)
  }

  items.map(item => nodes_of(rules.copies_of(item.name, named), numbered))
}

spec fn nodes_of(copies: [Home], numbered: Numbered) -> List<Size> {
  claim result.size == copies.size
  claim every at, home in copies {
    if numbered.node_names.has(home.node) {
      result[at] < numbered.node_names.size and numbered.node_names[result[at]] == home.node
    }
  }

  copies.map(home => numbered.node_names.find(home.node) else 0)
}

pub proof fn is_sound_by_number(nodes: [Node], items: [Item], numbered: Numbered, named: Homes) {
  require numbered.stands_for(nodes, items), rules.is_sound(nodes, items, named)

  spec homes = numbers_of(named, items, numbered)

  claim names_homes(named, items, numbered, homes)
  claim numbered.is_sound(homes)

  names.names_match(nodes, items, numbered)
  names.ancestors_match(nodes, items, numbered)
  names.finds_match(nodes, items, numbered, homes, named)
  prove every item, own in homes {
    every node in numbered.needed_at[item] { numbered.tree.finds(node, own) }
  } by {
    prove nodes[numbered.order[node]].needs.has(items[item].name)
  }
}

// Each group's homes, taken from one of its items.
spec fn by_group(homes: [List<Size>], grouping: Grouping) -> [List<Size>] {
  require homes.size == grouping.group_of.size
  claim result.size == grouping.groups.size
  claim every group, own in result {
    (any item, it in grouping.group_of { it == group and own == homes[item] })
      or (own.size == 0 and not any it in grouping.group_of { it == group })
  }

  range_list(0, grouping.groups.size).map(group => {
    if grouping.group_of.find_where(it => it == group) is some(item) {
      homes.get(item) else []
    } else {
      []
    }
  })
}

// Whether each item has its group's homes, in any order.
spec fn agree(
  item_homes: [List<Size>],
  group_homes: [List<Size>],
  numbered: Numbered,
  grouping: Grouping,
) -> Bool {
  item_homes.size == grouping.group_of.size and every item, group in grouping.group_of {
    group < group_homes.size
      and are_apart(numbered.tree, item_homes[item])
      and all_find(numbered.tree, item_homes[item], group_homes[group])
      and all_find(numbered.tree, group_homes[group], item_homes[item])
  }
}

proof fn groups_share_homes(homes: [List<Size>], numbered: Numbered, grouping: Grouping) {
  require grouping.is_of(numbered),
    numbered.is_sound(homes),
    every own in homes { are_apart(numbered.tree, own) }

  spec shared = by_group(homes, grouping)

  claim agree(homes, shared, numbered, grouping)
  claim is_placement(shared, numbered.tree, grouping.groups)

  tree = numbered.tree
  prove every from, group in grouping.group_of {
    every to, other in grouping.group_of {
      every home in homes[from] {
        if group == other { tree.finds(home, homes[to]) }
      }
    }
  } by {
    lowest.chains_are_found(numbered, homes, home, from, to)
  }

  prove every item, group in grouping.group_of {
    every node in 0..tree.parents.size {
      tree.finds(node, homes[item]) == tree.finds(node, shared[group])
    }
  }

  prove every user, from in grouping.group_of {
    every item, to in grouping.group_of {
      if numbered.depends(user, item) { all_find(tree, shared[from], shared[to]) }
    }
  } by {
    cover.finding_is_transitive(tree, homes[user], homes[item])
  }
}

pub proof fn items_are_sound(homes: [List<Size>], numbered: Numbered, grouping: Grouping) {
  require grouping.is_of(numbered), is_placement(homes, numbered.tree, grouping.groups)
  claim numbered.is_sound(grouping.by_item(homes))
}

// Whether something on a node's path needs a group.
spec fn path_needs(numbered: Numbered, grouping: Grouping, lower: Int, group: Int) -> Bool {
  any node in 0..numbered.tree.parents.size {
    is_at_or_above(numbered.tree.parents, node, lower)
      and needs_group(numbered, grouping, node, group)
  }
}

// How many leaves a group doesn't burden, wherever it is.
spec fn leaves_needing(numbered: Numbered, grouping: Grouping, group: Int) -> Int {
  range_list(0, numbered.tree.parents.size)
    .count(leaf => numbered.tree.is_childless(leaf) and path_needs(numbered, grouping, leaf, group))
}

// A path needs a group just when it needs one of its items, and then it has a copy.
proof fn paths_that_need(
  nodes: [Node],
  items: [Item],
  numbered: Numbered,
  grouping: Grouping,
  homes: [List<Size>],
  item: Int,
  leaf: Int,
) {
  require numbered.stands_for(nodes, items), grouping.is_of(numbered), numbered.is_sound(homes)
  require 0 <= item < items.size, 0 <= leaf < nodes.size

  spec is_needed = path_needs(numbered, grouping, leaf, grouping.group_of[item])

  claim is_needed == any node in nodes {
    rules.is_at_or_above(nodes, node.name, numbered.node_names[leaf])
      and rules.needs(items, node, items[item].name)
  } by {
    names.names_match(nodes, items, numbered)
    names.ancestors_match(nodes, items, numbered)
    names.needs_match(nodes, items, numbered)
  }

  claim if is_needed { numbered.tree.finds(leaf, homes[item]) } by {
    lowest.needs_are_found(numbered, homes)
    numbered.tree.subtrees_nest()
  }

  prove is_needed == any node in 0..nodes.size {
    is_at_or_above(numbered.tree.parents, node, leaf) and needs(numbered, node, item)
  } by {
    lowest.groups_pass_needs_on(numbered, grouping)
  }
}

// Counting the nodes by name is the same as by number.
proof fn counts_match(
  nodes: [Node],
  items: [Item],
  numbered: Numbered,
  by_name: fn(Node) -> Bool,
  by_number: fn(Int) -> Bool,
) {
  require numbered.stands_for(nodes, items),
    every node, given in numbered.order { by_number(node) == by_name(nodes[given]) }
  claim nodes.count(by_name) == range_list(0, nodes.size).count(by_number)

  all = range_list(0, nodes.size)
  prove every given in all {
    Int(by_name(nodes[given])) == all.sum(
      node => Int(numbered.order.get(node) is some(it) and it == given and by_number(node))
    )
  } by {
    prove numbered.order.has(given)
    sums.only_term(
      nodes.size,
      numbered.order.find_where(it => it == given) else 0,
      node => Int(numbered.order.get(node) is some(it) and it == given and by_number(node)),
    )
  }

  prove every node in all {
    Int(by_number(node)) == all.sum(
      given => Int(numbered.order.get(node) is some(it) and it == given and by_number(node))
    )
  } by {
    sums.only_term(
      nodes.size,
      numbered.order[node],
      given => Int(numbered.order.get(node) is some(it) and it == given and by_number(node)),
    )
  }

  sum_by_rows_or_columns(
    all,
    all,
    (given, node) => Int(numbered.order.get(node) is some(it) and it == given and by_number(node)),
    given => Int(0 <= given < nodes.size and by_name(nodes[given])),
    node => Int(by_number(node)),
  )
}

proof fn burdens_match(
  nodes: [Node],
  items: [Item],
  numbered: Numbered,
  grouping: Grouping,
  homes: [List<Size>],
  named: Homes,
  item: Int,
) {
  require numbered.stands_for(nodes, items), grouping.is_of(numbered), numbered.is_sound(homes)
  require names_homes(named, items, numbered, homes), 0 <= item < items.size
  claim nodes.count(leaf => rules.is_burdened(nodes, items, leaf.name, items[item].name, named))
    == leaves_finding(numbered.tree, homes[item])
      - leaves_needing(numbered, grouping, grouping.group_of[item])

  tree = numbered.tree
  name = items[item].name
  own = homes[item]
  group = grouping.group_of[item]
  prove every leaf, given in numbered.order {
    rules.is_burdened(nodes, items, nodes[given].name, name, named)
      == (tree.is_childless(leaf)
        and tree.finds(leaf, own)
        and not path_needs(numbered, grouping, leaf, group))
  } by {
    names.leaves_match(nodes, items, numbered)
    names.finds_match(nodes, items, numbered, homes, named)
    paths_that_need(nodes, items, numbered, grouping, homes, item, leaf)
  }

  counts_match(
    nodes,
    items,
    numbered,
    leaf => rules.is_burdened(nodes, items, leaf.name, name, named),
    leaf => tree.is_childless(leaf)
      and tree.finds(leaf, own)
      and not path_needs(numbered, grouping, leaf, group),
  )
  prove every leaf in 0..nodes.size {
    if path_needs(numbered, grouping, leaf, group) { tree.finds(leaf, own) }
  } by {
    paths_that_need(nodes, items, numbered, grouping, homes, item, leaf)
  }

  prove range_list(0, nodes.size).count(
    leaf => tree.is_childless(leaf)
      and tree.finds(leaf, own)
      and not path_needs(numbered, grouping, leaf, group)
  ) == leaves_finding(tree, own) - leaves_needing(numbered, grouping, group)
}

spec fn extra_copies(homes: [List<Size>], group: Int) -> Int {
  if 0 <= group < homes.size { max(homes[group].size - 1, 0) } else { 0 }
}

spec fn burdened(homes: [List<Size>], numbered: Numbered, grouping: Grouping, group: Int) -> Int {
  if not 0 <= group < homes.size { return 0 }
  leaves_finding(numbered.tree, homes[group]) - leaves_needing(numbered, grouping, group)
}

// What `costs.cost_of` charges a group for the leaves that it doesn't burden.
spec fn overcharge(numbered: Numbered, grouping: Grouping, price: Price, group: Int) -> Int {
  if not 0 <= group < grouping.groups.size { return 0 }
  leaves_needing(numbered, grouping, group) * pricing.per_leaf(grouping.groups[group], price)
}

proof fn costs_match(
  nodes: [Node],
  items: [Item],
  numbered: Numbered,
  grouping: Grouping,
  homes: [List<Size>],
  shared: [List<Size>],
  named: Homes,
  price: Price,
) {
  require numbered.stands_for(nodes, items), grouping.is_of(numbered), numbered.is_sound(homes)
  require names_homes(named, items, numbered, homes),
    agree(homes, shared, numbered, grouping),
    is_placement(shared, numbered.tree, grouping.groups)
  claim items.sum(item => rules.cost(nodes, items, item, named, price))
    == costs.cost(shared, numbered.tree, grouping.groups, price, grouping.groups.size)
      - range_list(0, grouping.groups.size)
        .sum(group => overcharge(numbered, grouping, price, group))

  tree = numbered.tree
  groups = grouping.groups
  prove every item, group in grouping.group_of {
    rules.cost(nodes, items, items[item], named, price)
      == (
        extra_copies(shared, group) * price.per_unit_copied
          + burdened(shared, numbered, grouping, group) * price.per_unit_carried
      ) * numbered.sizes[item]
        + burdened(shared, numbered, grouping, group) * price.per_leaf_burdened
  } by {
    cover.homes_are_the_same(tree, homes[item], shared[group])
    burdens_match(nodes, items, numbered, grouping, homes, named, item)
  }

  totals.regroup(
    numbered,
    grouping,
    group => extra_copies(shared, group) * price.per_unit_copied
      + burdened(shared, numbered, grouping, group) * price.per_unit_carried,
    group => burdened(shared, numbered, grouping, group) * price.per_leaf_burdened,
    group => if 0 <= group < min(groups.size, shared.size) {
      costs.cost_of(shared[group], tree, groups[group], price)
        - overcharge(numbered, grouping, price, group)
    } else {
      0
    },
    item => if 0 <= item < items.size {
      rules.cost(nodes, items, items[item], named, price)
    } else {
      0
    },
  )
  sums.by_index(
    items,
    item => rules.cost(nodes, items, item, named, price),
    item => if 0 <= item < items.size {
      rules.cost(nodes, items, items[item], named, price)
    } else {
      0
    },
  )
}

// A placement that keeps the items' restrictions serves the groups' pins, and is inside their
// fences.
proof fn restrictions_are_shared(
  homes: [List<Size>],
  shared: [List<Size>],
  pins: [List<Size>],
  fences: [Fence],
  numbered: Numbered,
  grouping: Grouping,
) {
  require grouping.is_of(numbered),
    are_pins(pins, numbered, grouping),
    are_fences(fences, numbered, grouping)
  require numbered.is_sound(homes), numbered.keeps_restrictions(homes)
  require agree(homes, shared, numbered, grouping),
    is_placement(shared, numbered.tree, grouping.groups)
  claim is_allowed(shared, pins, fences, numbered.tree, grouping.groups)

  tree = numbered.tree
  prove every item, group in grouping.group_of {
    every pin in pins[group] {
      if numbered.is_single[item] { tree.finds(pin, shared[group]) }
    }
  } by {
    breaches.one_home_is_found(numbered, homes, item, pin)
  }

  // Each member's restrictions hold the whole group, since they have the same homes.
  prove every item, group in grouping.group_of {
    every node in 0..tree.parents.size {
      if tree.finds(node, shared[group]) { not numbered.is_kept_from(node, item) }
    }
  } by {
    tree.finds_through(node, shared[group], homes[item])
  }
}

// Rule 5 for the groups.
pub spec fn is_cheapest(
  homes: [List<Size>],
  pins: [List<Size>],
  fences: [Fence],
  numbered: Numbered,
  grouping: Grouping,
  price: Price,
) -> Bool {
  are_pins(pins, numbered, grouping)
    and are_fences(fences, numbered, grouping)
    and is_placement(homes, numbered.tree, grouping.groups)
    and every other: List<List<Size>> {
      if is_allowed(other, pins, fences, numbered.tree, grouping.groups) {
        costs.is_as_good(homes, other, numbered.tree, grouping.groups, price)
      }
    }
}

pub proof fn is_cheapest_by_name(
  nodes: [Node],
  items: [Item],
  numbered: Numbered,
  grouping: Grouping,
  homes: [List<Size>],
  named: Homes,
  price: Price,
) {
  require numbered.stands_for(nodes, items),
    grouping.is_of(numbered),
    names_homes(named, items, numbered, grouping.by_item(homes))
  require numbered.has_restrictions_of(items),
    any pins: List<List<Size>> {
      any fences: List<Fence> { is_cheapest(homes, pins, fences, numbered, grouping, price) }
    }

  claim rules.is_cheapest(nodes, items, named, price)

  prove every pins: List<List<Size>> {
    every fences: List<Fence> {
      every other: Homes {
        if is_cheapest(homes, pins, fences, numbered, grouping, price)
            and rules.is_sound(nodes, items, other)
            and rules.keeps_restrictions(nodes, items, other) {
          rules.is_as_good(nodes, items, named, other, price)
        }
      }
    }
  } by {
    beats_one(nodes, items, numbered, grouping, pins, fences, homes, named, other, price)
  }
}

proof fn beats_one(
  nodes: [Node],
  items: [Item],
  numbered: Numbered,
  grouping: Grouping,
  pins: [List<Size>],
  fences: [Fence],
  homes: [List<Size>],
  named: Homes,
  other: Homes,
  price: Price,
) {
  require numbered.stands_for(nodes, items),
    grouping.is_of(numbered),
    names_homes(named, items, numbered, grouping.by_item(homes))
  require numbered.has_restrictions_of(items),
    is_cheapest(homes, pins, fences, numbered, grouping, price)
  require rules.is_sound(nodes, items, other), rules.keeps_restrictions(nodes, items, other)
  claim rules.is_as_good(nodes, items, named, other, price)

  tree = numbered.tree
  theirs = numbers_of(other, items, numbered)
  is_sound_by_number(nodes, items, numbered, other)
  groups_share_homes(theirs, numbered, grouping)
  shared = by_group(theirs, grouping)
  prove every own in shared { own.size <= tree.parents.size } by { cover.fits_in_tree(tree, own) }
  names.restrictions_match(nodes, items, numbered, theirs, other)
  restrictions_are_shared(theirs, shared, pins, fences, numbered, grouping)

  items_are_sound(homes, numbered, grouping)
  prove agree(grouping.by_item(homes), homes, numbered, grouping)
  costs_match(nodes, items, numbered, grouping, grouping.by_item(homes), homes, named, price)
  costs_match(nodes, items, numbered, grouping, theirs, shared, other, price)
  prove every item, group in grouping.group_of {
    if costs.wins_tie(homes[group], shared[group], tree) {
      rules.wins_tie(nodes, items[item].name, named, other)
    }
  } by {
    cover.homes_are_the_same(tree, theirs[item], shared[group])
    names.finds_match(nodes, items, numbered, theirs, other)
    prove are_at(named[items[item].name], homes[group], numbered)
  }
}
