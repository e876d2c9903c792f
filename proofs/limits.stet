// Shows that the limits under which nothing is refused are the same for the caller's items as for
// their groups.
import ../parts/forks { Fork, are_within }
import ../parts/groups { Group, Grouping }
import ../parts/input { Item, Node }
import ../parts/numbering { Numbered }
import ../parts/pricing { Price, all_prices, per_copy, per_leaf }
import ../parts/rules
import ./sums
import ./totals

pub spec fn saved(forks: [Fork]) -> Int { forks.sum(fork => fork.copies_saved) }

// No fork costs or saves more than its group's share of the ceiling, even with those before it.
pub proof fn fork_is_under(forks: [Fork], at: Int, group: Group, node_count: Size, price: Price) {
  require are_within(forks, node_count), 0 <= at < forks.size, group.size >= 0

  spec copy_price = per_copy(group, price)
  spec share = node_count * (copy_price + per_leaf(group, price))

  claim saved(forks[..at + 1]) * copy_price
    == saved(forks[..at]) * copy_price + forks[at].copies_saved * copy_price
  claim 0 <= forks[at].copies_saved * copy_price <= saved(forks[..at + 1]) * copy_price <= share
  claim forks[at].leaves_burdened * per_leaf(group, price) <= share
}

pub proof fn group_is_under(
  forks: [Fork],
  groups: [Group],
  index: Int,
  node_count: Size,
  price: Price,
) {
  require are_within(forks, node_count),
    0 <= index < groups.size,
    every group in groups { group.size >= 0 }

  spec before = node_count * all_prices(groups[..index], price)
  spec after = node_count * all_prices(groups[..index + 1], price)
  spec share = node_count * (per_copy(groups[index], price) + per_leaf(groups[index], price))

  claim before >= 0 and before + share == after <= node_count * all_prices(groups, price)
  claim saved(forks) * per_copy(groups[index], price) <= share
}

spec fn prices_of(size: Int, price: Price) -> Int {
  size * (price.per_unit_copied + price.per_unit_carried) + price.per_leaf_burdened
}

pub spec fn cost_ceiling(numbered: Numbered, price: Price) -> Int {
  numbered.tree.parents.size * range_list(0, numbered.sizes.size)
    .sum(item => prices_of(numbered.sizes.get(item) else 0, price))
}

pub spec fn choice_ceiling(numbered: Numbered) -> Int {
  numbered.tree.parents.size
    * (numbered.sizes.size + numbered.dependencies_before(numbered.sizes.size))
}

pub proof fn choices_are_under(nodes: [Node], items: [Item], numbered: Numbered) {
  require numbered.stands_for(nodes, items),
    every index, item in items { numbered.dependency_count(index) <= item.needs.size }
  claim choice_ceiling(numbered) <= rules.choice_ceiling(nodes, items)

  sums.by_index(items, item => item.needs.size, index => items.get(index)?.needs.size else 0)
  sum_le(
    range_list(0, items.size),
    index => numbered.dependency_count(index),
    index => items.get(index)?.needs.size else 0,
  )
  prove items.sum(item => 1 + item.needs.size) == items.size + items.sum(item => item.needs.size)
}

pub proof fn ceilings_match(nodes: [Node], items: [Item], numbered: Numbered, price: Price) {
  require numbered.stands_for(nodes, items)
  claim cost_ceiling(numbered, price) == rules.cost_ceiling(nodes, items, price)

  sums.by_index(
    items,
    item => item.size * (price.per_unit_copied + price.per_unit_carried) + price.per_leaf_burdened,
    item => prices_of(numbered.sizes.get(item) else 0, price),
  )
}

pub proof fn groups_have_the_ceiling(numbered: Numbered, grouping: Grouping, price: Price) {
  require grouping.is_of(numbered)
  claim numbered.tree.parents.size * all_prices(grouping.groups, price)
    == cost_ceiling(numbered, price)

  totals.regroup(
    numbered,
    grouping,
    _ => price.per_unit_copied + price.per_unit_carried,
    _ => price.per_leaf_burdened,
    index => if grouping.groups.get(index) is some(group) {
      per_copy(group, price) + per_leaf(group, price)
    } else {
      0
    },
    item => prices_of(numbered.sizes.get(item) else 0, price),
  )
}
