// Shows that a total over the groups is one over their items.
import ../parts/groups { Grouping }
import ../parts/input { Item, Node }
import ../parts/loads { Load }
import ../parts/numbering { Numbered }
import ../parts/reasons { names_homes }
import ../parts/rules { Homes }
import ./names { finds_match, names_match }
import ./sums { by_index, only_term }

// `of_group` and `of_item` both charge a group's own rates, for each unit of size and for each
// item.
pub proof fn regroup(
  numbered: Numbered,
  grouping: Grouping,
  per_unit: fn(Int) -> Int,
  per_item: fn(Int) -> Int,
  of_group: fn(Int) -> Int,
  of_item: fn(Int) -> Int,
) {
  require grouping.is_of(numbered)
  require every index, group in grouping.groups {
    of_group(index) == per_unit(index) * group.size + per_item(index) * group.items.size
  }

  require every item, group in grouping.group_of {
    of_item(item) == per_unit(group) * numbered.sizes[item] + per_item(group)
  }

  claim range_list(0, grouping.groups.size).sum(of_group)
    == range_list(0, numbered.sizes.size).sum(of_item)

  all_groups = range_list(0, grouping.groups.size)
  all_items = range_list(0, numbered.sizes.size)
  prove every group in all_groups {
    of_group(group)
      == all_items.sum(item => if grouping.group_of.get(item) is some(it) and it == group {
        of_item(item)
      } else {
        0
      })
  } by {
    members_add_up(
      numbered,
      grouping.group_of,
      group,
      per_unit(group),
      per_item(group),
      of_item,
      numbered.sizes.size,
    )
  }

  prove every item in all_items {
    of_item(item)
      == all_groups.sum(group => if grouping.group_of.get(item) is some(it) and it == group {
        of_item(item)
      } else {
        0
      })
  } by {
    only_term(
      grouping.groups.size,
      grouping.group_of[item],
      group => if grouping.group_of.get(item) is some(it) and it == group {
        of_item(item)
      } else {
        0
      },
    )
  }

  sum_by_rows_or_columns(
    all_groups,
    all_items,
    (group, item) => if grouping.group_of.get(item) is some(it) and it == group {
      of_item(item)
    } else {
      0
    },
    of_group,
    of_item,
  )
}

proof fn members_add_up(
  numbered: Numbered,
  group_of: [Size],
  group: Int,
  per_unit: Int,
  per_item: Int,
  of_item: fn(Int) -> Int,
  count: Int,
) {
  require 0 <= count <= group_of.size == numbered.sizes.size
  require every item, it in group_of {
    if it == group { of_item(item) == per_unit * numbered.sizes[item] + per_item }
  }

  decreases count
  claim range_list(0, count)
      .sum(item => if group_of.get(item) is some(it) and it == group { of_item(item) } else { 0 })
    == per_unit
        * range_list(0, count).sum(item => if group_of.get(item) is some(it) and it == group {
          numbered.sizes.get(item) else 0
        } else {
          0
        })
      + per_item * range_list(0, count)
        .count(item => group_of.get(item) is some(it) and it == group)

  if count > 0 {
    members_add_up(numbered, group_of, group, per_unit, per_item, of_item, count - 1)
  }
}

// The size of the groups that pass a test is that of the items that pass the same test.
proof fn sizes_match(
  nodes: [Node],
  items: [Item],
  numbered: Numbered,
  grouping: Grouping,
  has_group: fn(Int) -> Bool,
  has_item: fn(Item) -> Bool,
) {
  require numbered.stands_for(nodes, items), grouping.is_of(numbered)
  require every index, item in items { has_item(item) == has_group(grouping.group_of[index]) }
  claim loads.size_of(grouping.groups, grouping.groups.size, has_group)
    == items.sum(item => if has_item(item) { Int(item.size) } else { 0 })

  regroup(
    numbered,
    grouping,
    group => Int(has_group(group)),
    _ => 0,
    group => if 0 <= group < grouping.groups.size and has_group(group) {
      grouping.groups[group].size
    } else {
      0
    },
    index => if 0 <= index < items.size and has_item(items[index]) {
      Int(items[index].size)
    } else {
      0
    },
  )
}

pub proof fn loads_are_true(
  nodes: [Node],
  items: [Item],
  numbered: Numbered,
  grouping: Grouping,
  homes: [List<Size>],
  named: Homes,
) {
  require numbered.stands_for(nodes, items),
    grouping.is_of(numbered),
    homes.size == grouping.groups.size
  require names_homes(named, items, numbered, grouping.by_item(homes))
  claim every node, name in numbered.node_names {
    every load: Load {
      if loads.is_load_of(load, node, numbered.tree, grouping.groups, homes) {
        rules.is_true_load(nodes, items, named, name, load)
      }
    }
  } by {
    names_match(nodes, items, numbered)
    finds_match(nodes, items, numbered, grouping.by_item(homes), named)
    sizes_match(
      nodes,
      items,
      numbered,
      grouping,
      group => loads.is_at(node, homes, group),
      item => rules.holds(name, item.name, named),
    )
    sizes_match(
      nodes,
      items,
      numbered,
      grouping,
      group => loads.is_found(numbered.tree, node, homes, group),
      item => rules.finds(nodes, name, item.name, named),
    )
  }
}
