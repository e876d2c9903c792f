// The rules of placement, in terms of numbers. rules.stet has them in the caller's names, and
// proofs/names.stet shows that the two agree.
part of numbering

// Rules 1 to 3 in numbers, given each item's homes.
pub spec fn Numbered.is_sound(self, homes: [List<Size>]) -> Bool {
  homes.size == @sizes.size and every item, own in homes {
    (every node in @needed_at[item] { @tree.finds(node, own) })
      and (every needed in @dependencies.successors(item) {
        every home in own { @tree.finds(home, homes[needed]) }
      })
      and @tree.is_once_per_path(own)
  }
}

pub spec fn Numbered.is_outside(self, node: Int, item: Int) -> Bool {
  0 <= item < @areas.size and @areas[item] is some(areas) and not @tree.finds(node, areas)
}

// Whether an item is local, and nothing on a node's path needs it.
pub spec fn Numbered.is_shielded(self, node: Int, item: Int) -> Bool {
  0 <= item < @is_local.size and @is_local[item] and not any upper in 0..@tree.parents.size {
    is_at_or_above(@tree.parents, upper, node) and chains.needs(self, upper, item)
  }
}

// Whether an item's own restrictions keep it off a node's path.
pub spec fn Numbered.is_kept_from(self, node: Int, item: Int) -> Bool {
  @is_outside(node, item) or @is_shielded(node, item)
}

// Rule 7 in numbers, given each item's homes.
pub spec fn Numbered.keeps_restrictions(self, homes: [List<Size>]) -> Bool {
  homes.size == @sizes.size and every item, own in homes {
    (own.size <= 1 or not @is_single[item])
      and (every home in own { not @is_outside(home, item) })
      and every home in own {
        if @is_local[item] { chains.needs(self, home, item) }
      }
  }
}
