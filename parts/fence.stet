// The nodes that a group is kept out of. It's kept out of whatever any of its members is, so this
// stores the gaps between their areas, which only have to be put together. Intersecting the areas
// one member at a time would take quadratic time on a long cycle.
import ./tree { Tree }

// The nodes whose numbers are in start..end.
pub data Gap { start: Size, end: Size }

// The gaps are in order, both by their starts and by their ends.
pub type Fence { gaps: List<Gap> }

// Returns the nodes that aren't at or below any of the areas.
pub fn gaps_between(tree: Tree, areas: [Size]) -> List<Gap> {
  var gaps = List<Gap>(), start: Size = 0
  for area in tree.topmost(areas) {
    gaps.push(Gap { start, end: area })
    start = tree.subtree_end(area)
  }

  gaps.push(Gap { start, end: tree.size() })
  gaps
}

// The gaps can overlap, and come in any order.
pub fn Fence.new(take gaps: List<Gap>) -> Fence {
  gaps.sort_by_int(gap => gap.start)
  var kept = List<Gap>()
  for gap in gaps {
    if kept.last() is some(last) and gap.end <= last.end { continue }
    kept.push(gap)
  }

  Fence { gaps: kept }
}

pub fn Fence.keeps_out(self, node: Size) -> Bool {
  // Of the gaps that start at or before the node, the last one reaches furthest.
  count = @gaps.partition_point(gap => gap.start <= node)
  count > 0 and node < @gaps[count - 1].end
}
