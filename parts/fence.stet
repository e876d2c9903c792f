// The nodes that a group is kept out of. It's kept out of whatever any of its members is, so this
// stores the gaps between their areas, which only have to be put together. Intersecting the areas
// one member at a time would take quadratic time on a long cycle.
import ./tree { Tree, is_at_or_above }

// The nodes whose numbers are in start..end.
pub data Gap { start: Size, end: Size }

// The gaps are in order, both by their starts and by their ends.
pub type Fence { gaps: List<Gap> }
  claim are_rising(@gaps)

// Returns the nodes that aren't at or below any of the areas.
pub fn gaps_between(tree: Tree, areas: [Size]) -> List<Gap> {
  claim every node in 0..tree.size() { is_in_gap(node, result) == not tree.finds(node, areas) }

  tops = tree.topmost(areas)
  proof tree.subtrees_nest()
  var gaps = List<Gap>(), start: Size = 0
  for at, area in tops {
    invariant every later in at..tops.size { start <= tops[later] }
    invariant every node in 0..tree.size() {
      if node < start {
        is_in_gap(node, gaps) == not tree.finds(node, tops)
      } else {
        not is_in_gap(node, gaps)
          and every done in 0..at { not is_at_or_above(tree.parents, tops[done], node) }
      }
    }

    gaps.push(Gap { start, end: area })
    start = tree.subtree_end(area)
  }

  gaps.push(Gap { start, end: tree.size() })
  gaps
}

// The gaps can overlap, and come in any order.
pub fn Fence.new(take gaps: List<Gap>) -> Fence {
  claim every node: Size { result.bars(node) == is_in_gap(node, old gaps) }

  gaps.sort_by_int(gap => gap.start)
  var kept = List<Gap>()
  for at, gap in gaps {
    invariant every it in kept { gaps[..at].has(it) }
    invariant every done in 0..at {
      any it in kept { it.start <= gaps[done].start and gaps[done].end <= it.end }
    }

    if kept.last() is some(last) and gap.end <= last.end { continue }
    kept.push(gap)
  }

  Fence { gaps: kept }
}

pub fn Fence.keeps_out(self, node: Size) -> Bool {
  claim result == @bars(node)

  // Of the gaps that start at or before the node, the last one reaches furthest.
  count = @gaps.partition_point(gap => gap.start <= node)
  count > 0 and node < @gaps[count - 1].end
}

pub spec fn Fence.bars(self, node: Int) -> Bool { is_in_gap(node, @gaps) }

pub spec fn is_in_gap(node: Int, gaps: [Gap]) -> Bool {
  any gap in gaps { gap.start <= node < gap.end }
}

spec fn are_rising(gaps: [Gap]) -> Bool {
  every j in 0..gaps.size {
    every i in 0..j { gaps[i].start <= gaps[j].start and gaps[i].end < gaps[j].end }
  }
}
