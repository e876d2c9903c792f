// A rooted tree whose nodes are numbered in preorder. The root is 0, and each subtree is a run of
// numbers that starts at its top, so one comparison says whether a node is above another.

pub type Tree {
  // The root is its own parent.
  pub readonly parents: List<Size>,
  // A node's subtree is node..ends[node].
  ends: List<Size>,
  // An ancestor of each node, spaced so that any climb takes a logarithmic number of steps.
  jumps: List<Size>,
  // How many leaves have a lower number than each node, and then how many there are in all.
  leaves_before: List<Int>,
}
  claim @ends.size == @parents.size and @jumps.size == @parents.size
  claim leads_to_root(@parents) and ends_match(@parents, @ends)
  claim every node in 1..@parents.size {
    @jumps[node] < node and is_at_or_above(@parents, @jumps[node], node)
  }
  claim @leaves_before.size == @parents.size + 1
  claim every node, count in @leaves_before { count == leaves_among(@parents, node) }

// This is what "at itself or an ancestor" means in every claim.
pub spec fn is_at_or_above(parents: [Size], upper: Int, node: Int) -> Bool {
  decreases max(node, 0)
  claim if result { upper <= node }

  upper == node
    or (0 < node < parents.size
      and parents[node] < node
      and is_at_or_above(parents, upper, parents[node]))
}

spec fn leads_to_root(parents: [Size]) -> Bool {
  parents.size > 0 and parents[0] == 0 and every node in 1..parents.size { parents[node] < node }
}

spec fn ends_match(parents: [Size], ends: [Size]) -> Bool {
  ends.size == parents.size and every upper in 0..parents.size {
    upper < ends[upper] <= parents.size and every node in 0..parents.size {
      (upper <= node < ends[upper]) == is_at_or_above(parents, upper, node)
    }
  }
}

// Builds a tree from each node's parent. The nodes have to be in preorder.
pub fn Tree.new(take parents: List<Size>) -> Tree {
  require parents.size > 0 and parents[0] == 0
  require every node in 1..parents.size { parents[node] < node }
  claim result.parents == old parents

  ends = subtree_ends(parents)
  jumps = jump_pointers(parents)
  proof leaves_end_at_once(parents, ends)
  var leaves_before: List<Int> = [0]
  for node, end in ends {
    leaves_before.push(leaves_before[node] + Int(end == node + 1))
  }

  Tree { parents, ends, jumps, leaves_before }
}

fn subtree_ends(parents: [Size]) -> List<Size> {
  proved require leads_to_root(parents)
  claim ends_match(parents, result)

  var ends = List.filled(parents.size, Size(parents.size))
  for node in 1..parents.size {
    invariant every upper in 0..node {
      upper < ends[upper] and (ends[upper] < node or ends[upper] == parents.size)
    }

    invariant every upper in 0..parents.size {
      every lower in 0..node {
        (upper <= lower < ends[upper]) == is_at_or_above(parents, upper, lower)
      }
    }

    spec before = ends

    // This node ends the subtrees between the one before it and its parent.
    var open = node - 1
    while open > parents[node] {
      invariant every upper in 0..=open {
        is_at_or_above(parents, upper, node - 1) == is_at_or_above(parents, upper, open)
      }

      invariant every upper in 0..parents.size {
        ends[upper]
          == if open < upper < node and before[upper] == parents.size {
            node
          } else {
            before[upper]
          }
      }

      ends[open] = node
      open = parents[open]
    }

    if open != parents[node] { panic("the nodes aren't in preorder") }
  }

  ends
}

// These are Myers's skew-binary pointers: two jumps of the same length merge into a longer one.
fn jump_pointers(parents: [Size]) -> List<Size> {
  proved require leads_to_root(parents)
  claim result.size == parents.size
  claim every node in 1..parents.size {
    result[node] < node and is_at_or_above(parents, result[node], node)
  }

  var jumps: List<Size> = [0], depths: List<Int> = [0]
  for node in 1..parents.size {
    parent = parents[node]
    near = jumps[parent]
    far = jumps[near]
    proof is_transitive(parents, far, near, parent)
    is_same_length = depths[parent] - depths[near] == depths[near] - depths[far]
    jumps.push(if is_same_length { far } else { parent })
    depths.push(depths[parent] + 1)
  }

  jumps
}

pub fn Tree.size(self) -> Size { @parents.size }

pub fn Tree.has_all(self, nodes: [Size]) -> Bool { nodes.all(node => node < @size()) }

pub fn Tree.is_leaf(self, node: Size) -> Bool {
  claim result == @is_childless(node)

  proof leaves_end_at_once(@parents, @ends)
  @ends[node] == node + 1
}

// The number of leaves at or below a node.
pub fn Tree.leaf_count(self, node: Size) -> Int {
  claim if node < @size() { result == @leaves_below(node) }

  proof if node < @size() { @leaves_in_run(node, @parents.size) }
  @leaves_before[@ends[node]] - @leaves_before[node]
}

// Whether `upper` is `lower` or one of its ancestors.
pub fn Tree.covers(self, upper: Size, lower: Size) -> Bool {
  claim if upper < @size() and lower < @size() { result == is_at_or_above(@parents, upper, lower) }

  upper <= lower < @ends[upper]
}

// The first number after those of a node's subtree.
pub fn Tree.subtree_end(self, node: Size) -> Size {
  claim every lower in 0..@size() {
    (node <= lower < result) == is_at_or_above(@parents, node, lower)
  }

  @ends[node]
}

// Returns the lowest node that covers both.
pub fn Tree.common_ancestor(self, first: Size, second: Size) -> Size {
  require first < @size() and second < @size()
  claim result < @size()
  claim every upper in 0..@size() {
    is_at_or_above(@parents, upper, result)
      == (is_at_or_above(@parents, upper, first) and is_at_or_above(@parents, upper, second))
  }

  var node = first
  while not @covers(node, second) {
    invariant every upper in 0..@size() {
      if is_at_or_above(@parents, upper, first) and is_at_or_above(@parents, upper, second) {
        is_at_or_above(@parents, upper, node)
      }
    }

    prove node > 0

    proof is_transitive(@parents, @parents[node], node, first)
    node = if @covers(@jumps[node], second) { @parents[node] } else { @jumps[node] }
  }

  node
}

// Returns the lowest node that covers them all, or none if there are no nodes.
pub fn Tree.ancestor_of_all(self, nodes: [Size]) -> Size? {
  require @has_all(nodes)
  claim (result is none) == nodes.is_empty()
  claim if result is some(lowest) { @is_lowest_above(lowest, nodes) }

  var ancestor = try nodes.first()
  for node in nodes { ancestor = @common_ancestor(ancestor, node) }
  ancestor
}

// Returns those of the nodes that have none of the others above them, once each and in order.
pub fn Tree.topmost(self, take nodes: List<Size>) -> List<Size> {
  require @has_all(nodes)
  claim every top in result { (old nodes).has(top) }
  claim every node in old nodes { @finds(node, result) }
  claim @is_once_per_path(result)
  claim every j in 0..result.size {
    every i in 0..j { result[i] < result[j] }
  }

  nodes.sort()
  var tops = List<Size>()
  for at, node in nodes {
    // Each top's subtree ends before the next top, so only the last one can cover this node.
    invariant every j in 0..tops.size {
      tops[j] < @size() and every i in 0..j { @ends[tops[i]] <= tops[j] }
    }

    invariant every top in tops { nodes[..at].has(top) }

    if tops.last() is some(top) and @covers(top, node) { continue }
    tops.push(node)
  }

  tops
}

pub spec fn Tree.is_childless(self, node: Int) -> Bool { not has_child(@parents, node) }

spec fn has_child(parents: [Size], node: Int) -> Bool {
  any child in 1..parents.size { parents[child] == node }
}

pub spec fn Tree.leaves_below(self, upper: Int) -> Int {
  range_list(0, @parents.size)
    .count(node => @is_childless(node) and is_at_or_above(@parents, upper, node))
}

spec fn leaves_among(parents: [Size], count: Int) -> Int {
  range_list(0, count).count(node => not has_child(parents, node))
}

// Whether a node has one of the homes at itself or an ancestor.
pub spec fn Tree.finds(self, node: Int, homes: [Size]) -> Bool {
  any home in homes { is_at_or_above(@parents, home, node) }
}

// Whether no path from the root has two of the homes.
pub spec fn Tree.is_once_per_path(self, homes: [Size]) -> Bool {
  every i in 0..homes.size {
    every j in 0..homes.size { i == j or not is_at_or_above(@parents, homes[i], homes[j]) }
  }
}

// Whether the common ancestors of the nodes are exactly `lowest` and those above it.
pub spec fn Tree.is_lowest_above(self, lowest: Int, nodes: [Size]) -> Bool {
  0 <= lowest < @parents.size and every upper in 0..@parents.size {
    is_at_or_above(@parents, upper, lowest)
      == every node in nodes { is_at_or_above(@parents, upper, node) }
  }
}

// A node that finds one of the `near` homes finds whatever they all find.
pub proof fn Tree.finds_through(self, node: Int, near: [Size], far: [Size]) {
  claim if @finds(node, near) and every home in near { @finds(home, far) } { @finds(node, far) }
}

// Each subtree is a run of numbers, and lies within those of the nodes above its top.
pub proof fn Tree.subtrees_nest(self) {
  claim every upper in 0..@parents.size {
    every middle in 0..@parents.size {
      every lower in 0..@parents.size {
        if is_at_or_above(@parents, upper, lower) and upper <= middle <= lower {
          is_at_or_above(@parents, upper, middle)
        }
      }
    }
  }

  claim every upper in 0..@parents.size {
    every middle in 0..@parents.size {
      every lower in 0..@parents.size {
        if is_at_or_above(@parents, upper, middle) and is_at_or_above(@parents, middle, lower) {
          is_at_or_above(@parents, upper, lower)
        }
      }
    }
  }
}

proof fn Tree.leaves_in_run(self, upper: Int, count: Int) {
  require 0 <= upper < @parents.size, 0 <= count <= @parents.size
  decreases count
  claim range_list(0, count)
      .count(node => @is_childless(node) and is_at_or_above(@parents, upper, node))
    == leaves_among(@parents, min(count, @ends[upper])) - leaves_among(@parents, min(count, upper))

  if count > 0 { @leaves_in_run(upper, count - 1) }
}

proof fn leaves_end_at_once(parents: [Size], ends: [Size]) {
  require leads_to_root(parents), ends_match(parents, ends)
  claim every node, end in ends { (end == node + 1) == not has_child(parents, node) } by {
    prove if end > node + 1 {
      is_at_or_above(parents, node, node + 1) and parents[node + 1] == node
    }
  }
}

pub proof fn is_transitive(parents: [Size], top: Int, middle: Int, bottom: Int) {
  claim if is_at_or_above(parents, top, middle) and is_at_or_above(parents, middle, bottom) {
    is_at_or_above(parents, top, bottom)
  }
}
