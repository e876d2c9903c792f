// A rooted tree whose nodes are numbered in preorder. The root is 0, and each subtree is a run of
// numbers that starts at its top, so one comparison says whether a node is above another.

pub type Tree {
  // The root is its own parent.
  pub readonly parents: List<Size>,
  // A node's subtree is node..ends[node].
  ends: List<Size>,
  // An ancestor of each node, spaced so that any climb takes a logarithmic number of steps.
  jumps: List<Size>,
  // How many leaves have a lower number than each node, and then how many there are in all.
  leaves_before: List<Int>,
}
  claim @ends.size == @parents.size and @jumps.size == @parents.size

// Builds a tree from each node's parent. The nodes have to be in preorder.
pub fn Tree.new(take parents: List<Size>) -> Tree {
  require parents.size > 0 and parents[0] == 0
  require every node in 1..parents.size { parents[node] < node }

  ends = subtree_ends(parents)
  jumps = jump_pointers(parents)
  var leaves_before: List<Int> = [0]
  for node, end in ends {
    leaves_before.push(leaves_before[node] + Int(end == node + 1))
  }

  Tree { parents, ends, jumps, leaves_before }
}

fn subtree_ends(parents: [Size]) -> List<Size> {
  var ends = List.filled(parents.size, Size(parents.size))
  for node in 1..parents.size {
    // This node ends the subtrees between the one before it and its parent.
    var open = node - 1
    while open > parents[node] {
      ends[open] = node
      open = parents[open]
    }

    if open != parents[node] { panic("the nodes aren't in preorder") }
  }

  ends
}

// These are Myers's skew-binary pointers: two jumps of the same length merge into a longer one.
fn jump_pointers(parents: [Size]) -> List<Size> {
  var jumps: List<Size> = [0], depths: List<Int> = [0]
  for node in 1..parents.size {
    parent = parents[node]
    near = jumps[parent]
    far = jumps[near]
    is_same_length = depths[parent] - depths[near] == depths[near] - depths[far]
    jumps.push(if is_same_length { far } else { parent })
    depths.push(depths[parent] + 1)
  }

  jumps
}

pub fn Tree.size(self) -> Size { @parents.size }

pub fn Tree.is_leaf(self, node: Size) -> Bool { @ends[node] == node + 1 }

// The number of leaves at or below a node.
pub fn Tree.leaf_count(self, node: Size) -> Int {
  @leaves_before[@ends[node]] - @leaves_before[node]
}

// Whether `upper` is `lower` or one of its ancestors.
pub fn Tree.covers(self, upper: Size, lower: Size) -> Bool { upper <= lower < @ends[upper] }

// Returns the lowest node that covers both.
pub fn Tree.common_ancestor(self, first: Size, second: Size) -> Size {
  var node = first
  while not @covers(node, second) {
    node = if @covers(@jumps[node], second) { @parents[node] } else { @jumps[node] }
  }

  node
}

// Returns the lowest node that covers them all, or none if there are no nodes.
pub fn Tree.ancestor_of_all(self, nodes: [Size]) -> Size? {
  var ancestor = try nodes.first()
  for node in nodes { ancestor = @common_ancestor(ancestor, node) }
  ancestor
}

// Returns those of the nodes that have none of the others above them, once each and in order.
pub fn Tree.topmost(self, take nodes: List<Size>) -> List<Size> {
  nodes.sort()
  var tops = List<Size>()
  for node in nodes {
    if tops.last() is some(top) and @covers(top, node) { continue }
    tops.push(node)
  }

  tops
}
