// Builds the speed scripts' trees and items. Node 7 is named n7, and item 7 is named i7.
import homes { Item, Node }
import random { Rng }

// Node 0 is the root, so its `parent` is ignored.
pub fn node(index: Int, parent: Int, needs: [Text] = []) -> Node {
  Node { name: "n{index}", parent: if index == 0 { none } else { "n{parent}" }, needs }
}

// A root with this many leaves.
pub fn flat_tree(leaves: Size) -> List<Node> { List.filled_by(1 + leaves, at => node(at, 0)) }

// The first fifth of the nodes have five children each, and the rest are pages. Every `step`th page
// needs the item.
pub fn regular_site(count: Size, item: Text, step: Size) -> List<Node> {
  List.filled_by(count, at => {
    node(at, (at - 1) / 5, if at >= count / 5 and at % step == 0 { [item] } else { [] })
  })
}

// A line of nodes. Each has the chance `branching` of starting a branch from an earlier one.
pub fn spine(edit rng: Rng, length: Size, branching: F64) -> List<Node> {
  List.filled_by(length, at => {
    node(at, if at > 0 and rng.chance(branching) { rng.below(at) } else { at - 1 })
  })
}

// Gives a node one leaf that needs the item, and some idle ones that need nothing.
pub fn add_leaves(edit nodes: List<Node>, parent: Int, item: Text, idle: Int) {
  nodes.push(node(nodes.size, parent, [item]))
  for _ in 0..idle { nodes.push(node(nodes.size, parent)) }
}

pub fn item(index: Int, size: Size, needs: [Int] = []) -> Item {
  Item { name: "i{index}", size, needs: needs.map(other => "i{other}") }
}

// Each item needs the next.
pub fn chain(sizes: [Size]) -> List<Item> { linked_chain(sizes, _ => [1]) }

// Each item needs those that are some steps after it, if the chain goes that far.
pub fn linked_chain(sizes: [Size], steps_from: fn(Int) -> List<Int>) -> List<Item> {
  List.filled_by(sizes.size, at => {
    item(at, sizes[at], steps_from(at).map(step => at + step).filter(other => other < sizes.size))
  })
}

// Each item has size 1 and needs the next, and the last needs the first.
pub fn cycle(length: Size) -> List<Item> {
  List.filled_by(length, at => item(at, 1, [(at + 1) % length]))
}
