// The nodes and the items, as a caller gives them.

// A place where items can live, such as a page, a component or a department. Only the root has no
// parent. `needs` names the items that the node itself uses.
pub data Node { name: Text, parent: Text? = none, needs: List<Text> = [] }

// Something that nodes share. `needs` names the items that it depends on, which may depend on it in
// turn.
pub data Item {
  name: Text,
  size: Size,
  needs: List<Text> = [],
  // A single item has one home at most, whatever the price.
  is_single: Bool = false,
  // If there's a list, each copy has to be at one of these nodes or below one. So an empty list
  // allows no home at all.
  areas: List<Text>? = none,
  // A local item is never hoisted. It's only at nodes that need it, directly or through other
  // items.
  is_local: Bool = false,
}
