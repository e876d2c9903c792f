// Every way that `place` can fail, and its message.
import ./conflicts { Conflict }

// A reference to a `name` that isn't defined, made by the node or item that's called `named_by`.
pub data Unknown { name: Text, named_by: Text }

pub type Problem =
  | repeated_node(Text)
  | repeated_item(Text)
  | unknown_parent(Unknown)
  | unknown_need(Unknown)
  | unknown_dependency(Unknown)
  | unknown_area(Unknown)
  | no_root
  | two_roots(Text, Text)
  | cut_off(Text)
  | sizes_too_large
  | cannot_confine(Conflict)
  | costs_too_large
  | too_many_choices

pub Problem is Shown {
  fn text(self) -> Text {
    match self {
      :repeated_node(name) => "two nodes are named \"{name}\""
      :repeated_item(name) => "two items are named \"{name}\""
      :unknown_parent(it) => "node \"{it.named_by}\" has the unknown parent \"{it.name}\""
      :unknown_need(it) => "node \"{it.named_by}\" needs the unknown item \"{it.name}\""
      :unknown_dependency(it) => "item \"{it.named_by}\" needs the unknown item \"{it.name}\""
      :unknown_area(it) => "item \"{it.named_by}\" is confined to the unknown node \"{it.name}\""
      :no_root => "the tree needs a root, which is a node with no parent"
      :two_roots(first, second) => "neither \"{first}\" nor \"{second}\" has a parent"
      :cut_off(name) => "the parents of node \"{name}\" go round in a cycle"
      :sizes_too_large => "the items' total size doesn't fit in 64 bits"
      :cannot_confine(conflict) => "{conflict}"
      :costs_too_large => "the costs don't fit in 128 bits, so use smaller prices or larger units"
      :too_many_choices => "there are more than 2^30 choices of home, or links between them"
    }
  }
}
