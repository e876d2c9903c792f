import ./problems { Unknown }

fn root(name: Str) -> Node { Node { name } }
fn child(name: Str, parent: Str) -> Node { Node { name, parent } }

test "nodes can come in any order, and siblings keep theirs" {
  nodes = [
    Node { name: "cart", parent: "shop", needs: ["money"] },
    child("shop", "app"),
    Node { name: "blog", parent: "app", needs: ["dates", "money"] },
    root("app"),
  ]

  items = [Item { name: "money", size: 1, needs: ["dates"] }, Item { name: "dates", size: 1 }]
  numbered = number(nodes, items)
  expect numbered.node_names == ["app", "shop", "cart", "blog"]
  expect numbered.tree.parents == [0, 0, 1, 0]
  expect numbered.needed_at == [[2, 3], [3]]
  expect numbered.dependencies.to_lists() == [[1], []]
}

test "nodes that don't make a tree are refused" {
  expect number([], []) fails :no_root
  expect number([child("a", "a")], []) fails :no_root
  expect number([root("a"), child("b", "a"), root("c")], []) fails :two_roots("a", "c")
  expect number([root("a"), child("a", "a")], []) fails :repeated_node("a")
  expect number([root("a"), child("b", "c"), child("c", "b")], []) fails :cut_off("b")
  expect number([root("a"), child("b", "z")], []) fails :unknown_parent(Unknown {
    name: "z",
    named_by: "b",
  })
}

test "an item has to be defined, and only once" {
  item = Item { name: "x", size: 1 }
  expect number([root("a")], [item, item]) fails :repeated_item("x")
  expect number([Node { name: "a", needs: ["y"] }], [item]) fails :unknown_need(Unknown {
    name: "y",
    named_by: "a",
  })

  expect number([root("a")], [Item { ..item, needs: ["y"] }]) fails :unknown_dependency(Unknown {
    name: "y",
    named_by: "x",
  })
}

test "an area has to be a node, even if nobody needs its item" {
  nodes = [child("shop", "app"), root("app")]
  item = Item { name: "old", size: 1 }
  items = [item, Item { name: "y", size: 1, areas: ["shop", "app"] }]
  expect number(nodes, items).areas == [none, [1, 0]]

  unknown = Unknown { name: "attic", named_by: "old" }
  expect number(nodes, [Item { ..item, areas: ["shop", "attic"] }]) fails :unknown_area(unknown)
  expect "{Problem.unknown_area(unknown)}" == `item "old" is confined to the unknown node "attic"`
}

test "a problem's message names what's at fault" {
  problem = Problem.unknown_need(Unknown { name: "chart", named_by: "blog" })
  expect "{problem}" == `node "blog" needs the unknown item "chart"`
}
