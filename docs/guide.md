# The package in detail
[README.md](../README.md) has a first example, and says what's proved. [speed.md](speed.md) has the times and the memory.

## What goes in
`place(nodes, items, duplication)` takes the nodes and the items in any order. Any node can need items, and items can depend on each other, even in a cycle. Sizes and prices have the type `Size`, a whole number from 0 to 2^56. `duplication` is one of these:
- `:forbidden` puts each item at the lowest common ancestor of everything that needs it.
- `:priced(price)` finds the cheapest placement of all the items together that keeps their restrictions, so an item is hoisted only if that pays for the dependencies that it drags up. A tie goes to the fewest copies, and then to the lowest homes.

| Field of `Price` | What it's charged for |
|-|-|
| `per_unit_copied` | Each unit of size in each copy of an item after its first |
| `per_leaf_burdened` | Each leaf that an item burdens, whatever the item's size |
| `per_unit_carried` (0 if left out) | Each unit of an item's size, for each leaf that it burdens |

An item burdens a leaf that has it on its path, if no node on that path needs it, even through other items. With only the first two prices, small items are duplicated and large ones are hoisted. Add the third to keep large items away from leaves that don't need them.

## Restrictions
An item can have any of three restrictions, or several together, and no price outweighs them.
- **`is_single: true`** gives it one home at most, which suits a store. What depends on it can still be copied. What it depends on is found from its home, and can have other copies elsewhere.
- **`areas: [...]`** confines it, so that each copy is at or below one of those nodes. That suits licensed or staff-only code. Areas can overlap or repeat. With no list it can live anywhere, and with an empty list nowhere. Whatever depends on it, even indirectly, is held inside the areas too, but what it depends on isn't.
- **`is_local: true`** means that it's never hoisted, which suits a stylesheet, since that changes every page that inherits it. Each node that needs it, directly or through other items, gets its own copy, and no other node holds one. The nodes below a copy still inherit it. So if a node and its ancestor both need the item, only the ancestor holds it, since no item is on a path twice. Whatever depends on it, even indirectly, can go no higher than it does, but what it depends on can still be hoisted.

Items in a cycle share their homes, so one member's restrictions bind them all. An item that nobody needs has no home, so it breaks no restriction and pulls nothing up. With duplication forbidden, restrictions move nothing, and a home that breaks one is refused.

If no placement keeps the restrictions, `place` fails with `:cannot_confine(conflict)`. Despite its name, that covers local items as well as confined ones. The same input always gets the same conflict, and its message has all of these too.

| Field of `Conflict` | What it is |
|-|-|
| `node` | A node that would have to find the chain's last item, and mustn't |
| `chain` | Items that each depend directly on the next, with none repeated. The last is the confined or local item, and it may be the only one |
| `cause` | Why the first of them has to be found from the node. With `:needed_there`, the node names it as a need. With `:one_home`, it's single or duplication is forbidden, and the node is the lowest common ancestor of the nodes that need it, directly or not |
| `restriction` | Why the node mustn't find the last of them. With `:confined`, it's outside that item's areas. With `:local`, the item is local, and neither the node nor any of its ancestors needs it |

### An example with a single item and a confined one
```stet
import scope/homes { Item, Node, Price }

fn main() {
  var nodes: List<Node> = [
    Node { name: "app" },
    Node { name: "shop", parent: "app" },
    Node { name: "cart", parent: "shop", needs: ["store", "dash"] },
    Node { name: "pay", parent: "shop", needs: ["store", "dash"] },
    Node { name: "browse", parent: "shop" },
    Node { name: "admin", parent: "app", needs: ["dash"] },
    Node { name: "about", parent: "app" },
  ]

  // Unrestricted, store would be copied, and dash and charts would be hoisted to app.
  items = [
    Item { name: "store", size: 4, is_single: true },
    Item { name: "dash", size: 80, needs: ["charts"] },
    Item { name: "charts", size: 90, areas: ["shop", "admin"] },
  ]

  price = Price { per_unit_copied: 1, per_leaf_burdened: 10 }
  plan = homes.place(nodes, items, :priced(price))
  Console.print(plan.homes["store"].map(home => home.node).join(" "))  // shop
  Console.print(plan.homes["dash"].map(home => home.node).join(" "))  // shop admin

  // This page is outside the areas of charts, so it can't have dash.
  nodes.push(Node { name: "blog", parent: "app", needs: ["dash"] })
  _ = homes.place(nodes, items, :priced(price)) catch :cannot_confine(conflict) {
    Console.print("{conflict.node} {conflict.cause}")  // blog needed_there
    Console.print(conflict.chain.join(" "))  // dash charts
  }
}
```

### An example with a local item
If a local item is single, or a single item depends on it, or duplication is forbidden, then having only one home may force it to be hoisted. That's refused with a conflict whose `restriction` is `:local`, and whose message says that the item is local.

```stet
import scope/homes { Item, Node, Price }

fn main() {
  nodes = [
    Node { name: "shop" },
    Node { name: "cart", parent: "shop", needs: ["form"] },
    Node { name: "pay", parent: "shop", needs: ["form"] },
    Node { name: "browse", parent: "shop" },
  ]

  // If skin weren't local, all three would be hoisted to shop, and skin would restyle browse.
  var items = [
    Item { name: "form", size: 80, needs: ["skin"] },
    Item { name: "skin", size: 40, needs: ["colors"], is_local: true },
    Item { name: "colors", size: 50 },
  ]

  price = Price { per_unit_copied: 1, per_leaf_burdened: 10 }
  plan = homes.place(nodes, items, :priced(price))
  Console.print(plan.homes["skin"].map(home => home.node).join(" "))  // cart pay
  Console.print(plan.homes["form"].map(home => home.node).join(" "))  // cart pay
  Console.print(plan.homes["colors"].map(home => home.node).join(" "))  // shop

  // A single form would have to be at shop, and would take skin with it.
  items[0].is_single = true
  _ = homes.place(nodes, items, :priced(price)) catch :cannot_confine(conflict) {
    Console.print("{conflict.node} {conflict.cause} {conflict.restriction}")  // shop one_home local
    Console.print(conflict.chain.join(" "))  // form skin
  }
}
```

## What comes out
- `plan.homes[item]` lists the item's copies. An item that nobody needs has none.
- Each copy has its `node`, and the users that it was `forced_by`. A user is a `:node` that needs the item, or an `:item` whose copy depends on it. The copy is at their lowest common ancestor. A user below another is left out, since it would be served anyway. But an item in the same cycle hides nobody, or its members would only blame each other.
- `plan.loads[leaf]` has the total size that the leaf has `inherited` from its ancestors, and that of the items that are its `own`.

`place` fails with a `Problem` if a name is repeated or unknown, the nodes don't make one tree, or the sizes would overflow 64 bits. An area that names no node is an `:unknown_area`, even if nobody needs its item. After those, it fails if the restrictions can't be kept. Last, it fails if a price's costs would overflow 128 bits, or it leaves more than 2^30 choices or links between them.

A later version may add a kind of problem. A program that handles every kind one by one may then need editing, unless its `match` has an `else`. Records may gain fields too, so end a pattern for one with `..`.

## Saving a plan as JSON
A plan can be written as JSON, alone or inside a record of your own, and reads back as the same plan. The JSON has the plan's own field names and order. A user is written by its parts, as `{"node":"pay"}` or `{"item":{"name":"form","node":"cart"}}`. So a node named "form at cart" is never mistaken for that copy, though the two print alike.

```stet
import json { Json }
import scope/homes { Item, Node, Plan }

data Build is Json { version: Int, plan: Plan }

fn main() {
  nodes = [Node { name: "app", needs: ["form"] }]
  plan = homes.place(nodes, [Item { name: "form", size: 80 }], :forbidden)
  text = json.encode(plan)
  Console.print(text)  // {"homes":{"form":[{"node":"app","forced_by":[{"node":"app"}]}]},"loads":{"app":{"inherited":0,"own":80}}}
  Console.print("{json.decode<Plan>(text) == plan}")  // true

  saved = json.encode(Build { version: 3, plan })
  Console.print("{json.decode<Build>(saved).plan.loads["app"].own}")  // 80
}
```

Reading only checks the JSON's shape, and not that the plan keeps the rules. A load is a plain number, so a JavaScript tool may round one that's over 2^53.
