# homes
A Stet package that places each shared item at the lowest node of a tree that serves all its users, and duplicates small items when hoisting them would burden too many others. The items might be code shared by pages, state shared by components or supplies shared by departments.

Add it to your project with `stet add DIR scope/homes`, where DIR is this folder.

```stet
import scope/homes { Item, Node, Price }

fn main() {
  nodes = [
    Node { name: "app" },
    Node { name: "cart", parent: "app", needs: ["dates", "charts"] },
    Node { name: "blog", parent: "app", needs: ["charts", "dates"] },
    Node { name: "about", parent: "app" },
  ]

  items = [
    Item { name: "dates", size: 4 },
    Item { name: "charts", size: 90, needs: ["colors"] },
    Item { name: "colors", size: 2 },
  ]

  // Burdening a leaf costs as much as copying 10 units.
  price = Price { per_unit_copied: 1, per_leaf_burdened: 10 }
  plan = homes.place(nodes, items, :priced(price))

  Console.print("{plan.homes["dates"].map(home => home.node).join(" ")}")  // cart blog
  Console.print("{plan.homes["colors"][0].forced_by[0]}")  // charts at app
  Console.print("{plan.loads["about"].inherited}")  // 92
}
```

demo/main.stet is a longer example, which prints whole plans.

## What goes in
`place(nodes, items, duplication)` takes the nodes and the items in any order. Any node can need items, and items can depend on each other, even in a cycle. Sizes and prices have the type `Size`, a whole number from 0 to 2^56. `duplication` is one of these:
- `:forbidden` puts each item at the lowest common ancestor of everything that needs it.
- `:priced(price)` finds the cheapest placement of all the items together that keeps their restrictions, so an item is hoisted only if that pays for the dependencies that it drags up. A tie goes to the fewest copies, and then to the lowest homes.

| Field of `Price` | What it's charged for |
|-|-|
| `per_unit_copied` | Each unit of size in each copy of an item after its first |
| `per_leaf_burdened` | Each leaf that an item burdens, whatever the item's size |
| `per_unit_carried` (0 if left out) | Each unit of an item's size, for each leaf that it burdens |

An item burdens a leaf that has it on its path, if no node on that path needs it, even through other items. With only the first two prices, small items are duplicated and large ones are hoisted. Add the third to keep large items away from leaves that don't need them.

## Single items and confined items
An item can have any of three restrictions, and no price outweighs them. Here are two, and the next section has the third.
- **`is_single: true`** gives it one home at most, which suits a store. What depends on it can still be copied. What it depends on is found from its home, and can have other copies elsewhere.
- **`areas: [...]`** keeps each copy at or below one of those nodes, which suits licensed or staff-only code. Areas can overlap or repeat. With no list it can live anywhere, and with an empty list nowhere. Whatever depends on it, even indirectly, is held inside the areas too, but what it depends on isn't.

Items in a cycle share their homes, so one member's restrictions bind them all. An item that nobody needs has no home, so it breaks no restriction and pulls nothing up. With duplication forbidden, restrictions move nothing, and a home that's outside its item's areas is refused.

```stet
import scope/homes { Item, Node, Price }

fn main() {
  var nodes: List<Node> = [
    Node { name: "app" },
    Node { name: "shop", parent: "app" },
    Node { name: "cart", parent: "shop", needs: ["store", "dash"] },
    Node { name: "pay", parent: "shop", needs: ["store", "dash"] },
    Node { name: "browse", parent: "shop" },
    Node { name: "admin", parent: "app", needs: ["dash"] },
    Node { name: "about", parent: "app" },
  ]

  // Unrestricted, store would be copied, and dash and charts would be hoisted to app.
  items = [
    Item { name: "store", size: 4, is_single: true },
    Item { name: "dash", size: 80, needs: ["charts"] },
    Item { name: "charts", size: 90, areas: ["shop", "admin"] },
  ]

  price = Price { per_unit_copied: 1, per_leaf_burdened: 10 }
  plan = homes.place(nodes, items, :priced(price))
  Console.print(plan.homes["store"].map(home => home.node).join(" "))  // shop
  Console.print(plan.homes["dash"].map(home => home.node).join(" "))  // shop admin

  // This page is outside the areas of charts, so it can't have dash.
  nodes.push(Node { name: "blog", parent: "app", needs: ["dash"] })
  _ = homes.place(nodes, items, :priced(price)) catch :cannot_confine(conflict) {
    Console.print("{conflict.node} {conflict.cause}")  // blog needed_there
    Console.print(conflict.chain.join(" "))  // dash charts
  }
}
```

If no placement keeps the restrictions, `place` fails with `:cannot_confine(conflict)`. The same input always gets the same conflict, and its message has all of these too.

| Field of `Conflict` | What it is |
|-|-|
| `node` | A node that would have to find the chain's last item, and mustn't |
| `chain` | Items that each depend directly on the next, with none repeated. The last is the confined or local item, and it may be the only one |
| `cause` | Why the first of them has to be found from the node. With `:needed_there`, the node names it as a need. With `:one_home`, it's single or duplication is forbidden, and the node is the lowest common ancestor of the nodes that need it, directly or not |
| `restriction` | Why the node mustn't find the last of them. With `:confined`, it's outside that item's areas. With `:local`, the item is local, and neither the node nor any of its ancestors needs it |

## Local items
Some items change every page that inherits them, as a stylesheet does. **`is_local: true`** means that an item is never hoisted. Each node that needs it, directly or through other items, gets its own copy, and no other node holds one. The nodes below a copy still inherit it. So if a node and its ancestor both need the item, only the ancestor holds it, since no item is on a path twice.

Whatever depends on a local item, even indirectly, can go no higher than it does, but what it depends on can still be hoisted. A local item can also be single or confined. In a cycle, one local member binds them all, and a local item that nobody needs has no home.

If it's single, or a single item depends on it, or duplication is forbidden, then having only one home may force it to be hoisted. That's refused with a conflict whose `restriction` is `:local`, and whose message says that the item is local.

```stet
import scope/homes { Item, Node, Price }

fn main() {
  nodes = [
    Node { name: "shop" },
    Node { name: "cart", parent: "shop", needs: ["form"] },
    Node { name: "pay", parent: "shop", needs: ["form"] },
    Node { name: "browse", parent: "shop" },
  ]

  // If skin weren't local, all three would be hoisted to shop, and skin would restyle browse.
  var items = [
    Item { name: "form", size: 80, needs: ["skin"] },
    Item { name: "skin", size: 40, needs: ["colors"], is_local: true },
    Item { name: "colors", size: 50 },
  ]

  price = Price { per_unit_copied: 1, per_leaf_burdened: 10 }
  plan = homes.place(nodes, items, :priced(price))
  Console.print(plan.homes["skin"].map(home => home.node).join(" "))  // cart pay
  Console.print(plan.homes["form"].map(home => home.node).join(" "))  // cart pay
  Console.print(plan.homes["colors"].map(home => home.node).join(" "))  // shop

  // A single form would have to be at shop, and would take skin with it.
  items[0].is_single = true
  _ = homes.place(nodes, items, :priced(price)) catch :cannot_confine(conflict) {
    Console.print("{conflict.node} {conflict.cause} {conflict.restriction}")  // shop one_home local
    Console.print(conflict.chain.join(" "))  // form skin
  }
}
```

## What comes out
- `plan.homes[item]` lists the item's copies. An item that nobody needs has none.
- Each copy has its `node`, and the users that it was `forced_by`. A user is a `:node` that needs the item, or an `:item` whose copy depends on it. The copy is at their lowest common ancestor. A user below another is left out, since it would be served anyway. But an item in the same cycle hides nobody, or its members would only blame each other.
- `plan.loads[leaf]` has the total size that the leaf has `inherited` from its ancestors, and that of the items that are its `own`.

`place` fails with a `Problem` if a name is repeated or unknown, the nodes don't make one tree, or the sizes would overflow 64 bits. An area that names no node is an `:unknown_area`, even if nobody needs its item. After those, it fails if the restrictions can't be kept. Last, it fails if a price's costs would overflow 128 bits, or it leaves more than 2^30 choices or links between them.

A later version may add a kind of problem. A program that handles every kind one by one may then need editing, unless its `match` has an `else`. Records may gain fields too, so end a pattern for one with `..`.

## Saving a plan as JSON
A plan can be written as JSON, alone or inside a record of your own, and reads back as the same plan. The JSON has the plan's own field names and order. A user is written by its parts, as `{"node":"pay"}` or `{"item":{"name":"form","node":"cart"}}`. So a node named "form at cart" is never mistaken for that copy, though the two print alike.

```stet
import json { Json }
import scope/homes { Item, Node, Plan }

data Build is Json { version: Int, plan: Plan }

fn main() {
  nodes = [Node { name: "app", needs: ["form"] }]
  plan = homes.place(nodes, [Item { name: "form", size: 80 }], :forbidden)
  text = json.encode(plan)
  Console.print(text)  // {"homes":{"form":[{"node":"app","forced_by":[{"node":"app"}]}]},"loads":{"app":{"inherited":0,"own":80}}}
  Console.print("{json.decode<Plan>(text) == plan}")  // true

  saved = json.encode(Build { version: 3, plan })
  Console.print("{json.decode<Build>(saved).plan.loads["app"].own}")  // 80
}
```

Reading only checks the JSON's shape, and not that the plan keeps the rules. A load is a plain number, so a JavaScript tool may round one that's over 2^53.

## Speed
With a price, each item and each dependency is weighed for every node that needs it, even indirectly. So time and memory can grow with the number of nodes times the number of items and dependencies, which is far faster than the input does. test/speed_large_inputs.stet measured these on one core:

| Input | Forbidden | Priced |
|-|-|-|
| 1,000 nodes, 10,000 items, 30,000 dependencies, and each page names 10 items | 0.02 s | 0.3 s |
| The same numbers, but every page needs every item | 0.02 s | 0.6 s |
| 5,000 nodes, 50,000 items, 150,000 dependencies, and each page names 10 items | 0.1 s | 7 s, 750 MB |
| A tree 100,000 deep, with as many items | 0.1 s | 0.1 s |

The time also depends on the sizes and the price, and is longest where many hoists about break even. **These three shapes take a few seconds at most, whatever the sizes, price and restrictions.** test/speed_random_inputs.stet draws those at random, and hundreds of draws gave these times:

| Input | Usually | Slowest |
|-|-|-|
| 1,000 nodes, with 400 pages that need a chain of 10,000 items | 1.5 s | 4 s |
| 15 nodes, and a chain of 240,000 items | 0.8 s | 2 s |
| A tree 200,000 deep, whose pages need four items | 0.6 s | 4 s |

In a chain, each item depends on the next, or on three among the next ten. The slowest runs are those whose plans have millions of copies, or in the deep tree, those whose items branch. If each item just depends on the next, one pass finds the hoists. For the rest, these times are only measured, and a rare input could be slower.

**Other shapes can be slower** when hundreds of pages all need many items that aren't in one chain. These take about a second or less if burdens are free. The times near break-even aren't the worst possible, and they can grow faster than the input:

| Input | Near break-even |
|-|-|
| 1,000 nodes, with 400 pages that need 10,000 items, each depending on three of the next 100 | 5 to 6 s |
| The same, but three of the next 1,000, or any three later ones | 12 to 25 s |
| The same, but the items are in 30 chains side by side, with a few links between them | 15 to 30 s |
| A tree 1,000 deep, whose pages need 1,000 items, each depending on three of the next 100 | 6 to 7 s |

Checking restrictions takes little time, and single items can shorten it, since they leave fewer choices. But a restriction changes which hoists break even, so it can bring on those slower times just as a price can. And holding items down makes more copies, and a plan takes about 300 bytes for each. With 1 item in 100 local, the 5,000 nodes took about as long, but their plan had 12 million copies and needed 3.4 GB. Where every page needs every item, holding them all down made 8 million copies, and took 2 to 3 s.

**Nothing limits the memory that a price takes.** With 5,000 nodes that nearly all needed the same 50,000 items, one run took 50 s and 8 GB. Most machines would run out long before `:too_many_choices`, so limit the size of any input that you don't trust.

## What's proved, and what's tested
These are **proved**, in terms of the nodes and items that you gave `place`. parts/rules.stet has the exact words.

Every plan keeps four rules of placement:
- Every node finds what it needs at itself or an ancestor, and so does every copy of an item.
- No item appears twice on one path from the root.
- A single item has at most one home. Each copy of a confined item is inside its areas, and no node outside them inherits it.
- A local item is only at nodes that need it, directly or not. Each such node has its own copy unless an ancestor needs the item too, and no node inherits it unless an ancestor needs it.

In every plan's report:
- Each leaf has a load, which is the size of what's on its path, and no other node has one.
- An item's `forced_by` lists only leave out a user if they name another that's above it.
- `plan.homes` has every item, in the order that they were given.

A plan that's written as JSON by itself reads back as the same plan, in the same order.

When it comes to refusals:
- A plan is only returned for a valid input. A valid input is never refused, except with `:cannot_confine`, or under a price with `:costs_too_large` or `:too_many_choices`.
- What a refusal says is so: the name that it gives really is repeated, unknown, a second root or cut off from the root, there really is no root, or the sizes really do overflow.
- Costs aren't too large unless charging every node every price for every item would come to 2^127. So no price is too high for a million nodes and a terabyte of items, counted in bytes.
- There aren't too many choices unless the number of nodes, times the number of items and dependencies, is over 2^30.

These hold too, but rest on answers that are **checked on every call**. The checks are proved, and so is everything from them to the answer. If one failed, `place` would panic, and not give a wrong answer.
- With duplication forbidden, an item has one home, at the lowest common ancestor of all the nodes that need it, directly or not. If none does, it has no home.
- With a price, no placement that keeps the four rules of placement costs less. If another costs the same, then each item in the plan has fewer copies than it has there, or as many and none higher.
- Each copy is at the lowest common ancestor of the users that it was `forced_by`, and each of those really uses the item.
- A conflict's node, chain, cause and restriction are as the table above says. It's only given if no placement keeps the four rules of placement (with at most one copy of each item, if duplication is forbidden).

Three searches aren't proved, so their answers are what's checked:
- The `graph` package finds the cycles of dependencies (checked in parts/cycles.stet and parts/groups.stet). Every promise about a plan or a conflict rests on those, including the four rules of placement.
- The solver finds the cheapest hoists (checked in parts/cut.stet).
- `graph` finds a conflict's chain (checked in parts/conflicts.stet).

The rest is **only tested**, by examples and on random inputs:
- That `place` ends, and without a panic. Besides those checks, indexes, arithmetic and the order of the nodes and the cycles are checked at run time.
- The wording of a problem's message, and that beyond the proved limit, costs are only refused if the savings or a choice's cost would overflow. Counting the choices and their links is tested with a small limit.
- Which refusal comes first, where a valid input has both a conflict and too large a price, or conflicts with both kinds of restriction. That a conflict's chain is a shortest one, and the same each time.
- That `forced_by` names no user twice, that it does leave out those below another, and that following the reasons leads to a node.
- The order of the leaves, and of an item's copies.
- The names and order of the fields in a plan's JSON, and that a plan reads back from inside your own record.
- That the three shapes under Speed take at most five seconds (test/speed_random_inputs.stet and test/speed_known_hard_inputs.stet), and that other long, thin inputs aren't slow either (test/speed_thin_inputs.stet).

The tests also compare priced plans and refusals, ties and restrictions included, with every possible placement of small inputs, and with a separate solver on larger ones. The proofs assume the claims of `graph` and of Stet's standard library.
