# homes
This is a Stet package that decides where shared things should live in a tree. They might be code shared by pages, state shared by components or supplies shared by departments.

You give it a tree of nodes, the items that each node needs, and the items' sizes and dependencies. A node can use an item that's at itself or at an ancestor. One copy high in the tree serves everyone, but it burdens the leaves that don't need it. Several lower copies spare those leaves, but take more room. You put a price on each, and the package finds the cheapest placement.

## A first program
These commands make a program and add the package to it. Replace `../homes` with the path to this folder.

```sh
stet new app tool empty
cd app
stet add ../homes scope/homes
```

Put this in src/main.stet, and run it with `stet run`. The comment after each `Console.print` shows what it prints.

```stet
import scope/homes { Item, Node, Price }

fn main() {
  nodes = [
    Node { name: "app" },
    Node { name: "cart", parent: "app", needs: ["dates", "charts"] },
    Node { name: "blog", parent: "app", needs: ["charts", "dates"] },
    Node { name: "about", parent: "app" },
  ]

  items = [
    Item { name: "dates", size: 4 },
    Item { name: "charts", size: 90, needs: ["colors"] },
    Item { name: "colors", size: 2 },
  ]

  // Burdening a leaf costs as much as copying 10 units.
  price = Price { per_unit_copied: 1, per_leaf_burdened: 10 }
  plan = homes.place(nodes, items, :priced(price))

  Console.print("{plan.homes["dates"].map(home => home.node).join(" ")}")  // cart blog
  Console.print("{plan.homes["colors"][0].forced_by[0]}")  // charts at app
  Console.print("{plan.loads["about"].inherited}")  // 92
}
```

The small item, dates, is copied to the two pages that need it. The large one, charts, is hoisted to app and takes colors with it, so about inherits both. If you pass `:forbidden` in place of a price, each item gets one home, at the lowest common ancestor of everything that needs it.

The plan lists each item's copies, the users that forced each copy to be where it is, and the load that each leaf carries. It can be saved as JSON. If the input is bad, `place` fails with a `Problem` whose message says what's wrong.

[The guide](docs/guide.md) covers prices, restrictions, plans, refusals and JSON in detail. For a longer example, run `stet run demo/main.stet` in this folder.

## Restrictions
An item can have any of three restrictions, and no price outweighs them.
- A **single** item (`is_single: true`) has one home at most.
- A **confined** item (`areas: [...]`) only has copies at or below the nodes that you name.
- A **local** item (`is_local: true`) is never hoisted, so it's only at nodes that need it, directly or through other items.

Items that depend on each other in a cycle share their homes, so one member's restrictions bind them all. If no placement keeps the restrictions, `place` fails with `:cannot_confine(conflict)`. That covers local items as well as confined ones, and `conflict.restriction` says which it was.

## Time and memory
**With a price, time and memory can grow far faster than the input,** as the number of nodes times the number of items and dependencies. A site of 1,000 nodes and 10,000 items took under a second, but one five times as large took 7 s and 750 MB.

**Nothing limits the memory that a price takes.** With 5,000 nodes that nearly all needed the same 50,000 items, one run took 50 s and 8 GB. Local and confined items can also make a plan of millions of copies, which takes gigabytes. So limit the size of any input that you don't trust.

**The time also depends on the sizes, the price and the restrictions.** Three shapes took a few seconds at most, however those were drawn: a chain of 10,000 items in a tree of 1,000 nodes, a chain of 240,000 in a tiny tree, and a few items in a tree 200,000 deep. That's only measured, so a rare input could be slower. Other shapes have taken up to 30 s, with hundreds of pages that all need thousands of items. [The page on speed](docs/speed.md) has the measurements.

## What's proved, and what's tested
These are **proved**, in terms of the nodes and items that you gave `place`. parts/rules.stet has the exact words.

Every plan keeps four rules of placement:
- Every node finds what it needs at itself or an ancestor, and so does every copy of an item.
- No item appears twice on one path from the root.
- A single item has at most one home. Each copy of a confined item is inside its areas, and no node outside them inherits it.
- A local item is only at nodes that need it, directly or not. Each such node has its own copy unless an ancestor needs the item too, and no node inherits it unless an ancestor needs it.

In every plan's report:
- Each leaf has a load, which is the size of what's on its path, and no other node has one.
- An item's `forced_by` lists only leave out a user if they name another that's above it.
- `plan.homes` has every item, in the order that they were given.

A plan that's written as JSON by itself reads back as the same plan, in the same order.

When it comes to refusals:
- A plan is only returned for a valid input. A valid input is never refused, except with `:cannot_confine`, or under a price with `:costs_too_large` or `:too_many_choices`.
- What a refusal says is so: the name that it gives really is repeated, unknown, a second root or cut off from the root, there really is no root, or the sizes really do overflow.
- Costs aren't too large unless charging every node every price for every item would come to 2^127. So no price is too high for a million nodes and a terabyte of items, counted in bytes.
- There aren't too many choices unless the number of nodes, times the number of items and dependencies, is over 2^30.

These hold too, but rest on answers that are **checked on every call**. The checks are proved, and so is everything from them to the answer. If one failed, `place` would panic, and not give a wrong answer.
- With duplication forbidden, an item has one home, at the lowest common ancestor of all the nodes that need it, directly or not. If none does, it has no home.
- With a price, no placement that keeps the four rules of placement costs less. If another costs the same, then each item in the plan has fewer copies than it has there, or as many and none higher.
- Each copy is at the lowest common ancestor of the users that it was `forced_by`, and each of those really uses the item.
- A conflict's node, chain, cause and restriction are as [the guide](docs/guide.md#restrictions) says. It's only given if no placement keeps the four rules of placement (with at most one copy of each item, if duplication is forbidden).

Three searches aren't proved, so their answers are what's checked:
- The `graph` package finds the cycles of dependencies (checked in parts/cycles.stet and parts/groups.stet). Every promise about a plan or a conflict rests on those, including the four rules of placement.
- The solver finds the cheapest hoists (checked in parts/cut.stet).
- `graph` finds a conflict's chain (checked in parts/conflicts.stet).

The rest is **only tested**, by examples or on random inputs:
- That `place` ends, and without a panic. Besides those checks, indexes, arithmetic and the order of the nodes and the cycles are checked at run time.
- The wording of each kind of problem's message.
- That beyond the proved limit, costs are only refused if the savings or a choice's cost would overflow. Counting the choices and their links is tested with a small limit.
- Which refusal comes first, where a valid input has both a conflict and too large a price, or conflicts with both kinds of restriction. That a conflict's chain is a shortest one, and the same each time.
- That `forced_by` names no user twice, that it does leave out those below another, and that following the reasons leads to a node.
- The order of the leaves, and of an item's copies.
- The names and order of the fields in a plan's JSON, and that a plan reads back from inside your own record.
- That the three shapes above take at most five seconds (test/speed_random_inputs.stet and test/speed_known_hard_inputs.stet), and that other long, thin inputs aren't slow either (test/speed_thin_inputs.stet).

The tests also compare priced plans and refusals, ties and restrictions included, with every possible placement of small inputs, and with a separate solver on larger ones. The proofs assume the claims of `graph` and of Stet's standard library.

To run the proofs and the tests, use `stet prove --thorough` and then `stet test --thorough --scripts` in this folder.
