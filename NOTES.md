# Notes

## Open questions about the spec
- **What is the price weighed against?** The spec says that small items are duplicated when hoisting would burden too many others. If a burden and a copy were both charged by size, the size would cancel out, and small items would fare like large ones. So a copy is charged by its size, and a burden by the leaf. A caller can add a charge for a burden's size too.
- **Where does an item go if nobody needs it?** The spec places "every item", but such an item has no lowest node, and would only be a burden. It gets no home, and doesn't pull up what it depends on.
- **Does a leaf's inherited load include what's placed at the leaf itself?** The two are reported separately.
- **Should a price have a limit on its work?** The spec gives no sizes. The cheapest plan is always found, even if that takes many gigabytes (README.md has figures). The alternatives are a limit that the caller sets, past which `place` refuses, or a quicker plan that may cost more.

## Rules that must always hold
1. Every node finds each item that it needs at itself or an ancestor.
2. Every copy of an item finds that item's dependencies at its own node or an ancestor.
3. No item appears twice on one path from the root.
4. With duplication forbidden, an item has one home, at the lowest common ancestor of everything that needs it.
5. With a price, no placement that keeps rules 1 to 3 costs less than the one that's returned. A tie goes to the fewest copies, and then to the lowest homes.
6. The report is true: a leaf's load is the size of what's on its path, and each copy is at the lowest common ancestor of the users that are said to have forced it there. A user is only left out if it's below one of those.

## Other rules
- Nodes and items have separate names, so a node and an item can share one. Names are compared byte for byte.
- A need that's named twice counts once, and an item's need for itself is ignored.
- Items in a cycle of dependencies always have the same homes. An item's `forced_by` includes the members of its cycle that depend on it, but they hide no user below them, so that following the reasons always leads to a node.
- `plan.homes` is in the order that the items were given. Leaves, and an item's copies, are in the order of a depth-first walk that takes siblings as they were given.
- A root with no children is a leaf.
- Costs are too large if the savings of all the hoists that pay add up to 2^127, or one hoist's saving or cost does, even if it wouldn't be chosen.
- A price of 0 never makes a cost too large, however much it's charged on.
- An item that nobody needs is still checked, and its size counts toward the total that has to fit in 64 bits.
