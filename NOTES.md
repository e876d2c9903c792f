# Notes

## Open questions about the spec
None.

## Rules that must always hold
1. Every node finds each item that it needs at itself or an ancestor.
2. Every copy of an item finds that item's dependencies at its own node or an ancestor.
3. No item appears twice on one path from the root.
4. With duplication forbidden, an item has one home, at the lowest common ancestor of everything that needs it.
5. With a price, no placement that keeps rules 1 to 3 and 7 costs less than the one that's returned. A tie goes to the fewest copies, and then to the lowest homes.
6. The report is true: a leaf's load is the size of what's on its path, and each copy is at the lowest common ancestor of the users that are said to have forced it there. A user is only left out if it's below one of those.
7. A single item has at most one home, each copy of a confined item is at or below one of its areas, and a local item is only ever at a node that needs it, directly or through other items. No price outweighs any of these.
8. Restrictions are only refused as impossible if no placement keeps them along with rules 1 to 4, and the reason that's given is true.
9. No choice of sizes, price or restriction makes the caller wait more than a few seconds for a chain of 10,000 items in a tree of 1,000 nodes, a chain of 240,000 in a tiny tree, or a few items in a tree 200,000 deep. A chain may have extra links to items nearby.
10. A plan that's written as JSON reads back as the same plan.

## Other rules
- Nodes and items have separate names, so a node and an item can share one. Names are compared byte for byte.
- A need that's named twice counts once, and an item's need for itself is ignored.
- A root with no children is a leaf. Leaves, and an item's copies, are in the order of a depth-first walk that takes siblings as they were given.
- An item that nobody needs is still checked, and its size counts toward the total that has to fit in 64 bits.
- Costs are too large if the savings of all the hoists that pay add up to 2^127, or one hoist's saving or cost does, even if it wouldn't be chosen. A price of 0 adds nothing, however much it's charged on. A hoist out of the item's own areas, or of a single or local item, isn't counted.
- An unknown area is only reported if nothing else is wrong with the input.
- If several conflicts are true, one about a local item is given before one about areas. Its chain is a shortest one that's true of its node and its last item. If the node names the first item, the cause is `:needed_there`, even if the item may also have only one home.
