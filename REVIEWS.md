# Reviews

## 2027-01-09, at d4e302b
One bug was found, and it's about speed. No answer was wrong, and nothing panicked.

### What was tried
Everything went through a separate program that imports the package, built with `stet build`.
- 50,000 random inputs of up to 70 nodes and 30 items, against a model written from the spec. They had cycles, all three restrictions, shuffled lists, many ties, and sizes and prices from 0 to nearly 2^56. Homes, loads, forcing users, refusals, which conflict came first and the length of its chain all agreed.
- Empty and odd names, no nodes, a cycle of parents, sizes that just fit in 64 bits, and the highest prices.
- A tree a million wide, one a million deep and a cycle of a million items, each with a local item. Each took under a second.
- About 800 timed inputs, mixing 20 shapes of dependencies with several shapes of tree and spreads of sizes.

### Bug: a price can take minutes on a long chain that many pages need, and one local item can bring that on
**Input.**
- The nodes are n0 to n999. n0 is the root, and the parent of n*i* is n((*i* − 1) / 5), so n200 to n999 are the leaves. The 400 leaves with even numbers need i0, and no other node needs anything.
- The items are i0 to i9999, and each but the last depends on the next. The first 5,000 have size 150, and the rest have size 50.
- The price is 1 for each unit copied and 100 for each leaf burdened.

**Right answer.** The cheapest plan, which costs 399,000,000, in a few seconds at most. README.md gives 0.5 s for 1,000 nodes and 10,000 items that every page needs, with three times as many dependencies. It warns only of time that grows with the nodes times the items and dependencies. A short Python script found that cost in 1 s.

**What it did.** It returned a plan of that cost after **219 s**, with nothing else running. The plan's size doesn't explain it: this one has 1.1 million copies, and one with 4 million took 0.6 s. Twice the items take at least four times as long. These were timed up to four at once:

| Change to the input | Time |
|-|-|
| None | 232 s |
| 1,250, 2,500 or 5,000 items, still half of each size | 0.6 s, 12 s, 57 s |
| 200 nodes | 22 s |
| Sizes drawn at random from 0 to 200 | 44 s |
| 10 or 1,000 for each leaf burdened | 0.2 s, 0.6 s |
| Duplication forbidden | 0.003 s |

It needn't be a pure chain. With half the leaves needing the items, and each item depending on three of the next ten, one input of this size took 21 s.

**With a restriction.** Add an item, skin, of size 10,000,000, which depends on i0, and have those 400 leaves need skin in place of i0. That takes 1.3 s. Mark skin as local, and it takes **238 s**. With 5,000 items it takes 0.6 s unrestricted, 53 s with skin local, and 55 s with skin confined to those leaves. The ticket says that local items mustn't make a large input or a long chain much slower, and README.md says that restrictions add little to the times.

### Known gaps, for the owner to decide
- **One local item can multiply the memory.** With 2,000 pages under one root that all need a cycle of 5,000 items, the caller peaked at 17 MB. With one member local it peaked at 1.4 GB, since the plan then has 10 million copies. That plan is the one that the ticket asks for, and README.md warns of it, but nothing refuses a plan that's too large to hold.
- **A program that marks nothing as local may need an edit.** A pattern that lists the five earlier fields of `Item`, with no `..`, doesn't compile. The ticket says that such programs work unedited. This is an open question in NOTES.md.
- **A node doesn't always get its own copy of a local item.** If shop and cart both need skin, only shop holds it. The ticket says that each gets one, and SPEC.md that no item is twice on a path. This is the other open question in NOTES.md.
