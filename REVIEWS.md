# Reviews

## 2027-01-09, at d4e302b
One bug was found, and it's about speed. No answer was wrong, and nothing panicked.

### What was tried
Everything went through a separate program that imports the package, built with `stet build`.
- 50,000 random inputs of up to 70 nodes and 30 items, against a model written from the spec. They had cycles, all three restrictions, shuffled lists, many ties, and sizes and prices from 0 to nearly 2^56. Homes, loads, forcing users, refusals, which conflict came first and the length of its chain all agreed.
- Empty and odd names, no nodes, a cycle of parents, sizes that just fit in 64 bits, and the highest prices.
- A tree a million wide, one a million deep and a cycle of a million items, each with a local item. Each took under a second.
- About 800 timed inputs, mixing 20 shapes of dependencies with several shapes of tree and spreads of sizes.

### Bug: a price can take minutes on a long chain that many pages need, and one local item can bring that on
**Input.**
- The nodes are n0 to n999. n0 is the root, and the parent of n*i* is n((*i* − 1) / 5), so n200 to n999 are the leaves. The 400 leaves with even numbers need i0, and no other node needs anything.
- The items are i0 to i9999, and each but the last depends on the next. The first 5,000 have size 150, and the rest have size 50.
- The price is 1 for each unit copied and 100 for each leaf burdened.

**Right answer.** The cheapest plan, which costs 399,000,000, in a few seconds at most. README.md gives 0.5 s for 1,000 nodes and 10,000 items that every page needs, with three times as many dependencies. It warns only of time that grows with the nodes times the items and dependencies. A short Python script found that cost in 1 s.

**What it did.** It returned a plan of that cost after **219 s**, with nothing else running. The plan's size doesn't explain it: this one has 1.1 million copies, and one with 4 million took 0.6 s. Twice the items take at least four times as long. These were timed up to four at once:

| Change to the input | Time |
|-|-|
| None | 232 s |
| 1,250, 2,500 or 5,000 items, still half of each size | 0.6 s, 12 s, 57 s |
| 200 nodes | 22 s |
| Sizes drawn at random from 0 to 200 | 44 s |
| 10 or 1,000 for each leaf burdened | 0.2 s, 0.6 s |
| Duplication forbidden | 0.003 s |

It needn't be a pure chain. With half the leaves needing the items, and each item depending on three of the next ten, one input of this size took 21 s.

**With a restriction.** Add an item, skin, of size 10,000,000, which depends on i0, and have those 400 leaves need skin in place of i0. That takes 1.3 s. Mark skin as local, and it takes **238 s**. With 5,000 items it takes 0.6 s unrestricted, 53 s with skin local, and 55 s with skin confined to those leaves. The ticket says that local items mustn't make a large input or a long chain much slower, and README.md says that restrictions add little to the times.

### Known gaps, for the owner to decide
- **One local item can multiply the memory.** With 2,000 pages under one root that all need a cycle of 5,000 items, the caller peaked at 17 MB. With one member local it peaked at 1.4 GB, since the plan then has 10 million copies. That plan is the one that the ticket asks for, and README.md warns of it, but nothing refuses a plan that's too large to hold.
- **A program that marks nothing as local may need an edit.** A pattern that lists the five earlier fields of `Item`, with no `..`, doesn't compile. The ticket says that such programs work unedited. This is an open question in NOTES.md.
- **A node doesn't always get its own copy of a local item.** If shop and cart both need skin, only shop holds it. The ticket says that each gets one, and SPEC.md that no item is twice on a path. This is the other open question in NOTES.md.

## 2027-01-09, second review, at 5d133fe
One bug was found, and it's about speed again. No answer was wrong, and nothing panicked. The code hasn't changed since the review above, so its bug and its gaps still stand.

### What was tried
Everything went through separate programs that import the package. The bug's times are from `stet release`.
- About 7,000 timed inputs, nearly all of the two shapes that the first review left as quick: a long chain in a tiny tree, and a deep tree with few items.
- 20,000 small random inputs with cycles and single and confined items, against the package as it was before local items (14bb002). Every plan and every message was the same.
- 2,000 priced inputs with chains of 300 to 2,000 items, some with cycles and restrictions. Shuffling the lists and scaling the costs by 2^48 changed no home or forcing user, nor whether the input was refused.
- A slow chain placed together with a large, quick site. Neither slowed the other.
- Nodes and items read from JSON, and eight calls from tasks on the same input.

### Bug: a price can take minutes on a long chain even in a tree of nine nodes, with no restriction
This may share a cause with the bug above, but it doesn't need hundreds of pages. Try a fix on both.

**Input.**
- The tree is the one in TICKET.md. app has the children shop, admin and about. Under shop are cart, pay and browse, and under admin are users and reports.
- cart, pay, users and about need i0, and no other node needs anything.
- The items are i0 to i239999, and each but the last depends on the next. The first third have size 12, the second third size 8, and the rest size 1.
- The price is 1 for each unit copied and 10 for each leaf burdened.

**Right answer.** Every item at app, which costs 4,800,000, in about a second at most. README.md says that a price is tested not to slow down a long chain in a tiny tree, and warns only of chains that hundreds of pages need. The nodes times the items and dependencies come to about 4 million, and it gives 0.5 s for 40 million. A short Python script found that cost in 0.6 s.

**What it did.** It returned that plan after **308 s**. Twice the items take about four times as long, or more.

| Change to the input | Time |
|-|-|
| 15,000, 30,000, 60,000 or 120,000 items, still a third of each size | 1 s, 4 s, 14 s, 54 s |
| 5 or 20 for each leaf burdened | 0.2 s, 0.3 s |
| The sizes in the opposite order | 0.2 s |
| pay needs nothing | 0.3 s |
| Duplication forbidden | 0.2 s |

It's older than local items, since 60,000 items took 14 s at 14bb002 too. It's uncommon: of 1,890 chains tried in this tree, 20 were slow. But it doesn't depend on these steps in size. In a tree of 10 nodes, a chain of 40,000 whose sizes drift from 150 down to 0 took 13 s.

**A deep tree with few items can be slow too,** though less so, and README.md says the same of those. Take a line of 200,000 nodes, each the parent of the next. Each also has a leaf that needs i0, and 0, 1, 2 or 3 leaves that need nothing, in the line's first, second, third and last quarter. i0 to i3 each depend on the next, and have the sizes 400, 200, 200 and 0. At 1 for each unit copied and 100 for each leaf burdened, all four rightly go to the root, but that takes **23 s**. It takes 0.2 s or 0.3 s at 10 or 1,000 for each leaf, and Python found the cost in 0.2 s. With a random number of idle leaves that rises down the line, a depth of 100,000 took 20 s, and one of 400,000 was stopped after 200 s.

### For the owner to decide
- **A caller can't encode a plan as JSON directly.** A record that holds a `Plan` and says `is Json` doesn't compile, because `User` has a text form. `homes.User is Json` is refused in the caller too, so it has to copy the plan into types of its own. Nothing promises this, and nodes and items do encode.
