# Time and memory
With a price, each item and each dependency is weighed for every node that needs it, even indirectly. So time and memory can grow with the number of nodes times the number of items and dependencies, which is far faster than the input does. test/speed_large_inputs.stet measured these on one core:

| Input | Forbidden | Priced |
|-|-|-|
| 1,000 nodes, 10,000 items, 30,000 dependencies, and each page names 10 items | 0.02 s | 0.3 s |
| The same numbers, but every page needs every item | 0.02 s | 0.6 s |
| 5,000 nodes, 50,000 items, 150,000 dependencies, and each page names 10 items | 0.1 s | 7 s, 750 MB |
| A tree 100,000 deep, with as many items | 0.1 s | 0.1 s |

The time also depends on the sizes and the price, and is longest where many hoists about break even. **These three shapes take a few seconds at most, whatever the sizes, price and restrictions.** test/speed_random_inputs.stet draws those at random, and hundreds of draws gave these times:

| Input | Usually | Slowest |
|-|-|-|
| 1,000 nodes, with 400 pages that need a chain of 10,000 items | 1.5 s | 4 s |
| 15 nodes, and a chain of 240,000 items | 0.8 s | 2 s |
| A tree 200,000 deep, whose pages need four items | 0.6 s | 4 s |

In a chain, each item depends on the next, or on three among the next ten. The slowest runs are those whose plans have millions of copies, or in the deep tree, those whose items branch. If each item just depends on the next, one pass finds the hoists. For the rest, these times are only measured, and a rare input could be slower.

**Other shapes can be slower** when hundreds of pages all need many items that aren't in one chain. These take about a second or less if burdens are free. The times near break-even aren't the worst possible, and they can grow faster than the input:

| Input | Near break-even |
|-|-|
| 1,000 nodes, with 400 pages that need 10,000 items, each depending on three of the next 100 | 5 to 6 s |
| The same, but three of the next 1,000, or any three later ones | 12 to 25 s |
| The same, but the items are in 30 chains side by side, with a few links between them | 15 to 30 s |
| A tree 1,000 deep, whose pages need 1,000 items, each depending on three of the next 100 | 6 to 7 s |

Checking restrictions takes little time, and single items can shorten it, since they leave fewer choices. But a restriction changes which hoists break even, so it can bring on those slower times just as a price can. And holding items down makes more copies, and a plan takes about 300 bytes for each. With 1 item in 100 local, the 5,000 nodes took about as long, but their plan had 12 million copies and needed 3.4 GB. Where every page needs every item, holding them all down made 8 million copies, and took 2 to 3 s.

**Nothing limits the memory that a price takes.** With 5,000 nodes that nearly all needed the same 50,000 items, one run took 50 s and 8 GB. Most machines would run out long before `:too_many_choices`, so limit the size of any input that you don't trust.
