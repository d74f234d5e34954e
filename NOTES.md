# Notes

## Open questions
None.

## What must always hold
1. Every item is a leaf of every tree, exactly once.
2. A tree's score is the sum of the changes marked on its branches, and no other choice of
   ancestral values explains that tree more cheaply.
3. An unknown value never forces a change.
4. Trees that differ only in drawing order or rooting count as one.
5. A grouping is reported exactly when every tree that's returned has it.
6. When the search says that its score is the lowest, no tree is cheaper. When it says that it has
   all the best trees, none is missing.
7. An item that's set aside is still a leaf of every best tree, exactly once, and its values count
   in the score.
8. A core grouping is reported exactly when every core tree that's returned has it, and each place is
   true of every tree that's returned.
9. On any tree that's returned, moving one set-aside item to a branch that its place rules out raises
   the score, however small the tie limit.

## Other rules
- Of a tree's cheapest histories, one with the fewest changes is given. Among those, the top ancestor
  agrees with the first item if it can, and every other node with its parent.
- A grouping is never reported if one of the returned trees pays for no change on its branch. Nor is
  a core grouping, if one of them pays for no change anywhere along its branch.
- A change that costs 0 is still marked, if a node's value differs from its parent's.
- Names and values are compared exactly, so case and spaces count.
- A trait needs at least one value, and a search at least one item. It needs no traits.
- A pair of values may be priced twice, as in a full matrix, if both costs are the same. Keeping a
  value can only cost 0.
- One, two or three items have a single tree, with one ancestor.
- The best trees are listed in a fixed order, which says nothing about how likely each is.
- A search may set items aside, named in any order. The others are the core. A name that's unknown or
  repeated is refused, and so are names that leave fewer than three core items.
- A core tree is a best tree with the set-aside items cut from it, and grows from beside the first
  core item. With nothing set aside, the core's trees, groupings and consensus are the ordinary ones.
- A set-aside item's home is the smallest shared core grouping, or single core item, that it always
  joins on the branch of or inside. It's beside its home if that's always on the branch, and otherwise
  among it. With no home it's anywhere. Unless it's beside, its place also lists the largest shared
  core groupings, within any home, that it never joins inside.
- The first core item can be a home, like any other. All the other core items together can't, since
  they aren't a grouping.
- Past the tie limit, a tie is also kept if it breaks a core grouping or changes a place.
- Suggestions rank all the items by how many branches of the first best tree each could rejoin without
  raising its score, with the later item first on a tie. They're the shortest start of that ranking,
  up to the number asked for, that leaves the most shared core groupings and at least three items.
