# Notes

## Open questions
- **Can a change cost more in one direction than in the other?** Not here. The spec says that trees
  that differ only in rooting count as one, and a one-way cost would give them different scores.
- **What if a change costs more than a detour through other values?** The detour is taken, and the
  change says which values it went through. A branch may stand for many lost copies, so the detour
  is a possible history. Charging the direct cost would let an item with an unknown value alter a
  score, just by giving the detour a place to stop.
- **What if millions of trees tie?** The caller says how many to keep. Past that number, a tree is
  kept only if it breaks a grouping that all the kept ones share, and the result says that it may
  not have every tie. So a tie that wasn't found may still break a reported grouping.
- **Should every move be tried on every tie that's kept?** Past that number, only the nearest moves
  are, so now and then a returned tree is one longer move from a cheaper one. Trying them all takes
  four or five times as long on the benchmark's 1,000 items.
- **Should a tree equal the same tree from a search that lists the items in another order?** It
  doesn't, since nodes are numbered by that order. Comparing two such searches would need a new
  method that goes by names.
- **Should a drawing escape names and values?** It prints them as they are, so one with a line break
  spoils the picture, and an item named "#5" looks like an ancestor.

## What must always hold
1. Every item is a leaf of every tree, exactly once.
2. A tree's score is the sum of the changes marked on its branches, and no other choice of
   ancestral values explains that tree more cheaply.
3. An unknown value never forces a change.
4. Trees that differ only in drawing order or rooting count as one.
5. A grouping is reported exactly when every tree that's returned has it.
6. When the search says that its score is the lowest, no tree is cheaper. When it says that it has
   all the best trees, none is missing.

## Other rules
- Of a tree's cheapest histories, one with the fewest changes is given. Among those, the top ancestor
  agrees with the first item if it can, and every other node with its parent.
- A grouping is never reported if one of the returned trees pays for no change on its branch.
- A change that costs 0 is still marked, if a node's value differs from its parent's.
- Names and values are compared exactly, so case and spaces count.
- A trait needs at least one value, and a search at least one item. It needs no traits.
- A pair of values may be priced twice, as in a full matrix, if both costs are the same. Keeping a
  value can only cost 0.
- One, two or three items have a single tree, with one ancestor.
- The best trees are listed in a fixed order, which says nothing about how likely each is.
