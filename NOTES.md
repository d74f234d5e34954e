# Notes

## Open questions
- **Should ten items or fewer still be searched to the end if that takes over ten seconds?** They are,
  since giving up sooner isn't allowed for them. Ten proteins of pure noise take about 25 seconds.

## What must always hold
1. Every item is a leaf of every tree, exactly once.
2. A tree's score is the sum of the changes marked on its branches, and no other choice of
   ancestral values explains that tree more cheaply.
3. An unknown value never forces a change.
4. Trees that differ only in drawing order or rooting count as one.
5. A grouping is reported exactly when every tree that's returned has it.
6. When the search says that its score is the lowest, no tree is cheaper. When it says that it has
   all the best trees, none is missing.
7. An item that's set aside is still a leaf of every best tree, exactly once, and its values count
   in the score.
8. A core grouping is reported exactly when every core tree that's returned has it, and each place is
   true of every tree that's returned.
9. On any tree that's returned, moving one set-aside item to a branch that its place rules out raises
   the score, however small the tie limit.
10. Naming an original value changes no score, tree, grouping, place or suggestion.
11. A trait that names no original has the same values and changes, whatever the other traits name.
12. The same input and options always give the same answer, however fast the machine is.
13. If a search says that its score is the lowest, and doesn't say that it gave up on the ties, no
    tree with that score contradicts a grouping, core grouping or place.

## Other rules
- The top ancestor has a trait's original value if any of the tree's cheapest histories gives it that
  value, even if that takes more changes at the same cost. This is decided tree by tree.
- Of the cheapest histories that are left, one with the fewest changes is given. Among those, the top
  ancestor agrees with the first item if it can, and every other node with its parent.
- An original that its trait doesn't list is refused by the search, as an `undeclared_value`.
- A grouping is never reported if one of the returned trees pays for no change on its branch. Nor is
  a core grouping, if one of them pays for no change anywhere along its branch.
- A change that costs 0 is still marked, if a node's value differs from its parent's.
- Names and values are compared exactly, so case and spaces count.
- A trait needs at least one value, and a search at least one item. It needs no traits.
- A pair of values may be priced twice, as in a full matrix, if both costs are the same. Keeping a
  value can only cost 0.
- One, two or three items have a single tree, with one ancestor.
- The best trees are listed in a fixed order, which says nothing about how likely each is.
- The first core item can be a home, like any other. All the other core items together can't, since
  they aren't a grouping.
- The core trees are listed in a fixed order too, and a place's `outside` is smallest first.
- A search of one or two items is still accepted, so long as it sets nothing aside.
