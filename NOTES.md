# Notes

## What must always hold
1. Every item, even one that's set aside, is a leaf of every best tree exactly once, and its values
   count in the score.
2. A tree's score is the sum of the changes marked on its branches, and no other choice of
   ancestral values explains that tree more cheaply.
3. An unknown value never forces a change.
4. Trees that differ only in drawing order or rooting count as one.
5. A grouping is reported exactly when every tree that's returned has it, and a core grouping
   exactly when every core tree does. Each place is true of every tree that's returned.
6. A search is never surer than it should be. If it says that its score is the lowest, no tree is
   cheaper. Unless it also says that it gave up on the ties, no tree with that score contradicts a
   grouping, core grouping or place. If it says that it has all the best trees, none is missing.
7. On any tree that's returned, moving one set-aside item to a branch that its place rules out
   raises the score, however small the tie limit.
8. Naming a trait's original value changes no score, tree, grouping, place or suggestion, and no
   other trait's values or changes.
9. The same input and options always give the same answer, however fast the machine is.

## Other rules
- Names and values are compared exactly, so case and spaces count.
- A search needs no traits.
- One, two or three items have a single tree, with one ancestor.
- The best trees and the core trees are listed in a fixed order, which says nothing about how likely
  each is.
- Where the cost, the original and the number of changes leave a choice of histories, the top
  ancestor agrees with the first item if it can, and every other node with its parent.
- A change that costs 0 is still marked.
- The first core item can be a home, like any other. All the other core items together can't, since
  they aren't a grouping.
- A place's `outside` is listed smallest first.
