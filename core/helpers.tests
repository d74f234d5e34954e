// What the tests of moves share.

import ./model
import ./traits { Item, Trait }
import ./tree { Tree }

// The model's score for each tree that's one move from this one.
pub fn neighbors(tree: Tree, traits: [Trait], items: [Item]) -> List<(Tree, Int)> {
  scorer = model.Scorer(traits, items)
  model.regrafts(model.branches_of(tree.parents), items.size).map(branches => {
    (Tree.of_branches(model.letter_names(items.size), branches), scorer.score(branches))
  })
}
