import random
import ./model
import ./packing
import ./study { Study }
import ./tree { Tree }

test "it finds just the best of all trees, however poor the first one is" (seed: Int) {
  var rng = random.new(seed)
  traits = model.random_traits(rng.below(10), 4, edit rng)
  items = model.random_items(rng.between(3, 6), traits, edit rng)
  study = Study(traits, items)
  scorer = model.Scorer(traits, items)
  scored = model.all_trees(items.size).map(branches => {
    (Tree.of_branches(study.names, branches), scorer.score(branches))
  })

  lowest = model.least(scored.map(pair => pair.1))
  best = Set.of(scored.filter(pair => pair.1 == lowest).map(pair => pair.0))
  (first_tree, first_score) = scored[rng.below(scored.size)]
  limit = rng.between(1, 20)
  var ties = Ties(limit, first_tree, first_score)
  goal: Goal = each(:cheaper_trees, :every_tie)
  expect offer_best_trees(study.names, packing.pack(study), goal, 1000, edit ties)

  expect ties.score == lowest and best.has_all(ties.trees)
  expect ties.is_overflowing == (best.size > limit)
  expect ties.is_overflowing or ties.trees == best
  if goal is :every_tie {
    all = best.map(tree => model.branches_of(tree.parents))
    expect ties.consensus().groupings().sorted() == model.shared_groupings(all, study.names)
  }
}
