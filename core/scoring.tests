import random
import ./model
import ./packing
import ./study { Study }

test "any tree gets the model's score" (seed: Int) {
  var rng = random.new(seed)
  traits = model.random_traits(rng.below(40), 5, edit rng)
  items = model.random_items(rng.between(3, 20), traits, edit rng)
  study = Study(traits, items)
  branches = model.random_tree(items.size, edit rng)
  expect score_tree(packing.pack(study), Tree.of_branches(study.names, branches))
    == model.Scorer(traits, items).score(branches)
}
