import random
import ./model
import ./packing
import ./scoring { pair_score }
import ./study { Study }
import ./traits { Item }

test "grafts' costs add up to the model's score, wherever the items go" (seed: Int) {
  var rng = random.new(seed)
  traits = model.random_traits(rng.below(12), 5, edit rng)
  items = model.random_items(rng.between(3, 12), traits, edit rng)
  study = Study(traits, items)
  packed = packing.pack(study)
  var order = List.filled_by(items.size, item => Size(item))
  rng.shuffle(edit order)

  var draft = Draft(study.names, packed), score = pair_score(packed, order[0], order[1])
  draft.start_with(order[0], order[1])
  for placed in 2..order.size {
    draft.refresh(order[0])
    expect draft.branches.size == 2 * placed - 3
    branch = draft.branches[rng.below(draft.branches.size)]
    score += draft.graft_cost(order[placed], branch).amount
    draft.add_item(order[placed], placed, branch)
  }

  expect score == model.Scorer(traits, items).score(model.branches_of(draft.tree().parents))
}

test "a loaded tree comes back, even after each piece is pruned and put back" (seed: Int) {
  var rng = random.new(seed)
  study = Study([], model.random_items(rng.between(3, 15), [], edit rng))
  tree = Tree.of_branches(study.names, model.random_tree(study.item_count(), edit rng))
  var draft = Draft(study.names, packing.pack(study))
  draft.load(tree)
  before = draft.across
  for stem in study.item_count()..before.size { draft.graft(stem, draft.prune(stem)) }

  expect draft.across == before and draft.tree() == tree
}

test "a draft is drawn as its own tree, and as no other" {
  study = Study([], model.letter_names(6).map(name => Item { name, values: [] }))
  trees = model.all_trees(6).map(branches => Tree.of_branches(study.names, branches))
  var draft = Draft(study.names, packing.pack(study))
  for loaded in trees {
    draft.load(loaded)
    expect trees.filter(each => draft.is_drawn_as(each)) == [loaded]
    expect not draft.is_drawn_as(loaded.with_only([]))
  }
}
