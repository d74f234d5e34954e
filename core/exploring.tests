import random
import ./helpers { neighbors }
import ./model
import ./packing
import ./regrafting { climb_from_random_starts }
import ./study { Study }
import ./traits { Item, Trait }

test "exploring keeps every tie that's one move away, or else all that they say" (seed: Int) {
  var rng = random.new(seed)
  traits = model.random_traits(rng.below(8), 4, edit rng)
  items = model.random_items(rng.between(4, 8), traits, edit rng)
  study = Study(traits, items)
  packed = packing.pack(study)
  limit = rng.between(1, 12)
  var ties = climb_from_random_starts(study.names, packed, 1, limit, edit rng)
  tree = ties.trees.keys()[0]
  var explorer = Explorer(study.names, packed)
  expect explorer.explore(tree, :anywhere, edit ties) is none

  tied =
    neighbors(tree, traits, items).filter(((_, score)) => score == ties.score).map(pair => pair.0)
  expect ties.is_overflowing == (Set.of(tied).size > limit)
  expect if ties.is_overflowing {
    Set.of(tied).has_all(ties.trees)
  } else {
    Set.of(tied) == ties.trees
  }

  shared = model.shared_groupings(tied.map(each => model.branches_of(each.parents)), study.names)
  expect ties.consensus().groupings().sorted() == shared
}

fn explore_from(start: model.Branches, traits: [Trait], items: [Item], tie_limit: Size) -> Ties {
  study = Study(traits, items)
  score = model.Scorer(traits, items).score(start)
  var ties = Ties(tie_limit, Tree.of_branches(study.names, start), score)
  explore_ties(study.names, packing.pack(study), tie_limit, edit ties)
  ties
}

test "exploring from a poor tree moves on to better ones" (seed: Int) {
  var rng = random.new(seed)
  traits = model.random_traits(8, 4, edit rng)
  items = model.random_items(7, traits, edit rng)
  ties = explore_from(model.random_tree(7, edit rng), traits, items, tie_limit: 3)

  expect neighbors(ties.trees.keys()[0], traits, items).all(((_, score)) => score >= ties.score)
  for tree in ties.trees {
    expect model.Scorer(traits, items).score(model.branches_of(tree.parents)) == ties.score
  }
}

test "a better tree is explored too, even if the limit was used up on the way there" (seed: Int) {
  var rng = random.new(seed)
  traits = model.random_traits(4, 3, edit rng)
  items = model.random_items(7, traits, edit rng)
  ties = explore_from(model.random_tree(7, edit rng), traits, items, tie_limit: 1)

  shared = Set.of(ties.consensus().groupings())
  for (neighbor, score) in neighbors(ties.trees.keys()[0], traits, items) {
    expect score > ties.score or Set.of(neighbor.groupings()).has_all(shared)
  }
}

test "no swap improves a tree that's kept, and nor does any move if the ties fit the limit" (
  seed: Int,
) {
  var rng = random.new(seed)
  traits = model.random_traits(6, 3, edit rng)
  items = model.random_items(7, traits, edit rng)
  study = Study(traits, items)
  packed = packing.pack(study)
  limit = rng.between(1, 4)
  var ties = climb_from_random_starts(study.names, packed, 1, limit, edit rng)
  explore_ties(study.names, packed, limit, edit ties)

  for tree in ties.trees {
    own = Set.of(tree.groupings())
    for (neighbor, score) in neighbors(tree, traits, items) {
      // A swap across one branch replaces just that branch's grouping.
      is_swap = neighbor.groupings().count(grouping => not own.has(grouping)) == 1
      if is_swap or ties.trees.size <= limit { expect score >= ties.score }
    }
  }
}
