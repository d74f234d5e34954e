import ./aside
import ./model
import ./packing
import ./study { Study }
import ./traits { Item, Trait }

// The model's score for each tree that's one move from this one.
fn neighbors(tree: Tree, traits: [Trait], items: [Item]) -> List<(Tree, Int)> {
  scorer = model.Scorer(traits, items)
  model.regrafts(model.branches_of(tree.parents), items.size).map(branches => {
    (Tree.of_branches(model.letter_names(items.size), branches), scorer.score(branches))
  })
}

test "a climb ends with the right score, where no move would lower it" (seed: Int) {
  var rng = random.new(seed)
  traits = model.random_traits(rng.below(8), 4, edit rng)
  items = model.random_items(rng.between(3, 9), traits, edit rng)
  study = Study(traits, items)
  ties = climb_from_random_starts(study.names, packing.pack(study), 1, 1, edit rng)

  // Putting a piece back where it was is one of the model's moves.
  tree = ties.trees.keys()[0]
  scored = neighbors(tree, traits, items)
  expect scored.has((tree, ties.score)) and scored.all(((_, score)) => score >= ties.score)
}

test "exploring keeps every tie that's one move away, or else all that they say" (seed: Int) {
  var rng = random.new(seed)
  traits = model.random_traits(rng.below(8), 4, edit rng)
  items = model.random_items(rng.between(4, 8), traits, edit rng)
  study = Study(traits, items)
  packed = packing.pack(study)
  limit = rng.between(1, 12)
  var ties = climb_from_random_starts(study.names, packed, 1, limit, edit rng)
  tree = ties.trees.keys()[0]
  var climber = Climber(study.names, packed)
  _ = climber.explore(tree, :anywhere, edit ties)

  tied =
    neighbors(tree, traits, items).filter(((_, score)) => score == ties.score).map(pair => pair.0)
  expect ties.is_overflowing == (Set.of(tied).size > limit)
  expect if ties.is_overflowing {
    Set.of(tied).has_all(ties.trees)
  } else {
    Set.of(tied) == ties.trees
  }

  shared = model.shared_groupings(tied.map(each => model.branches_of(each.parents)), study.names)
  expect ties.consensus().groupings().sorted() == shared
}

fn explore_from(start: model.Branches, traits: [Trait], items: [Item], tie_limit: Size) -> Ties {
  study = Study(traits, items)
  score = model.Scorer(traits, items).score(start)
  var ties = Ties(tie_limit, Tree.of_branches(study.names, start), score)
  explore_ties(study.names, packing.pack(study), tie_limit, edit ties)
  ties
}

test "exploring from a poor tree moves on to better ones" (seed: Int) {
  var rng = random.new(seed)
  traits = model.random_traits(8, 4, edit rng)
  items = model.random_items(7, traits, edit rng)
  ties = explore_from(model.random_tree(7, edit rng), traits, items, tie_limit: 3)

  expect neighbors(ties.trees.keys()[0], traits, items).all(((_, score)) => score >= ties.score)
  for tree in ties.trees {
    expect model.Scorer(traits, items).score(model.branches_of(tree.parents)) == ties.score
  }
}

test "a better tree is explored too, even if the limit was used up on the way there" (seed: Int) {
  var rng = random.new(seed)
  traits = model.random_traits(4, 3, edit rng)
  items = model.random_items(7, traits, edit rng)
  ties = explore_from(model.random_tree(7, edit rng), traits, items, tie_limit: 1)

  shared = Set.of(ties.consensus().groupings())
  for (neighbor, score) in neighbors(ties.trees.keys()[0], traits, items) {
    expect score > ties.score or Set.of(neighbor.groupings()).has_all(shared)
  }
}

test "no swap improves a tree that's kept, and nor does any move if the ties fit the limit" (
  seed: Int,
) {
  var rng = random.new(seed)
  traits = model.random_traits(6, 3, edit rng)
  items = model.random_items(7, traits, edit rng)
  study = Study(traits, items)
  packed = packing.pack(study)
  limit = rng.between(1, 4)
  var ties = climb_from_random_starts(study.names, packed, 1, limit, edit rng)
  explore_ties(study.names, packed, limit, edit ties)

  for tree in ties.trees {
    own = Set.of(tree.groupings())
    for (neighbor, score) in neighbors(tree, traits, items) {
      // A swap across one branch replaces just that branch's grouping.
      is_swap = neighbor.groupings().count(grouping => not own.has(grouping)) == 1
      if is_swap or ties.trees.size <= limit { expect score >= ties.score }
    }
  }
}

test "the fences tell just which moves break a grouping or a core grouping, or change a place" (
  seed: Int,
) {
  var rng = random.new(seed)
  names = model.letter_names(rng.between(4, 8))
  set_aside = model.random_aside(names, edit rng)
  core = names.filter(name => not set_aside.has(name))
  first = model.random_tree(names.size, edit rng)
  tree = Tree.of_branches(names, first)
  var ties = Ties(9, tree, 0, aside.find_items(names, set_aside))
  nearby = model.regrafts(first, names.size)
  for _ in 0..rng.below(3) {
    ties.offer(Tree.of_branches(names, nearby[rng.below(nearby.size)]), 0)
  }

  kept = ties.trees.map(each => model.branches_of(each.parents))
  before = model.agreement(kept, names, core)

  // With no traits, every move ties.
  var climber =
    Climber(names, packing.pack(Study([], model.random_items(names.size, [], edit rng))))
  climber.draft.load(tree)
  fences = Fences(climber.draft, tree, ties)
  stem = rng.between(names.size, climber.draft.across.size - 1)
  for move in climber.moves(stem, :anywhere, 0, fences) {
    after =
      model.agreement(kept + [model.branches_of(climber.tree_after(move).parents)], names, core)
    expect (move.fences_crossed > 0) == (after.core != before.core or after.places != before.places)
    expect fences.are_broken_by(move) == (after != before)
  }
}

test "past the limit, a piece still reaches across a core branch that set-aside items join" {
  names = model.letter_names(7)
  tree = Tree.of_branches(names, [
    (0, 7),
    (1, 7),
    (7, 8),
    (4, 8),
    (8, 9),
    (5, 9),
    (9, 10),
    (6, 10),
    (10, 11),
    (2, 11),
    (3, 11),
  ])

  var rng = random.new(0)
  var climber = Climber(names, packing.pack(Study([], model.random_items(7, [], edit rng))))
  var ties = Ties(1, tree, 0, aside.find_items(names, ["e", "f", "g"]))
  climber.draft.load(tree)
  moves = climber.moves(climber.draft.across[2], :nearest, 0, Fences(climber.draft, tree, ties))
  cores = moves.map(move => climber.tree_after(move).without(ties.bonds.aside).newick())
  expect Set.of(cores) == Set.of(["(a,b,(c,d));", "(a,c,(b,d));", "(a,d,(b,c));"])
}
