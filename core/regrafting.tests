import ./aside
import ./helpers { neighbors }
import ./model
import ./packing
import ./study { Study }

test "a climb ends with the right score, where no move would lower it" (seed: Int) {
  var rng = random.new(seed)
  traits = model.random_traits(rng.below(8), 4, edit rng)
  items = model.random_items(rng.between(3, 9), traits, edit rng)
  study = Study(traits, items)
  ties = climb_from_random_starts(study.names, packing.pack(study), 1, 1, edit rng)

  // Putting a piece back where it was is one of the model's moves.
  tree = ties.trees.keys()[0]
  scored = neighbors(tree, traits, items)
  expect scored.has((tree, ties.score)) and scored.all(((_, score)) => score >= ties.score)
}

test "the fences tell just which moves break a grouping or a core grouping, or change a place" (
  seed: Int,
) {
  var rng = random.new(seed)
  names = model.letter_names(rng.between(4, 8))
  set_aside = model.random_aside(names, edit rng)
  core = names.filter(name => not set_aside.has(name))
  first = model.random_tree(names.size, edit rng)
  tree = Tree.of_branches(names, first)
  var ties = Ties(9, tree, 0, aside.find_items(names, set_aside))
  nearby = model.regrafts(first, names.size)
  for _ in 0..rng.below(3) {
    ties.offer(Tree.of_branches(names, nearby[rng.below(nearby.size)]), 0)
  }

  kept = ties.trees.map(each => model.branches_of(each.parents))
  before = model.agreement(kept, names, core)

  // With no traits, every move ties.
  var climber =
    Climber(names, packing.pack(Study([], model.random_items(names.size, [], edit rng))))
  climber.draft.load(tree)
  fences = Fences(climber.draft, tree, ties)
  stem = rng.between(names.size, climber.draft.across.size - 1)
  for move in climber.moves(stem, :anywhere, 0, fences) {
    after =
      model.agreement(kept + [model.branches_of(climber.tree_after(move).parents)], names, core)
    expect (move.fences_crossed > 0) == (after.core != before.core or after.places != before.places)
    expect fences.are_broken_by(move) == (after != before)
  }
}

test "past the limit, a piece still reaches across a core branch that set-aside items join" {
  names = model.letter_names(7)
  tree = Tree.of_branches(names, [
    (0, 7),
    (1, 7),
    (7, 8),
    (4, 8),
    (8, 9),
    (5, 9),
    (9, 10),
    (6, 10),
    (10, 11),
    (2, 11),
    (3, 11),
  ])

  var rng = random.new(0)
  var climber = Climber(names, packing.pack(Study([], model.random_items(7, [], edit rng))))
  var ties = Ties(1, tree, 0, aside.find_items(names, ["e", "f", "g"]))
  climber.draft.load(tree)
  moves = climber.moves(climber.draft.across[2], :nearest, 0, Fences(climber.draft, tree, ties))
  cores = moves.map(move => climber.tree_after(move).without(ties.bonds.aside).newick())
  expect Set.of(cores) == Set.of(["(a,b,(c,d));", "(a,c,(b,d));", "(a,d,(b,c));"])
}
