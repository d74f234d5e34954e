import random
import ./aside
import ./model

fn six_item_trees() -> List<Tree> {
  model.all_trees(6).map(branches => Tree.of_branches(model.letter_names(6), branches))
}

test "a better tree replaces the others, and a worse or repeated one is ignored" {
  trees = six_item_trees()
  var ties = Ties(9, trees[0], 5)
  expect ties.offer(trees[1], 5) and not ties.offer(trees[1], 5) and not ties.offer(trees[2], 6)
  expect ties.trees.keys() == trees[..2]
  expect ties.offer(trees[3], 4)
  expect ties.trees.keys() == [trees[3]] and ties.score == 4 and ties.consensus() == trees[3]
}

test "it overflows only when a different tie arrives past the limit" {
  trees = six_item_trees()
  var ties = Ties(2, trees[0], 5)
  for position in [1, 0, 1] { ties.offer(trees[position], 5) }

  expect not ties.is_overflowing and ties.wanted_score(:cheaper_trees) == 5
  ties.offer(trees[2], 5)
  expect ties.is_overflowing and ties.wanted_score(:cheaper_trees) == 4
  expect ties.wanted_score(:every_tie) == 5
  ties.offer(trees[2], 4)
  expect not ties.is_overflowing
}

test "the consensus is that of every tie offered, whatever the limit" (seed: Int) {
  var rng = random.new(seed)
  names = model.letter_names(6)
  all = model.all_trees(6)

  // Trees that are near each other in the list tend to share groupings.
  start = rng.below(all.size - 12)
  offered = List.filled_by(rng.between(1, 6), _ => all[start + rng.below(12)])
  limit = rng.between(1, 4)
  var ties = Ties(limit, Tree.of_branches(names, offered[0]), 0)
  for branches in offered { ties.offer(Tree.of_branches(names, branches), 0) }

  kept = ties.trees.map(tree => model.branches_of(tree.parents))
  consensus = ties.consensus()
  expect consensus.groupings().sorted() == model.shared_groupings(offered, names)
  expect consensus.groupings().sorted() == model.shared_groupings(kept, names)
  expect consensus == Tree.of_branches(names, model.branches_of(consensus.parents))
  expect kept.size <= limit + 3
}

test "past the limit, a tie is kept just if it changes a grouping or a place" (seed: Int) {
  var rng = random.new(seed)
  names = model.letter_names(rng.between(4, 8))
  set_aside = model.random_aside(names, edit rng)
  core = names.filter(name => not set_aside.has(name))
  first = model.random_tree(names.size, edit rng)
  var ties = Ties(1, Tree.of_branches(names, first), 0, aside.find_items(names, set_aside))
  var offered: List<model.Branches> = [first]

  // Trees that are one move apart agree on a lot.
  nearby = model.regrafts(first, names.size)
  for _ in 0..6 {
    before = model.agreement(offered, names, core)
    branches = nearby[rng.below(nearby.size)]
    offered.push(branches)
    is_news = model.agreement(offered, names, core) != before
    expect ties.offer(Tree.of_branches(names, branches), 0) == is_news
  }
}
