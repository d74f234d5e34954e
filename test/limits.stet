// Runs the built package on large searches, to see just where they give up and what they keep.
//
// As in tests/limits.tests, the limits and the counts of trees were measured, and nothing promises
// them.

import parsimony { Findings, Item, Options, Trait, search }
import ../support/checks { check }
import ../support/sequences { Case }

// Returns what it finds with the least `try_limit` that makes it certain.
fn search_at_limit(traits: [Trait], items: [Item], try_limit: Size) -> Findings {
  short = search(traits, items, Options { try_limit: try_limit - 1 })
  check(short.certainty == :best_found, "it gives up with fewer than {try_limit} tries")
  found = search(traits, items, Options { try_limit })
  check(found.certainty == :all_best_trees, "it's certain with {try_limit} tries")
  found
}

fn check_a_long_ordered_trait() {
  traits = [Trait.ordered("length", List.filled_by(200, n => "{n}"))]
  items = List.filled_by(11, n => Item { name: "{n}", values: ["{n}"] })
  found = search_at_limit(traits, items, 30_274)
  check(found.score == 10 and found.trees.size == 1, "the ordered trait gives one tree, at 10")
  check(found.groupings().size == 8, "that tree has 8 groupings")
}

fn check_many_weights() {
  case = Case { items: 12, sites: 5000, mutation: 0.05, is_priced: false }
  var traits = sequences.sites(case)
  for n, edit site in traits { site.cost = 1000 + n }

  found = search_at_limit(traits, sequences.evolve(case), 1597)
  check(found.score == 14_201_121 and found.trees.size == 1, "weights give one tree, at 14,201,121")
}

fn check_small_fragments(options: Options, tree_count: Size) {
  case = Case { items: 200, sites: 1000, mutation: 0.02, is_priced: false }
  (items, set_aside) = sequences.with_fragments(case, 0.003)
  found = search(sequences.sites(case), items, Options { ..options, set_aside })
  check(found.score == 11_528, "the fragments' score is 11,528")
  check(found.core_trees.size == 1 and found.core_groupings().size == 177, "there's one core")
  check(found.trees.size == tree_count, "{tree_count} trees are kept")
}

fn main() {
  check_a_long_ordered_trait()
  check_many_weights()
  check_small_fragments(Options {}, tree_count: 101)
  check_small_fragments(Options { tie_limit: 1 }, tree_count: 69)
}
