// Which ways of searching are tried, in what order, and how sure each leaves the search.

import random
import ./branch_and_bound { offer_best_trees }
import ./exploring { explore_ties }
import ./folding
import ./group { Group }
import ./history { score_of }
import ./options { Certainty, Options }
import ./packing { Packed }
import ./regrafting { climb_from_random_starts }
import ./scoring
import ./study { Study }
import ./ties { Ties }
import ./tree { Tree }

pub spec fn is_as_sure_as(best: Ties, study: Study, certainty: Certainty) -> Bool {
  every other: Tree {
    if other.items() == study.names { is_sure_of(best, other, score_of(study, other), certainty) }
  }
}

// What a certainty says about any other tree, given its score.
spec fn is_sure_of(best: Ties, other: Tree, score: Int, certainty: Certainty) -> Bool {
  is_tied = score == best.score and other.is_forked()
  match certainty {
    :all_best_trees => score >= best.score and (best.trees.has(other) or not is_tied)
    :lowest_score => score >= best.score and (best.agrees_with(other) or not is_tied)
    :unchecked_ties => score >= best.score
    :best_found => true
  }
}

pub spec fn has_true_score(best: Ties, study: Study) -> Bool {
  every each in best.trees {
    score_of(study, each) == best.score and (study.names.size <= 3 or each.is_forked())
  }
}

pub fn best_trees(study: Study, options: Options, set_aside: Group) -> (Ties, Certainty) {
  claim result.0.names == study.names and has_true_score(result.0, study)
  claim result.0.bonds.aside == set_aside
  claim is_as_sure_as(result.0, study, result.1)

  names = study.names
  if names.size <= 3 { return (only_tree(study, set_aside), :all_best_trees) }

  packed = packing.pack(study)
  var rng = random.new(options.seed)
  var best =
    climb_from_random_starts(names, packed, options.starts, options.tie_limit, edit rng, set_aside)
  certainty = make_sure(names, packed, options, edit best)
  check_score(best, study, packed)
  prove every other: Tree {
    if other.items() == names { is_sure_of(best, other, score_of(study, other), certainty) }
  } by {
    folding.has_the_same_score(study, other)
  }

  (best, certainty)
}

// Up to three items have only one tree.
fn only_tree(study: Study, set_aside: Group) -> Ties {
  proved require study.names.size <= 3

  claim result.names == study.names and has_true_score(result, study)
  claim is_as_sure_as(result, study, :all_best_trees) and result.bonds.aside == set_aside

  star = tree.star(study.names)
  prove every other: Tree {
    if other.items() == study.names { other == star }
  }

  Ties(1, star, history.reconstruct(study, star).score, set_aside)
}

// Looks for cheaper trees and then checks the ties, as far as the options allow. Returns how far it
// got.
fn make_sure(
  names: Frozen<List<Text>>,
  packed: Packed,
  options: Options,
  edit best: Ties,
) -> Certainty {
  proved require best.names == names and packed.is_ready() and packed.items.size == names.size

  claim best.improves_on(old best)
  claim every other: Tree {
    if other.items() == names {
      is_sure_of(best, other, packed.score(folding.whole(other)), result)
    }
  }

  Options { exact_up_to, try_limit, tie_limit, .. } = options
  is_lowest = names.size <= exact_up_to
    and offer_best_trees(names, packed, :cheaper_trees, try_limit, edit best)
  if is_lowest and not best.is_overflowing { return :all_best_trees }

  // Some ties may be missing, and those nearby are the quickest to find.
  explore_ties(names, packed, tie_limit, edit best)
  if not is_lowest { return :best_found }

  // A distant tie could still break a grouping or change a place, unless none is left.
  if best.agree_on_nothing(names) { return :lowest_score }
  explored = best.trees.size
  if offer_best_trees(names, packed, :every_tie, try_limit, edit best) { return :lowest_score }

  // There are too many to check, but exploring any that it did keep may break all that's left.
  if best.trees.size > explored { explore_ties(names, packed, tie_limit, edit best) }
  if best.agree_on_nothing(names) { :lowest_score } else { :unchecked_ties }
}

// A search keeps its score up to date by adding what each move costs, and that isn't proved.
fn check_score(best: Ties, study: Study, packed: Packed) {
  proved require best.names == study.names and packed.is_of(study)

  claim has_true_score(best, study)

  for each in best.trees {
    proof folding.has_the_same_score(study, each)
    if not tree.check_forked(each) or scoring.score_tree(packed, each) != best.score {
      panic("each best tree should have the score that the search gave it")
    }
  }
}
