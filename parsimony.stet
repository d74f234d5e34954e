// Finds the family trees that explain a set of variants with the fewest changes.

pub module

import random
import ./core/aside { may_set_aside }
import ./core/branch_and_bound
import ./core/exploring
import ./core/folding
import ./core/group { Group }
import ./core/history { score_of }
import ./core/packing { Packed }
import ./core/places
import ./core/regrafting
import ./core/scoring
import ./core/study { Study, is_acceptable }
import ./core/suggestions
import ./core/ties { Ties }
import ./core/traits
import ./core/tree

pub const max_cost = traits.max_cost

// What to search. core/traits.stet describes these.
pub type Cost = traits.Cost
pub type Trait = traits.Trait
pub type Price = traits.Price
pub type Item = traits.Item

// Why an input was refused.
pub type InputError = traits.InputError
pub type TraitValue = traits.TraitValue
pub type TraitPair = traits.TraitPair
pub type ValueCount = traits.ValueCount

// What's found. core/tree.stet, core/history.stet and core/places.stet describe these.
pub type Tree = tree.Tree
pub type History = history.History
pub type Change = history.Change
pub type Estimate = history.Estimate
pub type Place = places.Place
pub type Home = places.Home

pub type Positive = Size where it >= 1

pub data Options {
  // Up to this many items are searched by branch and bound, which is sure to find the lowest score.
  exact_up_to: Size = 20,
  // How many times branch and bound may try an item on a branch, before it gives way to pruning and
  // regrafting. Noisy values need far more tries. With over ten items, a try counts as several if
  // the traits make it slow. So the default is enough for any ten items, and otherwise lasts about
  // ten seconds at most. If more than `tie_limit` trees tie, it gets about half as long again to
  // check them.
  try_limit: Size = 20_000_000,
  // How many tied trees to keep and to search around. Past this, one is kept only if it breaks a
  // shared grouping or core grouping, or changes a place. Only its nearest moves are tried, and
  // every move of a set-aside item.
  tie_limit: Positive = 100,
  // How many trees to build in a random order, and improve by pruning and regrafting.
  starts: Positive = 10,
  // The same input and options always give the same findings.
  seed: Int = 0,
  // The names of items, such as fragments, to leave out of the core. They're still searched.
  set_aside: List<Text> = [],
}

pub type Certainty =
  // No tree is cheaper, and no other tree ties.
  | all_best_trees
  // No tree is cheaper. More than `tie_limit` tie, but each grouping, core grouping and place is
  // true of them all.
  | lowest_score
  // No tree is cheaper, but too many tie to check within `try_limit`. One that wasn't checked may
  // break a grouping or a core grouping, or change a place.
  | unchecked_ties
  // The search went past `exact_up_to` or `try_limit`, so a cheaper tree may exist.
  | best_found

pub type Findings {
  study: Study,
  // What the changes on each of the trees cost in all.
  pub readonly score: Int,
  // The best trees that were found, which are all different.
  pub readonly trees: List<Tree>,
  // The tree that has just the groupings that all of those share.
  pub readonly consensus: Tree,
  pub readonly certainty: Certainty,
  // The different trees that are left when the set-aside items are cut from `trees`.
  pub readonly core_trees: List<Tree>,
  // The tree that has just the groupings that all of those share.
  pub readonly core_consensus: Tree,
  // Where each set-aside item belongs, in the items' order.
  pub readonly places: List<Place>,
}
  claim not @trees.is_empty() and @trees.all_distinct(each => each)
  // Tree's own claims say that its items are its leaves, once each.
  claim @consensus.items() == @study.names and every each in @trees { each.items() == @study.names }
  claim every each in @trees { score_of(@study, each) == @score }
  claim @study.names.size <= 3 or every each in @trees { each.is_forked() }
  claim @certainty is :best_found or is_lowest(@study, @score)
  claim if @certainty is :all_best_trees { has_every_tie(@study, @score, @trees) }
  claim if @certainty is :all_best_trees | :lowest_score {
    every other: Tree {
      if is_tie(@study, @score, other) { @is_true_of(other) }
    }
  }
  claim every group: [Int] {
    @consensus.has_group(group) == every each in @trees { each.has_group(group) }
  }
  claim not @core_trees.is_empty() and @core_trees.all_distinct(each => each)
  claim @core_consensus.items().all_distinct(name => name)
  claim every each in @core_trees { each.items() == @core_consensus.items() }
  claim every group: [Int] {
    @core_consensus.has_group(group) == every each in @core_trees { each.has_group(group) }
  }
  claim every place in @places {
    every each in @trees { place.is_true_of(each, @core_consensus.items()) }
  }

// Whether no tree of the study's items is cheaper, however many branches its ancestors have.
spec fn is_lowest(study: Study, score: Int) -> Bool {
  every other: Tree {
    if other.items() == study.names { score_of(study, other) >= score }
  }
}

// Whether it's a tree of the study's items with this score, whose ancestors have three branches.
spec fn is_tie(study: Study, score: Int, other: Tree) -> Bool {
  other.items() == study.names and other.is_forked() and score_of(study, other) == score
}

spec fn has_every_tie(study: Study, score: Int, trees: [Tree]) -> Bool {
  every other: Tree {
    if is_tie(study, score, other) { trees.has(other) }
  }
}

// Whether a tree has each of the groupings, and has each set-aside item where its place says.
spec fn Findings.is_true_of(self, other: Tree) -> Bool {
  (every group: [Int] {
    if @consensus.has_group(group) { other.has_group(group) }
  }) and every place in @places { place.is_true_of(other, @core_consensus.items()) }
}

// Finds the trees that explain the items' values most cheaply. Trees have no root, but they're
// shown as growing from beside the first item, so put the oldest or most distant item first.
pub fn search(traits: [Trait], items: [Item], options: Options = Options {}) -> Findings
    fails InputError {
  spec names = items.map(item => item.name)

  claim fails == not (is_acceptable(traits, items) and may_set_aside(names, options.set_aside))
  claim if succeeds { result.study.is_of(traits, items) }

  // An item has a place if it's set aside, and otherwise it's in the core.
  claim if succeeds {
    every name in names {
      result.places.any(place => place.item_name == name) == options.set_aside.has(name)
        and result.core_consensus.items().has(name) != options.set_aside.has(name)
    }
  }

  study = Study(traits, items)
  set_aside = aside.find_items(study.names, options.set_aside)
  (best, certainty) = if items.size <= 3 {
    (only_tree(study, set_aside), Certainty.all_best_trees)
  } else {
    best_trees(study, options, set_aside)
  }

  core = aside.find_core(study.names, best)
  Findings {
    study,
    score: best.score,
    trees: best.in_order(),
    consensus: best.consensus(),
    certainty,
    core_trees: core.trees,
    core_consensus: core.consensus,
    places: core.places,
  }
}

// Up to three items have only one tree.
fn only_tree(study: Study, set_aside: Group) -> Ties {
  proved require study.names.size <= 3

  claim result.names == study.names and has_true_score(result, study)
  claim is_as_sure_as(result, study, :all_best_trees) and result.bonds.aside == set_aside

  star = tree.star(study.names)
  prove every other: Tree {
    if other.items() == study.names { other == star }
  }

  Ties(1, star, history.reconstruct(study, star).score, set_aside)
}

fn best_trees(study: Study, options: Options, set_aside: Group) -> (Ties, Certainty) {
  claim result.0.names == study.names and has_true_score(result.0, study)
  claim result.0.bonds.aside == set_aside
  claim is_as_sure_as(result.0, study, result.1)

  Options { exact_up_to, try_limit, tie_limit, starts, seed, .. } = options
  names = study.names
  packed = packing.pack(study)
  var rng = random.new(seed)
  var best =
    regrafting.climb_from_random_starts(names, packed, starts, tie_limit, edit rng, set_aside)
  is_exact = names.size <= exact_up_to
    and branch_and_bound.offer_best_trees(names, packed, :lowest_score, try_limit, edit best)
  is_complete = is_exact and not best.is_overflowing

  // Unless every tie is known by now, those nearby may break some groupings.
  if not is_complete { exploring.explore_ties(names, packed, tie_limit, edit best) }

  certainty: Certainty = if not is_exact {
    :best_found
  } else if is_complete {
    :all_best_trees
  } else if check_ties(names, packed, options, edit best) {
    :lowest_score
  } else {
    :unchecked_ties
  }

  check_score(best, study, packed)
  prove every other: Tree {
    if other.items() == names { is_sure_of(best, other, score_of(study, other), certainty) }
  } by {
    folding.has_the_same_score(study, other)
  }

  (best, certainty)
}

// Offers each tie that could break a grouping or change a place, however far it is from those that
// are kept. Returns false if there are too many.
fn check_ties(
  names: Frozen<List<Text>>,
  packed: Packed,
  options: Options,
  edit best: Ties,
) -> Bool {
  proved require best.names == names and packed.is_ready() and packed.items.size == names.size

  claim best.improves_on(old best)
  claim every other: Tree {
    if result
        and other.items() == names
        and other.is_forked()
        and packed.score(folding.whole(other)) == best.score {
      best.agrees_with(other)
    }
  }

  if best.agree_on_nothing(names) { return true }

  kept_before = best.trees.size
  if branch_and_bound.offer_best_trees(names, packed, :every_tie, options.try_limit, edit best) {
    return true
  }

  if best.trees.size == kept_before { return false }

  // The ties that it did keep haven't been searched around yet.
  exploring.explore_ties(names, packed, options.tie_limit, edit best)
  best.agree_on_nothing(names)
}

spec fn is_as_sure_as(best: Ties, study: Study, certainty: Certainty) -> Bool {
  every other: Tree {
    if other.items() == study.names { is_sure_of(best, other, score_of(study, other), certainty) }
  }
}

// What a certainty says about any other tree, given its score.
spec fn is_sure_of(best: Ties, other: Tree, score: Int, certainty: Certainty) -> Bool {
  is_tied = score == best.score and other.is_forked()
  match certainty {
    :all_best_trees => score >= best.score and (best.trees.has(other) or not is_tied)
    :lowest_score => score >= best.score and (best.agrees_with(other) or not is_tied)
    :unchecked_ties => score >= best.score
    :best_found => true
  }
}

spec fn has_true_score(best: Ties, study: Study) -> Bool {
  every each in best.trees {
    score_of(study, each) == best.score and (study.names.size <= 3 or each.is_forked())
  }
}

// A search keeps its score up to date by adding what each move costs, and that isn't proved.
fn check_score(best: Ties, study: Study, packed: Packed) {
  proved require best.names == study.names and packed.is_of(study)

  claim has_true_score(best, study)

  for each in best.trees {
    proof folding.has_the_same_score(study, each)
    if not tree.check_forked(each) or scoring.score_tree(packed, each) != best.score {
      panic("each best tree should have the score that the search gave it")
    }
  }
}

// The groupings that all of the trees share, smallest first. Each is the side of a branch that
// doesn't have the first item.
pub fn Findings.groupings(self) -> List<List<Text>> {
  claim every names: [Text] {
    result.has(names) == every each in @trees { each.has_grouping(names) }
  }

  prove every names: [Text] {
    @consensus.has_grouping(names) == every each in @trees { each.has_grouping(names) }
  } by {
    tree.shares_groupings(@consensus, @trees, names)
  }

  @consensus.groupings()
}

// The groupings that all of the core trees share, smallest first. Each is the side of a branch that
// doesn't have the first core item.
pub fn Findings.core_groupings(self) -> List<List<Text>> {
  claim every names: [Text] {
    result.has(names) == every each in @core_trees { each.has_grouping(names) }
  }

  prove every names: [Text] {
    @core_consensus.has_grouping(names) == every each in @core_trees { each.has_grouping(names) }
  } by {
    tree.shares_groupings(@core_consensus, @core_trees, names)
  }

  @core_consensus.groupings()
}

// The core consensus as lines of text, with each set-aside item's place in a note.
pub fn Findings.core_drawing(self) -> Text { places.drawing(@core_consensus, @places) }

// Up to `most` items that may be worth setting aside, with the one that wanders most first. It's a
// rule of thumb, which considers all of the items, whatever this search set aside.
pub fn Findings.suggest_set_aside(self, most: Size) -> List<Text> {
  // A search of the same items will accept them.
  claim result.size <= most and may_set_aside(@study.names, result)

  suggestions.suggest(@study, @trees, most)
}

// The ancestors' likely values and the changes on each branch, for one of `trees`.
pub fn Findings.history(self, position: Size = 0) -> History {
  require position < @trees.size

  claim result.tree == @trees[position] and history.explains(result, @study)
  claim result.score == @score

  history.reconstruct(@study, @trees[position])
}
