// Finds the family trees that explain a set of variants with the fewest changes.

pub module

import ./core/aside { may_set_aside }
import ./core/history { score_of }
import ./core/options
import ./core/places
import ./core/strategy
import ./core/study { Study, is_acceptable }
import ./core/suggestions
import ./core/traits
import ./core/tree

pub const max_cost = traits.max_cost

// What to search. core/traits.stet describes these.
pub type Cost = traits.Cost
pub type Trait = traits.Trait
pub type Price = traits.Price
pub type Item = traits.Item

// How hard to search, and how sure the findings are. core/options.stet describes these.
pub type Options = options.Options
pub type Positive = options.Positive
pub type Certainty = options.Certainty

// Why an input was refused.
pub type InputError = traits.InputError
pub type TraitValue = traits.TraitValue
pub type TraitPair = traits.TraitPair
pub type ValueCount = traits.ValueCount

// What's found. core/tree.stet, core/history.stet and core/places.stet describe these.
pub type Tree = tree.Tree
pub type History = history.History
pub type Change = history.Change
pub type Estimate = history.Estimate
pub type Place = places.Place
pub type Home = places.Home

pub type Findings {
  study: Study,
  // What the changes on each of the trees cost in all.
  pub readonly score: Int,
  // The best trees that were found, which are all different.
  pub readonly trees: List<Tree>,
  // The tree that has just the groupings that all of those share.
  pub readonly consensus: Tree,
  pub readonly certainty: Certainty,
  // The different trees that are left when the set-aside items are cut from `trees`.
  pub readonly core_trees: List<Tree>,
  // The tree that has just the groupings that all of those share.
  pub readonly core_consensus: Tree,
  // Where each set-aside item belongs, in the items' order.
  pub readonly places: List<Place>,
}
  claim not @trees.is_empty() and @trees.all_distinct(each => each)
  // Tree's own claims say that its items are its leaves, once each.
  claim @consensus.items() == @study.names and every each in @trees { each.items() == @study.names }
  claim every each in @trees { score_of(@study, each) == @score }
  claim @study.names.size <= 3 or every each in @trees { each.is_forked() }
  claim @certainty is :best_found or is_lowest(@study, @score)
  claim if @certainty is :all_best_trees { has_every_tie(@study, @score, @trees) }
  claim if @certainty is :all_best_trees | :lowest_score {
    every other: Tree {
      if is_tie(@study, @score, other) { @is_true_of(other) }
    }
  }
  claim every group: [Int] {
    @consensus.has_group(group) == every each in @trees { each.has_group(group) }
  }
  claim not @core_trees.is_empty() and @core_trees.all_distinct(each => each)
  claim @core_consensus.items().all_distinct(name => name)
  claim every each in @core_trees { each.items() == @core_consensus.items() }
  claim every group: [Int] {
    @core_consensus.has_group(group) == every each in @core_trees { each.has_group(group) }
  }
  claim every place in @places {
    every each in @trees { place.is_true_of(each, @core_consensus.items()) }
  }

// Whether no tree of the study's items is cheaper, however many branches its ancestors have.
spec fn is_lowest(study: Study, score: Int) -> Bool {
  every other: Tree {
    if other.items() == study.names { score_of(study, other) >= score }
  }
}

// Whether it's a tree of the study's items with this score, whose ancestors have three branches.
spec fn is_tie(study: Study, score: Int, other: Tree) -> Bool {
  other.items() == study.names and other.is_forked() and score_of(study, other) == score
}

spec fn has_every_tie(study: Study, score: Int, trees: [Tree]) -> Bool {
  every other: Tree {
    if is_tie(study, score, other) { trees.has(other) }
  }
}

// Whether a tree has each of the groupings, and has each set-aside item where its place says.
spec fn Findings.is_true_of(self, other: Tree) -> Bool {
  (every group: [Int] {
    if @consensus.has_group(group) { other.has_group(group) }
  }) and every place in @places { place.is_true_of(other, @core_consensus.items()) }
}

// Finds the trees that explain the items' values most cheaply. Trees have no root, but they're
// shown as growing from beside the first item, so put the oldest or most distant item first.
pub fn search(traits: [Trait], items: [Item], options: Options = Options {}) -> Findings
    fails InputError {
  spec names = items.map(item => item.name)

  claim fails == not (is_acceptable(traits, items) and may_set_aside(names, options.set_aside))
  claim if succeeds { result.study.is_of(traits, items) }

  // An item has a place if it's set aside, and otherwise it's in the core.
  claim if succeeds {
    every name in names {
      result.places.any(place => place.item_name == name) == options.set_aside.has(name)
        and result.core_consensus.items().has(name) != options.set_aside.has(name)
    }
  }

  study = Study(traits, items)
  set_aside = aside.find_items(study.names, options.set_aside)
  (best, certainty) = strategy.best_trees(study, options, set_aside)
  core = aside.find_core(study.names, best)
  Findings {
    study,
    score: best.score,
    trees: best.in_order(),
    consensus: best.consensus(),
    certainty,
    core_trees: core.trees,
    core_consensus: core.consensus,
    places: core.places,
  }
}

spec fn are_shared_groupings(groupings: [List<Text>], trees: [Tree]) -> Bool {
  every names: [Text] {
    groupings.has(names) == every each in trees { each.has_grouping(names) }
  }
}

// The groupings that all of the trees share, smallest first. Each is the side of a branch that
// doesn't have the first item.
pub fn Findings.groupings(self) -> List<List<Text>> {
  claim are_shared_groupings(result, @trees)

  proof tree.shares_groupings(@consensus, @trees)
  @consensus.groupings()
}

// The groupings that all of the core trees share, smallest first. Each is the side of a branch that
// doesn't have the first core item.
pub fn Findings.core_groupings(self) -> List<List<Text>> {
  claim are_shared_groupings(result, @core_trees)

  proof tree.shares_groupings(@core_consensus, @core_trees)
  @core_consensus.groupings()
}

// The core consensus as lines of text, with each set-aside item's place in a note.
pub fn Findings.core_drawing(self) -> Text { places.drawing(@core_consensus, @places) }

// Up to `most` items that may be worth setting aside, with the one that wanders most first. It's a
// rule of thumb, which considers all of the items, whatever this search set aside.
pub fn Findings.suggest_set_aside(self, most: Size) -> List<Text> {
  // A search of the same items will accept them.
  claim result.size <= most and may_set_aside(@study.names, result)

  suggestions.suggest(@study, @trees, most)
}

// The ancestors' likely values and the changes on each branch, for one of `trees`.
pub fn Findings.history(self, position: Size = 0) -> History {
  require position < @trees.size

  claim result.tree == @trees[position] and history.explains(result, @study)
  claim result.score == @score

  history.reconstruct(@study, @trees[position])
}
