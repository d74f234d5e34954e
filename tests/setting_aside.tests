// Setting items aside, as a caller sees it.

import parsimony { Findings, InputError, Item, Options, Place, Trait, search }
import random
import ../core/model
import ./helpers { Trial, joined, model_place, model_trees, places, search_digits }

const the_six = "A 00000, B 00000, C 11011, D 11010, E 00110, F 00110"

fn has_the_usual_core(found: Findings) -> Bool {
  found.core_trees == [found.core_consensus]
    and found.core_consensus.newick() == "(A,B,((C,D),(E,F)));"
    and joined(found.core_groupings()) == ["C+D", "E+F", "C+D+E+F"]
}

test "an item with nothing known wipes out every grouping, but none of the core's" {
  found = search_digits("{the_six}, X ?????", ["X"])
  expect found.score == 5 and found.trees.size == 9 and found.groupings() == []
  expect has_the_usual_core(found)
  expect found.places == [Place { item_name: "X", home: :anywhere, outside: [] }]
}

test "a fragment's place is as exact as its values allow" {
  (values, tree_count, place) = each(
    ("????1", 1, "X is beside C"),
    ("10010", 1, "X is beside C + D"),
    ("1????", 3, "X is among C + D"),
    ("???1?", 7, "X is among C + D + E + F"),
    ("0001?", 3, "X is among C + D + E + F, outside C + D, outside E + F"),
    ("???0?", 3, "X is anywhere, outside C + D + E + F"),
  )

  found = search_digits("{the_six}, X {values}", ["X"])
  expect found.score == 5 and found.trees.size == tree_count
  expect has_the_usual_core(found) and places(found) == [place]

  limited = search_digits("{the_six}, X {values}", ["X"], tie_limit: 1)
  expect has_the_usual_core(limited) and places(limited) == [place]
}

test "the first core item can be a home, but all the others together can't" {
  expect places(search_digits("A 10, B 00, C 01, D 01, X 10", ["X"])) == ["X is beside A"]
  expect places(search_digits("A 00, B 10, C 10, X 1?", ["X"])) == ["X is anywhere"]
}

test "the first item can be set aside" {
  found = search_digits("X 1????, {the_six}", ["X"])
  expect found.score == 5 and found.trees.size == 3
  expect joined(found.groupings()) == ["A+B", "E+F", "A+B+E+F"]
  expect has_the_usual_core(found) and places(found) == ["X is among C + D"]
}

test "a set-aside item's evidence counts" {
  found = search_digits("A 00, B 00, C 1?, D ?1, X 11", ["X"])
  expect found.score == 2 and found.trees.size == 3 and found.core_trees.size == 1
  expect joined(found.core_groupings()) == ["C+D"] and places(found) == ["X is among C + D"]
  expect search_digits("A 00, B 00, C 1?, D ?1").groupings() == []
}

test "two fragments can wander together" {
  six = "A 000000, B 000000, C 110110, D 110100, E 001100, F 001100"
  found = search_digits("{six}, X ???1?1, Y ???1?1", ["Y", "X"])
  expect found.score == 6 and found.trees.size == 7
  expect joined(found.groupings()) == ["X+Y", "C+D+E+F+X+Y"]
  expect has_the_usual_core(found)
  expect places(found) == ["X is among C + D + E + F", "Y is among C + D + E + F"]
}

test "names that are unknown, repeated or too many are refused" {
  expect search_digits(the_six, ["Z"]) fails :unknown_set_aside("Z")
  expect search_digits(the_six, ["C", "C"]) fails :repeated_set_aside("C")
  expect search_digits(the_six, ["C", "D", "E", "F"]) fails :too_few_core_items(2)
  expect search_digits("A 0, B 1", ["B"]) fails :too_few_core_items(1)
}

test "an unknown name is refused before a repeated one, and a fault in the items before either" {
  four = "A 0, B 0, C 1, D 1"
  expect search_digits(four, ["C", "C", "Z"]) fails :unknown_set_aside("Z")
  expect search_digits(four, ["C", "C"]) fails :repeated_set_aside("C")
  expect search_digits("A 0, A 0, C 1, D 2", ["Z"]) fails :repeated_item("A")
}

test "a refusal says why" {
  expect InputError.unknown_set_aside("Z").text() == `"Z" is set aside, but no item has that name`
  expect InputError.repeated_set_aside("C").text() == `"C" is set aside twice`
  expect InputError.too_few_core_items(2).text()
    == "setting those aside leaves 2 of the 3 core items needed"
}

test "three core items are enough" {
  found = search_digits(the_six, ["D", "E", "F"])
  expect found.core_trees.map(tree => tree.newick()) == ["(A,B,C);"]
  expect found.core_groupings() == []
  expect places(found) == ["D is beside C", "E is beside C", "F is beside C"]
}

test "with nothing set aside, the core's results are the ordinary ones" {
  found = search_digits(each("A 0", "A 0, B 1", "{the_six}, X 1????"))
  expect found.core_trees == found.trees and found.core_consensus == found.consensus
  expect found.core_groupings() == found.groupings() and found.places == []
  expect found.core_drawing() == found.consensus.drawing()
}

test "a drawing notes each place, and has only the core items as leaves" {
  fragments = "U ????1, V 11011, W 10010, X 0001?, Y ???0?, Z ?????"
  found = search_digits("{the_six}, {fragments}", ["U", "V", "W", "X", "Y", "Z"])
  expect found.core_drawing() == """
    #9   [Y is anywhere, outside #8] [Z is anywhere]
    ├─ A
    ├─ B
    └─ #8   [X is among these, outside #6, outside #7]
       ├─ #6   [W is beside this]
       │  ├─ C   [U is beside this] [V is beside this]
       │  └─ D
       └─ #7
          ├─ E
          └─ F
    """
}

test "two fragments are suggested together, since one alone gains nothing" {
  found = search_digits("{the_six}, X ?????, Y ?????")
  expect found.trees.size == 99 and found.groupings() == []
  expect found.suggest_set_aside(each(0, 1)) == []
  expect found.suggest_set_aside(each(2, 5, 1_000_000)) == ["Y", "X"]
}

test "what was set aside makes no difference to the suggestions from the same trees" {
  found = search_digits("{the_six}, X ?????, Y ?????", each(["X"], ["A"]))
  expect found.suggest_set_aside(5) == ["Y", "X"]
}

test "nothing is suggested if nothing wanders, or too few items would be left" {
  rows = each(the_six, "A 0", "A 0, B ?", "A 0, B 1, C ?", "A 0, B 1, C ?, D ?")
  expect search_digits(rows).suggest_set_aside(5) == []
}

// A made-up search, with some of its items set aside.
fn trial_with_fragments(seed: Int, most_items: Size) -> Trial {
  var rng = random.new(seed)
  traits = model.random_traits(rng.below(2 * most_items), 3, edit rng)
  var items = model.random_items(rng.between(4, most_items), traits, edit rng)
  set_aside =
    model.random_aside(model.letter_names(items.size), edit rng).first_items(rng.between(1, 5))
  for edit item in items {
    if not set_aside.has(item.name) { continue }
    known = rng.float()
    item = model.fragment_of(item, known, edit rng)
  }

  (exact_up_to, tie_limit) = (rng.below(9), rng.between(1, 4))
  Trial { traits, items, options: Options { exact_up_to, tie_limit, starts: 1, seed, set_aside } }
}

test "set-aside items are leaves of each best tree, and count in its score" (seed: Int) {
  trial = trial_with_fragments(seed, 8)
  (found, scorer) = (trial.search(), trial.scorer())
  expect found.trees.all(tree => tree.items() == trial.names())
  for tree in model_trees(found) { expect scorer.score(tree) == found.score }
}

test "the core trees are the best trees without the set-aside items, once each" (seed: Int) {
  trial = trial_with_fragments(seed, 10)
  (found, names, core) = (trial.search(), trial.names(), trial.core())
  cut = Set.of(model_trees(found).map(tree => model.core_groupings(tree, names, core)))
  expect found.core_trees.map(tree => tree.groupings().sorted()).sorted() == cut.keys().sorted()
  expect found.core_trees.all(tree => tree.items() == core)
  expect found.core_groupings().sorted()
    == model.shared_core_groupings(model_trees(found), names, core)
}

test "each place is the one that the returned trees give" (seed: Int) {
  trial = trial_with_fragments(seed, 10)
  (found, names, core) = (trial.search(), trial.names(), trial.core())
  expect found.places.map(place => place.item_name) == names.filter(name => not core.has(name))
  for place in found.places {
    expect model_place(place) == model.place(model_trees(found), names, core, place.item_name)
    expect place.outside == found.core_groupings().filter(each => place.outside.has(each))
  }
}

test "moving an item to a branch that its place rules out raises the score" (seed: Int) {
  trial = trial_with_fragments(seed, 9)
  (found, names, core) = (trial.search(), trial.names(), trial.core())
  scorer = trial.scorer()
  for place in found.places {
    item = names.find(place.item_name) else panic("it's one of the items")
    allowed = model_place(place)
    for tree in model_trees(found) {
      expect allowed.allows(model.joined_branch(tree, names, core, place.item_name))
      for moved in model.rejoinings(tree, item) {
        if allowed.allows(model.joined_branch(moved, names, core, place.item_name)) { continue }

        expect scorer.score(moved) > found.score
      }
    }
  }
}

test "every best tree pays for a change along the branch of each core grouping" (seed: Int) {
  trial = trial_with_fragments(seed, 20)
  (found, names, core) = (trial.search(), trial.names(), trial.core())
  for position, tree in model_trees(found) {
    paid = found.history(position).changes.filter(change => change.cost > 0)
    supported = paid.map(change => model.core_beyond(tree, tree[change.node], names, core))
    expect found.core_groupings().all(grouping => supported.has(grouping))
  }
}

test "suggestions follow the rule of thumb, and a search accepts them" (seed: Int, most: u8) {
  trial = trial_with_fragments(seed, 9)
  found = trial.search()
  set_aside = found.suggest_set_aside(most % 8)
  expect set_aside == model.suggestions(model_trees(found), trial.traits, trial.items, most % 8)
  expect search(trial.traits, trial.items, Options {
    exact_up_to: 0,
    tie_limit: 1,
    set_aside,
  }).places.size == set_aside.size
}

// Each tree that's kept is searched around, so their number sets the time.
test "the trees that are kept don't multiply with the fragments" (seed: Int) {
  var rng = random.new(seed)
  planted = model.plant_tree(rng.between(20, 30), ["0", "1"], edit rng)
  var items = copy planted.items

  // Some fragments know nothing, and the others know a value or two of a whole item's.
  set_aside = List.filled_by(rng.between(10, 20), n => "fragment {n}")
  known = rng.choice([0.0, 0.05]) else 0.0
  for name in set_aside {
    whole = planted.items[rng.below(planted.items.size)]
    items.push(Item { ..model.fragment_of(whole, known, edit rng), name })
  }

  found = search(planted.traits, items, Options { tie_limit: 1, starts: 1, set_aside })
  expect found.core_groupings().sorted() == planted.groupings
  expect found.trees.size <= 2 * items.size
}
