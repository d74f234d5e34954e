// Naming a trait's original value, as a caller sees it.

import parsimony { Estimate, Findings, History, Item, Options, Price, Trait, TraitValue, search }
import random
import ../core/model
import ./helpers { Trial, digit_traits, places, read_items }

fn month(take original: Text?) -> Trait {
  Trait { name: "month", values: ["April", "May", "June"], original }
}

// Each node's value for the first trait. The items come first, and the top ancestor is last.
fn values(history: History) -> List<Text> {
  List.filled_by(history.tree.top() + 1, node => history.values_at(node)[0].value)
}

fn changes(history: History) -> List<Text> {
  history.changes.map(change => {
    label: Text = history.tree.items().get(change.node) else "#{change.node}"
    "{label} {change}"
  })
}

test "the top ancestor has the original, and the other cheapest values are its alternatives" {
  found = search([month("May")], read_items("A April, B May, C June"))
  history = found.history()
  top = history.values_at(history.tree.top())[0]
  expect found.score == 2 and top.value == "May" and top.alternatives == ["April", "June"]
  expect changes(history) == ["A month: May → April (1)", "C month: May → June (1)"]
}

test "an original turns its own trait's changes round, and no others" {
  verse = Trait { name: "verse", values: ["kept", "lost"], cost: 5 }
  rows = "A April kept, B May kept, C April lost, D May lost"
  found = search([month("May"), verse], read_items(rows))
  expect found.score == 7 and found.trees.size == 1 and found.groupings() == [["C", "D"]]
  expect values(found.history())[4..] == ["May", "May"]
  expect found.history().drawing() == """
    #5
    ├─ A   month: May → April (1)
    ├─ B
    └─ #4   verse: kept → lost (5)
       ├─ C   month: May → April (1)
       └─ D
    """

  expect changes(search([month(none), verse], read_items(rows)).history())
    == ["B month: April → May (1)", "D month: April → May (1)", "#4 verse: kept → lost (5)"]
}

test "a hole in the first item is filled with the original" {
  (original, change) =
    each(("May", "B month: May → April (1)"), ("April", "C month: April → May (1)"))
  found = search([month(original)], read_items("A ?, B April, C May"))
  expect found.score == 1 and values(found.history()) == [original, "April", "May", original]
  expect changes(found.history()) == [change]
}

test "if no value is known, every node has the original" {
  found = search([month("June")], read_items("A ?, B ?, C ?"))
  expect found.score == 0 and changes(found.history()) == []
  expect values(found.history()) == ["June", "June", "June", "June"]
}

fn size(take original: Text) -> Trait {
  Trait.ordered("size", ["small", "medium", "large"], step: 1, original: original)
}

test "an ordered trait can name an original" {
  found = search([size("large")], read_items("A small, B large"))
  expect found.score == 2 and values(found.history()) == ["small", "large", "large"]
  expect changes(found.history()) == ["A size: large → small (2)"]
}

test "a trait with prices can name an original" {
  prices = [Price { between: ("lark", "lard"), cost: 1 }]
  bird = Trait { name: "bird", values: ["lark", "lard", "bard"], cost: 3, prices, original: "lard" }
  found = search([bird], read_items("A lark, B lard, C ?"))
  expect found.score == 1 and values(found.history()) == ["lark", "lard", "lard", "lard"]
  expect changes(found.history()) == ["A bird: lard → lark (1)"]
}

test "a history starts from an original that takes more changes, if they cost no more" {
  found = search([size("medium")], read_items("A small, B large"))
  expect found.score == 2
  expect changes(found.history()) == ["A size: medium → small (1)", "B size: medium → large (1)"]
}

test "an original that would cost more than the score is passed over" {
  rows =
    each("A April", "A April, B April, C April", "A April, B April, C May", "A ?, B June, C April")
  found = search([month("May")], read_items(rows))
  expect found.history().changes.sum(change => change.cost) == found.score
  expect values(found.history()).last() == "April"
  expect changes(found.history()) == changes(search([month(none)], read_items(rows)).history())
}

fn month_and_verse(rows: Str) -> History {
  verse = Trait { name: "verse", values: ["kept", "lost"], cost: 5, original: "kept" }
  search([month("May"), verse], read_items(rows)).history()
}

test "a history says which original it passed over" {
  history = month_and_verse("A April kept, B April kept, C May lost, D May lost")
  expect history.score == 6
  expect history.values_at(history.tree.top()).map(each => each.value) == ["April", "kept"]
  expect history.passed_over == [TraitValue { trait_name: "month", value: "May" }]
  expect history.drawing() == """
    #5   [month doesn't start from its original, May]
    ├─ A
    ├─ B
    └─ #4   month: April → May (1), verse: kept → lost (5)
       ├─ C
       └─ D
    """
}

test "the originals that are passed over are named in the traits' order" {
  traits = [
    Trait { name: "month", values: ["April", "May"], original: "May" },
    Trait { name: "verse", values: ["kept", "lost"], cost: 5, original: "kept" },
    Trait { name: "bird", values: ["lark", "wren"], cost: 2, original: "wren" },
  ]

  items = read_items("A April kept lark, B April kept lark, C May lost lark, D May lost lark")
  found = search(traits, items)
  history = found.history()
  expect found.score == 6 and history.passed_over.map(each => each.trait_name) == ["month", "bird"]
  expect history.drawing().lines()[0]
    == "#5   [month doesn't start from its original, May] [bird doesn't start from its original, wren]"
}

test "a history that starts from each original has no note" {
  history = month_and_verse("A April kept, B May kept, C May lost, D May lost")
  expect history.values_at(history.tree.top()).map(each => each.value) == ["May", "kept"]
  expect history.passed_over == []
  expect history.drawing() == """
    #5
    ├─ A   month: May → April (1)
    ├─ B
    └─ #4   verse: kept → lost (5)
       ├─ C
       └─ D
    """
}

test "each tied tree starts from the original if it can" {
  found = search([month("May")], read_items("A ?, B April, C April, D May"))
  tops = List.filled_by(3, n => "{found.trees[n].newick()} {values(found.history(n))[5]}")
  expect tops.sorted() == ["(A,B,(C,D)); April", "(A,C,(B,D)); April", "(A,D,(B,C)); May"]
}

test "an original that its trait doesn't list is refused, even if no value is known" {
  original: Text = each("may", "July", "May ", "")
  rows = each("A April, B May, C June", "A ?, B ?, C ?")
  expect search([month(original)], read_items(rows)) fails :undeclared_value(TraitValue {
    trait_name: "month",
    value: original,
  })
}

test "an ordered trait's original is refused in the same way" {
  expect search([size("huge")], read_items("A small")) fails :undeclared_value(TraitValue {
    trait_name: "size",
    value: "huge",
  })
}

test "a search with a fragment set aside finds what it did without originals" {
  digits = digit_traits(5).map(source => Trait { ..source, original: "0" })
  items = read_items("A 00000, B 00000, C 11011, D 11010, E 00110, F 00110, X 1????")
  found = search(digits, items, Options { set_aside: ["X"] })
  expect found.score == 5 and found.trees.size == 3
  expect found.core_groupings() == [["C", "D"], ["E", "F"], ["C", "D", "E", "F"]]
  expect places(found) == ["X is among C + D"]
}

// A made-up search, in which most of the traits name an original.
fn trial_with_originals(seed: Int) -> Trial {
  var rng = random.new(seed)
  plain = model.random_traits(rng.between(1, 12), 4, edit rng)
  traits = model.with_originals(plain, edit rng)
  items = model.random_items(rng.between(1, 9), plain, edit rng)
  var options = Options { exact_up_to: rng.below(9), tie_limit: rng.between(1, 4), starts: 1, seed }
  if items.size > 3 and rng.chance(0.5) {
    options.set_aside = model.random_aside(model.letter_names(items.size), edit rng)
  }

  Trial { traits, items, options }
}

fn search_without_originals(trial: Trial) -> Findings {
  search(trial.traits.map(source => Trait { ..source, original: none }), trial.items, trial.options)
}

test "originals change no score, tree, grouping, place or suggestion" (seed: Int) {
  trial = trial_with_originals(seed)
  (before, after) = (search_without_originals(trial), trial.search())
  expect after.score == before.score and after.certainty == before.certainty
  expect after.trees == before.trees and after.groupings() == before.groupings()
  expect after.core_trees == before.core_trees and after.core_groupings() == before.core_groupings()
  expect after.places == before.places
  expect after.suggest_set_aside(9) == before.suggest_set_aside(9)
}

// One trait's estimate at each node, with the top's last.
fn estimates(history: History, position: Size) -> List<Estimate> {
  List.filled_by(history.tree.top() + 1, node => history.values_at(node)[position])
}

fn choices(estimate: Estimate) -> List<Text> { ([estimate.value] + estimate.alternatives).sorted() }

test "a trait's history only changes if its own original is possible at the top" (seed: Int) {
  trial = trial_with_originals(seed)
  (plain, found) = (search_without_originals(trial), trial.search())
  for n in 0..found.trees.size {
    (before, after) = (plain.history(n), found.history(n))
    expect after.changes.sum(change => change.cost) == plain.score
    for position, source in trial.traits {
      (was, now) = (estimates(before, position), estimates(after, position))
      expect now.map(each => choices(each)) == was.map(each => choices(each))
      top = after.tree.top()
      if source.original is some(original) and choices(was[top]).has(original) {
        expect now[top].value == original
      } else {
        expect now == was
        expect after.changes.filter(change => change.trait_name == source.name)
          == before.changes.filter(change => change.trait_name == source.name)
      }
    }
  }
}

test "a history lists and draws just the originals that the top doesn't have" (seed: Int) {
  trial = trial_with_originals(seed)
  found = trial.search()
  for n in 0..found.trees.size {
    history = found.history(n)
    at_top = history.values_at(history.tree.top())
    var missing = List<TraitValue>(), notes = List<Text>()
    for position, source in trial.traits {
      if source.original is some(original) and at_top[position].value != original {
        missing.push(TraitValue { trait_name: source.name, value: original })
        notes.push("[{source.name} doesn't start from its original, {original}]")
      }
    }

    expect history.passed_over == missing
    expect history.drawing().lines()[0] == "#{history.tree.top()}   {notes.join(" ")}".trim_end()
  }
}
