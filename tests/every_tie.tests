// What a search says when it's sure of its score, but more trees tie than it keeps.

import parsimony { Certainty, Findings, Item, Options, Trait, search }
import random
import ../core/model
import ./helpers { Trial, digit_traits, joined, model_place, places, search_digits }

test "two blanks don't give twelve items a core grouping" {
  rows = [
    "A 0011001100, B 1110001000, C 0101111110, D 1000101111, E 1110101010, F 0110011010",
    "G 1001110001, H 1100100000, I 1110011101, J 1110110111, K 1101101001, L 1111100011",
    "X ??????????, Y ??????????",
  ]

  found = search_digits(rows.join(", "), ["X", "Y"], tie_limit: each(100, 1))
  expect found.score == 28 and found.certainty == :lowest_score
  expect found.core_groupings() == [] and places(found) == ["X is anywhere", "Y is anywhere"]
}

test "two blanks add nothing to the core groupings of seven items" {
  core = "A 1001000, B 1010101, C 0011011, D 1111110, E 0110000, F 1110101, G 1101000"
  found = search_digits("{core}, X ???????, Y ???????", ["X", "Y"], tie_limit: each(100, 1))
  expect found.score == 12 and found.certainty == :lowest_score
  expect joined(found.core_groupings()) == ["B+F", "B+C+D+E+F"]
}

test "a grouping isn't reported if only a distant tie breaks it" {
  rows = [
    "A 01110000100, B ?0??0??0101, C 11110?00110, D 1?000000111, E 01110001011",
    "F 01110000111, G 11000000110, H 111?0000111, I 11110110101, J 01010010111",
  ]

  found = search_digits(rows.join(", "), tie_limit: each(100, 1))
  expect found.score == 15 and found.certainty == :lowest_score and found.groupings() == []
}

test "a place isn't reported if only a distant tie changes it" {
  rows = [
    "A 000010011000, B 001011101010, C 111011001000, D 100000000100, E 100101110101",
    "F 100100101000, X ??????????0?, Y ??00????0???, Z ??0?1???1?1?",
  ]

  found = search_digits(rows.join(", "), ["X", "Y", "Z"], tie_limit: each(100, 1))
  expect found.score == 19 and found.certainty == :lowest_score and found.core_groupings() == []
  expect places(found) == ["X is anywhere", "Y is anywhere", "Z is anywhere"]
}

// Noise, whose best trees lie far apart, and a few items that know little, to multiply the ties.
fn noisy_trial(seed: Int, item_count: Size) -> Trial {
  var rng = random.new(seed)
  traits = if rng.chance(0.2) {
    model.random_traits(12, 3, edit rng)
  } else {
    digit_traits(rng.between(5, 12))
  }

  var items = model.random_items(item_count, traits, edit rng)
  var set_aside = List<Text>()
  for _ in 0..rng.below(3) {
    edit item = items[rng.below(item_count)]
    known = rng.choice([0.0, 0.3]) else 0.0
    item = model.fragment_of(item, known, edit rng)
    if rng.chance(0.8) { set_aside.push_unique(item.name) }
  }

  Trial {
    traits,
    items,
    options: Options { tie_limit: rng.between(1, 3), starts: 1, seed, set_aside },
  }
}

test "a sure search says just what all of the model's best trees agree on" (seed: Int) {
  trial = noisy_trial(seed, 7)
  found = trial.search()
  scorer = trial.scorer()
  best = model.all_trees(7).filter(tree => scorer.score(tree) <= found.score)
  expect found.certainty is :all_best_trees | :lowest_score
  expect model.agreement(best, trial.names(), trial.core()) == model.Agreement {
    groupings: found.groupings().sorted(),
    core: found.core_groupings().sorted(),
    places: found.places.map(place => model_place(place)),
  }
}

test "the tie limit changes no grouping, core grouping or place of a sure search" (seed: Int) {
  trial = noisy_trial(seed, 9)
  found = trial.search()
  all = search(trial.traits, trial.items, Options { ..trial.options, tie_limit: 135_135 })
  expect all.certainty == :all_best_trees and found.certainty is :all_best_trees | :lowest_score
  expect found.groupings() == all.groupings() and found.core_groupings() == all.core_groupings()
  expect found.places == all.places
}

test "a search that's short of tries is either right, or says how far it got" (
  seed: Int,
  tries: u8,
) {
  trial = noisy_trial(seed, 9)
  full = trial.search()
  found = search(trial.traits, trial.items, Options { ..trial.options, try_limit: 8 * Int(tries) })
  expect found.certainty == :best_found or found.score == full.score
  if found.certainty is :all_best_trees | :lowest_score {
    expect found.groupings() == full.groupings() and found.core_groupings() == full.core_groupings()
    expect found.places == full.places
  }
}

// Four items that have one grouping, and then some blanks, which are set aside.
fn with_blanks(item_count: Size, try_limit: Size) -> Findings {
  names = model.letter_names(item_count)
  items = List.filled_by(
    item_count,
    n => Item.of_letters(names[n], "0011".pad_end(item_count, '?')[n..n + 1]),
  )
  search([Trait { name: "reading", values: ["0", "1"] }], items, Options {
    try_limit,
    set_aside: names[4..],
  })
}

test "a search that gives up on the ties says so, and a higher limit checks them" {
  (try_limit, certainty): (Size, Certainty) = each((1000, :unchecked_ties), (10_000, :lowest_score))
  found = with_blanks(8, try_limit)
  expect found.certainty == certainty
    and found.score == 1
    and found.core_groupings() == [["c", "d"]]
}

test "checking countless ties stops at the limit" {
  expect with_blanks(20, 20_000).certainty == :unchecked_ties
}

test "countless ties need no checking if nothing is reported" {
  rows = model.letter_names(20).map(name => "{name} ?").join(", ")
  found = search_digits(rows, each([], ["a"], ["c", "t"]), tie_limit: 1)
  expect found.certainty == :lowest_score and found.core_groupings() == []
  expect found.places.all(place => place.home == :anywhere and place.outside == [])
}
