// Times what it adds to a search to try for certainty. Build it to run it.

import parsimony { Findings, Item, Options, Price, Trait, search }
import random
import ../support/checks { check, timed }
import ../support/sequences { Case }

fn search_in_time(label: Str, traits: [Trait], items: [Item]) -> Findings {
  (_, without) =
    timed("{label}, without trying", () => search(traits, items, Options { exact_up_to: 0 }))
  (found, elapsed) = timed(label, () => search(traits, items))
  check(elapsed - without <= 11s, "trying for certainty adds about ten seconds at most")
  found
}

fn time_proteins() {
  letters = "ACDEFGHIKLMNPQRSTVWY"
  values = letters.char_list().map(letter => "{letter}")
  prices = [("I", "L"), ("D", "E"), ("K", "R")].map(pair => Price { between: pair, cost: 1 })
  traits = List.filled_by(300, n => Trait { name: "{n}", values, cost: 2, prices })
  items = sequences.evolve(Case { items: 20, sites: 300, mutation: 0.1, is_priced: true }, letters)
  found = search_in_time("proteins", traits, items)
  check(found.score == 2157 and found.trees.size == 1, "the proteins have one tree, at 2,157")
}

fn time_an_ordered_trait() {
  case = Case { items: 20, sites: 50, mutation: 0.1, is_priced: false }
  traits = sequences.sites(case) + [Trait.ordered("length", List.filled_by(100, n => "{n}"))]
  var items = sequences.evolve(case)
  for n, edit item in items { item.values.push("{n * 37 % 100}") }

  found = search_in_time("an ordered trait", traits, items)
  check(found.score == 540 and found.trees.size == 1, "the ordered trait gives one tree, at 540")
}

// Pure noise keeps branch and bound going until it gives up, whatever the traits are like.
fn time_noise(seed: Int) {
  var rng = random.new(seed)
  letters = "ACGTDEFHIKLMNPQRSVWY"[..[3, 4, 8, 20][rng.below(4)]]
  site_count = [20, 200, 2000][rng.below(3)]
  (priced, spread) = ([0.0, 0.1, 1.0][rng.below(3)], [1, 1_000_000][rng.below(2)])
  values = letters.char_list().map(letter => "{letter}")
  traits = List.filled_by(site_count, n => {
    var prices = List<Price>()
    if rng.chance(priced) { prices.push(Price { between: ("A", "G"), cost: 1 }) }
    Trait { name: "{n}", values, cost: 2 + rng.below(spread), prices }
  })

  case = Case { items: rng.between(11, 20), sites: site_count, mutation: 1.0, is_priced: false }
  label =
    "{case.items} items, {site_count} sites, {values.size} values, {priced} priced, {spread} costs"
  _ = search_in_time(label, traits, sequences.evolve(case, letters))
}

// Twelve set-aside blanks, or twelve more copies of one item, multiply the ties past counting.
fn time_ties(is_priced: Bool, is_aside: Bool) {
  case = Case { items: 20, sites: 100, mutation: 0.1, is_priced }
  var items = sequences.evolve(case)
  for edit item in items[8..] {
    item.values = if is_aside {
      item.values.map(_ => none)
    } else {
      sequences.evolve(case)[1].values
    }
  }

  options = Options { set_aside: if is_aside { items[8..].map(item => item.name) } else { [] } }
  (found, elapsed) = timed("countless ties", () => search(sequences.sites(case), items, options))
  check(
    found.certainty == :unchecked_ties and elapsed <= 6s,
    "it gives up on ties in a few seconds",
  )
}

fn main() {
  for is_priced in [false, true] {
    for is_aside in [false, true] { time_ties(is_priced, is_aside) }
  }

  for seed in 0..10 { time_noise(seed) }

  time_proteins()
  time_an_ordered_trait()
}
