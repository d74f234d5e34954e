// Times searches of made-up gene sequences.

import parsimony { Item, Options, Price, Trait }
import random

const bases = "ACGT"

// `mutation` is the chance that a site is redrawn when a sequence is copied, so 1.0 is pure noise.
// If it's priced, some changes cost less than others, which takes the slower kind of scoring.
pub data Case { items: Size, sites: Size, mutation: F64, is_priced: Bool }

pub fn sites(case: Case) -> List<Trait> {
  var prices = List<Price>()
  if case.is_priced {
    prices = [Price { between: ("A", "G"), cost: 1 }, Price { between: ("C", "T"), cost: 1 }]
  }

  List.filled_by(case.sites, n => Trait {
    name: "{n}",
    values: ["A", "C", "G", "T"],
    cost: 2,
    prices,
  })
}

// One sequence after another is replaced by two imperfect copies.
pub fn evolve(case: Case, letters: Str = bases) -> List<Item> {
  var rng = random.new(1)
  var sequences: List<List<u8>> = [
    List.filled_by(case.sites, _ => letters[rng.below(letters.size)]),
  ]
  while sequences.size < case.items {
    original = sequences.swap_remove(rng.below(sequences.size))
    for _ in 0..2 {
      sequences.push(original.map(base => if rng.chance(case.mutation) {
        letters[rng.below(letters.size)]
      } else {
        base
      }))
    }
  }

  List.filled_by(case.items, n => Item.of_letters("item{n}", sequences[n].utf8_lossy()))
}

fn time(case: Case) {
  (traits, items) = (sites(case), evolve(case))
  start = Clock.monotonic()
  found = parsimony.search(traits, items)
  _ = found.history()
  elapsed = Clock.monotonic() - start
  Console.print("{case}: {elapsed.ms()} ms, {found.trees.size} trees, {found.certainty}")
  _ = Stdout.flush()
}

// Makes every tenth item a fragment, in which each value is known with this chance. Also returns
// their names.
pub fn with_fragments(case: Case, known: F64) -> (List<Item>, List<Text>) {
  var items = evolve(case), rng = random.new(2), set_aside = List<Text>()
  for position in 0..items.size by 10 {
    edit item = items[position]
    item.values = item.values.map(value => if rng.chance(known) { value } else { none })
    set_aside.push(item.name)
  }

  (items, set_aside)
}

// Sets aside 20 of 200 items.
fn time_fragments(known: F64, is_priced: Bool) {
  case = Case { items: 200, sites: 1000, mutation: 0.02, is_priced }
  (items, set_aside) = with_fragments(case, known)
  start = Clock.monotonic()
  found = parsimony.search(sites(case), items, Options { set_aside })
  elapsed = Clock.monotonic() - start
  Console.print("{case}, 20 aside with {known} known: {elapsed.ms()} ms, {found.trees.size} trees")
  _ = Stdout.flush()
}

fn main() {
  for is_priced in [false, true] {
    time(Case { items: 20, sites: 1000, mutation: 0.05, is_priced })
    time(Case { items: 20, sites: 1000, mutation: 1.0, is_priced })
    time(Case { items: 100, sites: 1000, mutation: 0.05, is_priced })
    time(Case { items: 500, sites: 1000, mutation: 0.02, is_priced })
    time(Case { items: 1000, sites: 100, mutation: 0.01, is_priced })
    time_fragments(0.03, is_priced)
    time_fragments(0.0, is_priced)
  }
}
