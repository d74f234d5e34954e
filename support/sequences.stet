// Made-up gene sequences, for the programs in bench/, slow/ and test/.

import parsimony { Item, Price, Trait }
import random

const bases = "ACGT"

// `mutation` is the chance that a site is redrawn when a sequence is copied, so 1.0 is pure noise.
// If it's priced, some changes cost less than others, which takes the slower kind of scoring.
pub data Case { items: Size, sites: Size, mutation: F64, is_priced: Bool }

pub fn sites(case: Case) -> List<Trait> {
  var prices = List<Price>()
  if case.is_priced {
    prices = [Price { between: ("A", "G"), cost: 1 }, Price { between: ("C", "T"), cost: 1 }]
  }

  List.filled_by(case.sites, n => Trait {
    name: "{n}",
    values: ["A", "C", "G", "T"],
    cost: 2,
    prices,
  })
}

// One sequence after another is replaced by two imperfect copies.
pub fn evolve(case: Case, letters: Str = bases) -> List<Item> {
  var rng = random.new(1)
  var sequences: List<List<u8>> = [
    List.filled_by(case.sites, _ => letters[rng.below(letters.size)]),
  ]
  while sequences.size < case.items {
    original = sequences.swap_remove(rng.below(sequences.size))
    for _ in 0..2 {
      sequences.push(original.map(base => if rng.chance(case.mutation) {
        letters[rng.below(letters.size)]
      } else {
        base
      }))
    }
  }

  List.filled_by(case.items, n => Item.of_letters("item{n}", sequences[n].utf8_lossy()))
}

// Makes every tenth item a fragment, in which each value is known with this chance. Also returns
// their names.
pub fn with_fragments(case: Case, known: F64) -> (List<Item>, List<Text>) {
  var items = evolve(case), rng = random.new(2), set_aside = List<Text>()
  for position in 0..items.size by 10 {
    edit item = items[position]
    item.values = item.values.map(value => if rng.chance(known) { value } else { none })
    set_aside.push(item.name)
  }

  (items, set_aside)
}

// Every third site has prices, so both kinds of scoring are used. Costs go up to the limit.
pub fn costly_sites(count: Size) -> List<Trait> {
  List.filled_by(count, n => {
    var prices = List<Price>()
    if n % 3 == 0 {
      prices = [Price { between: ("A", "G"), cost: parsimony.max_cost - 1 - n }]
    }

    Trait { name: "{n}", values: ["A", "C", "G", "T"], cost: parsimony.max_cost - n % 2, prices }
  })
}

// Each item is an imperfect copy of an earlier one, with a few of its values unknown.
pub fn copies(count: Size, site_count: Size, mutation: F64) -> List<Item> {
  var rng = random.new(1)
  var rows: List<List<u8>> = [List.filled_by(site_count, _ => bases[rng.below(4)])]
  for _ in 1..count {
    original = rows[rng.below(rows.size)]
    rows.push(original.map(base => if rng.chance(mutation) { bases[rng.below(4)] } else { base }))
  }

  List.filled_by(count, n => {
    letters = rows[n].map(base => if rng.chance(0.02) { u8('?') } else { base })
    Item.of_letters("item{n}", letters.utf8_lossy())
  })
}
