// Runs the built package at real sizes, and checks each result by what a caller can see.

import parsimony { Certainty, Findings, Item, Options, Price, Trait }
import random

const bases = "ACGT"

// Every third site has prices, so both kinds of scoring are used. Costs go up to the limit.
pub fn sites(count: Size) -> List<Trait> {
  List.filled_by(count, n => {
    var prices = List<Price>()
    if n % 3 == 0 {
      prices = [Price { between: ("A", "G"), cost: parsimony.max_cost - 1 - n }]
    }

    Trait { name: "{n}", values: ["A", "C", "G", "T"], cost: parsimony.max_cost - n % 2, prices }
  })
}

// Each item is an imperfect copy of an earlier one, with a few of its values unknown.
pub fn copies(count: Size, site_count: Size, mutation: F64) -> List<Item> {
  var rng = random.new(1)
  var rows: List<List<u8>> = [List.filled_by(site_count, _ => bases[rng.below(4)])]
  for _ in 1..count {
    original = rows[rng.below(rows.size)]
    rows.push(original.map(base => if rng.chance(mutation) { bases[rng.below(4)] } else { base }))
  }

  List.filled_by(count, n => {
    letters = rows[n].map(base => if rng.chance(0.02) { u8('?') } else { base })
    Item.of_letters("item{n}", letters.utf8_lossy())
  })
}

pub fn check(holds: Bool, rule: Str) {
  if not holds { panic("{rule}") }
}

fn check_findings(found: Findings, items: [Item]) {
  names = items.map(item => item.name)
  reported = Set.of(found.groupings())
  var counts = Map<List<Text>, Int>()
  for position, tree in found.trees {
    check(tree.items() == names and tree.top() == 2 * names.size - 3, "each tree has the items")
    changes = found.history(position).changes
    check(changes.sum(change => change.cost) == found.score, "a score is the sum of its changes")
    changed = Set.of(changes.map(change => change.node))
    for at, grouping in tree.groupings() {
      counts.increment(grouping)
      if reported.has(grouping) {
        check(changed.has(names.size + at), "a grouping has support")
      }
    }
  }

  shared = counts.keys().filter(grouping => counts.get(grouping) == found.trees.size)
  check(found.groupings() == shared, "the groupings are those that every tree has")
}

fn search(item_count: Size, site_count: Size, mutation: F64, options: Options) -> Certainty {
  items = copies(item_count, site_count, mutation)
  found = parsimony.search(sites(site_count), items, options)
  check_findings(found, items)
  found.certainty
}

fn main() {
  check(search(10, 120, 1.0, Options {}) != :best_found, "the default tries cover ten noisy items")
  _ = search(20, 600, 0.05, Options { try_limit: 20_000 })
  _ = search(1000, 24, 0.1, Options { starts: 1, tie_limit: 1 })
}
