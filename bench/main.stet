// Times searches of made-up gene sequences.

import parsimony { Options, search }
import ../support/checks { timed }
import ../support/sequences { Case }

// Times a search and its first history.
fn time(case: Case) {
  (traits, items) = (sequences.sites(case), sequences.evolve(case))
  _ = timed("{case}", () => {
    found = search(traits, items)
    _ = found.history()
    found
  })
}

// Sets aside 20 of 200 items.
fn time_fragments(known: F64, is_priced: Bool) {
  case = Case { items: 200, sites: 1000, mutation: 0.02, is_priced }
  (items, set_aside) = sequences.with_fragments(case, known)
  label = "{case}, 20 aside with {known} known"
  _ = timed(label, () => search(sequences.sites(case), items, Options { set_aside }))
}

fn main() {
  for is_priced in [false, true] {
    time(Case { items: 20, sites: 1000, mutation: 0.05, is_priced })
    time(Case { items: 20, sites: 1000, mutation: 1.0, is_priced })
    time(Case { items: 100, sites: 1000, mutation: 0.05, is_priced })
    time(Case { items: 500, sites: 1000, mutation: 0.02, is_priced })
    time(Case { items: 1000, sites: 100, mutation: 0.01, is_priced })
    time_fragments(0.03, is_priced)
    time_fragments(0.0, is_priced)
  }
}
