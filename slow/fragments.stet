// Times searches that set small fragments aside against those that don't. Build it to run it.

import parsimony { Findings, Options, search }
import ../support/checks { check, timed }
import ../support/sequences { Case }

fn search_in_time(item_count: Size, known: F64) -> Findings {
  case = Case { items: item_count, sites: 1000, mutation: 0.02, is_priced: false }
  traits = sequences.sites(case)
  (items, set_aside) = sequences.with_fragments(case, known)
  label = "{item_count} items, {known} known"
  (_, plain) = timed("{label}, none aside", () => search(traits, items))
  (found, elapsed) = timed(label, () => search(traits, items, Options { set_aside }))
  check(elapsed <= plain * 3, "setting fragments aside takes at most three times as long")
  found
}

fn main() {
  for known in [0.003, 0.0] {
    found = search_in_time(500, known)
    check(found.score == 28_386, "500 items score 28,386")
    check(found.core_trees.size == 1 and found.core_groupings().size == 447, "there's one core")
    is_anywhere = found.places.all(place => place.home == :anywhere and place.outside == [])
    check(is_anywhere or known > 0.0, "a blank is just anywhere")
    _ = search_in_time(1000, known)
  }
}
