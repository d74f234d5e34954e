// Runs the built package at a real size, with and without an original for every other trait.

import parsimony { Options }
import ../support/checks { check }
import ../support/sequences { copies, costly_sites }

// The copies are noisy, so that many of the top's values are in doubt.
fn main() {
  (plain, items) = (costly_sites(120), copies(200, 120, 0.4))
  var traits = copy plain
  for n in 0..traits.size by 2 { traits[n].original = traits[n].values[n / 2 % 4] }

  options = Options { starts: 1, tie_limit: 1 }
  before = parsimony.search(plain, items, options)
  after = parsimony.search(traits, items, options)
  check(after.score == before.score and after.trees == before.trees, "the search takes no notice")

  history = after.history()
  check(history.changes.sum(change => change.cost) == after.score, "a score is its changes' sum")
  was = before.history().values_at(history.tree.top())
  now = history.values_at(history.tree.top())
  check(now != was, "some trait starts from another value")
  for n, source in traits {
    if source.original is some(original) and was[n].alternatives.has(original) {
      check(now[n].value == original, "the top has an original that costs no more")
    } else {
      check(now[n] == was[n], "the top's other values stay as they were")
    }
  }
}
