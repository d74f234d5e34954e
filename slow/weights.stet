// Times weighted searches against a priced one of the same size. Build it to run it.

import parsimony { search }
import ../support/checks { check, timed }
import ../support/sequences { Case }

fn main() {
  case = Case { items: 500, sites: 1000, mutation: 0.02, is_priced: false }
  items = sequences.evolve(case)
  priced_sites = sequences.sites(Case { ..case, is_priced: true })
  (_, priced) = timed("prices", () => search(priced_sites, items))
  for (least, period, score) in [(1000, 1000, 22_445_721), (1, 100, 752_829)] {
    var traits = sequences.sites(case)
    for n, edit site in traits { site.cost = least + n % period }

    (found, elapsed) = timed("{period} weights", () => search(traits, items))
    check(found.score == score, "the score is {score}")
    check(found.trees.size == 1 and found.groupings().size == 497, "there's one tree")
    check(elapsed <= priced, "weights are no slower than prices")
  }
}
