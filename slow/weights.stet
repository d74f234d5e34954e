// Times weighted searches against a priced one of the same size. Build it to run it.

import parsimony { Findings, Item, Options, Trait }
import ../bench/main as bench { Case }
import ../test/large { check }

pub fn timed(
  label: Str,
  traits: [Trait],
  items: [Item],
  options: Options = Options {},
) -> (Findings, Duration) {
  start = Clock.monotonic()
  found = parsimony.search(traits, items, options)
  elapsed = Clock.monotonic() - start
  Console.print("{label}: {elapsed.ms()} ms, {found.trees.size} trees, {found.certainty}")
  _ = Stdout.flush()
  (found, elapsed)
}

fn main() {
  case = Case { items: 500, sites: 1000, mutation: 0.02, is_priced: false }
  items = bench.evolve(case)
  (_, priced) = timed("prices", bench.sites(Case { ..case, is_priced: true }), items)
  for (least, period, score) in [(1000, 1000, 22_445_721), (1, 100, 752_829)] {
    var traits = bench.sites(case)
    for n, edit site in traits { site.cost = least + n % period }

    (found, elapsed) = timed("{period} weights", traits, items)
    check(found.score == score, "the score is the ticket's")
    check(found.trees.size == 1 and found.groupings().size == 497, "there's one tree")
    check(elapsed <= priced, "weights are no slower than prices")
  }
}
