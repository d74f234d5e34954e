// How the programs in bench/, slow/ and test/ time a search, and check what it found.

import parsimony { Findings, InputError }

pub fn check(holds: Bool, rule: Str) {
  if not holds { panic("{rule}") }
}

// Runs a search, and prints how long it took.
pub fn timed(label: Str, search: fn() -> Findings fails InputError) -> (Findings, Duration) {
  start = Clock.monotonic()
  found = search()
  elapsed = Clock.monotonic() - start
  Console.print("{label}: {elapsed.ms()} ms, {found.trees.size} trees, {found.certainty}")
  _ = Stdout.flush()
  (found, elapsed)
}
