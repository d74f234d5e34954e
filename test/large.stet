// Runs the built package at real sizes, and checks each result by what a caller can see.

import parsimony { Certainty, Findings, Item, Options }
import ../support/checks { check }
import ../support/sequences { copies, costly_sites }

fn check_findings(found: Findings, items: [Item]) {
  names = items.map(item => item.name)
  reported = Set.of(found.groupings())
  var counts = Map<List<Text>, Int>()
  for position, tree in found.trees {
    check(tree.items() == names and tree.top() == 2 * names.size - 3, "each tree has the items")
    changes = found.history(position).changes
    check(changes.sum(change => change.cost) == found.score, "a score is the sum of its changes")
    changed = Set.of(changes.map(change => change.node))
    for at, grouping in tree.groupings() {
      counts.increment(grouping)
      if reported.has(grouping) {
        check(changed.has(names.size + at), "a grouping has support")
      }
    }
  }

  shared = counts.keys().filter(grouping => counts.get(grouping) == found.trees.size)
  check(found.groupings() == shared, "the groupings are those that every tree has")
}

fn search(item_count: Size, site_count: Size, mutation: F64, options: Options) -> Certainty {
  items = copies(item_count, site_count, mutation)
  found = parsimony.search(costly_sites(site_count), items, options)
  check_findings(found, items)
  found.certainty
}

fn main() {
  check(search(10, 120, 1.0, Options {}) != :best_found, "the default tries cover ten noisy items")
  _ = search(20, 600, 0.05, Options { try_limit: 20_000 })
  _ = search(1000, 24, 0.1, Options { starts: 1, tie_limit: 1 })
}
