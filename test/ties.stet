// Runs the built package on as many ties as ten items can have while they share a core grouping.

import parsimony { Item, Options, Trait }
import ../support/checks { check }

// The six blanks can join the others' one tree in 675,675 ways.
fn main() {
  items = List.filled_by(10, n => Item.of_letters("{n}", "0011??????"[n..n + 1]))
  options = Options { set_aside: items[4..].map(item => item.name) }
  found = parsimony.search([Trait { name: "reading", values: ["0", "1"] }], items, options)
  check(found.certainty == :lowest_score, "the default limit checks every tie of ten items")
  check(found.core_groupings() == [["2", "3"]], "the core keeps its grouping")
}
