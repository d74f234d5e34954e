// Runs the built package with fragments set aside, at the size that has to take only seconds.

import parsimony { Options, Trait }
import ../support/checks { check }
import ../support/sequences { copies, costly_sites }

// Whether the tree has a grouping with just these core items, and with or without one other item.
fn has_side(groupings: [Set<Text>], core: [Text], wanted: [Text], name: Str, is_in: Bool) -> Bool {
  groupings.any(side => {
    side.has(name) == is_in
      and wanted.all(each => side.has(each))
      and core.count(each => side.has(each)) == wanted.size
  })
}

// The last 20 of 200 items are fragments, which have from none to 38 of the 1,000 values.
fn main() {
  var items = copies(200, 1000, 0.02)
  for n, edit item in items[180..] {
    for edit value in item.values[2 * n..] { value = none }
  }

  names = items.map(item => item.name)
  core = names[..180]
  traits = costly_sites(1000).map(site => Trait { ..site, cost: 1, prices: [] })
  found = parsimony.search(traits, items, Options { set_aside: names[180..] })
  check(found.trees.all(tree => tree.items() == names), "each tree has the items")
  check(found.groupings() == [], "the fragments wipe out every ordinary grouping")
  alone = parsimony.search(traits, items[..180]).groupings()
  check(found.core_groupings() == alone and alone.size > 100, "the core keeps its groupings")
  check(found.places.map(place => place.item_name) == names[180..], "each fragment has a place")
  check(found.places[0].text() == "item180 is anywhere", "a blank fragment has no home")
  for position in 0..found.trees.size by 10 {
    sides = (found.trees[position].groupings() + names.map(name => List.filled(1, name))).map(
      each => Set.of(each)
    )
    for place in found.places {
      if place.home is :beside(home) | :among(home) and home != core[..1] {
        check(has_side(sides, core, home, place.item_name, true), "an item is within its home")
      }

      for grouping in place.outside {
        check(has_side(sides, core, grouping, place.item_name, false), "an item stays outside")
      }
    }
  }

  check(found.core_drawing().lines().size == found.core_consensus.top() + 1, "places add no lines")
  check(found.suggest_set_aside(200).has("item180"), "a blank fragment is suggested")
}
