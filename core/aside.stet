// Which items a search sets aside, and the trees of the others, which are called the core.

import ./costs { first_repeat }
import ./group { Group }
import ./places { Place }
import ./ties { Ties }
import ./traits { InputError }
import ./tree { Tree, names_without }

// Whether a search of items with these names may set those aside.
pub spec fn may_set_aside(names: [Text], set_aside: [Text]) -> Bool {
  set_aside.all_distinct(name => name)
    and (every name in set_aside { names.has(name) })
    and (set_aside.is_empty() or names.size - set_aside.size >= 3)
}

pub fn find_items(names: [Text], set_aside: [Text]) -> Group {
  proved require names.all_distinct(name => name)

  claim fails == not may_set_aside(names, set_aside)
  claim if succeeds {
    every item: Size {
      result.has(item) == (item < names.size and set_aside.has(names[item]))
    }
  }

  var items = Group()
  for name in set_aside {
    items.add(names.find(name) else fail InputError.unknown_set_aside(name))
  }

  if first_repeat(set_aside) is some(name) { fail InputError.repeated_set_aside(name) }
  left = names.size - set_aside.size
  if left < 3 and not set_aside.is_empty() { fail InputError.too_few_core_items(left) }
  items
}

// What the best trees say about the core, and about the items that were set aside.
pub data Core { trees: List<Tree>, consensus: Tree, places: List<Place> }

pub fn find_core(names: [Text], best: Ties) -> Core {
  proved require best.names == names and names.all_distinct(name => name)

  spec core_names = result.consensus.items()

  claim core_names.all_distinct(name => name)
  claim every item, name in names {
    core_names.has(name) != best.bonds.aside.has(item)
      and result.places.any(place => place.item_name == name) == best.bonds.aside.has(item)
  }

  claim not result.trees.is_empty() and result.trees.all_distinct(each => each)
  claim every each in result.trees { each.items() == core_names }
  claim every items: [Int] {
    result.consensus.has_group(items) == every each in result.trees { each.has_group(items) }
  }

  // That covers each of the best trees, and any other that agrees with them.
  claim every place in result.places {
    every other: Tree {
      if other.items() == names and best.bonds.hold_in(other) {
        place.is_true_of(other, core_names)
      }
    }
  }

  aside = best.bonds.aside
  if aside.is_empty() {
    return Core { trees: best.in_order(), consensus: best.consensus(), places: [] }
  }

  cores = core_trees(best.trees.keys(), aside)
  found = places.find_all(names, best.bonds)
  prove every at, place in found {
    every other: Tree {
      if other.items() == names and best.bonds.hold_in(other) {
        place.is_true_of(other, cores.names)
      }
    }
  } by {
    places.is_true(place, aside.items()[at], best.bonds, other, cores.names)
  }

  Core { trees: cores.in_order(), consensus: cores.consensus(), places: found }
}

// Core trees aren't compared by score, since their own leave out what the set-aside items cost.
// They all get this one, so that `Ties` drops only the repeats, and works out what the rest share.
const unscored = 0

// The different trees that are left when some items are cut from each of these.
pub fn core_trees(trees: [Tree], aside: Group) -> Ties {
  proved require not trees.is_empty() and every each in trees { each.items() == trees[0].items() }

  claim result.names == names_without(trees[0].items(), aside)

  var cores = Ties(limit: trees.size, tree: trees[0].without(aside), score: unscored)
  for each in trees[1..] { cores.offer(each.without(aside), unscored) }

  cores
}
