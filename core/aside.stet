// Which items a search sets aside, and the trees of the others, which are called the core.

import ./costs { first_repeat }
import ./group { Group }
import ./ties { Ties }
import ./traits { InputError }
import ./tree { Tree, names_without }

// Whether a search of items with these names may set those aside.
pub spec fn may_set_aside(names: [Text], set_aside: [Text]) -> Bool {
  set_aside.all_distinct(name => name)
    and (every name in set_aside { names.has(name) })
    and (set_aside.is_empty() or names.size - set_aside.size >= 3)
}

pub fn find_items(names: [Text], set_aside: [Text]) -> Group {
  proved require names.all_distinct(name => name)

  claim fails == not may_set_aside(names, set_aside)
  claim if succeeds {
    every item: Size {
      result.has(item) == (item < names.size and set_aside.has(names[item]))
    }
  }

  var items = Group()
  for name in set_aside {
    items.add(names.find(name) else fail InputError.unknown_set_aside(name))
  }

  if first_repeat(set_aside) is some(name) { fail InputError.repeated_set_aside(name) }
  left = names.size - set_aside.size
  if left < 3 and not set_aside.is_empty() { fail InputError.too_few_core_items(left) }
  items
}

// The different trees that are left when some items are cut from each of these.
pub fn core_trees(trees: [Tree], aside: Group) -> Ties {
  proved require not trees.is_empty() and every each in trees { each.items() == trees[0].items() }

  claim result.names == names_without(trees[0].items(), aside)

  var cores = Ties(trees.size, trees[0].without(aside), 0)
  for each in trees[1..] { cores.offer(each.without(aside), 0) }

  cores
}
