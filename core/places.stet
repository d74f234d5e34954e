// Where each set-aside item belongs among the core items.

part proofs/places

import ./bonds { Bonds, is_part }
import ./group { Group }
import ./tree { Tree, add_remark }

// What's true of a set-aside item in all of the best trees, ignoring the other set-aside items.
pub data Place {
  item_name: Text,
  home: Home,
  // The largest shared core groupings, within any home, that it never joins inside. It may join on
  // their own branches. They're listed smallest first, and there are none if it's beside its home.
  outside: List<List<Text>>,
}

// The smallest shared core grouping, or single core item, that an item always joins on the branch
// of, or inside.
pub type Home =
  // It always joins on that very branch.
  | beside(List<Text>)
  | among(List<Text>)
  // It has no home.
  | anywhere

pub Place is Shown {
  fn text(self) -> Text {
    home: Text = match @home {
      :beside(names) => "beside {names.join(" + ")}"
      :among(names) => "among {names.join(" + ")}"
      :anywhere => "anywhere"
    }

    outside = @outside.map(names => ", outside {names.join(" + ")}").join("")
    "{@item_name} is {home}{outside}"
  }
}

// Whether the tree has the item where its place says, given the core items' names.
pub spec fn Place.is_true_of(self, tree: Tree, core: [Text]) -> Bool {
  any item, name in tree.items() { name == @item_name and @is_true_at(tree, core, item) }
}

spec fn Place.is_true_at(self, tree: Tree, core: [Text], item: Int) -> Bool {
  (every grouping in @outside { joins(tree, core, item, grouping, false) }) and match @home {
    :beside(home) => joins(tree, core, item, home, true) and joins(tree, core, item, home, false)
    :among(home) => joins(tree, core, item, home, true)
    :anywhere => true
  }
}

// Whether a branch parts a grouping from the rest of the core, and has the item with the grouping,
// or else with the rest. An item that joins on the grouping's own branch has one of each.
spec fn joins(tree: Tree, core: [Text], item: Int, grouping: [Text], is_within: Bool) -> Bool {
  any side in 0..2 * tree.parents.size {
    tree.is_on_side(side, item) and has_just(tree, core, side, grouping, is_within)
  }
}

spec fn has_just(tree: Tree, core: [Text], side: Int, grouping: [Text], is_within: Bool) -> Bool {
  every other, name in tree.items() {
    if core.has(name) {
      tree.is_on_side(side, other) == (grouping.has(name) == is_within)
    }
  }
}

// The place of each set-aside item, in the items' order.
pub fn find_all(names: [Text], bonds: Bonds) -> List<Place> {
  proved require names.all_distinct(name => name)

  claim result.size == bonds.aside.items().size
  claim every at, item in bonds.aside.items() { names.get(item) == result[at].item_name }
  claim every at, item in bonds.aside.items() { follows_from(result[at], names, bonds, item) }

  core = group.first_items(names.size).without(bonds.aside)
  homes = possible_homes(core, bonds)
  bonds.aside.list().map(item => place_of(item, names, core, homes, bonds))
}

// The single core items and the shared core groupings, smallest first.
fn possible_homes(core: Group, bonds: Bonds) -> List<Group> {
  core_items = core.list()
  var homes = bonds.companies.keys().filter(part => {
    size = part.list().size
    size == 1 or (2 <= size <= core_items.size - 2 and not part.contains(core_items[0]))
  })

  homes.sort_by(part => {
    items = part.list()
    (items.size, items[0])
  })

  homes
}

fn place_of(item: Size, names: [Text], core: Group, homes: [Group], bonds: Bonds) -> Place {
  proved require names.all_distinct(name => name) and is_core(core, names, bonds)

  claim item < names.size and result.item_name == names[item]
  claim follows_from(result, names, bonds, item)

  item_name = names[item]
  home = homes.first_where(part => bonds.keeps_with(part, item)) else {
    outside = largest_outside(item, core, names, core, homes, bonds)
    return Place { item_name, home: :anywhere, outside }
  }

  if bonds.keeps_with(core.without(home), item) {
    return Place { item_name, home: :beside(names_of(home, names)), outside: [] }
  }

  outside = largest_outside(item, home, names, core, homes, bonds)
  Place { item_name, home: :among(names_of(home, names)), outside }
}

fn largest_outside(
  item: Size,
  within: Group,
  names: [Text],
  core: Group,
  homes: [Group],
  bonds: Bonds,
) -> List<List<Text>> {
  proved require names.all_distinct(name => name) and is_core(core, names, bonds)

  claim every grouping in result { is_bound(item, grouping, false, names, bonds) }

  var largest = List<Group>(), outside = List<List<Text>>()
  for part in reverse homes {
    invariant every grouping in outside { is_bound(item, grouping, false, names, bonds) }

    if not within.has_all(part) or largest.any(larger => larger.has_all(part)) { continue }
    rest = core.without(part)
    if part.list().size < 2 or not bonds.keeps_with(rest, item) { continue }
    grouping = names_of(part, names)
    largest.push(part)
    outside.push(grouping)
  }

  outside.reversed()
}

fn names_of(part: Group, names: [Text]) -> List<Text> {
  proved require names.all_distinct(name => name)

  claim every item, name in names { result.has(name) == part.has(item) }

  part.list().map(item => names[item])
}

// The core consensus as lines of text. Each place is a note in brackets on the line of its home, or
// on the top line if it has none.
pub fn drawing(consensus: Tree, places: [Place]) -> Text {
  var notes = List.filled<Text>(consensus.top() + 1, "")
  for place in places {
    (node, words): (Size, Str) = match place.home {
      :beside(names) => (node_of(consensus, names), "beside this")
      :among(names) => (node_of(consensus, names), "among these")
      :anywhere => (consensus.top(), "anywhere")
    }

    outside = place.outside.map(names => ", outside #{node_of(consensus, names)}").join("")
    add_remark(edit notes[node], "[{place.item_name} is {words}{outside}]")
  }

  consensus.drawing_with(notes)
}

fn node_of(consensus: Tree, names: [Text]) -> Size {
  consensus.common_ancestor(names.map(name => name[..])) else panic("a place names core items")
}
