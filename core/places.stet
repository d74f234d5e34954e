// Where each set-aside item belongs among the core items.

import ./bonds { Bonds }
import ./group { Group }
import ./tree { Tree }

// What's true of a set-aside item in all of the best trees, ignoring the other set-aside items.
pub data Place {
  item_name: Text,
  home: Home,
  // The largest shared core groupings, within any home, that it never joins inside. It may join on
  // their own branches. They're listed smallest first, and there are none if it's beside its home.
  outside: List<List<Text>>,
}

// The smallest shared core grouping, or single core item, that an item always joins on the branch
// of, or inside.
pub type Home =
  // It always joins on that very branch.
  | beside(List<Text>)
  | among(List<Text>)
  // It has no home.
  | anywhere

pub Place is Shown {
  fn text(self) -> Text {
    home: Text = match @home {
      :beside(names) => "beside {names.join(" + ")}"
      :among(names) => "among {names.join(" + ")}"
      :anywhere => "anywhere"
    }

    outside = @outside.map(names => ", outside {names.join(" + ")}").join("")
    "{@item_name} is {home}{outside}"
  }
}

// The place of each set-aside item, in the items' order.
pub fn find_all(names: [Text], bonds: Bonds) -> List<Place> {
  core = group.first_items(names.size).without(bonds.aside)
  homes = possible_homes(core, bonds)
  bonds.aside.list().map(item => place_of(item, names, core, homes, bonds))
}

// The single core items and the shared core groupings, smallest first.
fn possible_homes(core: Group, bonds: Bonds) -> List<Group> {
  core_items = core.list()
  var homes = bonds.companies.keys().filter(part => {
    size = part.list().size
    size == 1 or (2 <= size <= core_items.size - 2 and not part.contains(core_items[0]))
  })

  homes.sort_by(part => {
    items = part.list()
    (items.size, items[0])
  })

  homes
}

fn place_of(item: Size, names: [Text], core: Group, homes: [Group], bonds: Bonds) -> Place {
  item_name = names[item]
  home = homes.first_where(part => bonds.keeps_with(part, item)) else {
    outside = largest_outside(item, core, core, homes, bonds).map(part => names_of(part, names))
    return Place { item_name, home: :anywhere, outside }
  }

  if bonds.keeps_with(core.without(home), item) {
    return Place { item_name, home: :beside(names_of(home, names)), outside: [] }
  }

  outside = largest_outside(item, home, core, homes, bonds).map(part => names_of(part, names))
  Place { item_name, home: :among(names_of(home, names)), outside }
}

fn largest_outside(
  item: Size,
  within: Group,
  core: Group,
  homes: [Group],
  bonds: Bonds,
) -> List<Group> {
  var largest = List<Group>()
  for part in reverse homes {
    if not within.has_all(part) or largest.any(larger => larger.has_all(part)) { continue }
    if part.list().size >= 2 and bonds.keeps_with(core.without(part), item) { largest.push(part) }
  }

  largest.reversed()
}

fn names_of(part: Group, names: [Text]) -> List<Text> { part.list().map(item => names[item]) }

// The core consensus as lines of text. Each place is a note in brackets on the line of its home, or
// on the top line if it has none.
pub fn drawing(consensus: Tree, places: [Place]) -> Text {
  var notes = List.filled<Text>(consensus.top() + 1, "")
  for place in places {
    (node, words): (Size, Str) = match place.home {
      :beside(names) => (node_of(consensus, names), "beside this")
      :among(names) => (node_of(consensus, names), "among these")
      :anywhere => (consensus.top(), "anywhere")
    }

    outside = place.outside.map(names => ", outside #{node_of(consensus, names)}").join("")
    edit note = notes[node]
    note.add(if note.is_empty() { "   " } else { " " })
    note.add("[{place.item_name} is {words}{outside}]")
  }

  consensus.drawing_with(notes)
}

fn node_of(consensus: Tree, names: [Text]) -> Size {
  consensus.common_ancestor(names.map(name => name[..])) else panic("a place names core items")
}
