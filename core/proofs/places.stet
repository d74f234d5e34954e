// Why a place that's read from the bonds is true of each tree that they hold in.

part of places

spec fn is_core(core: Group, names: [Text], bonds: Bonds) -> Bool {
  every item in 0..names.size { core.has(item) != bonds.aside.has(item) }
}

// Whether the part has just the grouping's core items, or else just the others.
spec fn agrees(
  part: Group,
  grouping: [Text],
  is_within: Bool,
  names: [Text],
  bonds: Bonds,
) -> Bool {
  every item, name in names {
    bonds.aside.has(item) or part.has(item) == (grouping.has(name) == is_within)
  }
}

spec fn is_bound(
  item: Int,
  grouping: [Text],
  is_within: Bool,
  names: [Text],
  bonds: Bonds,
) -> Bool {
  any part: Group {
    bonds.binds(part, item) and agrees(part, grouping, is_within, names, bonds)
  }
}

pub spec fn follows_from(place: Place, names: [Text], bonds: Bonds, item: Int) -> Bool {
  (every grouping in place.outside { is_bound(item, grouping, false, names, bonds) })
    and match place.home {
      :beside(home) =>
        is_bound(item, home, true, names, bonds) and is_bound(item, home, false, names, bonds)
      :among(home) => is_bound(item, home, true, names, bonds)
      :anywhere => true
    }
}

pub proof fn is_true(place: Place, item: Int, bonds: Bonds, tree: Tree, core: [Text]) {
  require bonds.hold_in(tree), follows_from(place, tree.items(), bonds, item)
  require 0 <= item < tree.items().size, tree.items()[item] == place.item_name
  require every other, name in tree.items() { core.has(name) != bonds.aside.has(other) }

  claim place.is_true_of(tree, core)

  prove every grouping: [Text] {
    every is_within: Bool {
      if is_bound(item, grouping, is_within, tree.items(), bonds) {
        joins(tree, core, item, grouping, is_within)
      }
    }
  } by {
    joins_if_bound(item, grouping, is_within, bonds, tree, core)
  }

  prove place.is_true_at(tree, core, item)
}

proof fn joins_if_bound(
  item: Size,
  grouping: [Text],
  is_within: Bool,
  bonds: Bonds,
  tree: Tree,
  core: [Text],
) {
  require bonds.hold_in(tree), is_bound(item, grouping, is_within, tree.items(), bonds)
  require every other, name in tree.items() { core.has(name) != bonds.aside.has(other) }

  claim joins(tree, core, item, grouping, is_within)

  prove every part: Group {
    every side in 0..2 * tree.parents.size {
      if agrees(part, grouping, is_within, tree.items(), bonds)
          and is_part(tree, bonds.aside, part, side) {
        has_just(tree, core, side, grouping, is_within)
      }
    }
  }
}
