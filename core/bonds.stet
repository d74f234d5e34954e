// What some trees agree on about the core, and about where the set-aside items join it.
//
// Each branch of a core tree divides the core into two parts. A part's company is its own items,
// and the set-aside ones that join on that branch or on that side of it. So an item is within a
// grouping if it's in the grouping's company, and outside it if it's in the other part's.

import ./group { Group }
import ./tree { Tree }

pub type Bonds {
  pub readonly aside: Group,
  // Each part that all of the trees have, with the company that it keeps in all of them. With
  // nothing set aside there are none, since they'd only repeat the ordinary groupings.
  pub readonly companies: Map<Group, Group>,
}

pub spec fn Bonds.binds(self, part: Group, item: Int) -> Bool {
  @companies.get(part) is some(company) and company.has(item)
}

pub spec fn Bonds.hold_in(self, tree: Tree) -> Bool {
  every part: Group {
    every item: Size {
      if @binds(part, item) { is_with(tree, @aside, part, item) }
    }
  }
}

// Whether a side of one of the tree's branches has the item, and just this part of the core.
pub spec fn is_with(tree: Tree, aside: Group, part: Group, item: Int) -> Bool {
  any side in 0..2 * tree.parents.size {
    tree.is_on_side(side, item) and is_part(tree, aside, part, side)
  }
}

pub spec fn is_part(tree: Tree, aside: Group, part: Group, side: Int) -> Bool {
  every item: Size {
    part.has(item) == (tree.is_on_side(side, item) and not aside.has(item))
  }
}

pub fn Bonds.new(tree: Tree, take aside: Group) -> Bonds {
  claim result.aside == old aside and result.hold_in(tree)

  var companies = Map<Group, Group>()
  if not aside.is_empty() {
    // A core branch runs along several of the tree's, if set-aside items join it.
    for side, items in tree.sides() {
      invariant every known, company in companies {
        every item: Size {
          if company.has(item) { is_with(tree, aside, known, item) }
        }
      }

      part = items.without(aside)
      prove is_part(tree, aside, part, side)
      companies.get_or_insert(part, Group()).add_all(items)
    }
  }

  Bonds { aside, companies }
}

// Keeps only what this tree agrees with. Returns whether anything was lost, which means that the
// tree breaks a core grouping or changes a place.
pub fn Bonds.narrow_to(edit self, tree: Tree) -> Bool {
  claim @aside == old @aside and @hold_in(tree)
  claim result or (old self).hold_in(tree)
  claim every other: Tree {
    if (old self).hold_in(other) { @hold_in(other) }
  }

  own = Bonds(tree, @aside)
  var agreed = Map<Group, Group>()
  for part, company in @companies {
    invariant every known, both in agreed {
      every item: Size {
        if both.has(item) { @binds(known, item) and own.binds(known, item) }
      }
    }

    if own.companies.get(part) is some(other) { agreed[part] = company.common(other) }
  }

  if agreed == @companies { return false }
  @companies = agreed
  true
}

// Whether they hold in any tree at all. A star has only the items' own branches, as every tree
// does.
pub fn Bonds.are_trivial(self, take names: Frozen<List<Text>>) -> Bool {
  claim every other: Tree {
    if result and other.items() == old names { @hold_in(other) }
  }

  star = tree.star(names)
  prove every other: Tree {
    if other.items() == star.items() and @hold_in(star) { @hold_in(other) }
  } by {
    has_the_bonds_of_a_star(self, star, other)
  }

  var narrowed = copy self
  not narrowed.narrow_to(star)
}

proof fn has_the_bonds_of_a_star(bonds: Bonds, star: Tree, other: Tree) {
  require other.items() == star.items(), star.parents.size == star.items().size, bonds.hold_in(star)

  claim bonds.hold_in(other)

  prove every side in 0..2 * star.parents.size {
    every item: Size { other.is_on_side(side, item) == star.is_on_side(side, item) }
  }
}

// Whether the item always joins on this part's branch, or on its side of that.
pub fn Bonds.keeps_with(self, part: Group, item: Size) -> Bool {
  claim result == @binds(part, item)

  @companies.get(part) is some(company) and company.contains(item)
}
