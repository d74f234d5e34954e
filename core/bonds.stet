// What some trees agree on about the core, and about where the set-aside items join it.
//
// Each branch of a core tree divides the core into two parts. A part's company is its own items,
// and the set-aside ones that join on that branch or on that side of it. So an item is within a
// grouping if it's in the grouping's company, and outside it if it's in the other part's.

import ./group { Group }
import ./tree { Tree }

pub type Bonds {
  pub readonly aside: Group,
  // Each part that all of the trees have, with the company that it keeps in all of them. With
  // nothing set aside there are none, since they'd only repeat the ordinary groupings.
  pub readonly companies: Map<Group, Group>,
}

pub fn Bonds.new(tree: Tree, take aside: Group) -> Bonds {
  var companies = Map<Group, Group>()
  if not aside.is_empty() {
    // A core branch runs along several of the tree's, if set-aside items join it.
    for side in tree.sides() {
      companies.get_or_insert(side.without(aside), Group()).add_all(side)
    }
  }

  Bonds { aside, companies }
}

// Keeps only what this tree agrees with. Returns whether anything was lost, which means that the
// tree breaks a core grouping or changes a place.
pub fn Bonds.narrow_to(edit self, tree: Tree) -> Bool {
  own = Bonds(tree, @aside)
  var agreed = Map<Group, Group>()
  for part, company in @companies {
    if own.companies.get(part) is some(other) { agreed[part] = company.common(other) }
  }

  if agreed == @companies { return false }
  @companies = agreed
  true
}

// Whether the item always joins on this part's branch, or on its side of that.
pub fn Bonds.keeps_with(self, part: Group, item: Size) -> Bool {
  @companies.get(part) is some(company) and company.contains(item)
}
