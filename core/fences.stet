// Tells which moves of a tree would break a core grouping or change a place, without making them.
//
// A fence stands where a branch meets a fork, and holds some of the items on that branch's side
// together. A piece crosses it by taking some of those through the fork, and leaving some behind.

import ./bonds { Bonds }
import ./draft { Draft, End }
import ./group { Group }
import ./tree { Tree }

// They still hold for a set-aside piece after others have moved, since that moves no core fork.
pub type Fences { ends: List<Outlook> = [], across: List<End> = [] }

// With nothing set aside, every fork is a core fork, and the ordinary groupings say all there is.
pub const no_fences = Fences {}

// What lies across the branch from one end.
type Outlook {
  items: Group,
  core: Group,
  // Whether the end's fork has core items in all three directions.
  is_at_core_fork: Bool = false,
  // It's empty if there's no fence here.
  held: Group = Group(),
}

// The draft has to have been loaded from the tree.
pub fn Fences.new(draft: Draft, tree: Tree, bonds: Bonds) -> Fences {
  if bonds.aside.is_empty() { return no_fences }

  sides = tree.sides()
  var ends = List.filled_by(draft.across.size, end => {
    (near, far) = (draft.node(end), draft.node(draft.across[end]))
    items = if far < near { sides[2 * far] } else { sides[2 * near + 1] }
    Outlook { items, core: items.without(bonds.aside) }
  })

  for end in draft.item_count()..ends.size {
    (left, right) = draft.others(end)
    ends[end].is_at_core_fork = [end, left, right].all(each => not ends[each].core.is_empty())
    ends[end].held = held_together(ends[end], ends[left], ends[right], bonds)
  }

  Fences { ends, across: draft.across }
}

// What a fork holds together on the side `behind`, given what lies in its other two directions.
fn held_together(behind: Outlook, left: Outlook, right: Outlook, bonds: Bonds) -> Group {
  // A shared part's branch ends here, so its company has to stay with it.
  if behind.is_at_core_fork { return bonds.companies.get(behind.core) else Group() }

  // Set-aside items join here. No core item may come between them and a part that they keep with.
  (joining, ahead) = if left.core.is_empty() { (left, right) } else { (right, left) }
  company = bonds.companies.get(ahead.core) else return Group()
  if not ahead.core.is_empty() and company.has_any(joining.items) { behind.core } else { Group() }
}

// The items of a piece, which is given by its own end.
pub fn Fences.items_of(self, piece: End) -> read Group { @ends[@across[piece]].items }

// Whether a piece has only set-aside items.
pub fn Fences.is_set_aside(self, piece: End) -> Bool {
  not @ends.is_empty() and @ends[@across[piece]].core.is_empty()
}

pub fn Fences.is_at_core_fork(self, end: End) -> Bool {
  @ends.is_empty() or @ends[end].is_at_core_fork
}

// Whether a piece crosses a fence, if it goes into a fork by this end.
pub fn Fences.is_crossed(self, piece: End, arrival: End) -> Bool {
  if @ends.is_empty() { return false }
  items = @items_of(piece)
  held = @ends[arrival].held
  items.has_any(held) and not items.has_all(held)
}
