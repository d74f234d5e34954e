// Tells which moves of a tree would break something that the best trees share, without making them.
//
// The shared groupings' branches divide the tree into regions, and a piece breaks one by leaving
// its region. Core groupings and places depend on what the piece is, so they have fences. A fence
// stands where a branch meets a fork, and holds some of the items on that branch's side together. A
// piece crosses it by taking some of those through the fork, and leaving some behind.

import ./bonds { Bonds }
import ./draft { Draft, End }
import ./group { Group }
import ./ties { Ties }
import ./tree { Tree }

// Regrafting the piece that `stem` leads to onto `branch` would take `saving` off the score. Of the
// branch's two ends, it's the one nearer to the stem. A move that crosses a fence breaks a core
// grouping or changes a place.
pub data Move { stem: End, branch: End, saving: Int, fences_crossed: Size }

// They still hold for a set-aside piece after others have moved, since that moves no core fork.
pub type Fences { posts: List<Post> }

// What's known at one end of a branch. The defaults are right wherever no item is set aside.
type Post {
  region: Size = 0,
  // Whether the end's fork has core items in all three directions.
  is_at_core_fork: Bool = true,
  // What the fence here holds together. It's empty if there's none.
  held: Group = Group(),
  // The items on this end's side of the branch, which only matter if there are fences.
  items: Group = Group(),
  // Whether all of those are set aside.
  is_set_aside: Bool = false,
}

// What lies across the branch from one end.
type Outlook { items: read Group, core: Group }

// One region and no fences, so that a piece may go anywhere.
pub fn Fences.open(draft: Draft) -> Fences {
  Fences { posts: List.filled_by(draft.across.size, _ => Post {}) }
}

// The draft has to have been loaded from the tree.
pub fn Fences.new(draft: Draft, tree: Tree, ties: Ties) -> Fences {
  // With nothing set aside, the ordinary groupings say all there is.
  var fences = if ties.bonds.aside.is_empty() {
    Fences.open(draft)
  } else {
    around_bonds(draft, tree, ties.bonds)
  }

  regions = tree.regions(ties.shared)
  for end, edit post in fences.posts { post.region = regions[draft.node(end)] }

  fences
}

fn around_bonds(draft: Draft, tree: Tree, bonds: Bonds) -> Fences {
  sides = tree.sides()
  outlooks = List.filled_by(draft.across.size, end => {
    (near, far) = (draft.node(end), draft.node(draft.across[end]))
    side = if far < near { 2 * far } else { 2 * near + 1 }
    Outlook { items: sides[side], core: sides[side].without(bonds.aside) }
  })

  var posts = draft.across.map(far => {
    Post { items: outlooks[far].items, is_set_aside: outlooks[far].core.is_empty() }
  })

  for end in draft.item_count()..posts.size {
    (left, right) = draft.others(end)
    edit post = posts[end]
    post.is_at_core_fork = [end, left, right].all(each => not outlooks[each].core.is_empty())
    post.held = if post.is_at_core_fork {
      // If a shared part's branch ends here, its company has to stay with it.
      bonds.companies.get(outlooks[end].core) else Group()
    } else {
      held_at_join(outlooks[end], outlooks[left], outlooks[right], bonds)
    }
  }

  Fences { posts }
}

// What a fork holds together on the side `behind`, if set-aside items join there. No core item may
// come between them and a part that they keep with.
fn held_at_join(behind: Outlook, left: Outlook, right: Outlook, bonds: Bonds) -> Group {
  (joining, ahead) = if left.core.is_empty() { (left, right) } else { (right, left) }
  company = bonds.companies.get(ahead.core) else return Group()
  if not ahead.core.is_empty() and company.has_any(joining.items) { behind.core } else { Group() }
}

// The items of a set-aside piece. Here and below, a piece is given by its own end.
pub fn Fences.items_of(self, piece: End) -> read Group { @posts[piece].items }

// Whether a piece has only set-aside items.
pub fn Fences.is_set_aside(self, piece: End) -> Bool { @posts[piece].is_set_aside }

pub fn Fences.is_at_core_fork(self, end: End) -> Bool { @posts[end].is_at_core_fork }

// Whether a piece crosses a fence, if it goes into a fork by this end.
pub fn Fences.is_crossed(self, piece: End, arrival: End) -> Bool {
  held = @posts[arrival].held
  not held.is_empty() and @items_of(piece).has_any(held) and not @items_of(piece).has_all(held)
}

// Whether a move breaks a grouping or a core grouping, or changes a place.
pub fn Fences.are_broken_by(self, move: Move) -> Bool {
  move.fences_crossed > 0 or @posts[move.stem].region != @posts[move.branch].region
}
