// Scores whole trees from the packed items.

import ./clades { Clade, score }
import ./folding { folded, whole }
import ./packing { Packed }
import ./profiles { Profile }
import ./tree { Tree }

// Scores a finished tree afresh, in one pass, without relying on how a search came by it.
pub fn score_tree(packed: Packed, tree: Tree) -> Int {
  proved require packed.is_ready() and packed.items.size == tree.items().size

  claim result == packed.score(whole(tree))

  layout = packed.layout
  top = tree.top()
  var views = copy packed.items, scores = List.filled(top + 1, 0)
  views.grow_to(top + 1, packed.blank)
  prove every node in 0..=top { score(layout.sites(), folded(tree, node, 1)) == 0 }

  for child in 1..top {
    invariant views.size == scores.size == top + 1
    invariant every node in 0..=top {
      layout.describes(views[node], folded(tree, node, child))
        and scores[node] == score(layout.sites(), folded(tree, node, child))
    }

    parent = tree.parents[child]
    spec so_far = folded(tree, parent, child)
    spec added = folded(tree, child, child)
    scores[parent] += scores[child] + join_cost(packed, views[parent], views[child])
    prove scores[parent] == score(layout.sites(), :fork(so_far, added))

    var joined = copy packed.blank
    layout.join(views[parent], views[child], edit joined)
    proof profiles.joins_clades(layout, views[parent], views[child], joined, so_far, added)
    views[parent] = joined
  }

  proof clades.a_leaf_scores_nothing(layout.sites(), :item(0))
  packed.fixed_cost + scores[top] + join_cost(packed, packed.items[0], views[top])
}

// What it adds to the scores of two subtrees to join them by a branch.
fn join_cost(packed: Packed, a: Profile, b: Profile) -> Int {
  proved require packed.is_ready()

  spec sites = packed.layout.sites()

  claim every left: Clade {
    every right: Clade {
      if packed.layout.describes(a, left) and packed.layout.describes(b, right) {
        result == score(sites, :fork(left, right)) - score(sites, left) - score(sites, right)
      }
    }
  } by {
    profiles.grafts_clade(packed.layout, packed.blank, a, b, :nothing, left, right)
    clades.nothing_changes_no_score(sites, left, right)
  }

  packed.layout.graft_cost(packed.blank, a, b, Int.max_value()).amount
}

// The score of the tree that has just these two items.
pub fn pair_score(packed: Packed, a: Size, b: Size) -> Int {
  proved require packed.is_ready()

  claim result == packed.score(:fork(:item(a), :item(b)))

  proof clades.a_leaf_scores_nothing(packed.layout.sites(), :item(a))
  proof clades.a_leaf_scores_nothing(packed.layout.sites(), :item(b))
  packed.fixed_cost + join_cost(packed, packed.items[a], packed.items[b])
}
