// Scores a finished tree afresh, in one pass, without relying on how a search came by it.

import ./folding { folded, whole }
import ./clades { score }
import ./packing { Packed }
import ./profiles
import ./tree { Tree }

pub fn score_tree(packed: Packed, tree: Tree) -> Int {
  proved require packed.is_ready() and packed.items.size == tree.items().size

  claim result == packed.score(whole(tree))

  layout = packed.layout
  top = tree.top()
  var views = copy packed.items, scores = List.filled(top + 1, 0)
  views.grow_to(top + 1, packed.blank)
  prove every node in 0..=top { score(layout.sites(), folded(tree, node, 1)) == 0 }

  for child in 1..top {
    invariant views.size == scores.size == top + 1
    invariant every node in 0..=top {
      layout.describes(views[node], folded(tree, node, child))
        and scores[node] == score(layout.sites(), folded(tree, node, child))
    }

    parent = tree.parents[child]
    spec so_far = folded(tree, parent, child)
    spec added = folded(tree, child, child)
    scores[parent] += scores[child] + packed.join_cost(views[parent], views[child])
    prove scores[parent] == score(layout.sites(), :fork(so_far, added))

    var joined = copy packed.blank
    layout.join(views[parent], views[child], edit joined)
    proof profiles.joins_clades(layout, views[parent], views[child], joined, so_far, added)
    views[parent] = joined
  }

  proof clades.a_leaf_scores_nothing(layout.sites(), :item(0))
  packed.fixed_cost + scores[top] + packed.join_cost(packed.items[0], views[top])
}
