// A rule of thumb for which items to set aside.

import ./aside
import ./group { Group }
import ./packing
import ./regrafting
import ./study { Study }
import ./tree { Tree }

// Of the items that wander most, the fewest that leave the trees the most shared core groupings.
pub fn suggest(study: Study, trees: [Tree], most: Size) -> List<Text> {
  proved require not trees.is_empty() and every each in trees { each.items() == study.names }

  claim result.size <= most and aside.may_set_aside(study.names, result)

  if study.names.size <= 3 { return [] }

  ranked = by_wandering(study, trees[0])
  var cut = Group(), best_size = 0, best_count = shared_count(trees, cut)
  for size in 1..=min(most, ranked.size - 3) {
    // A tree has three fewer groupings than items, at most.
    if ranked.size - size - 3 <= best_count { break }
    cut.add(ranked[size - 1])
    count = shared_count(trees, cut)
    if count > best_count { (best_size, best_count) = (size, count) }
  }

  ranked[..best_size].map(item => study.names[item])
}

// The items that could rejoin the most branches come first, and then the later ones.
fn by_wandering(study: Study, tree: Tree) -> List<Size> {
  counts = regrafting.rejoin_counts(study.names, packing.pack(study), tree)
  List.filled_by(study.names.size, item => Size(item)).sorted_by(item => (-counts[item], -item))
}

fn shared_count(trees: [Tree], cut: Group) -> Int {
  proved require not trees.is_empty() and every each in trees { each.items() == trees[0].items() }

  aside.core_trees(trees, cut).shared.size
}
