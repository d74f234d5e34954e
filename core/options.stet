// How hard a search tries, and how sure that leaves it.

pub type Positive = Size where it >= 1

pub data Options {
  // Up to this many items are searched by branch and bound, which is sure to find the lowest score.
  exact_up_to: Size = 20,
  // How many times branch and bound may try an item on a branch, before it gives way to pruning and
  // regrafting. Noisy values need far more tries. With over ten items, a try counts as several if
  // the traits make it slow. So the default is enough for any ten items, and otherwise lasts about
  // ten seconds at most. If more than `tie_limit` trees tie, it gets about half as long again to
  // check them.
  try_limit: Size = 20_000_000,
  // How many tied trees to keep and to search around. Past this, one is kept only if it breaks a
  // shared grouping or core grouping, or changes a place. Only its nearest moves are tried, and
  // every move of a set-aside item.
  tie_limit: Positive = 100,
  // How many trees to build in a random order, and improve by pruning and regrafting.
  starts: Positive = 10,
  // The same input and options always give the same findings.
  seed: Int = 0,
  // The names of items, such as fragments, to leave out of the core. They're still searched.
  set_aside: List<Text> = [],
}

pub type Certainty =
  // No tree is cheaper, and no other tree ties.
  | all_best_trees
  // No tree is cheaper. More than `tie_limit` tie, but each grouping, core grouping and place is
  // true of them all.
  | lowest_score
  // No tree is cheaper, but too many tie to check within `try_limit`. One that wasn't checked may
  // break a grouping or a core grouping, or change a place.
  | unchecked_ties
  // The search went past `exact_up_to` or `try_limit`, so a cheaper tree may exist.
  | best_found
