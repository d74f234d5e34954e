// Finds the lowest score for certain, by adding items one at a time in every way that might pay.
//
// Each tree is reached in exactly one way. Adding an item never lowers a score, so a partial tree
// that costs too much already can be dropped, with all the trees that would grow from it.

import ./draft { Draft, End }
import ./packing { Packed }
import ./ties { Ties }

type Placement { branch: End, cost: Int }

type Search {
  draft: Draft,
  // The items that are in the draft come first.
  order: List<Size>,
  // For each number of items placed, the ways to add the next one.
  placements: List<List<Placement>>,
  candidate: List<Placement> = [],
  // How many more times it may try an item on a branch. It's negative once the search has given up.
  tries_left: Int,
}

// Offers `ties` every tree that it wants, and returns true, unless that would take more than
// `try_limit` tries. The better its score is at first, the fewer are needed.
pub fn offer_best_trees(
  names: Frozen<List<Text>>,
  packed: Packed,
  try_limit: Size,
  edit ties: Ties,
) -> Bool {
  proved require ties.names == names and packed.is_ready() and packed.items.size == names.size

  claim ties.names == names

  var search = Search {
    draft: Draft(names, packed),
    order: List.filled_by(names.size, item => Size(item)),
    placements: List.filled(names.size, List<Placement>()),
    tries_left: try_limit,
  }

  search.draft.start_with(0, 1)
  search.grow(2, packed.pair_score(0, 1), edit ties)
  search.tries_left >= 0
}

fn Search.grow(edit self, placed: Size, score: Int, edit ties: Ties) {
  proved require ties.names == @draft.names

  claim ties.names == @draft.names == old @draft.names

  if placed == @order.size {
    ties.offer(@draft.tree(), score)
    return
  }

  @draft.refresh(0)
  @choose_next(placed, budget: ties.wanted_score() - score)

  // Cheap places come first, since a better tree that's found early rules out more of the rest.
  @placements[placed].sort_by(placement => placement.cost)
  for position in 0..@placements[placed].size {
    Placement { branch, cost } = @placements[placed][position]
    if score + cost > ties.wanted_score() or @tries_left < 0 { break }
    stem = @draft.add_item(@order[placed], placed, branch)

    // allow(may-not-terminate): each level places one more item
    @grow(placed + 1, score + cost, edit ties)
    @draft.prune(stem)
  }
}

// Picks the item whose cheapest place costs most, which uses up the budget soonest, and lists the
// places that it can afford. If some item can't afford any, there are none.
fn Search.choose_next(edit self, placed: Size, budget: Int) {
  var highest = -1
  for position in placed..@order.size {
    list_placements(@draft, @order[position], budget, edit @candidate)
    @tries_left -= @draft.branches.size
    cheapest = @candidate.min_by(placement => placement.cost)?.cost
    if cheapest is some(cost) and cost <= highest { continue }

    @order.swap(placed, position)
    swap(edit @placements[placed], edit @candidate)
    highest = cheapest else return
  }
}

fn list_placements(draft: Draft, item: Size, budget: Int, edit placements: List<Placement>) {
  placements.clear()
  for branch in draft.branches {
    cost = draft.graft_cost(item, branch, limit: budget)
    if cost <= budget { placements.push(Placement { branch, cost }) }
  }
}
