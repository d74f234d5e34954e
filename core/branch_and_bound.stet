// Finds the lowest score for certain, by adding items one at a time in every way that might pay.
//
// Each tree is reached in exactly one way. Adding an item never lowers a score, so a partial tree
// that costs too much already can be dropped, with all the trees that would grow from it.

part proofs/branch_and_bound

import ./clades { Clade }
import ./draft as drafts { Draft, End }
import ./effort { Allowance }
import ./folding { folded, whole }
import ./grafts { embeds, is_proper }
import ./linking { Graft, Links, is_listed }
import ./matching
import ./packing { Packed }
import ./profiles { GraftCost }
import ./sameness
import ./scoring { pair_score }
import ./ties { Goal, Ties }
import ./tree { Tree }

type Placement { branch: End, cost: Int }

type Search {
  packed: ProofOnly<Packed>,
  goal: Goal,
  draft: Draft,
  // The items that are in the draft come first.
  order: List<Size>,
  // For each number of items placed, the ways to add the next one.
  placements: List<List<Placement>>,
  candidate: List<Placement> = [],
  // Once this is spent, the search has given up.
  allowance: Allowance,
}
  claim identical(@draft.layout, @packed.layout)
  claim @order.size == @placements.size == @draft.names.size
  claim @order.all_distinct(item => item) and every item in @order { item < @order.size }

// Offers `ties` every tree that the goal wants, and returns true, unless that would take more than
// `try_limit` allows. The better its score is at first, the fewer are needed.
pub fn offer_best_trees(
  names: Frozen<List<Text>>,
  packed: Packed,
  goal: Goal,
  try_limit: Size,
  edit ties: Ties,
) -> Bool {
  proved require ties.names == names and packed.is_ready() and packed.items.size == names.size

  claim ties.improves_on(old ties)
  claim every target: Tree {
    if result and target.items() == names {
      ties.settles(target, packed.score(whole(target)), goal)
    }
  }

  var search = Search {
    packed: proof_only(packed),
    goal,
    draft: Draft(names, packed),
    order: List.filled_by(names.size, item => Size(item)),
    placements: List.filled(names.size, List<Placement>()),
    allowance: Allowance(goal, try_limit, names.size, packed.layout),
  }

  search.draft.start_with(0, 1)
  score = pair_score(packed, 0, 1)
  spec first = search.stage(2, score)
  prove first.placed == [0, 1] and first.is_sound()
  prove every target: Tree {
    if target.items() == names { first.grows_into(packed, target) }
  } by {
    starts_every_tree(first, packed, target)
  }

  search.grow(2, score, edit ties)
  not search.allowance.is_spent()
}

// Offers every wanted tree that the draft can grow into. It has `placed` items, and this score.
fn Search.grow(edit self, placed: Size, score: Int, edit ties: Ties) {
  spec stage = (old self).stage(placed, score)

  proved require ties.names == @draft.names and placed <= @order.size and stage.is_sound()

  claim @is_back_at(old self, placed) and ties.improves_on(old ties)
  claim @has_settled(stage, ties)

  if placed == @order.size {
    is_kept = @offer(score, edit ties)
    if not is_kept {
      @allowance.spend_on_tie(has_bonds: not ties.bonds.aside.is_empty())
    }

    return
  }

  @plan_next(placed, score, ties.wanted_score(@goal))
  spec plan = @plan(stage)
  for position in 0..@placements[placed].size {
    invariant @is_back_at(old self, placed) and ties.improves_on(old ties)
    invariant @plan(stage) == plan and @has_followed(plan, position, ties)

    Placement { branch, cost } = @placements[placed][position]
    proof may_stop_at(plan, position, @packed)
    if score + cost > ties.wanted_score(@goal) or @allowance.is_spent() { break }
    proof may_follow(plan, position, @draft.links(), @packed)
    @follow(placed, score + cost, branch, edit ties)
  }
}

// Chooses the next item, and lists where it can go without passing the wanted score. Cheap places
// come first, since a better tree that's found early rules out more of the rest.
inline fn Search.plan_next(edit self, placed: Size, score: Int, wanted: Int) {
  spec stage = (old self).stage(placed, score)

  proved require placed < @order.size and stage.is_sound()

  claim @is_back_at(old self, placed) and @plan(stage).is_sound()
  claim @plan(stage).reaches_all(@packed, wanted) by {
    misses_nothing(@plan(stage), @draft, @packed, wanted)
  }

  @draft.refresh(0)
  @allowance.spend_on_step(forks: placed - 2)
  @choose_next(placed, budget: wanted - score)
  @placements[placed].sort_by(placement => placement.cost)
}

// Offers the draft, which has all of the items. Returns whether it was kept.
fn Search.offer(self, score: Int, edit ties: Ties) -> Bool {
  spec stage = @stage(@order.size, score)

  proved require ties.names == @draft.names

  claim ties.improves_on(old ties)
  claim every target: Tree {
    if target.items() == ties.names and stage.grows_into(@packed, target) {
      ties.settles(target, @packed.score(whole(target)), @goal)
    }
  }

  // Putting a tree in standard form isn't proved to keep its shape, and a slip there would lose a
  // tie.
  tree = @draft.tree()
  if not @draft.is_drawn_as(tree) { panic("a draft's tree should have the draft's shape") }

  prove every target: Tree {
    if target.items() == ties.names and stage.grows_into(@packed, target) {
      score <= @packed.score(whole(target)) and (tree == target or not target.is_forked())
    }
  } by {
    costs_no_more_than_target(stage, @packed, target)
    if target.is_forked() { ends_at_the_target(stage, @packed, tree, target) }
  }

  ties.offer(tree, score)
}

// Puts the next item on a branch, grows every tree from there, and takes it off again.
fn Search.follow(edit self, placed: Size, score: Int, branch: End, edit ties: Ties) {
  spec stage = (old self).stage(placed, score)
  spec item = (old @order)[placed]

  proved require ties.names == @draft.names and placed < @order.size
  proved require stage.is_sound() and stage.links.may_add(stage.placed, item, branch)

  claim @is_back_at(old self, placed) and ties.improves_on(old ties)
  claim @order[placed] == item and @placements[placed] == (old @placements)[placed]
  claim @has_settled(stage.after(item, branch, 0), ties)

  stem = @draft.add_item(@order[placed], placed, branch)
  proof linking.stays_paired(stage.links, stage.placed, item, branch)
  proof linking.grows_by_four(stage.links, stage.placed, item)
  prove @stage(placed + 1, score) == stage.after(item, branch, 0)

  // allow(may-not-terminate): each level places one more item
  @grow(placed + 1, score, edit ties)
  prove @draft.links().other(stem + 1) == branch
    and @draft.links().other(stem + 2) == stage.links.other(branch)
  @draft.prune(stem)
}

// Picks the item whose cheapest place costs most, which uses up the budget soonest, and lists the
// places that it can afford. If some item can't afford any, there are none.
fn Search.choose_next(edit self, placed: Size, budget: Int) {
  proved require placed < @order.size

  claim identical(@draft, old @draft) and @is_back_at(old self, placed)
  claim are_placements(@placements[placed], @draft, @order[placed], budget)

  var highest = -1
  for position in placed..@order.size {
    invariant if position == placed {
      highest < 0
    } else {
      are_placements(@placements[placed], @draft, @order[placed], budget)
    }

    list_placements(@draft, @order[position], budget, edit @candidate, edit @allowance)
    cheapest = @candidate.min_by(placement => placement.cost)?.cost
    if cheapest is some(cost) and cost <= highest { continue }

    @order.swap(placed, position)
    swap(edit @placements[placed], edit @candidate)
    highest = cheapest else return
  }
}

fn list_placements(
  draft: Draft,
  item: Size,
  budget: Int,
  edit placements: List<Placement>,
  edit allowance: Allowance,
) {
  claim are_placements(placements, draft, item, budget)
  claim allowance.is_spent() or not (old allowance).is_spent()

  placements.clear()
  for branch in draft.branches {
    GraftCost { amount, blocks_read } = draft.graft_cost(item, branch, limit: budget)
    allowance.spend_on_try(blocks_read)
    if amount <= budget { placements.push(Placement { branch, cost: amount }) }
  }
}
