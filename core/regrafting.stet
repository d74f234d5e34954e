// Searches among many items, by pruning a piece of a tree and regrafting it elsewhere.

import random
import ./draft { Draft, End }
import ./fences { Fences, Move }
import ./group { Group }
import ./packing { Packed }
import ./profiles { Profile }
import ./scoring { pair_score }
import ./ties { Ties }
import ./tree { Tree }

// A branch that's yet to be tried, the other one that leaves its fork, and how far off that fork
// is.
type Visit { branch: End, sibling: End, depth: Size, fences_crossed: Size }

// How far a piece may move. The nearest moves just swap it with a piece across one branch. That's a
// branch of the core tree, so they go on past any set-aside items that join it.
pub type Reach = nearest | anywhere

// A tree and its score, which moves keep up to date.
pub type Climber {
  pub readonly draft: Draft,
  pub readonly score: Int,
  // At each depth of a walk away from a pruned piece, the profile of the tree that's behind it.
  behind: List<Profile>,
  visits: List<Visit> = [],
}

pub fn Climber.new(names: Frozen<List<Text>>, packed: Packed) -> Climber {
  proved require packed.is_ready() and packed.items.size == names.size

  Climber {
    draft: Draft(names, packed),
    score: 0,
    behind: List.filled(names.size, packed.items[0]),
  }
}

// Builds `starts` trees, improves each as far as it will go, and returns the best of them.
pub fn climb_from_random_starts(
  names: Frozen<List<Text>>,
  packed: Packed,
  starts: Size,
  tie_limit: Size,
  edit rng: random.Rng,
  aside: Group = Group(),
) -> Ties {
  require starts > 0
  proved require packed.is_ready() and packed.items.size == names.size

  claim result.names == names and result.bonds.aside == aside

  var climber = Climber(names, packed)
  climber.start_afresh(packed, edit rng)
  var ties = Ties(tie_limit, climber.draft.tree(), climber.score, aside)
  for _ in 1..starts {
    climber.start_afresh(packed, edit rng)
    ties.offer(climber.draft.tree(), climber.score)
  }

  ties
}

pub fn Climber.load(edit self, tree: Tree, score: Int) {
  @draft.load(tree)
  @score = score
}

// Adds the items in a random order, each where it costs least, and then climbs.
fn Climber.start_afresh(edit self, packed: Packed, edit rng: random.Rng) {
  proved require packed.is_ready()

  var order = List.filled_by(@draft.item_count(), item => Size(item))
  rng.shuffle(edit order)
  @draft.start_with(order[0], order[1])
  @score = pair_score(packed, order[0], order[1])
  for placed in 2..order.size {
    @draft.refresh(order[0])
    (branch, cost) = cheapest_graft(@draft, order[placed])
    @draft.add_item(order[placed], placed, branch)
    @score += cost
  }

  @draft.refresh(0)
  @climb()
}

fn cheapest_graft(draft: Draft, item: Size) -> (End, Int) {
  var best = draft.branches[0], lowest = Int.max_value()
  for branch in draft.branches {
    cost = draft.graft_cost(item, branch, limit: lowest - 1).amount
    if cost < lowest { (best, lowest) = (branch, cost) }
  }

  (best, lowest)
}

// Moves each piece in turn to its best place, until no move lowers the score.
pub fn Climber.climb(edit self) {
  first_stem = @draft.item_count()
  stem_count = @draft.across.size - first_stem
  fences = Fences.open(@draft)
  var turn = 0, tried_in_vain = 0

  // allow(may-not-terminate): the count starts again only when the score falls
  while tried_in_vain < stem_count {
    moves = @moves(first_stem + turn, :anywhere, least_saving: 1, fences)
    if moves.max_by(move => move.saving) is some(move) {
      @make(move)
      tried_in_vain = 0
    }

    tried_in_vain += 1
    turn = (turn + 1) % stem_count
  }
}

pub fn Climber.make(edit self, move: Move) {
  @draft.prune(move.stem)
  @draft.graft(move.stem, move.branch)
  @draft.refresh(0)
  @score -= move.saving
}

// This leaves the draft as it was, so its views stay right.
pub fn Climber.tree_after(edit self, move: Move) -> Tree {
  gap = @draft.prune(move.stem)
  @draft.graft(move.stem, move.branch)
  tree = @draft.tree()
  @draft.prune(move.stem)
  @draft.graft(move.stem, gap)
  tree
}

// The other places for the piece that a stem leads to, where it would save at least this much.
//
// The piece isn't really pruned. Views that face away from it don't include it, and a walk outward
// from its fork works out the others.
pub fn Climber.moves(
  edit self,
  stem: End,
  reach: Reach,
  least_saving: Int,
  fences: Fences,
) -> List<Move> {
  var moves = List<Move>()
  (left, right) = @draft.others(stem)
  (a, b) = (@draft.across[left], @draft.across[right])
  piece_end = @draft.across[stem]
  piece = @draft.views[piece_end]
  cost_now =
    @draft.layout.graft_cost(@draft.views[a], @draft.views[b], piece, Int.max_value()).amount
  limit = cost_now - least_saving
  if limit < 0 { return moves }

  for (ahead, other) in [(a, b), (b, a)] {
    if @draft.is_item(ahead) { continue }
    @behind[0].copy_from(@draft.views[other])
    plan_visits(@draft, ahead, 0, Int(fences.is_crossed(piece_end, ahead)), edit @visits)

    // allow(may-not-terminate): the walk only goes outward, so each branch is visited once
    while @visits.pop() is some(Visit { branch, sibling, depth, fences_crossed }) {
      beside = @draft.views[@draft.across[sibling]]
      @draft.layout.join(@behind[depth], beside, edit @behind[depth + 1])
      far_end = @draft.across[branch]
      cost =
        @draft.layout.graft_cost(@behind[depth + 1], @draft.views[far_end], piece, limit).amount
      if cost <= limit {
        moves.push(Move { stem, branch, saving: cost_now - cost, fences_crossed })
      }

      if @draft.is_item(far_end) or (reach is :nearest and fences.is_at_core_fork(branch)) {
        continue
      }

      crossed = fences_crossed + Int(fences.is_crossed(piece_end, far_end))
      plan_visits(@draft, far_end, depth + 1, crossed, edit @visits)
    }
  }

  moves
}

// Plans to try the two other branches of the fork that the walk has arrived at.
fn plan_visits(
  draft: Draft,
  arrival: End,
  depth: Size,
  fences_crossed: Size,
  edit visits: List<Visit>,
) {
  (left, right) = draft.others(arrival)
  visits.push(Visit { branch: left, sibling: right, depth, fences_crossed })
  visits.push(Visit { branch: right, sibling: left, depth, fences_crossed })
}

// For each item, how many branches it could rejoin without raising the tree's score, if it were cut
// off. That includes the one that it was on.
pub fn rejoin_counts(names: Frozen<List<Text>>, packed: Packed, tree: Tree) -> List<Int> {
  proved require packed.is_ready() and packed.items.size == names.size

  var climber = Climber(names, packed), counts = List<Int>()
  climber.draft.load(tree)
  fences = Fences.open(climber.draft)
  for item in 0..names.size {
    stem = climber.draft.across[item]
    counts.push(1 + climber.moves(stem, :anywhere, least_saving: 0, fences).size)
  }

  counts
}
