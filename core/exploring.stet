// Searches around the best trees, for more that tie and for better ones beyond those.

import ./draft { End }
import ./fences { Fences, Move }
import ./group { Group }
import ./packing { Packed }
import ./regrafting { Climber, Reach }
import ./ties { Ties }
import ./tree { Tree }

type Explorer {
  // It has the tree that's being explored, which is called the center.
  climber: Climber,
  // What the ties share, as it lies in the center. `offer` keeps it up to date.
  fences: Fences,
  // The trees that `ties` has kept, and that haven't been explored yet.
  waiting: List<Tree> = [],
}

fn Explorer.new(names: Frozen<List<Text>>, packed: Packed) -> Explorer {
  proved require packed.is_ready() and packed.items.size == names.size

  climber = Climber(names, packed)
  Explorer { fences: Fences.open(climber.draft), climber }
}

// Tries moves of the best trees. The newest comes first, since that leads furthest away. After
// `tie_limit` trees of a score, it only tries the nearest moves. Those are quick, and they break
// any grouping whose branch has no change to pay for.
pub fn explore_ties(names: Frozen<List<Text>>, packed: Packed, tie_limit: Size, edit ties: Ties) {
  proved require ties.names == names and packed.is_ready() and packed.items.size == names.size

  claim ties.improves_on(old ties)

  var explorer = Explorer(names, packed), explored = 0
  explorer.waiting = ties.trees.keys()

  // allow(may-not-terminate): a tree only waits once, and `ties` takes only so many of each score
  while explorer.waiting.pop() is some(center) {
    reach: Reach = if explored < tie_limit { :anywhere } else { :nearest }
    explored += 1
    if explorer.explore(center, reach, edit ties) is some(improvement) {
      explorer.start_again_after(improvement, edit ties)
      explored = 0
    }
  }
}

// Offers the ties that are one move from a best tree. If it meets a move that would lower the
// score, it stops and returns that.
fn Explorer.explore(edit self, center: Tree, reach: Reach, edit ties: Ties) -> Move? {
  proved require ties.names == @climber.draft.names

  claim ties.improves_on(old ties) and @climber.draft.names == old @climber.draft.names

  @climber.load(center, ties.score)
  @fences = Fences(@climber.draft, center, ties)
  for stem in @climber.draft.item_count()..@climber.draft.across.size {
    moves = if @fences.is_set_aside(@climber.draft.across[stem]) {
      @set_aside_moves(stem, center, edit ties)
    } else {
      @climber.moves(stem, reach, least_saving: 0, @fences)
    }

    for move in moves {
      if move.saving > 0 { return move }

      // Ties can be very many, so this is much quicker than building each for `ties` to refuse.
      if ties.is_overflowing and not @fences.are_broken_by(move) { continue }
      @offer(@climber.tree_after(move), center, edit ties)
    }
  }

  none
}

// Climbs on from a move that lowers the score. That beats all of the trees that were waiting.
fn Explorer.start_again_after(edit self, improvement: Move, edit ties: Ties) {
  proved require ties.names == @climber.draft.names

  claim ties.improves_on(old ties) and @climber.draft.names == old @climber.draft.names

  @climber.make(improvement)
  @climber.climb()
  ties.offer(@climber.draft.tree(), @climber.score)
  @waiting = ties.trees.keys()
}

// Offers a tree that ties with the center, and returns whether it was kept. The climber has to have
// the center.
fn Explorer.offer(edit self, take tie: Tree, center: Tree, edit ties: Ties) -> ignorable Bool {
  proved require tie.items() == ties.names

  claim ties.improves_on(old ties) and @climber.draft.names == old @climber.draft.names

  if not ties.offer(tie, @climber.score) { return false }
  @waiting.push(tie)
  @fences = Fences(@climber.draft, center, ties)
  true
}

// The moves to try for a set-aside piece, which may always go anywhere, so that its place rules out
// no tie. If it can leave its place, others may too, so they're all scattered first.
fn Explorer.set_aside_moves(edit self, stem: End, center: Tree, edit ties: Ties) -> List<Move> {
  proved require ties.names == @climber.draft.names

  claim ties.improves_on(old ties) and @climber.draft.names == old @climber.draft.names

  var moves = @climber.moves(stem, :anywhere, least_saving: 0, @fences)
  if moves.any(move => move.fences_crossed > 0) {
    @scatter(center, edit ties)
    moves = @climber.moves(stem, :anywhere, least_saving: 0, @fences)
  }

  // A far move shows all that those on the way to it would, so fewer trees have to be kept.
  moves.reverse()
  moves
}

// Offers ties in which many set-aside pieces have left their places at once, until none can. With a
// tree for each move, there would be as many as the pieces times the core's branches.
fn Explorer.scatter(edit self, center: Tree, edit ties: Ties) {
  proved require ties.names == @climber.draft.names

  claim ties.improves_on(old ties) and @climber.draft.names == old @climber.draft.names

  // allow(may-not-terminate): `ties` takes only so many trees of each score
  loop {
    @leave_places()
    scattered = @climber.draft.tree()
    @climber.load(center, ties.score)
    if not @offer(scattered, center, edit ties) { return }
  }
}

// Moves each set-aside piece in turn across as many fences as it can, without changing the score.
fn Explorer.leave_places(edit self) {
  var moved = Group()
  for piece in 0..@climber.draft.across.size {
    if not @fences.is_set_aside(piece) or moved.has_any(@fences.items_of(piece)) { continue }
    tied_moves = @climber.moves(@climber.draft.across[piece], :anywhere, least_saving: 0, @fences)
      .filter(move => move.saving == 0)
    if tied_moves.max_by(move => move.fences_crossed) is some(move) and move.fences_crossed > 0 {
      @climber.make(move)
      moved.add_all(@fences.items_of(piece))
    }
  }
}
