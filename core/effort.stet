// How long branch and bound may go on. Its work is counted and not timed, so that it gives up at
// the same point on every machine.
//
// Effort is in nanoseconds, as measured on one machine. slow/certainty.stet tries the figures on
// traits of every kind. Changing any of them changes answers: a search gives up at another point,
// and so may have another certainty, other trees or another score. tests/limits.tests and
// test/limits.stet pin some of those points.

import ./profiles { BitBlock, Layout }
import ./ties { Goal }

// The effort that each unit of `try_limit` buys. The default limit then lasts six or seven seconds,
// and three or four more to check the ties.
const effort_for_cheaper_trees = 320
const effort_for_every_tie = 190

// Up to this many items, only the tries count, so that the default limit is always enough.
const few_items = 10

// What it takes to try an item on a branch, and to start on each block that the try reads.
const effort_per_try = 10
const effort_per_block_read = 8

// In a block of bits, a try reads this many rows in a nanosecond, and then goes through the extras.
const bit_rows_per_effort = 2
const effort_per_extra = 2

// A join takes a nanosecond for each row of a block of bits, and this much to start on the block.
const effort_per_bit_block_joined = 1

// A row of lanes takes longer to read once the views outgrow the processor's caches.
const cached_view_rows = 112_000
const effort_per_cached_row = 1
const effort_per_uncached_row = 2

// A row of prices takes a nanosecond while they all fit, and then longer in proportion to their
// number, up to two and a half times.
const cached_price_rows = 18_000
const slowest_price_rows = 45_000

// What it takes to bring a partial tree up to date, apart from joining its views.
const effort_per_step = 300

// What it takes to build a tie and compare it, for each item. Most of the work is in its bonds, if
// any item is set aside.
const tie_effort_per_item = 140
const bonded_tie_effort_per_item = 550

// A draft has a view for each end. That's one for each item, and three for each of about as many
// forks.
const views_per_fork = 3
const views_per_item = 1 + views_per_fork

const unlimited = Int.max_value()

// The most that a search may spend.
type Budget { tries: Int = unlimited, effort: Int = unlimited }

fn Budget.new(goal: Goal, try_limit: Size, item_count: Size) -> Budget {
  if item_count <= few_items { return Budget { tries: try_limit } }
  match goal {
    :cheaper_trees => Budget {
      tries: try_limit,
      effort: effort_of(try_limit, effort_for_cheaper_trees),
    }
    // Checking the ties gets all of its time, however quick its tries are.
    :every_tie => Budget { effort: effort_of(try_limit, effort_for_every_tie) }
  }
}

// The most effort that rounds down to `try_limit` units. If that's too large for an Int, no search
// could spend it.
fn effort_of(try_limit: Int, unit: Int) -> Int {
  (try_limit + 1).checked_mul(unit).map(too_much => too_much - 1) else unlimited
}

pub type Allowance {
  budget: Budget,
  item_count: Size,
  // What a try takes, by how many blocks it reads.
  try_efforts: List<Size>,
  join_effort: Size,
  tries: Size = 0,
  effort: Size = 0,
}

pub fn Allowance.new(goal: Goal, try_limit: Size, item_count: Size, layout: Layout) -> Allowance {
  var try_effort: Size = effort_per_try, join_effort: Size = 0
  var try_efforts: List<Size> = [try_effort]
  for block in layout.bit_blocks {
    try_effort += effort_per_block_read + bit_effort(block)
    join_effort += effort_per_bit_block_joined + block.state_count
    try_efforts.push(try_effort)
  }

  price_rows = layout.lane_blocks.sum(block => block.costs.size)
  view_rows = views_per_item * item_count * layout.lane_blocks.sum(block => block.state_count)
  for block in layout.lane_blocks {
    try_effort += effort_per_block_read + lane_effort(block.state_count, view_rows)
    join_effort += lane_effort(block.state_count, view_rows)
      + price_effort(block.costs.size, price_rows)
    try_efforts.push(try_effort)
  }

  Allowance { budget: Budget(goal, try_limit, item_count), item_count, try_efforts, join_effort }
}

fn bit_effort(block: BitBlock) -> Size {
  block.state_count / bit_rows_per_effort + effort_per_extra * block.extras.size
}

fn lane_effort(rows: Size, all_rows: Size) -> Size {
  rows * if all_rows <= cached_view_rows { effort_per_cached_row } else { effort_per_uncached_row }
}

fn price_effort(rows: Size, all_rows: Size) -> Size {
  rows * all_rows.clamp(cached_price_rows, slowest_price_rows) / cached_price_rows
}

pub fn Allowance.is_spent(self) -> Bool { @tries > @budget.tries or @effort > @budget.effort }

// For trying an item on a branch.
pub fn Allowance.spend_on_try(edit self, blocks_read: Size) {
  @tries += 1
  @effort += @try_efforts[blocks_read]
}

// For bringing a partial tree up to date, which works out each fork's views by a join.
pub fn Allowance.spend_on_step(edit self, forks: Size) {
  @effort += effort_per_step + views_per_fork * forks * @join_effort
}

// For building a tree, only to find that it's a tie that changes nothing.
pub fn Allowance.spend_on_tie(edit self, has_bonds: Bool) {
  @effort += @item_count * if has_bonds { bonded_tie_effort_per_item } else { tie_effort_per_item }
}
