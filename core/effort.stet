// How long branch and bound may go on. Its work is counted and not timed, so that it gives up at
// the same point on every machine.
//
// Effort is in nanoseconds, as measured on one machine. slow/certainty.stet tries the figures on
// traits of every kind.

import ./profiles { Layout }
import ./ties { Goal }

// The default limit then lasts six or seven seconds, and three or four more to check the ties.
const effort_per_try = 320
const tie_effort_per_try = 190

// Up to this many items, only the tries count, so that the default limit is always enough.
const few_items = 10

// How many rows of prices, and of all the views, a processor's caches can keep close at hand.
const cached_prices = 18_000
const cached_views = 112_000

pub type Allowance {
  try_limit: Size,
  goal: Goal,
  item_count: Size,
  // What a try takes, by how many blocks it reads.
  try_efforts: List<Size>,
  join_effort: Size,
  tries: Size = 0,
  effort: Size = 0,
}

pub fn Allowance.new(goal: Goal, try_limit: Size, item_count: Size, layout: Layout) -> Allowance {
  var try_effort: Size = 10, join_effort: Size = 0
  var try_efforts: List<Size> = [try_effort]
  for block in layout.bit_blocks {
    try_effort += 8 + block.state_count / 2 + 2 * block.extras.size
    join_effort += 1 + block.state_count
    try_efforts.push(try_effort)
  }

  price_rows = layout.lane_blocks.sum(block => block.costs.size)
  view_rows = 4 * item_count * layout.lane_blocks.sum(block => block.state_count)
  per_state: Size = if view_rows <= cached_views { 1 } else { 2 }
  for block in layout.lane_blocks {
    try_effort += 8 + per_state * block.state_count
    join_effort += per_state * block.state_count + price_effort(block.costs.size, price_rows)
    try_efforts.push(try_effort)
  }

  Allowance { try_limit, goal, item_count, try_efforts, join_effort }
}

// A row of prices takes longer to read as they outgrow the cache, up to two and a half times.
fn price_effort(rows: Size, all_rows: Size) -> Size {
  rows * all_rows.clamp(cached_prices, cached_prices * 5 / 2) / cached_prices
}

pub fn Allowance.is_spent(self) -> Bool {
  if @item_count <= few_items { return @tries > @try_limit }
  match @goal {
    :cheaper_trees => @tries > @try_limit or @effort / effort_per_try > @try_limit
    // Checking the ties gets all of its time, however quick its tries are.
    :every_tie => @effort / tie_effort_per_try > @try_limit
  }
}

// For trying an item on a branch.
pub fn Allowance.spend_on_try(edit self, blocks_read: Size) {
  @tries += 1
  @effort += @try_efforts[blocks_read]
}

// For bringing a partial tree up to date, which joins two views for each end of each fork.
pub fn Allowance.spend_on_step(edit self, forks: Size) { @effort += 300 + 3 * forks * @join_effort }

// For building a tree, only to find that it's a tie that changes nothing. Most of the work is in
// its bonds, if any item is set aside.
pub fn Allowance.spend_on_tie(edit self, has_bonds: Bool) {
  @effort += @item_count * if has_bonds { 550 } else { 140 }
}
