// Fast scoring for the search. A profile sums up a subtree as it looks from the branch that leads
// to it, and three profiles say exactly what it costs to graft a subtree onto a branch.
//
// Traits that each have one cost for all of their changes use Fitch's algorithm, 256 at a time. The
// others use Sankoff's, 16 at a time.

part proofs/bits, proofs/blocks, proofs/lanes, proofs/profiles

import ./clades { Clade, Site, score }
import ./traits { Cost, max_cost }

// How many traits a block of each kind holds.
pub const bit_count = 256
pub const lane_count = 16

// A bit for each trait of a block.
pub type Bits = [u64; 4]

// A cost for each trait of a block. None is above max_cost, so the sum of three never wraps.
pub type Lanes = [u32; lane_count]

// Each list has a row for each state of each block. A bit says that the state is among the cheapest
// for the subtree's root. A lane says how much more the subtree and its branch cost than they have
// to, if the far end of the branch has that state.
pub type Profile { pub readonly bits: List<Bits> = [], pub readonly lanes: List<Lanes> = [] }
  claim is_bounded(@lanes)

pub fn Profile.new() -> Profile { Profile {} }

pub fn Profile.add_bits(edit self, take rows: List<Bits>) {
  claim @bits == old @bits + rows

  @bits.append(rows)
}

pub fn Profile.add_lanes(edit self, take rows: List<Lanes>) {
  proved require is_bounded(rows)

  claim @lanes == old @lanes + rows

  @lanes.append(rows)
}

pub fn Profile.copy_from(edit self, other: Profile) {
  @bits.copy_from(other.bits)
  @lanes.copy_from(other.lanes)
}

// Something that's added to the cost of a change, in each of these traits.
pub data Extra { traits: Bits, cost: Cost }

// A block's sites are the traits that its bits or lanes stand for.
pub type BitBlock {
  pub readonly state_count: Size,
  // What a change costs in its cheapest trait.
  pub readonly cost: Cost,
  // These add up to how much more it costs in each of the others.
  pub readonly extras: List<Extra>,
  pub readonly sites: ProofOnly<List<Site>>,
}
  claim are_bit_sites(@sites, @state_count, @cost, @extras)

pub fn BitBlock.new(
  state_count: Size,
  cost: Cost,
  take extras: List<Extra>,
  take sites: ProofOnly<List<Site>>,
) -> BitBlock {
  proved require are_bit_sites(sites, state_count, cost, extras)

  BitBlock { state_count, cost, extras, sites }
}

pub type LaneBlock {
  pub readonly state_count: Size,
  // A row for each pair of states.
  pub readonly costs: List<Lanes>,
  pub readonly sites: ProofOnly<List<Site>>,
}
  claim are_lane_sites(@sites, @state_count, @costs)

pub fn LaneBlock.new(
  state_count: Size,
  take costs: List<Lanes>,
  take sites: ProofOnly<List<Site>>,
) -> LaneBlock {
  proved require are_lane_sites(sites, state_count, costs)

  LaneBlock { state_count, costs, sites }
}

// What a profile's rows mean.
pub data Layout { bit_blocks: List<BitBlock> = [], lane_blocks: List<LaneBlock> = [] }

pub spec fn Layout.sites(self) -> [Site] { bit_sites(@bit_blocks) + lane_sites(@lane_blocks) }

// Whether the profile sums up this clade, for every site. `joins_clades` shows that `join` keeps
// that true, and `grafts_clade` that `graft_cost` then gives just what the score rises by.
pub spec fn Layout.describes(self, profile: Profile, clade: Clade) -> Bool {
  (every at, block in @bit_blocks { block.describes(@bit_rows(profile.bits, at), clade) })
    and every at, block in @lane_blocks { block.describes(@lane_rows(profile.lanes, at), clade) }
}

// The profile of nothing at all, which fits every state.
pub fn Layout.blank(self) -> Profile {
  claim @describes(result, :nothing)

  var bits = List<Bits>(), lanes = List<Lanes>()
  for at, block in @bit_blocks {
    invariant bits.size == @bits_before(at) and every row in bits {
      every k in 0..4 { row[k] == u64.max_value() }
    }

    bits.grow_by(block.state_count, [u64.max_value(); 4])
  }

  for at, block in @lane_blocks {
    invariant lanes.size == @lanes_before(at) and every row in lanes {
      every k in 0..lane_count { row[k] == 0 }
    }

    lanes.grow_by(block.state_count, [0; lane_count])
  }

  prove every at, block in @bit_blocks { block.describes(@bit_rows(bits, at), :nothing) } by {
    prove @bits_before(at) + block.state_count <= @bits_before(@bit_blocks.size)
  }

  prove every at, block in @lane_blocks { block.describes(@lane_rows(lanes, at), :nothing) } by {
    prove @lanes_before(at) + block.state_count <= @lanes_before(@lane_blocks.size)
  }

  Profile { bits, lanes }
}

// Sets `out` to the profile of the subtree whose two halves are `a` and `b`.
pub simd fn Layout.join(self, a: Profile, b: Profile, edit out: Profile) {
  claim @joins(a, b, out)

  var start = 0
  for at, block in @bit_blocks {
    invariant start == @bits_before(at)
    invariant every done in 0..at {
      joins_bits(@bit_rows(a.bits, done), @bit_rows(b.bits, done), @bit_rows(out.bits, done))
    }

    end = start + block.state_count
    join_bits(a.bits[start..end], b.bits[start..end], edit out.bits[start..end])
    start = end
  }

  start = 0
  for at, block in @lane_blocks {
    invariant start == @lanes_before(at) and is_bounded(out.lanes)
    invariant every done in 0..at {
      joins_lanes(
        @lane_blocks[done].costs,
        @lane_rows(a.lanes, done),
        @lane_rows(b.lanes, done),
        @lane_rows(out.lanes, done),
      )
    }

    end = start + block.state_count
    join_lanes(block.costs, a.lanes[start..end], b.lanes[start..end], edit out.lanes[start..end])
    start = end
  }
}

// What a graft adds to the score, and how many blocks had to be read to tell.
pub data GraftCost { amount: Int, blocks_read: Size }

// What it costs to graft `piece` onto the branch between `a` and `b`. Once the amount is known to
// be above `limit`, it stops reading, so the amount may be any number above `limit`.
pub simd fn Layout.graft_cost(
  self,
  a: Profile,
  b: Profile,
  piece: Profile,
  limit: Int,
) -> GraftCost {
  claim result.amount == @increase(a, b, piece) or limit < result.amount <= @increase(a, b, piece)

  var total = 0, start = 0
  for at, block in @bit_blocks {
    invariant start == @bits_before(at) and total == @bit_increase(a, b, piece, at)

    end = start + block.state_count
    (found, count) = find_misfits(a.bits[start..end], b.bits[start..end], piece.bits[start..end])
    total += count * block.cost
    prove total
      <= @bit_increase(a, b, piece, at + 1)
      <= @bit_increase(a, b, piece, @bit_blocks.size)
    if total > limit { return GraftCost { amount: total, blocks_read: at + 1 } }
    total += extra_cost(found, block.extras)
    prove total == @bit_increase(a, b, piece, at + 1)
    if total > limit { return GraftCost { amount: total, blocks_read: at + 1 } }
    start = end
  }

  spec for_bits = total
  start = 0
  for at, block in @lane_blocks {
    invariant start == @lanes_before(at) and total == for_bits + @lane_increase(a, b, piece, at)

    end = start + block.state_count
    total += lane_cost(a.lanes[start..end], b.lanes[start..end], piece.lanes[start..end])
    prove total - for_bits
      == @lane_increase(a, b, piece, at + 1)
      <= @lane_increase(a, b, piece, @lane_blocks.size)
    if total > limit {
      return GraftCost { amount: total, blocks_read: @bit_blocks.size + at + 1 }
    }

    start = end
  }

  GraftCost { amount: total, blocks_read: @bit_blocks.size + @lane_blocks.size }
}

// Where the halves agree on some states, those are the cheapest. Elsewhere, either half's will do.
inline fn join_bits(a: [Bits], b: [Bits], edit out: [Bits]) {
  require b.size == a.size, out.size == a.size

  claim joins_bits(a, b, out)

  var agree: Bits = [0; 4]
  for state in 0..a.size {
    invariant every k in 0..4 { agree[k] == agreement(a, b, b, k, state) }

    for k in 0..4 { agree[k] |= a[state][k] & b[state][k] }
  }

  for state in 0..a.size {
    var row: Bits = [0; 4]
    for k in 0..4 {
      row[k] = (a[state][k] & b[state][k]) | (~agree[k] & (a[state][k] | b[state][k]))
    }

    out[state] = row
  }

  proof joins_by_bits(a, b, out)
}

// The traits in which the piece has no state in common with the join of `a` and `b`, and their
// number.
inline fn find_misfits(a: [Bits], b: [Bits], piece: [Bits]) -> (Bits, Int) {
  require b.size == a.size, piece.size == a.size

  claim result.0 == misfit_bits(a, b, piece) and result.1 == misfits(a, b, piece, bit_count)

  var agree: Bits = [0; 4], fits_both: Bits = [0; 4], fits_either: Bits = [0; 4]
  for state in 0..a.size {
    invariant every k in 0..4 {
      agree[k] == agreement(a, b, b, k, state)
        and fits_both[k] == agreement(a, b, piece, k, state)
        and fits_either[k] == agreement(a, a, piece, k, state) | agreement(b, b, piece, k, state)
    }

    for k in 0..4 {
      both = a[state][k] & b[state][k]
      agree[k] |= both
      fits_both[k] |= both & piece[state][k]
      fits_either[k] |= (a[state][k] | b[state][k]) & piece[state][k]
    }
  }

  var found: Bits = [0; 4], count = 0
  for k in 0..4 {
    invariant count == misfits(a, b, piece, k * 64)
    invariant every done in 0..k { found[done] == misfit_word(a, b, piece, done) }

    proof counts_a_word(a, b, piece, k, 64)
    found[k] = ~(fits_both[k] | (~agree[k] & fits_either[k]))
    count += found[k].count_ones()
  }

  (found, count)
}

// What the extras add to a change in each of the traits that were found.
inline fn extra_cost(found: Bits, extras: [Extra]) -> Int {
  claim result == extras_of(found, extras, bit_count)

  var total = 0
  for done, extra in extras {
    // The code adds up one extra at a time, where the claim adds up one trait at a time.
    invariant total == extras_of(found, extras[..done], bit_count)

    var count = 0
    for k in 0..4 {
      invariant count == overlap(found, extra.traits, k * 64)

      proof overlaps_a_word(found, extra.traits, k, 64)
      count += (found[k] & extra.traits[k]).count_ones()
    }

    proof adds_an_extra(found, extras[..done + 1], bit_count)
    total += count * extra.cost
  }

  total
}

inline fn join_lanes(costs: [Lanes], a: [Lanes], b: [Lanes], edit out: [Lanes]) {
  require b.size == a.size, out.size == a.size
  proved require is_bounded(costs) and is_bounded(a) and is_bounded(b)

  claim joins_lanes(costs, a, b, out) and is_bounded(out)

  lowest = lowest_sum(a, b)
  for from in 0..a.size {
    costs_from = costs[from * a.size..][..a.size]
    var row: Lanes = [u32.max_value(); lane_count]
    for to in 0..a.size {
      invariant every k in 0..lane_count { row[k] == least_sum(a, b, costs_from, k, to) }

      for k in 0..lane_count {
        row[k] = min(row[k], costs_from[to][k] +% a[to][k] +% b[to][k])
      }
    }

    for k in 0..lane_count {
      invariant every j in 0..lane_count {
        row[j]
          == if j < k {
            lane_increase(a, b, costs_from, j)
          } else {
            least_sum(a, b, costs_from, j, a.size)
          }
      }

      row[k] = row[k] -% lowest[k]
    }

    out[from] = row
  }
}

inline fn lane_cost(a: [Lanes], b: [Lanes], piece: [Lanes]) -> Int {
  require b.size == a.size, piece.size == a.size
  proved require is_bounded(a) and is_bounded(b) and is_bounded(piece)

  claim result == lanes_increase(a, b, piece)

  var before: Lanes = [u32.max_value(); lane_count], after: Lanes = [u32.max_value(); lane_count]
  for state in 0..a.size {
    invariant every k in 0..lane_count {
      before[k] == least_sum(a, b, [], k, state) and after[k] == least_sum(a, b, piece, k, state)
    }

    for k in 0..lane_count {
      both = a[state][k] +% b[state][k]
      before[k] = min(before[k], both)
      after[k] = min(after[k], both +% piece[state][k])
    }
  }

  var total = 0
  for k in 0..lane_count {
    invariant total == range_list(0, k).sum(j => lane_increase(a, b, piece, j))

    total += after[k] -% before[k]
  }

  total
}

inline fn lowest_sum(a: [Lanes], b: [Lanes]) -> Lanes {
  require b.size == a.size
  proved require is_bounded(a) and is_bounded(b)

  claim every k in 0..lane_count { result[k] == least_sum(a, b, [], k, a.size) }

  var lowest: Lanes = [u32.max_value(); lane_count]
  for state in 0..a.size {
    for k in 0..lane_count { lowest[k] = min(lowest[k], a[state][k] +% b[state][k]) }
  }

  lowest
}
