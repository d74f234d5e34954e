// What the code for lanes works out, in exact arithmetic.

part of profiles

pub spec fn is_bounded(rows: [Lanes]) -> Bool {
  every row in rows {
    every k in 0..lane_count { row[k] <= max_cost }
  }
}

pub spec fn cell(rows: [Lanes], state: Int, k: Int) -> Int {
  if 0 <= state < rows.size and 0 <= k < lane_count { rows[state][k] } else { 0 }
}

// The least that lane k of three profiles adds up to, in any of their first `count` rows.
pub spec fn least_sum(a: [Lanes], b: [Lanes], c: [Lanes], k: Int, count: Int) -> Int {
  decreases count

  claim 0 <= result <= u32.max_value()
  claim every state in 0..count {
    result <= cell(a, state, k) + cell(b, state, k) + cell(c, state, k)
  }

  claim result == u32.max_value() or any state in 0..count {
    result == cell(a, state, k) + cell(b, state, k) + cell(c, state, k)
  }

  if count <= 0 { return u32.max_value() }

  last = count - 1
  min(least_sum(a, b, c, k, last), cell(a, last, k) + cell(b, last, k) + cell(c, last, k))
}

// What a third profile adds to the least sum of two.
pub spec fn lane_increase(a: [Lanes], b: [Lanes], c: [Lanes], k: Int) -> Int {
  claim result >= 0
  claim if is_bounded(c) { result <= max_cost }

  least_sum(a, b, c, k, a.size) - least_sum(a, b, [], k, a.size)
}

pub spec fn rows_from<T: Exact>(rows: [T], start: Int, count: Int) -> [T] {
  if 0 <= start and 0 <= count and start + count <= rows.size {
    rows[start..start + count]
  } else {
    []
  }
}

pub spec fn joins_lanes(costs: [Lanes], a: [Lanes], b: [Lanes], out: [Lanes]) -> Bool {
  out.size == a.size and every from in 0..a.size {
    every k in 0..lane_count {
      out[from][k] == lane_increase(a, b, rows_from(costs, from * a.size, a.size), k)
    }
  }
}

pub spec fn lanes_increase(a: [Lanes], b: [Lanes], piece: [Lanes]) -> Int {
  claim result >= 0

  range_list(0, lane_count).sum(k => lane_increase(a, b, piece, k))
}
