// What the code for bits works out, one trait at a time.

part of profiles

pub spec fn is_set(row: Bits, position: Int) -> Bool {
  0 <= position < bit_count and has_bit(row[position / 64], position % 64)
}

// Whether the state is among the cheapest, for the trait at `position`.
pub spec fn fits(rows: [Bits], state: Int, position: Int) -> Bool {
  0 <= state < rows.size and is_set(rows[state], position)
}

// Whether one of the first `count` states fits all three.
pub spec fn agrees(a: [Bits], b: [Bits], c: [Bits], position: Int, count: Int) -> Bool {
  any state in 0..count {
    fits(a, state, position) and fits(b, state, position) and fits(c, state, position)
  }
}

pub spec fn fits_join(a: [Bits], b: [Bits], state: Int, position: Int) -> Bool {
  if agrees(a, b, b, position, a.size) {
    fits(a, state, position) and fits(b, state, position)
  } else {
    fits(a, state, position) or fits(b, state, position)
  }
}

pub spec fn joins_bits(a: [Bits], b: [Bits], out: [Bits]) -> Bool {
  out.size == a.size and every state in 0..a.size {
    every position in 0..bit_count {
      fits(out, state, position) == fits_join(a, b, state, position)
    }
  }
}

pub spec fn is_misfit(a: [Bits], b: [Bits], piece: [Bits], position: Int) -> Bool {
  not any state in 0..a.size {
    fits_join(a, b, state, position) and fits(piece, state, position)
  }
}

pub spec fn misfits(a: [Bits], b: [Bits], piece: [Bits], end: Int) -> Int {
  claim result >= 0

  range_list(0, end).count(position => is_misfit(a, b, piece, position))
}

// Word k of what the first `count` rows of three profiles agree on.
spec fn agreement(a: [Bits], b: [Bits], c: [Bits], k: Int, count: Int) -> u64 {
  decreases count

  if not 0 <= k < 4 or not 0 < count <= min(a.size, min(b.size, c.size)) { return 0 }

  last = count - 1
  agreement(a, b, c, k, last) | (a[last][k] & b[last][k] & c[last][k])
}

proof fn agreement_by_bits(a: [Bits], b: [Bits], c: [Bits], position: Int, count: Int) {
  require 0 <= position < bit_count, 0 <= count <= a.size, a.size == b.size == c.size
  decreases count

  claim has_bit(agreement(a, b, c, position / 64, count), position % 64)
    == agrees(a, b, c, position, count)

  if count > 0 { agreement_by_bits(a, b, c, position, count - 1) }
}

spec fn joined_word(a: u64, b: u64, agree: u64) -> u64 { (a & b) | (~agree & (a | b)) }

proof fn joins_by_bits(a: [Bits], b: [Bits], out: [Bits]) {
  require a.size == b.size == out.size
  require every state in 0..a.size {
    every k in 0..4 {
      out[state][k] == joined_word(a[state][k], b[state][k], agreement(a, b, b, k, a.size))
    }
  }

  claim joins_bits(a, b, out)

  prove every state in 0..a.size {
    every position in 0..bit_count {
      fits(out, state, position) == fits_join(a, b, state, position)
    }
  } by {
    agreement_by_bits(a, b, b, position, a.size)
  }
}

spec fn misfit_word(a: [Bits], b: [Bits], piece: [Bits], k: Int) -> u64 {
  either = agreement(a, a, piece, k, a.size) | agreement(b, b, piece, k, a.size)
  ~(agreement(a, b, piece, k, a.size) | (~agreement(a, b, b, k, a.size) & either))
}

spec fn misfit_bits(a: [Bits], b: [Bits], piece: [Bits]) -> Bits {
  [
    misfit_word(a, b, piece, 0),
    misfit_word(a, b, piece, 1),
    misfit_word(a, b, piece, 2),
    misfit_word(a, b, piece, 3),
  ]
}

proof fn finds_a_misfit(a: [Bits], b: [Bits], piece: [Bits], position: Int) {
  require a.size == b.size == piece.size, 0 <= position < bit_count

  claim has_bit(misfit_word(a, b, piece, position / 64), position % 64)
    == is_misfit(a, b, piece, position)

  agreement_by_bits(a, b, b, position, a.size)
  agreement_by_bits(a, b, piece, position, a.size)
  agreement_by_bits(a, a, piece, position, a.size)
  agreement_by_bits(b, b, piece, position, a.size)
}

proof fn counts_a_word(a: [Bits], b: [Bits], piece: [Bits], k: Int, bits: Int) {
  require a.size == b.size == piece.size, 0 <= k < 4, 0 <= bits <= 64
  decreases bits

  claim misfits(a, b, piece, k * 64 + bits)
    == misfits(a, b, piece, k * 64) + count_ones(misfit_word(a, b, piece, k), bits)

  if bits > 0 {
    counts_a_word(a, b, piece, k, bits - 1)
    position = k * 64 + bits - 1
    finds_a_misfit(a, b, piece, position)
  }
}

// What the extras add to a change in one trait.
pub spec fn extra_at(extras: [Extra], position: Int) -> Int {
  claim result >= 0

  extras.sum(extra => if is_set(extra.traits, position) { Int(extra.cost) } else { 0 })
}

// What they add for all of the traits that were found, up to `end`.
spec fn extras_of(found: Bits, extras: [Extra], end: Int) -> Int {
  decreases end

  claim result >= 0

  if end <= 0 { return 0 }

  last = end - 1
  extras_of(found, extras, last) + if is_set(found, last) { extra_at(extras, last) } else { 0 }
}

spec fn overlap(a: Bits, b: Bits, end: Int) -> Int {
  range_list(0, end).count(position => is_set(a, position) and is_set(b, position))
}

proof fn overlaps_a_word(a: Bits, b: Bits, k: Int, bits: Int) {
  require 0 <= k < 4, 0 <= bits <= 64
  decreases bits

  claim overlap(a, b, k * 64 + bits) == overlap(a, b, k * 64) + count_ones(a[k] & b[k], bits)

  if bits > 0 {
    overlaps_a_word(a, b, k, bits - 1)
    position = k * 64 + bits - 1
    prove has_bit(a[k] & b[k], bits - 1) == (is_set(a, position) and is_set(b, position))
  }
}

proof fn adds_an_extra(found: Bits, extras: [Extra], end: Int) {
  require not extras.is_empty(), end >= 0
  decreases end

  spec last = extras.size - 1

  claim extras_of(found, extras, end)
    == extras_of(found, extras[..last], end)
      + overlap(found, extras[last].traits, end) * extras[last].cost

  if end > 0 { adds_an_extra(found, extras, end - 1) }
}
