// Splits what a block's traits cost, above the cheapest one, into a few extras that they share.

import ./profiles { Bits, Extra, bit_count, extra_at, is_set }
import ./traits { Cost }

// Extras that add up to these amounts. Each one at least halves the largest that's left, and uses
// up one of the different amounts, so there are only a few.
pub fn extras_for(amounts: [Cost]) -> List<Extra> {
  proved require amounts.size <= bit_count

  claim every position in 0..bit_count {
    extra_at(result, position) == (amounts.get(position) else 0)
  }

  var extras = List<Extra>(), left = copy amounts

  // allow(may-not-terminate): the largest amount that's left falls each time
  while left.max() is some(largest) and largest > 0 {
    invariant left.size == amounts.size and every position in 0..bit_count {
      extra_at(extras, position) + (left.get(position) else 0) == (amounts.get(position) else 0)
    }

    cost = left.filter(amount => amount > largest / 2).min() else panic("the largest is one")
    extras.push(Extra { traits: at_least(left, cost), cost })
    left = left.map(amount => if amount >= cost { Cost(amount - cost) } else { amount })
  }

  extras
}

// A bit for each amount that's at least this much.
fn at_least(amounts: [Cost], least: Cost) -> Bits {
  proved require amounts.size <= bit_count

  claim every position in 0..bit_count {
    is_set(result, position) == (position < amounts.size and amounts[position] >= least)
  }

  var row: Bits = [0; 4]
  for position, amount in amounts {
    if amount >= least { row[position / 64] |= u64(1) << (position % 64) }
  }

  row
}
