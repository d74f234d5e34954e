// Why the search may add states to a trait, drop some, or treat its costs as all the same, and
// still get the same scores. Nothing here is built.

import ./clades { Clade, Site }

// The sum of the weights of a clade's items.
pub spec fn weight(clade: Clade, weights: [Int]) -> Int {
  claim if every each in weights { each >= 0 } { result >= 0 }
  claim if every each in weights { each == 0 } { result == 0 }

  match clade {
    :nothing => 0
    :item(item) => weights.get(item) else 0
    :fork(a, b) => weight(a, weights) + weight(b, weights)
  }
}

pub proof fn weighs_everything(clade: Clade, weights: [Int]) {
  require clade.has_all(weights.size)
  decreases weights.size

  claim weight(clade, weights) == weights.sum()

  if not weights.is_empty() {
    weighs_everything(clade, weights[..weights.size - 1])
    weighs_one_more(clade, weights)
  }
}

proof fn weighs_one_more(clade: Clade, weights: [Int]) {
  require not weights.is_empty()

  spec last = weights.size - 1

  claim weight(clade, weights) == weight(clade, weights[..last]) + clade.uses(last) * weights[last]

  if clade is :fork(a, b) {
    weighs_one_more(a, weights)
    weighs_one_more(b, weights)
  }
}

// Whether `y` can copy any history of `x`, by giving each state's node the state that `copies`
// lists for it, and pay no more than a fee for each item.
pub spec fn can_copy(x: Site, y: Site, copies: [Int], fees: [Int]) -> Bool {
  x.count > 0
    and copies.size == x.count
    and x.observed.size == y.observed.size == fees.size
    and (every from, copied in copies {
      0 <= copied < y.count
        and every to in 0..x.count { y.cost(copied, copies[to]) <= x.cost(from, to) }
    })
    and every item, fee in fees {
      every from, copied in copies {
        y.reach(:item(item), copied) <= x.reach(:item(item), from) + fee
      }
    }
}

pub proof fn copies_a_clade(x: Site, y: Site, copies: [Int], fees: [Int], clade: Clade, from: Int) {
  require can_copy(x, y, copies, fees), 0 <= from < x.count

  claim y.reach(clade, copies[from]) <= x.reach(clade, from) + weight(clade, fees)

  if clade is :fork(a, b) {
    to = x.turn(a, b, from)
    clades.reaches_a_fork(y, a, b, copies[from])
    copies_a_clade(x, y, copies, fees, a, to)
    copies_a_clade(x, y, copies, fees, b, to)
  }
}

proof fn costs_no_more(x: Site, y: Site, copies: [Int], clade: Clade) {
  spec fees = x.observed.map(_ => 0)

  require can_copy(x, y, copies, fees)

  claim y.least(clade) <= x.least(clade)

  copies_a_clade(x, y, copies, fees, clade, x.root(clade))
}

// More states change nothing, if they're copies of the last or if all changes cost the same.
pub proof fn may_pad(site: Site, count: Int, clade: Clade) {
  require site.is_valid(), count >= site.count
  require match site.prices {
    :even(cost) => cost >= 0
    :listed(costs) => costs.size == site.count
  }

  spec padded = Site { ..site, count }

  claim padded.least(clade) == site.least(clade)

  costs_no_more(site, padded, range_list(0, site.count), clade)
  costs_no_more(padded, site, range_list(0, count).map(state => min(state, site.count - 1)), clade)
}

pub proof fn is_free(site: Site, clade: Clade) {
  require site.is_valid(), site.count == 1 or site.prices == :even(0) or site.observed.is_empty()

  claim site.least(clade) == 0 and site.reach(clade, 0) == 0

  clades.is_smooth(site, clade, site.root(clade), 0)
  if clade is :fork(a, b) {
    is_free(site, a)
    is_free(site, b)
    clades.reaches_a_fork(site, a, b, 0)
  }
}

pub spec fn evened(site: Site, cost: Int) -> Site { Site { ..site, prices: :even(cost) } }

pub proof fn is_even_already(site: Site, cost: Int, clade: Clade) {
  require site.is_valid()
  require every from in 0..site.count {
    every to in 0..from { site.cost(from, to) == cost }
  }

  claim evened(site, cost).least(clade) == site.least(clade)

  prove every item in 0..site.observed.size {
    every from in 0..site.count {
      site.reach(:item(item), from) == evened(site, cost).reach(:item(item), from)
    }
  }

  costs_no_more(site, evened(site, cost), range_list(0, site.count), clade)
  costs_no_more(evened(site, cost), site, range_list(0, site.count), clade)
}

pub spec fn has_only(site: Site, x: Int, y: Int) -> Bool {
  0 <= x < site.count and 0 <= y < site.count and every known in site.observed {
    if known is some(state) { state == x or state == y }
  }
}

// If the items have just two states, no third one helps.
pub proof fn needs_no_third(site: Site, x: Int, y: Int, clade: Clade) {
  require site.is_valid(), has_only(site, x, y)

  spec even = evened(site, site.cost(x, y))

  claim even.least(clade) == site.least(clade)

  costs_no_more(
    even,
    site,
    range_list(0, site.count).map(state => if state == x { x } else { y }),
    clade,
  )
  pays_for_two(site, x, y, clade, site.root(clade))
}

// A clade costs at least what it would with even costs, and the way to the state that it then
// needs.
proof fn pays_for_two(site: Site, x: Int, y: Int, clade: Clade, from: Int) {
  require site.is_valid(), has_only(site, x, y), 0 <= from < site.count

  spec even = evened(site, site.cost(x, y))

  claim even.fits(clade, x) or even.fits(clade, y)
  claim site.reach(clade, from)
    >= even.least(clade)
      + (if even.fits(clade, x) { 0 } else { site.cost(from, y) })
      + if even.fits(clade, y) { 0 } else { site.cost(from, x) }

  cost = site.cost(x, y)
  if clade is :fork(a, b) {
    to = site.turn(a, b, from)
    clades.reaches_a_fork(site, a, b, from)
    pays_for_two(site, x, y, a, to)
    pays_for_two(site, x, y, b, to)
    clades.is_one_change_away(even, cost, a)
    clades.is_one_change_away(even, cost, b)
    clades.follows_fitch(even, cost, a, b)
    prove site.cost(from, x) <= site.cost(from, to) + site.cost(to, x)
    prove site.cost(from, y) <= site.cost(from, to) + site.cost(to, y)
    prove cost <= site.cost(to, x) + site.cost(to, y)
    fits_all_or_those_two(site, x, y, a)
  }
}

proof fn fits_all_or_those_two(site: Site, x: Int, y: Int, clade: Clade) {
  require site.is_valid(), has_only(site, x, y)

  spec even = evened(site, site.cost(x, y))

  claim every state in 0..site.count {
    if even.fits(clade, state) and state != x and state != y {
      even.fits(clade, x) and even.fits(clade, y)
    }
  }

  cost = site.cost(x, y)
  prove cost >= 0 and even.is_valid()
  if clade is :fork(a, b) {
    fits_all_or_those_two(site, x, y, a)
    fits_all_or_those_two(site, x, y, b)
    clades.is_one_change_away(even, cost, a)
    clades.is_one_change_away(even, cost, b)
    clades.follows_fitch(even, cost, a, b)
  } else {
    clades.a_leaf_is_free(even, clade)
  }
}
