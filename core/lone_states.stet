// Why a state that only one item has can be charged for once, and then treated as unknown, if all
// changes cost the same. Nothing here is built.

import ./clades { Clade, Site }
import ./shortcuts { weight }

// Whether `small` is `site` with just the states in `kept`, renumbered, and the others unknown.
pub spec fn keeps_only(site: Site, small: Site, kept: [Size], cost: Int) -> Bool {
  site.is_valid()
    and small.is_valid()
    and cost >= 0
    and site.prices == :even(cost)
    and small.prices == :even(cost)
    and small.count == kept.size
    and kept.all_distinct(state => state)
    and (every state in kept { state < site.count })
    and small.observed.size == site.observed.size
    and every item, known in site.observed {
      match small.observed[item] {
        some(number) => known == kept[number]
        none => not is_kept(known, kept)
      }
    }
}

pub spec fn keeps(kept: [Size], state: Int) -> Bool {
  any each in kept { each == state }
}

pub spec fn is_kept(known: Size?, kept: [Size]) -> Bool {
  known is some(state) and keeps(kept, state)
}

pub spec fn is_lone(known: Size?, kept: [Size]) -> Bool {
  known is some(state) and not keeps(kept, state)
}

pub spec fn holders(observed: [Size?], state: Int) -> Int {
  observed.count(known => known is some(its) and its == state)
}

pub proof fn may_drop(site: Site, small: Site, kept: [Size], cost: Int, clade: Clade) {
  require keeps_only(site, small, kept, cost), clade.has_all(site.observed.size)
  require every state in 0..site.count {
    keeps(kept, state)
      or holders(site.observed, state) <= min(1, site.observed.count(known => is_kept(known, kept)))
  }

  claim site.least(clade)
    == small.least(clade) + cost * site.observed.count(known => is_lone(known, kept))

  shortcuts.weighs_everything(clade, lone_fees(site.observed, kept, cost))
  prove every state in 0..site.count {
    keeps(kept, state)
      or weight(clade, state_fees(site.observed, state, cost))
        <= fee_if_kept(site, kept, cost, clade)
  } by {
    fees_add_up(site.observed, kept, cost, state)
  }

  shortcuts.copies_a_clade(
    small,
    site,
    kept,
    lone_fees(site.observed, kept, cost),
    clade,
    small.root(clade),
  )
  pays_for_each(site, small, kept, cost, clade, site.root(clade), number_in(kept, site.root(clade)))
}

spec fn number_in(kept: [Size], state: Int) -> Int {
  claim kept.is_empty() or 0 <= result < kept.size
  claim if keeps(kept, state) { kept[result] == state }

  kept.find_where(each => each == state) else 0
}

spec fn fee_if_kept(site: Site, kept: [Size], cost: Int, clade: Clade) -> Int {
  if weight(clade, kept_fees(site.observed, kept, cost)) > 0 { cost } else { 0 }
}

spec fn lone_fees(observed: [Size?], kept: [Size], cost: Int) -> [Int] {
  observed.map(known => if is_lone(known, kept) { cost } else { 0 })
}

spec fn kept_fees(observed: [Size?], kept: [Size], cost: Int) -> [Int] {
  observed.map(known => if is_kept(known, kept) { cost } else { 0 })
}

spec fn state_fees(observed: [Size?], state: Int, cost: Int) -> [Int] {
  observed.map(known => if known is some(its) and its == state { cost } else { 0 })
}

proof fn fees_add_up(observed: [Size?], kept: [Size], cost: Int, state: Int) {
  decreases observed.size

  claim lone_fees(observed, kept, cost).sum()
    == cost * observed.count(known => is_lone(known, kept))
  claim kept_fees(observed, kept, cost).sum()
    == cost * observed.count(known => is_kept(known, kept))
  claim state_fees(observed, state, cost).sum() == cost * holders(observed, state)

  if not observed.is_empty() {
    fees_add_up(observed[..observed.size - 1], kept, cost, state)
  }
}

// A clade pays for each of its lone items, but for one whose state `from` is. And if `from` isn't
// kept, it pays once more to reach any item whose state is.
proof fn pays_for_each(
  site: Site,
  small: Site,
  kept: [Size],
  cost: Int,
  clade: Clade,
  from: Int,
  number: Int,
) {
  require keeps_only(site, small, kept, cost), 0 <= from < site.count, 0 <= number < kept.size
  require every state in 0..site.count {
    keeps(kept, state) or weight(clade, state_fees(site.observed, state, cost)) <= cost
  }

  spec rest = site.reach(clade, from) - weight(clade, lone_fees(site.observed, kept, cost))
  spec saved = weight(clade, state_fees(site.observed, from, cost))

  claim if kept[number] == from { rest >= small.reach(clade, number) }
  claim if not keeps(kept, from) { rest + saved >= small.reach(clade, number) }
  claim if not keeps(kept, from) {
    rest + saved >= small.least(clade) + fee_if_kept(site, kept, cost, clade)
  }

  if clade is :fork(a, b) {
    to = site.turn(a, b, from)
    clades.reaches_a_fork(site, a, b, from)
    clades.reaches_a_fork(small, a, b, number)
    clades.two_meet(small, a, b)
    if keeps(kept, to) {
      next = number_in(kept, to)
      pays_for_each(site, small, kept, cost, a, to, next)
      pays_for_each(site, small, kept, cost, b, to, next)
      prove small.reach(clade, number) <= small.way(a, b, number, next)
    } else {
      pays_for_each(site, small, kept, cost, a, to, number)
      pays_for_each(site, small, kept, cost, b, to, number)
      prove small.reach(clade, number) <= small.way(a, b, number, number)
      pays_for_each(site, small, kept, cost, a, to, small.root(b))
      pays_for_each(site, small, kept, cost, b, to, small.root(a))
    }
  }
}
