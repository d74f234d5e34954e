// How a clade's costs follow from those of its halves.

part of clades

// A state that's cheapest for a fork, if the far end of its branch has the state `from`.
pub spec fn Site.turn(self, a: Clade, b: Clade, from: Int) -> Int {
  position_of_least(range_list(0, @count).map(to => @way(a, b, from, to)))
}

pub spec fn Site.way(self, a: Clade, b: Clade, from: Int, to: Int) -> Int {
  @cost(from, to) + @reach(a, to) + @reach(b, to)
}

pub proof fn reaches_a_fork(site: Site, a: Clade, b: Clade, from: Int) {
  require site.count > 0

  spec best = site.turn(a, b, from)

  claim 0 <= best < site.count and site.reach(:fork(a, b), from) == site.way(a, b, from, best)
  claim every to in 0..site.count { site.reach(:fork(a, b), from) <= site.way(a, b, from, to) }
}

// Giving the far end another state changes the cost by no more than that change costs.
pub proof fn is_smooth(site: Site, clade: Clade, from: Int, to: Int) {
  require site.is_valid(), 0 <= from < site.count, 0 <= to < site.count

  claim 0 <= site.reach(clade, from) <= site.cost(from, to) + site.reach(clade, to)

  if clade is :fork(a, b) {
    reaches_a_fork(site, a, b, from)
    reaches_a_fork(site, a, b, to)
    is_smooth(site, a, site.turn(a, b, from), from)
    is_smooth(site, b, site.turn(a, b, from), from)
  }
}

// A state that's cheapest for the point where two clades meet.
pub spec fn Site.meeting(self, a: Clade, b: Clade) -> Int { @turn(a, b, @root(:fork(a, b))) }

pub proof fn two_meet(site: Site, a: Clade, b: Clade) {
  require site.is_valid()

  spec best = site.meeting(a, b)
  spec least = site.least(:fork(a, b))

  claim every state in 0..site.count { least <= site.reach(a, state) + site.reach(b, state) }

  claim 0 <= best < site.count and least == site.reach(a, best) + site.reach(b, best)
}

pub spec fn Site.meeting_of_three(self, a: Clade, b: Clade, c: Clade) -> Int {
  @turn(a, b, @meeting(:fork(a, b), c))
}

pub spec fn Site.reach_three(self, a: Clade, b: Clade, c: Clade, state: Int) -> Int {
  @reach(a, state) + @reach(b, state) + @reach(c, state)
}

pub proof fn three_meet(site: Site, a: Clade, b: Clade, c: Clade) {
  require site.is_valid()

  spec best = site.meeting_of_three(a, b, c)
  spec least = site.least(:fork(:fork(a, b), c))

  claim 0 <= best < site.count and least == site.reach_three(a, b, c, best)
  claim every state in 0..site.count { least <= site.reach_three(a, b, c, state) }

  two_meet(site, :fork(a, b), c)
  prove every state in 0..site.count { least <= site.reach_three(a, b, c, state) }

  reaches_a_fork(site, a, b, site.meeting(:fork(a, b), c))
  is_smooth(site, c, best, site.meeting(:fork(a, b), c))
}

pub proof fn a_leaf_is_free(site: Site, clade: Clade) {
  require site.is_valid(), clade is not :fork(_, _)

  claim site.least(clade) == 0

  prove site.least(clade)
    <= site.reach(clade, if clade is :item(item) { site.known(item) else 0 } else { 0 })
}

// If all changes cost the same, a state is either among the cheapest or one change away.
pub proof fn is_one_change_away(site: Site, cost: Int, clade: Clade) {
  require site.is_valid(), site.prices == :even(cost), cost >= 0

  claim every from in 0..site.count {
    site.excess(clade, from) == 0 or site.excess(clade, from) == cost
  }

  if clade is :fork(a, b) {
    is_one_change_away(site, cost, a)
    is_one_change_away(site, cost, b)
    follows_fitch(site, cost, a, b)
  }
}

pub spec fn Site.fits(self, clade: Clade, state: Int) -> Bool { @excess(clade, state) == 0 }

pub spec fn Site.agrees(self, a: Clade, b: Clade) -> Bool {
  any state in 0..@count { @fits(a, state) and @fits(b, state) }
}

// Fitch's rule for a fork gives what Sankoff's does.
pub proof fn follows_fitch(site: Site, cost: Int, a: Clade, b: Clade) {
  require site.is_valid(), site.prices == :even(cost), cost >= 0
  require every from in 0..site.count {
    (site.excess(a, from) == 0 or site.excess(a, from) == cost)
      and (site.excess(b, from) == 0 or site.excess(b, from) == cost)
  }

  spec agrees = site.agrees(a, b)

  claim site.least(:fork(a, b)) == site.least(a) + site.least(b) + if agrees { 0 } else { cost }
  claim every from in 0..site.count {
    (in_a, in_b) = (site.fits(a, from), site.fits(b, from))
    site.excess(:fork(a, b), from)
      == if (in_a and in_b) or (not agrees and (in_a or in_b)) { 0 } else { cost }
  } by {
    reaches_a_fork(site, a, b, from)
    prove site.reach(:fork(a, b), from) <= site.way(a, b, from, site.meeting(a, b))
  }

  two_meet(site, a, b)
}

pub proof fn adds_nothing(site: Site, clade: Clade, from: Int) {
  require site.is_valid(), 0 <= from < site.count

  claim site.reach(:fork(:nothing, clade), from) == site.reach(clade, from)

  reaches_a_fork(site, :nothing, clade, from)
  is_smooth(site, clade, from, site.turn(:nothing, clade, from))
}

pub proof fn a_leaf_scores_nothing(sites: [Site], clade: Clade) {
  require are_valid(sites), clade is not :fork(_, _)

  claim score(sites, clade) == 0

  prove every site in sites { site.least(clade) == 0 } by { a_leaf_is_free(site, clade) }
}

pub proof fn nothing_changes_no_score(sites: [Site], a: Clade, b: Clade) {
  require are_valid(sites)

  spec padded = Clade.fork(:nothing, a)

  claim score(sites, padded) == score(sites, a)
  claim score(sites, :fork(padded, b)) == score(sites, :fork(a, b))

  prove every site in sites {
    site.least(padded) == site.least(a) and site.least(:fork(padded, b)) == site.least(:fork(a, b))
  } by {
    prove every from in 0..site.count { site.reach(padded, from) == site.reach(a, from) } by {
      adds_nothing(site, a, from)
    }

    two_meet(site, padded, b)
    two_meet(site, a, b)
  }
}
