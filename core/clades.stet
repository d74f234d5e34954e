// What a subtree costs, in the terms that the claims about the search use. Nothing here is built.

part proofs/clades

import ./least { least_of, position_of_least }

// A subtree, along with the branch that leads to it.
pub spec type Clade = nothing | item(Int) | fork(Clade, Clade)

// How many times it has the item.
pub spec fn Clade.uses(self, wanted: Int) -> Int {
  claim result >= 0

  match self {
    :nothing => 0
    :item(item) => Int(item == wanted)
    :fork(a, b) => a.uses(wanted) + b.uses(wanted)
  }
}

// Whether it has each of the items exactly once.
pub spec fn Clade.has_all(self, item_count: Int) -> Bool {
  every item in 0..item_count { @uses(item) == 1 }
}

// A trait as the search sees it, which may have more or fewer states than the caller gave it.
pub spec data Site { count: Int, prices: Prices, observed: List<Size?> }

// A state that's past the end of a table is a copy of the last.
pub spec type Prices = even(Int) | listed(List<List<Int>>)

pub spec fn Site.cost(self, from: Int, to: Int) -> Int {
  match @prices {
    :even(cost) => if from == to { 0 } else { cost }
    :listed(costs) => {
      last = costs.size - 1
      row = costs.get(min(from, last)) else return 0
      row.get(min(to, last)) else 0
    }
  }
}

pub spec fn Site.known(self, item: Int) -> Size? {
  if 0 <= item < @observed.size { @observed[item] } else { none }
}

// Its costs are the same in both directions, and no detour is cheaper.
pub spec fn Site.is_valid(self) -> Bool {
  @count > 0
    and (every known in @observed { (known else 0) < @count })
    and every from in 0..@count {
      @cost(from, from) == 0 and every to in 0..@count {
        0 <= @cost(from, to) == @cost(to, from)
          and every stop in 0..@count { @cost(from, to) <= @cost(from, stop) + @cost(stop, to) }
      }
    }
}

// The least that a clade and its branch can cost, if the far end of the branch has the state
// `from`.
pub spec fn Site.reach(self, clade: Clade, from: Int) -> Int {
  match clade {
    :nothing => 0
    :item(item) => if @known(item) is some(state) { @cost(from, state) } else { 0 }
    :fork(a, b) => {
      least_of(range_list(0, @count).map(to => @cost(from, to) + @reach(a, to) + @reach(b, to)))
    }
  }
}

// A state that's cheapest for the clade's root.
pub spec fn Site.root(self, clade: Clade) -> Int {
  opaque

  claim @count <= 0 or 0 <= result < @count
  claim every state in 0..@count { @reach(clade, result) <= @reach(clade, state) }

  position_of_least(range_list(0, @count).map(state => @reach(clade, state)))
}

// The least that a clade can cost. For a fork, that's also the score of the tree that joins its two
// halves by one branch.
pub spec fn Site.least(self, clade: Clade) -> Int { @reach(clade, @root(clade)) }

pub spec fn Site.excess(self, clade: Clade, from: Int) -> Int {
  @reach(clade, from) - @least(clade)
}

pub spec fn score(sites: [Site], clade: Clade) -> Int { sites.sum(site => site.least(clade)) }

pub spec fn are_valid(sites: [Site]) -> Bool {
  every site in sites { site.is_valid() }
}
