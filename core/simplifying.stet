// Leaves out of a study's traits whatever costs the same in every tree, and picks out those that
// can be scored as if all their changes cost the same, which is much quicker.

part proofs/simplifying

import ./clades { Clade, Site }
import ./columns { columns_score, site_of }
import ./costs { CostTable }
import ./lone_states { holders, is_kept, is_lone, keeps }
import ./shortcuts { evened }
import ./study { Column, Study }
import ./traits { Cost }

// A trait whose changes all cost the same, with its states renumbered.
pub data EvenTrait { state_count: Size, cost: Cost, observed: List<Size?> }
  where state_count > 0 and every known in observed { (known else 0) < state_count }

pub spec fn EvenTrait.site(self) -> Site {
  Site { count: @state_count, prices: :even(@cost), observed: @observed }
}

pub spec fn evens_score(traits: [EvenTrait], clade: Clade) -> Int {
  traits.sum(even => even.site().least(clade))
}

pub data Simplified {
  evens: List<EvenTrait> = [],
  uneven: List<Column> = [],
  // What every tree pays for the values that were left out.
  fixed_cost: Int = 0,
}

// Whether it gives every tree of the items the score that these columns do.
pub spec fn Simplified.is_of(self, columns: [Column], item_count: Int) -> Bool {
  every clade: Clade {
    if clade.has_all(item_count) {
      @fixed_cost + evens_score(@evens, clade) + columns_score(@uneven, clade)
        == columns_score(columns, clade)
    }
  }
}

pub fn simplify(study: Study) -> Simplified {
  claim result.is_of(study.columns, study.names.size)
  claim every even in result.evens { even.cost > 0 }

  var simplified = Simplified {}
  for done, column in study.columns {
    invariant simplified.is_of(study.columns[..done], study.names.size)

    counts = state_counts(column)
    cost = even_cost(column, counts) else {
      simplified.uneven.push(column)
      continue
    }

    (even, lone_count) = without_lone_states(column, counts, cost)
    simplified.fixed_cost += cost * lone_count
    if not is_free(even) { simplified.evens.push(even) }
  }

  simplified
}

// Whether no tree pays anything for the trait.
fn is_free(even: EvenTrait) -> Bool {
  claim result or even.cost > 0
  claim every clade: Clade {
    if result { even.site().least(clade) == 0 }
  } by {
    if result { shortcuts.is_free(even.site(), clade) }
  }

  even.state_count == 1 or even.cost == 0
}

// How many items have each state.
fn state_counts(column: Column) -> List<Int> {
  claim are_counts(result, column.observed, column.values.size)

  var counts = List.filled(column.table.state_count, 0)
  for known in column.observed {
    if known is some(state) { counts[state] += 1 }
  }

  counts
}

// The cost of each change that a cheapest history needs, if they're all the same. If the items have
// just two states, no third one helps. If they have more, one that no item has might lie between
// them.
fn even_cost(column: Column, counts: [Int]) -> Cost? {
  proved require are_counts(counts, column.observed, column.values.size)

  claim if result is some(cost) { is_as_if_even(column, cost) }

  if column.table.even_cost is some(cost) {
    proof one_cost_is_even(column, cost)
    return cost
  }

  seen = seen_states(column, counts)
  (a, b) = (seen.first() else 0, seen.last() else 0)
  cost = column.table.cost(a, b)
  if seen.size <= 2 {
    proof two_states_are_even(column, a, b)
    return cost
  }

  if not has_one_cost(column.table, cost) { return none }

  // Its prices make it just like a trait that has none.
  proof one_cost_is_even(column, cost)
  cost
}

fn seen_states(column: Column, counts: [Int]) -> List<Size> {
  proved require are_counts(counts, column.observed, column.values.size)

  claim every state in result { state < counts.size }
  claim every known in column.observed {
    if known is some(state) { counts[state] > 0 and result.has(state) }
  }

  List.filled_by(counts.size, state => Size(state)).filter(state => counts[state] > 0)
}

// Whether a trait's prices have turned out to be all the same.
fn has_one_cost(table: CostTable, cost: Cost) -> Bool {
  claim if result { costs_just(table, cost, table.state_count) }

  for from in 0..table.state_count {
    for to in 0..from {
      if table.cost(from, to) != cost { return false }
    }
  }

  true
}

// A state that only one item has takes one change wherever that item goes, unless it's the state
// that the whole tree starts from. Treats those as unknown, and also returns how many there are.
fn without_lone_states(column: Column, counts: [Int], cost: Cost) -> (EvenTrait, Int) {
  proved require are_counts(counts, column.observed, column.values.size)

  claim result.0.cost == cost and drops_to(column, result.0, result.1)

  commonest = counts.find_max_by(count => count) else panic("a trait has a state")
  kept = kept_states(counts, commonest)
  observed = column.observed.map(known => number_of(known, kept))
  lone_count = column.observed.count(known => known is some(state) and not kept.has(state))
  even = EvenTrait { state_count: kept.size, cost, observed }
  proof drops_lone_states(column, counts, commonest, kept, even, lone_count)
  (even, lone_count)
}

fn kept_states(counts: [Int], commonest: Size) -> List<Size> {
  claim are_kept_states(result, counts, commonest, counts.size)

  var kept = List<Size>()
  for state, count in counts {
    if count > 1 or state == commonest { kept.push(state) }
  }

  kept
}

fn number_of(known: Size?, kept: [Size]) -> Size? { Size(try kept.find(try known)) }
