// Why adding items one at a time reaches every tree, and never lowers a score. Nothing here is
// built.

import ./clades { Clade, Site, are_valid, score }

pub spec fn contains(clade: Clade, part: Clade) -> Bool {
  clade == part or (clade is :fork(a, b) and (contains(a, part) or contains(b, part)))
}

// The clade with an item grafted onto the branch above `part`.
pub spec fn grafted(clade: Clade, part: Clade, item: Int) -> Clade {
  if clade == part { return :fork(:item(item), clade) }
  :fork(a, b) = clade else return clade
  if contains(a, part) {
    :fork(grafted(a, part, item), b)
  } else {
    :fork(a, grafted(b, part, item))
  }
}

// The rest of the tree as it looks from `part`, if `beyond` is what lies outside the whole clade.
pub spec fn outside(clade: Clade, beyond: Clade, part: Clade) -> Clade {
  if clade == part { return beyond }
  :fork(a, b) = clade else return beyond
  if contains(a, part) {
    outside(a, :fork(b, beyond), part)
  } else {
    outside(b, :fork(beyond, a), part)
  }
}

// Whether `small` is what's left of `large` when some items are taken away, in any drawing order.
pub spec fn embeds(small: Clade, large: Clade) -> Bool {
  match large {
    :nothing => false
    :item(_) => small == large
    :fork(left, right) => {
      embeds(small, left)
        or embeds(small, right)
        or (small is :fork(a, b)
          and ((embeds(a, left) and embeds(b, right)) or (embeds(a, right) and embeds(b, left))))
    }
  }
}

// A tree's score is the same from whichever of a fork's three branches it's seen.
proof fn may_turn(sites: [Site], a: Clade, b: Clade, c: Clade) {
  require are_valid(sites)

  claim score(sites, :fork(:fork(a, b), c)) == score(sites, :fork(:fork(b, c), a))

  prove every site in sites {
    site.least(:fork(:fork(a, b), c)) == site.least(:fork(:fork(b, c), a))
  } by {
    clades.three_meet(site, a, b, c)
    clades.three_meet(site, b, c, a)
  }
}

proof fn may_swap(sites: [Site], a: Clade, b: Clade) {
  require are_valid(sites)

  claim score(sites, :fork(a, b)) == score(sites, :fork(b, a))

  prove every site in sites { site.least(:fork(a, b)) == site.least(:fork(b, a)) } by {
    clades.two_meet(site, a, b)
    clades.two_meet(site, b, a)
  }
}

// So both the tree and the graft can be scored from the branch that the item goes on.
pub proof fn may_reroot(sites: [Site], clade: Clade, beyond: Clade, part: Clade, item: Int) {
  require are_valid(sites), contains(clade, part)

  spec tree = Clade.fork(part, outside(clade, beyond, part))

  claim score(sites, :fork(beyond, clade)) == score(sites, tree)
  claim score(sites, :fork(beyond, grafted(clade, part, item)))
    == score(sites, :fork(tree, :item(item)))

  may_swap(sites, beyond, clade)
  may_swap(sites, beyond, grafted(clade, part, item))
  if clade == part {
    // The new fork is seen from the item's branch.
    may_turn(sites, :item(item), part, beyond)
  } else if clade is :fork(a, b) {
    if contains(a, part) {
      may_reroot(sites, a, :fork(b, beyond), part, item)
      may_turn(sites, a, b, beyond)
      may_turn(sites, grafted(a, part, item), b, beyond)
    } else {
      may_reroot(sites, b, :fork(beyond, a), part, item)
      may_turn(sites, beyond, a, b)
      may_turn(sites, beyond, a, grafted(b, part, item))
    }
  }
}

// Adding items never lowers a score.
pub proof fn never_gets_cheaper(sites: [Site], beyond: Clade, small: Clade, large: Clade) {
  require are_valid(sites), embeds(small, large)

  claim score(sites, :fork(beyond, small)) <= score(sites, :fork(beyond, large))

  prove every site in sites {
    site.least(:fork(beyond, small)) <= site.least(:fork(beyond, large))
  } by {
    clades.two_meet(site, beyond, small)
    reaches_no_further(site, small, large, site.meeting(beyond, large))
  }
}

proof fn reaches_no_further(site: Site, small: Clade, large: Clade, from: Int) {
  require site.is_valid(), embeds(small, large), 0 <= from < site.count

  claim site.reach(small, from) <= site.reach(large, from)

  if large is :fork(left, right) {
    to = site.turn(left, right, from)
    clades.reaches_a_fork(site, left, right, from)
    clades.is_smooth(site, small, from, to)
    clades.is_smooth(site, left, to, to)
    clades.is_smooth(site, right, to, to)
    if embeds(small, left) {
      reaches_no_further(site, small, left, to)
    } else if embeds(small, right) {
      reaches_no_further(site, small, right, to)
    } else if small is :fork(a, b) {
      clades.reaches_a_fork(site, a, b, from)
      if embeds(a, left) and embeds(b, right) {
        reaches_no_further(site, a, left, to)
        reaches_no_further(site, b, right, to)
      } else {
        reaches_no_further(site, a, right, to)
        reaches_no_further(site, b, left, to)
      }
    }
  }
}

// Whether each leaf is one of the items, and no item is there twice.
pub spec fn is_proper(clade: Clade, item_count: Int) -> Bool {
  match clade {
    :nothing => false
    :item(item) => 0 <= item < item_count
    :fork(a, b) => {
      is_proper(a, item_count)
        and is_proper(b, item_count)
        and every item in 0..item_count { a.uses(item) == 0 or b.uses(item) == 0 }
    }
  }
}

pub spec fn last_item(clade: Clade) -> Int {
  match clade {
    :nothing => 0
    :item(item) => item
    :fork(_, b) => last_item(b)
  }
}

pub proof fn shares_an_item(clade: Clade, part: Clade, item_count: Int) {
  require is_proper(clade, item_count), contains(clade, part)

  claim is_proper(part, item_count)
    and 0 <= last_item(part) < item_count
    and clade.uses(last_item(part)) > 0

  if clade is :fork(a, b) {
    if clade == part {
      shares_an_item(b, b, item_count)
    } else if contains(a, part) {
      shares_an_item(a, part, item_count)
    } else {
      shares_an_item(b, part, item_count)
    }
  }
}

// A part lies in just one place.
pub proof fn is_in_one_half(a: Clade, b: Clade, part: Clade, item_count: Int) {
  require is_proper(:fork(a, b), item_count)

  claim not (contains(a, part) and contains(b, part))
  claim not contains(a, :fork(a, b)) and not contains(b, :fork(a, b))

  if contains(a, part) { shares_an_item(a, part, item_count) }
  is_no_larger(a, :fork(a, b))
  is_no_larger(b, :fork(a, b))
}

spec fn node_count(clade: Clade) -> Int {
  claim result > 0

  if clade is :fork(a, b) { 1 + node_count(a) + node_count(b) } else { 1 }
}

proof fn is_no_larger(clade: Clade, part: Clade) {
  claim if contains(clade, part) { node_count(part) <= node_count(clade) }
}

pub proof fn gains_the_item(clade: Clade, part: Clade, added: Int, item_count: Int) {
  require is_proper(clade, item_count),
    contains(clade, part),
    0 <= added < item_count,
    clade.uses(added) == 0

  spec grown = grafted(clade, part, added)

  claim every item in 0..item_count { grown.uses(item) == clade.uses(item) + Int(item == added) }
  claim is_proper(grown, item_count)

  if clade != part and clade is :fork(a, b) {
    if contains(a, part) {
      gains_the_item(a, part, added, item_count)
    } else {
      gains_the_item(b, part, added, item_count)
    }
  }
}

pub proof fn embeds_an_item(large: Clade, item: Int) {
  claim embeds(:item(item), large) == (large.uses(item) > 0)
}

// The part of `small` that an item has to go beside, to be where it is in `large`.
pub spec fn place_of(small: Clade, large: Clade, item: Int) -> Clade {
  :fork(left, right) = large else return small
  (near, far) = if left.uses(item) > 0 { (left, right) } else { (right, left) }
  if embeds(small, far) { return small }

  inner = if embeds(small, near) {
    small
  } else if small is :fork(a, b) {
    if embeds(a, near) and embeds(b, far) { a } else { b }
  } else {
    small
  }

  if left.uses(item) > 0 { place_of(inner, left, item) } else { place_of(inner, right, item) }
}

// Whichever item comes next, there's a branch for it that stays on the way to any larger tree.
pub proof fn has_a_place(small: Clade, large: Clade, item: Int, item_count: Int) {
  require is_proper(small, item_count),
    embeds(small, large),
    small.uses(item) == 0,
    large.uses(item) > 0

  spec place = place_of(small, large, item)

  claim contains(small, place) and embeds(grafted(small, place, item), large)

  if large is :fork(left, right) {
    if left.uses(item) > 0 {
      embeds_an_item(left, item)
      if not embeds(small, right) {
        if embeds(small, left) {
          has_a_place(small, left, item, item_count)
        } else if small is :fork(a, b) {
          is_in_one_half(a, b, place, item_count)
          has_a_place(
            if embeds(a, left) and embeds(b, right) { a } else { b },
            left,
            item,
            item_count,
          )
        }
      }
    } else {
      if not embeds(small, left) {
        if embeds(small, right) {
          has_a_place(small, right, item, item_count)
        } else if small is :fork(a, b) {
          is_in_one_half(a, b, place, item_count)
          has_a_place(
            if embeds(a, right) and embeds(b, left) { a } else { b },
            right,
            item,
            item_count,
          )
        }
      }
    }
  }
}
