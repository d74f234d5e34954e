// How far packing has got, for the invariants of its loops.

part of packing

// Whether it describes the study's items, and scores just these parts of the study.
spec fn Packed.has_packed(
  self,
  study: Study,
  fixed_cost: Int,
  evens: [EvenTrait],
  uneven: [Column],
) -> Bool {
  @items.size == study.names.size and @describes_items() and every clade: Clade {
    @score(clade) == fixed_cost + evens_score(evens, clade) + columns_score(uneven, clade)
  }
}

spec fn Packed.describes_first(self, count: Int) -> Bool {
  every item, profile in @items {
    item >= count or (@layout.fits(profile) and @layout.describes(profile, :item(item)))
  }
}
