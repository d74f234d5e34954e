// What a draft's links mean, and what adding an item does to them. Nothing here is built.

import ./clades { Clade }
import ./grafts { contains, grafted, is_proper, outside }

// `across` has the other end of each end's branch, as a Draft's does.
pub spec data Links { item_count: Int, across: List<Int> }

// A fork's ends follow each other round in a ring.
pub spec fn Links.left(self, end: Int) -> Int {
  if (end - @item_count) % 3 == 2 { end - 2 } else { end + 1 }
}

pub spec fn Links.right(self, end: Int) -> Int { @left(@left(end)) }

pub spec fn Links.other(self, end: Int) -> Int { @across.get(end) else -1 }

// Whether the clade is what lies on this end's side of its branch.
pub spec fn Links.leads(self, end: Int, clade: Clade) -> Bool {
  match clade {
    :nothing => false
    :item(item) => end == item and 0 <= item < @item_count
    :fork(a, b) => {
      end >= @item_count and @leads(@other(@left(end)), a) and @leads(@other(@right(end)), b)
    }
  }
}

// The first end that a tree of these items doesn't use.
pub spec fn Links.stem(self, placed: [Size]) -> Int { @item_count + 3 * (placed.size - 2) }

pub spec fn Links.is_live(self, placed: [Size], end: Int) -> Bool {
  (0 <= end < @item_count and is_listed(placed, end)) or @item_count <= end < @stem(placed)
}

pub spec fn is_listed(placed: [Size], item: Int) -> Bool {
  any each in placed { each == item }
}

// Whether the ends that are in use are linked in pairs.
pub spec fn Links.is_paired(self, placed: [Size]) -> Bool {
  @across.size == 4 * @item_count - 6
    and 2 <= placed.size <= @item_count
    and every end in 0..@across.size {
      if @is_live(placed, end) {
        @is_live(placed, @other(end)) and @other(end) != end and @other(@other(end)) == end
      }
    }
}

pub spec fn Links.agrees_with(self, earlier: Links, placed: [Size]) -> Bool {
  @item_count == earlier.item_count
    and @across.size == earlier.across.size
    and every end in 0..@across.size {
      if @is_live(placed, end) { @other(end) == earlier.other(end) }
    }
}

// The links after an item is added on a branch.
pub spec fn Links.with_item(self, placed: [Size], item: Int, branch: Int) -> Links {
  claim result.item_count == @item_count and result.across.size == @across.size
  claim every end in 0..@across.size {
    result.other(end) == @other_after(placed, item, branch, end)
  }

  Links {
    ..self,
    across: range_list(0, @across.size).map(end => @other_after(placed, item, branch, end)),
  }
}

pub spec fn Links.other_after(self, placed: [Size], item: Int, branch: Int, end: Int) -> Int {
  stem = @stem(placed)
  if end == item { return stem }
  if end == branch { return stem + 1 }
  if end == @other(branch) { return stem + 2 }
  if end == stem { return item }
  if end == stem + 1 { return branch }
  if end == stem + 2 { @other(branch) } else { @other(end) }
}

pub spec fn Links.may_add(self, placed: [Size], item: Int, branch: Int) -> Bool {
  @is_paired(placed)
    and placed.size < @item_count
    and 0 <= item < @item_count
    and not is_listed(placed, item)
    and @is_live(placed, branch)
}

pub proof fn stays_paired(links: Links, placed: [Size], item: Size, branch: Int) {
  require links.may_add(placed, item, branch)

  spec after = links.with_item(placed, item, branch)

  claim after.is_paired(placed + [item])
}

pub proof fn grows_by_four(links: Links, placed: [Size], item: Size) {
  require placed.size >= 2, item < links.item_count

  spec stem = links.stem(placed)

  claim every end in 0..links.across.size {
    links.is_live(placed + [item], end)
      == (links.is_live(placed, end) or end == item or stem <= end < stem + 3)
  }
}

pub proof fn ignores_unused_ends(
  before: Links,
  after: Links,
  placed: [Size],
  end: Int,
  clade: Clade,
) {
  require before.is_paired(placed), after.agrees_with(before, placed)
  require before.is_live(placed, end), before.leads(end, clade)

  claim after.leads(end, clade)

  if clade is :fork(a, b) {
    ignores_unused_ends(before, after, placed, before.other(before.left(end)), a)
    ignores_unused_ends(before, after, placed, before.other(before.right(end)), b)
  }
}

pub proof fn has_live_neighbors(links: Links, placed: [Size], end: Int) {
  require links.is_paired(placed), links.is_live(placed, end), end >= links.item_count

  spec left = links.left(end)
  spec right = links.right(end)

  claim links.item_count <= min(left, right)
    and max(left, right) < links.stem(placed) <= links.across.size
  claim links.is_live(placed, links.other(left)) and links.other(links.other(left)) == left
  claim links.is_live(placed, links.other(right)) and links.other(links.other(right)) == right
  claim links.left(right) == end and links.left(left) == right and left != right
}

pub proof fn leads_to_one_clade(links: Links, end: Int, first: Clade, second: Clade) {
  require links.leads(end, first), links.leads(end, second)

  claim first == second

  if first is :fork(a, b) and second is :fork(c, d) {
    leads_to_one_clade(links, links.other(links.left(end)), a, c)
    leads_to_one_clade(links, links.other(links.right(end)), b, d)
  }
}

proof fn has_one_end(links: Links, placed: [Size], first: Int, second: Int, clade: Clade) {
  require links.is_paired(placed), links.is_live(placed, first), links.is_live(placed, second)
  require links.leads(first, clade), links.leads(second, clade)

  claim first == second

  if clade is :fork(a, _) {
    has_one_end(links, placed, links.other(links.left(first)), links.other(links.left(second)), a)
  }
}

// The end that leads to a part of the clade that `end` leads to.
pub spec fn Links.end_of(self, end: Int, clade: Clade, part: Clade) -> Int {
  if clade == part { return end }
  :fork(a, b) = clade else return end
  if contains(a, part) {
    @end_of(@other(@left(end)), a, part)
  } else {
    @end_of(@other(@right(end)), b, part)
  }
}

// Its branch has the part on one side, and the rest of the tree on the other.
pub proof fn splits_the_tree(
  links: Links,
  placed: [Size],
  end: Int,
  clade: Clade,
  beyond: Clade,
  part: Clade,
) {
  require links.is_paired(placed), links.is_live(placed, end), contains(clade, part)
  require links.leads(end, clade), links.leads(links.other(end), beyond)

  spec branch = links.end_of(end, clade, part)
  spec rest = outside(clade, beyond, part)

  claim links.is_live(placed, branch)
    and links.leads(branch, part)
    and links.leads(links.other(branch), rest)
  claim rest.uses(0) >= beyond.uses(0)

  if clade != part and clade is :fork(a, b) {
    has_live_neighbors(links, placed, end)
    if contains(a, part) {
      splits_the_tree(links, placed, links.other(links.left(end)), a, :fork(b, beyond), part)
    } else {
      splits_the_tree(links, placed, links.other(links.right(end)), b, :fork(beyond, a), part)
    }
  }
}

// An item that's about to go on a branch, with `part` on one side and the first item on the other.
pub spec data Graft {
  links: Links,
  placed: List<Size>,
  item: Int,
  branch: Int,
  part: Clade,
  rest: Clade,
}

pub spec fn Graft.is_valid(self) -> Bool {
  @links.may_add(@placed, @item, @branch)
    and @links.leads(@branch, @part)
    and @links.leads(@links.other(@branch), @rest)
    and @rest.uses(0) > 0
}

pub spec fn Graft.after(self) -> Links { @links.with_item(@placed, @item, @branch) }

// The branch above a clade changes only if that's where the item goes.
proof fn keeps_other_branches(graft: Graft, near: Int, clade: Clade) {
  spec links = graft.links

  require graft.is_valid(), links.is_paired(graft.placed), links.is_live(graft.placed, near)
  require links.leads(links.other(near), clade), clade.uses(0) == 0

  claim graft.after().other(near)
    == if clade == graft.part { links.stem(graft.placed) + 2 } else { links.other(near) }

  far = links.other(near)
  if far == graft.branch { leads_to_one_clade(links, far, clade, graft.part) }
  if near == graft.branch { leads_to_one_clade(links, far, clade, graft.rest) }
  if clade == graft.part { has_one_end(links, graft.placed, far, graft.branch, clade) }
}

proof fn keeps_other_clades(graft: Graft, end: Int, clade: Clade) {
  spec links = graft.links

  require graft.is_valid(),
    links.is_live(graft.placed, end),
    links.leads(end, clade),
    clade.uses(0) == 0
  require not (clade is :fork(a, b) and (contains(a, graft.part) or contains(b, graft.part)))

  claim graft.after().leads(end, clade)

  if clade is :fork(a, b) {
    keeps_other_branches(graft, links.left(end), a)
    keeps_other_clades(graft, links.other(links.left(end)), a)
    keeps_other_clades(graft, links.other(links.right(end)), b)
  }
}

// The new links lead to the old clade with the item grafted on.
pub proof fn leads_to_the_graft(graft: Graft, near: Int, clade: Clade) {
  spec links = graft.links
  spec after = graft.after()

  require graft.is_valid(), links.is_live(graft.placed, near), links.leads(links.other(near), clade)
  require is_proper(clade, links.item_count), clade.uses(0) == 0, contains(clade, graft.part)

  claim after.leads(after.other(near), grafted(clade, graft.part, graft.item))

  end = links.other(near)
  if clade is :fork(a, b) { grafts.is_in_one_half(a, b, graft.part, links.item_count) }
  if clade == graft.part {
    keeps_other_clades(graft, graft.branch, clade)
  } else if clade is :fork(a, b) {
    has_live_neighbors(links, graft.placed, end)
    if contains(a, graft.part) {
      leads_to_the_graft(graft, links.left(end), a)
      keeps_other_branches(graft, links.right(end), b)
    } else {
      leads_to_the_graft(graft, links.right(end), b)
      keeps_other_branches(graft, links.left(end), a)
    }
  }
}
