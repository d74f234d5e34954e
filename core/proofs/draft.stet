// Why a refresh lists every branch, and brings each view up to date.

part of draft

// Whether the list starts with the item's branch, has each fork's other branches after it, and has
// nothing else. Only the first `visited` need have been followed.
spec fn is_walk(links: Links, item: Int, branches: [Size], visited: Int) -> Bool {
  0 <= visited <= branches.size
    and branches.get(0) is some(first)
    and first == links.other(item)
    and (every at in 0..visited { is_followed(links, branches, at) })
    and every at in 1..branches.size { is_reached(links, branches, at) }
}

spec fn is_followed(links: Links, branches: [Size], at: Int) -> Bool {
  end = branches.get(at) else return false
  end < links.item_count or any next in at + 1..branches.size - 1 {
    branches[next] == links.other(links.left(end))
      and branches[next + 1] == links.other(links.right(end))
  }
}

spec fn is_reached(links: Links, branches: [Size], at: Int) -> Bool {
  0 <= at < branches.size and any earlier in 0..at {
    end = branches[earlier]
    end >= links.item_count
      and (branches[at] == links.other(links.left(end))
        or branches[at] == links.other(links.right(end)))
  }
}

// Whether each branch that the walk crossed leads back the same way.
spec fn leads_back(links: Links, item: Int, branches: [Size]) -> Bool {
  0 <= item < links.item_count
    and links.other(links.other(item)) == item
    and every end in branches {
      end < links.item_count
        or (links.other(links.other(links.left(end))) == links.left(end)
          and links.other(links.other(links.right(end))) == links.right(end))
    }
}

proof fn stays_in_the_tree(links: Links, placed: [Size], item: Int, branches: [Size], count: Int) {
  require links.is_paired(placed), links.is_live(placed, item), count <= branches.size
  require is_walk(links, item, branches, branches.size)
  decreases count

  claim every at in 0..count { links.is_live(placed, branches[at]) }

  if count > 0 { stays_in_the_tree(links, placed, item, branches, count - 1) }
}

proof fn is_a_whole_walk(links: Links, placed: [Size], item: Int, branches: [Size]) {
  require links.is_paired(placed), links.is_live(placed, item), item < links.item_count
  require is_walk(links, item, branches, branches.size)

  claim leads_back(links, item, branches) and every end in branches { links.is_live(placed, end) }

  stays_in_the_tree(links, placed, item, branches, branches.size)
}

// Whether each fork that's listed has its two further branches listed too.
pub spec fn goes_all_the_way(links: Links, branches: [Size]) -> Bool {
  every end in branches {
    end < links.item_count
      or (is_listed(branches, links.other(links.left(end)))
        and is_listed(branches, links.other(links.right(end))))
  }
}

pub proof fn lists_every_part(links: Links, branches: [Size], end: Int, clade: Clade, part: Clade) {
  require goes_all_the_way(links, branches), is_listed(branches, end), links.leads(end, clade)

  claim is_listed(branches, links.end_of(end, clade, part))

  if clade is :fork(a, b) {
    lists_every_part(links, branches, links.other(links.left(end)), a, part)
    lists_every_part(links, branches, links.other(links.right(end)), b, part)
  }
}

pub spec fn is_current(layout: Layout, links: Links, views: [Profile], end: Int) -> Bool {
  0 <= end < views.size and every clade: Clade {
    if links.leads(end, clade) { layout.describes(views[end], clade) }
  }
}

spec fn Draft.can_update(self, end: Int) -> Bool {
  links = @links()
  0 <= end < @views.size
    and (end < @names.size
      or (@is_current(links.other(links.left(end))) and @is_current(links.other(links.right(end)))))
}

// The view back along a branch needs the view back along the one before it, and out along the
// third.
proof fn can_look_back(draft: Draft, item: Int, position: Int) {
  spec links = draft.links()
  spec branches = draft.branches

  require is_walk(links, item, branches, branches.size), goes_all_the_way(links, branches)
  require leads_back(links, item, branches), 0 < position < branches.size
  require every end in branches { draft.is_current(end) }
  require every at in 0..position { draft.is_current(links.other(branches[at])) }

  claim draft.can_update(links.other(branches[position]))
}
