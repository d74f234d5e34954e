// Why branch and bound misses nothing.
//
// Take any tree as the target. If the draft is what's left of the target without the items that are
// still to come, then one of the next item's branches keeps it so, and the score there is no higher
// than the target's. So the search either follows those branches all the way, or stops because the
// target isn't wanted.

part of branch_and_bound

// A tree of some of the items, and the score that the search gives it.
spec data Stage { links: Links, placed: List<Size>, score: Int }

spec fn Search.stage(self, placed: Int, score: Int) -> Stage {
  Stage { links: @draft.links(), placed: @order[..max(0, min(placed, @order.size))], score }
}

spec fn Stage.is_sound(self) -> Bool { @links.is_paired(@placed) and is_listed(@placed, 0) }

// Whether the score is right, and `shape` is what lies beyond the first item.
spec fn Stage.has_shape(self, packed: Packed, shape: Clade) -> Bool {
  @links.leads(@links.other(0), shape)
    and is_proper(shape, @links.item_count)
    and @score == packed.score(:fork(:item(0), shape))
    and every item in 0..@links.item_count {
      shape.uses(item) == Int(item > 0 and is_listed(@placed, item))
    }
}

spec fn rest_of(target: Tree) -> Clade { folded(target, target.top(), target.top()) }

spec fn Stage.grows_into(self, packed: Packed, target: Tree) -> Bool {
  opaque

  target.items().size == @links.item_count
    and any shape: Clade { @has_shape(packed, shape) and embeds(shape, rest_of(target)) }
}

spec fn Stage.after(self, item: Size, branch: Int, cost: Int) -> Stage {
  Stage {
    links: @links.with_item(@placed, item, branch),
    placed: @placed + [item],
    score: @score + cost,
  }
}

spec fn cost_on(draft: Draft, item: Int, branch: Int) -> Int {
  claim result >= 0

  far = draft.links().other(branch)
  if not 0 <= min(item, min(branch, far)) or max(item, max(branch, far)) >= draft.views.size {
    return 0
  }

  draft.layout.increase(draft.views[branch], draft.views[far], draft.views[item])
}

// Whether these are just the branches that the item can afford, each with its cost.
spec fn are_placements(placements: [Placement], draft: Draft, item: Int, budget: Int) -> Bool {
  (every each in placements {
    is_listed(draft.branches, each.branch) and each.cost == cost_on(draft, item, each.branch)
  })
    and every branch in draft.branches {
      cost_on(draft, item, branch) > budget or any each in placements { each.branch == branch }
    }
}

proof fn starts_every_tree(stage: Stage, packed: Packed, target: Tree) {
  require stage.placed == [0, 1],
    stage.links.other(0) == 1,
    2 <= stage.links.item_count == target.items().size
  require stage.score == packed.score(:fork(:item(0), :item(1)))

  claim stage.grows_into(packed, target)

  folding.has_each_item(target)
  grafts.embeds_an_item(rest_of(target), 1)
}

proof fn costs_no_more_than_target(stage: Stage, packed: Packed, target: Tree) {
  require stage.grows_into(packed, target)

  claim stage.score <= packed.score(whole(target))

  prove every shape: Clade {
    if stage.has_shape(packed, shape) and embeds(shape, rest_of(target)) {
      stage.score <= packed.score(whole(target))
    }
  } by {
    grafts.never_gets_cheaper(packed.layout.sites(), :item(0), shape, rest_of(target))
  }
}

proof fn ignores_unused_ends(stage: Stage, links: Links, packed: Packed, target: Tree) {
  require stage.is_sound(),
    stage.grows_into(packed, target),
    links.agrees_with(stage.links, stage.placed)

  spec same = Stage { ..stage, links }

  claim same.grows_into(packed, target)

  prove every shape: Clade {
    if stage.has_shape(packed, shape) { same.has_shape(packed, shape) }
  } by {
    linking.ignores_unused_ends(stage.links, links, stage.placed, stage.links.other(0), shape)
  }
}

spec fn is_ready_for(draft: Draft, stage: Stage, packed: Packed, item: Int) -> Bool {
  stage.is_sound()
    and stage.links == draft.links()
    and identical(draft.layout, packed.layout)
    and draft.is_fresh(stage.placed, 0)
    and stage.placed.size < draft.names.size
    and 0 <= item < draft.names.size
    and not is_listed(stage.placed, item)
}

spec fn has_a_way_on(draft: Draft, stage: Stage, packed: Packed, item: Size, target: Tree) -> Bool {
  any branch in draft.branches {
    stage.after(item, branch, cost_on(draft, item, branch)).grows_into(packed, target)
  }
}

proof fn finds_a_way_on(draft: Draft, stage: Stage, packed: Packed, item: Size, target: Tree) {
  require is_ready_for(draft, stage, packed, item), stage.grows_into(packed, target)

  claim has_a_way_on(draft, stage, packed, item, target)

  prove every shape: Clade {
    if stage.has_shape(packed, shape) and embeds(shape, rest_of(target)) {
      has_a_way_on(draft, stage, packed, item, target)
    }
  } by {
    goes_on_from(draft, stage, packed, item, target, shape)
  }
}

proof fn goes_on_from(
  draft: Draft,
  stage: Stage,
  packed: Packed,
  item: Size,
  target: Tree,
  shape: Clade,
) {
  require is_ready_for(draft, stage, packed, item), target.items().size == draft.names.size
  require stage.has_shape(packed, shape), embeds(shape, rest_of(target))

  claim has_a_way_on(draft, stage, packed, item, target)

  Stage { links, placed, .. } = stage
  folding.has_each_item(target)
  prove whole(target).uses(item) == 1 and shape.uses(item) == 0 and shape.uses(0) == 0
  grafts.has_a_place(shape, rest_of(target), item, links.item_count)
  part = grafts.place_of(shape, rest_of(target), item)
  rest = grafts.outside(shape, :item(0), part)
  branch = links.end_of(links.other(0), shape, part)

  // The part's branch is listed, and the views on it give the true cost of going there.
  prove links.is_live(placed, 0) and links.other(links.other(0)) == 0
  linking.splits_the_tree(links, placed, links.other(0), shape, :item(0), part)
  drafts.lists_every_part(links, draft.branches, links.other(0), shape, part)
  prove draft.is_current(branch) and draft.is_current(links.other(branch))
  views = draft.views
  profiles.grafts_clade(
    draft.layout,
    views[branch],
    views[links.other(branch)],
    views[item],
    part,
    rest,
    :item(item),
  )
  grafts.may_reroot(draft.layout.sites(), shape, :item(0), part, item)
  clades.a_leaf_scores_nothing(draft.layout.sites(), :item(item))

  next = stage.after(item, branch, cost_on(draft, item, branch))
  linking.leads_to_the_graft(Graft { links, placed, item, branch, part, rest }, 0, shape)
  grafts.gains_the_item(shape, part, item, links.item_count)
  prove next.has_shape(packed, grafts.grafted(shape, part, item))
  unfold next.grows_into(packed, target)
}

// Whether the search is as it was, as far as the first `placed` items go.
spec fn Search.is_back_at(self, earlier: Search, placed: Int) -> Bool {
  identical(@packed, earlier.packed)
    and @goal == earlier.goal
    and @draft.names == earlier.draft.names
    and (@allowance.is_spent() or not earlier.allowance.is_spent())
    and 0 <= placed <= min(@order.size, earlier.order.size)
    and @order[..placed] == earlier.order[..placed]
    and (every at in 0..placed { @placements.get(at) == earlier.placements.get(at) })
    and @draft.links().agrees_with(earlier.draft.links(), earlier.order[..placed])
}

// Whether no tree that grows from the stage still has to be offered, unless the search has given
// up.
spec fn Search.has_settled(self, stage: Stage, ties: Ties) -> Bool {
  every target: Tree {
    if not @allowance.is_spent()
        and target.items() == ties.names
        and stage.grows_into(@packed, target) {
      ties.settles(target, @packed.score(whole(target)), @goal)
    }
  }
}

// The item to add to a stage, and the places to try it in.
spec data Plan { stage: Stage, item: Size, options: List<Placement> }

spec fn Search.plan(self, stage: Stage) -> Plan {
  placed = stage.placed.size
  Plan { stage, item: @order.get(placed) else 0, options: @placements.get(placed) else [] }
}

// Whether the item can go in each of the places, and they're in order of cost.
spec fn Plan.is_sound(self) -> Bool {
  (every option in @options { @stage.links.may_add(@stage.placed, @item, option.branch) })
    and every later in 0..@options.size {
      every earlier in 0..later { @options[earlier].cost <= @options[later].cost }
    }
}

// Whether one of the options from `position` on leads to the target.
spec fn Plan.is_ahead(self, packed: Packed, position: Int, target: Tree) -> Bool {
  any at in max(position, 0)..@options.size {
    @stage.after(@item, @options[at].branch, @options[at].cost).grows_into(packed, target)
  }
}

// Whether each target that the stage grows into is either not wanted, or reached by an option.
spec fn Plan.reaches_all(self, packed: Packed, wanted: Int) -> Bool {
  every target: Tree {
    if @stage.grows_into(packed, target) {
      packed.score(whole(target)) > wanted or @is_ahead(packed, 0, target)
    }
  }
}

// Like `has_settled`, but for the trees that the options from `position` on lead to.
spec fn Search.has_followed(self, plan: Plan, position: Int, ties: Ties) -> Bool {
  every target: Tree {
    if not @allowance.is_spent()
        and target.items() == ties.names
        and plan.stage.grows_into(@packed, target) {
      ties.settles(target, @packed.score(whole(target)), @goal)
        or plan.is_ahead(@packed, position, target)
    }
  }
}

proof fn misses_nothing(plan: Plan, draft: Draft, packed: Packed, wanted: Int) {
  require is_ready_for(draft, plan.stage, packed, plan.item)
  require are_placements(plan.options, draft, plan.item, wanted - plan.stage.score)

  claim plan.reaches_all(packed, wanted)

  prove every target: Tree {
    if plan.stage.grows_into(packed, target) {
      packed.score(whole(target)) > wanted or plan.is_ahead(packed, 0, target)
    }
  } by {
    is_an_option(plan, draft, packed, wanted, target)
  }
}

proof fn is_an_option(plan: Plan, draft: Draft, packed: Packed, wanted: Int, target: Tree) {
  spec stage = plan.stage
  spec item = plan.item

  require is_ready_for(draft, stage, packed, item), stage.grows_into(packed, target)
  require are_placements(plan.options, draft, item, wanted - stage.score)

  claim packed.score(whole(target)) > wanted or plan.is_ahead(packed, 0, target)

  finds_a_way_on(draft, stage, packed, item, target)
  prove every branch in draft.branches {
    next = stage.after(item, branch, cost_on(draft, item, branch))
    if next.grows_into(packed, target) { next.score <= packed.score(whole(target)) }
  } by {
    next = stage.after(item, branch, cost_on(draft, item, branch))
    if next.grows_into(packed, target) { costs_no_more_than_target(next, packed, target) }
  }
}

// The options are sorted, so whatever is still ahead costs at least as much as the next one.
proof fn may_stop_at(plan: Plan, position: Int, packed: Packed) {
  require plan.is_sound(), 0 <= position < plan.options.size

  spec least = plan.stage.score + plan.options[position].cost

  claim every target: Tree {
    if plan.is_ahead(packed, position, target) { least <= packed.score(whole(target)) }
  } by {
    prove every at in position..plan.options.size {
      next = plan.stage.after(plan.item, plan.options[at].branch, plan.options[at].cost)
      if next.grows_into(packed, target) { least <= packed.score(whole(target)) }
    } by {
      next = plan.stage.after(plan.item, plan.options[at].branch, plan.options[at].cost)
      if next.grows_into(packed, target) { costs_no_more_than_target(next, packed, target) }
    }
  }
}

// Earlier options left their marks on ends of `links` that aren't in use, but those make no
// difference.
proof fn may_follow(plan: Plan, position: Int, links: Links, packed: Packed) {
  spec stage = plan.stage
  spec item = plan.item

  require plan.is_sound(), stage.is_sound(), 0 <= position < plan.options.size
  require links.agrees_with(stage.links, stage.placed)

  spec branch = plan.options[position].branch
  spec cost = plan.options[position].cost

  claim links.may_add(stage.placed, item, branch)
  claim every target: Tree {
    if stage.after(item, branch, cost).grows_into(packed, target) {
      Stage { ..stage, links }.after(item, branch, cost).grows_into(packed, target)
    }
  } by {
    linking.stays_paired(stage.links, stage.placed, item, branch)
    ignores_unused_ends(
      stage.after(item, branch, cost),
      links.with_item(stage.placed, item, branch),
      packed,
      target,
    )
  }
}

proof fn ends_at_the_target(stage: Stage, packed: Packed, tree: Tree, target: Tree) {
  spec links = stage.links

  require stage.grows_into(packed, target), tree.items() == target.items(), target.is_forked()
  require stage.placed.size == links.item_count, stage.placed.all_distinct(item => item)
  require every item in stage.placed { item < links.item_count }
  require every clade: Clade {
    if links.leads(links.other(0), clade) { matching.is_drawing_of(tree, clade) }
  }

  claim tree == target

  prove every item in 0..links.item_count { is_listed(stage.placed, item) } by {
    sameness.uses_every_number(stage.placed, item)
  }

  prove every shape: Clade {
    if stage.has_shape(packed, shape) and embeds(shape, rest_of(target)) { tree == target }
  } by {
    matching.is_the_target(tree, target, shape)
  }
}
