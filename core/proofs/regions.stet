// Why merging each region of a tree into its highest node keeps just the other groupings.

part of tree

// Whether `regions` has the highest node of each node's region.
spec fn are_regions(parents: [Size], regions: [Size]) -> Bool {
  regions.size == parents.size + 1
    and regions[parents.size] == parents.size
    and every node, parent in parents {
      node < parent <= parents.size and (regions[node] == node or regions[node] == regions[parent])
    }
}

// Whether `merged` is the tree of the regions. `kept` has each one's highest node, apart from the
// top.
spec fn is_merged(parents: [Size], regions: [Size], kept: [Size], merged: [Size]) -> Bool {
  are_regions(parents, regions)
    and merged.size == kept.size
    and descent.is_rising(kept)
    and (every node in 0..parents.size { kept.has(node) == (regions[node] == node) })
    and every at, node in kept {
      node < parents.size
        and merged[at] <= kept.size
        and (kept.get(merged[at]) else parents.size) == regions[parents[node]]
    }
}

proof fn rises_to_its_region(parents: [Size], regions: [Size], node: Int, ancestor: Int) {
  require are_regions(parents, regions), 0 <= node <= parents.size
  require 0 <= ancestor <= parents.size, regions[ancestor] == ancestor
  decreases parents.size - node

  claim node <= regions[node] <= parents.size and regions[regions[node]] == regions[node]
  claim descends(parents, node, ancestor) == descends(parents, regions[node], ancestor)

  if node < parents.size {
    rises_to_its_region(parents, regions, parents[node], ancestor)
  }
}

proof fn keeps_descent(
  parents: [Size],
  regions: [Size],
  kept: [Size],
  merged: [Size],
  node: Int,
  ancestor: Int,
) {
  require is_merged(parents, regions, kept, merged),
    0 <= node <= kept.size,
    0 <= ancestor < kept.size
  decreases kept.size - node

  claim descends(merged, node, ancestor)
    == descends(parents, kept.get(node) else parents.size, kept[ancestor])

  if node < kept.size {
    rises_to_its_region(parents, regions, parents[kept[node]], kept[ancestor])
    keeps_descent(parents, regions, kept, merged, merged[node], ancestor)
  }
}

proof fn keeps_items(
  item_count: Int,
  parents: [Size],
  regions: [Size],
  kept: [Size],
  merged: [Size],
  ancestor: Int,
) {
  require is_merged(parents, regions, kept, merged), 0 <= ancestor < kept.size
  require item_count <= kept.size, every item in 0..item_count { kept[item] == item }

  claim items_under(item_count, merged, ancestor)
    == items_under(item_count, parents, kept[ancestor])

  prove every item in 0..item_count {
    descends(merged, item, ancestor) == descends(parents, item, kept[ancestor])
  } by {
    keeps_descent(parents, regions, kept, merged, item, ancestor)
  }

  descent.same_members(
    items_under(item_count, merged, ancestor),
    items_under(item_count, parents, kept[ancestor]),
  )
}
