// Why the ledger and the kept assets give the counts that a plan claims.
part of cuts

spec fn has_no_repeat(cuts: [Cut]) -> Bool {
  every j, cut in cuts {
    every i in 0..j { cuts[i].asset != cut.asset }
  }
}

spec fn all_fit(readings: [Reading], spots: [Size], budget: Int) -> Bool {
  every i in spots { i < readings.size and readings[i].bytes <= budget }
}

proof fn same_assets(
  world: World,
  neighborhood: Neighborhood,
  spot: Spot,
  a: fn(Int) -> Bool,
  b: fn(Int) -> Bool,
) {
  require every asset in 0..world.assets.size { a(asset) == b(asset) }
  claim bytes_among(world, neighborhood, spot, a) == bytes_among(world, neighborhood, spot, b)
}

proof fn only_kept(world: World, kept_only: World, goal: Goal, spot: Spot) {
  require identical(kept_only.folders, world.folders),
    identical(kept_only.subfolders, world.subfolders),
    identical(kept_only.squares, world.squares)
  require kept_only.assets.size == world.assets.size
  require every i, asset in kept_only.assets {
    asset.length == if goal.kept.has(i) { world.assets[i].length } else { 0 }
  }

  claim bytes_at(kept_only, goal.neighborhood, spot) == kept_bytes(world, goal, spot)

  sum_same(
    range_list(0, world.assets.size),
    asset => if is_needed(kept_only, goal.neighborhood, spot, asset) {
      asset_length(kept_only, asset)
    } else {
      0
    },
    asset => if is_in(goal.kept, asset) and is_needed(world, goal.neighborhood, spot, asset) {
      asset_length(world, asset)
    } else {
      0
    },
  )
}
