// Why the ledger and the kept assets give the counts that a plan claims.
part of cuts

spec fn has_no_repeat(cuts: [Cut]) -> Bool {
  every j, cut in cuts {
    every i in 0..j { cuts[i].asset != cut.asset }
  }
}

spec fn Cut.helps_its_square(self, world: World, neighborhood: Neighborhood) -> Bool {
  @square < world.squares.size
    and is_loaded_at(world, neighborhood, world.squares[@square].spot, @asset)
}

// The ledger is without just the listed cuts.
spec fn has_made(ledger: Ledger, world: World, listed: [AreaPlan], goal: Goal) -> Bool {
  ledger.is_in_step(world)
    and ledger.neighborhood == goal.neighborhood
    and every asset: Size { ledger.gone.has(asset) == is_cut(listed, asset) }
    and every each in listed {
      every cut in each.cuts { cut.helps_its_square(world, goal.neighborhood) }
    }
}

spec fn is_part_of(some_cuts: [Cut], cuts: [Cut]) -> Bool {
  some_cuts.size <= cuts.size and has_no_repeat(some_cuts) and every cut in some_cuts {
    any other in cuts { other.asset == cut.asset and other.square == cut.square }
  }
}

spec fn are_trimmed(listed: [AreaPlan], picked: [AreaPlan]) -> Bool {
  listed.size <= picked.size and every i, each in listed {
    each.area == picked[i].area
      and each.hopeless == picked[i].hopeless
      and is_part_of(each.cuts, picked[i].cuts)
  }
}

// All of `cuts` but those that are `needed` have been undone.
spec fn has_dropped_needless(
  needed: [Cut],
  cuts: [Cut],
  before: Ledger,
  after: Ledger,
  world: World,
  budget: Int,
) -> Bool {
  after.is_in_step(world)
    and after.neighborhood == before.neighborhood
    and is_part_of(needed, cuts)
    and only_fills_room(before.readings, after.readings, budget)
    and every cut in needed {
      has_to_go(world, after.neighborhood, budget, after.readings, cut.asset)
    }
    and every asset: Size {
      after.gone.has(asset)
        == (has_cut(needed, asset) or (before.gone.has(asset) and not has_cut(cuts, asset)))
    }
}

spec fn all_fit(readings: [Reading], squares: [Size], budget: Int) -> Bool {
  every i in squares { i < readings.size and readings[i].bytes <= budget }
}

proof fn same_assets(
  world: World,
  neighborhood: Neighborhood,
  spot: Spot,
  a: fn(Int) -> Bool,
  b: fn(Int) -> Bool,
) {
  require every asset in 0..world.assets.size { a(asset) == b(asset) }
  claim bytes_among(world, neighborhood, spot, a) == bytes_among(world, neighborhood, spot, b)
}

proof fn only_kept(world: World, kept_only: World, goal: Goal, spot: Spot) {
  require identical(kept_only.folders, world.folders),
    identical(kept_only.subfolders, world.subfolders),
    identical(kept_only.squares, world.squares)
  require kept_only.assets.size == world.assets.size
  require every i, asset in kept_only.assets {
    asset.length == if goal.kept.has(i) { world.assets[i].length } else { 0 }
  }

  claim bytes_at(kept_only, goal.neighborhood, spot) == kept_bytes(world, goal, spot)

  sum_same(
    range_list(0, world.assets.size),
    asset => if is_loaded_at(kept_only, goal.neighborhood, spot, asset) {
      asset_length(kept_only, asset)
    } else {
      0
    },
    asset => if is_in(goal.kept, asset) and is_loaded_at(world, goal.neighborhood, spot, asset) {
      asset_length(world, asset)
    } else {
      0
    },
  )
}
