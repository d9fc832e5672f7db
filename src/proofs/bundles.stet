// Why counting bundles gives the same totals as counting assets.
part of bundles

// The length of those of the world's first assets that `of_asset` puts in the bundle.
spec fn length_in(world: World, of_asset: [Size], bundle: Int) -> Int {
  claim lists(of_asset, bundle) or result == 0

  last = of_asset.last() else return 0
  length_in(world, of_asset[..of_asset.size - 1], bundle)
    + if last == bundle { asset_length(world, of_asset.size - 1) } else { 0 }
}

spec fn adds_up(bundles: [Asset], world: World, of_asset: [Size]) -> Bool {
  every bundle in of_asset { bundle < bundles.size }
    and every i, bundle in bundles { bundle.length == length_in(world, of_asset, i) }
}

spec fn Bundles.is_in_step(self, world: World) -> Bool {
  @holders.size == @assets.size
    and adds_up(@assets, world, @of_asset)
    and every key, bundle in @by_holders { bundle < @holders.size and @holders[bundle] == key }
}

spec fn are_holders(holders: [Size], world: World, of_folder: [Size], asset: Int) -> Bool {
  of_folder.size == world.folders.size and every group: Int {
    lists(holders, group)
      == any i, folder in world.folders { of_folder[i] == group and lists(folder.assets, asset) }
  }
}

spec fn group_has_problem(world: World, of_folder: [Size], group: Int) -> Bool {
  any i, its_group in of_folder {
    its_group == group and i < world.folders.size and world.folders[i].problems.size > 0
  }
}

proof fn sum_by_bundles(world: World, of_asset: [Size], count: Int, is_counted: fn(Int) -> Bool) {
  require count >= 0, every bundle in of_asset { bundle < count }
  decreases of_asset.size
  claim range_list(0, count).sum(i => if is_counted(i) { length_in(world, of_asset, i) } else { 0 })
    == range_list(0, of_asset.size)
      .sum(i => if is_counted(of_asset[i]) { asset_length(world, i) } else { 0 })

  if of_asset.last() is some(last) {
    rest = of_asset[..of_asset.size - 1]
    sum_by_bundles(world, rest, count, is_counted)
    sum_differs_at(
      range_list(0, count),
      last,
      i => if is_counted(i) { length_in(world, of_asset, i) } else { 0 },
      i => if is_counted(i) { length_in(world, rest, i) } else { 0 },
    )
  }
}

pub proof fn Bundled.has_same_counts(
  self,
  original: World,
  neighborhood: Neighborhood,
  origin: Spot,
  spot: Spot,
) {
  require @stands_for(original)
  claim problem_at(@world, neighborhood, spot) == problem_at(original, neighborhood, spot)
  claim bytes_at(@world, neighborhood, spot) == bytes_at(original, neighborhood, spot)
  claim new_bytes(@world, neighborhood, origin, spot)
    == new_bytes(original, neighborhood, origin, spot)

  same_sum(
    self,
    original,
    i => is_loaded_at(@world, neighborhood, spot, i),
    i => is_loaded_at(original, neighborhood, spot, i),
  )
  same_sum(
    self,
    original,
    i => is_loaded_at(@world, neighborhood, spot, i)
      and not is_loaded_at(@world, neighborhood, origin, i),
    i => is_loaded_at(original, neighborhood, spot, i)
      and not is_loaded_at(original, neighborhood, origin, i),
  )
}

proof fn same_sum(
  bundled: Bundled,
  original: World,
  is_bundle_counted: fn(Int) -> Bool,
  is_counted: fn(Int) -> Bool,
) {
  require adds_up(bundled.world.assets, original, bundled.of_asset),
    bundled.of_asset.size == original.assets.size
  require every asset, bundle in bundled.of_asset { is_bundle_counted(bundle) == is_counted(asset) }
  claim range_list(0, bundled.world.assets.size)
      .sum(i => if is_bundle_counted(i) { asset_length(bundled.world, i) } else { 0 })
    == range_list(0, original.assets.size)
      .sum(i => if is_counted(i) { asset_length(original, i) } else { 0 })

  sum_by_bundles(original, bundled.of_asset, bundled.world.assets.size, is_bundle_counted)
}
