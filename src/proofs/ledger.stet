// Why a cut takes just the asset's length off a fresh count.
part of ledger

proof fn one_less(
  world: World,
  neighborhood: Neighborhood,
  spot: Spot,
  before: Set<Size>,
  after: Set<Size>,
  asset: Size,
) {
  require asset < world.assets.size, not before.has(asset)
  require every other: Size { after.has(other) == (other == asset or before.has(other)) }
  claim bytes_among(world, neighborhood, spot, other => not is_in(after, other))
    == bytes_among(world, neighborhood, spot, other => not is_in(before, other))
      - if is_loaded_at(world, neighborhood, spot, asset) { asset_length(world, asset) } else { 0 }

  sum_differs_at(
    range_list(0, world.assets.size),
    asset,
    other => if not is_in(after, other) and is_loaded_at(world, neighborhood, spot, other) {
      asset_length(world, other)
    } else {
      0
    },
    other => if not is_in(before, other) and is_loaded_at(world, neighborhood, spot, other) {
      asset_length(world, other)
    } else {
      0
    },
  )
}
