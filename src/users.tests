import ./samples { AssetIndex, Sample, assets_in }

test "an asset's users are the squares that reach it" (sample: Sample, asset: AssetIndex) {
  world = sample.world()
  users = Users.new(world).of(proof_only(world), asset)
  expect users.all(i => i < world.squares.size)
  for i, square in world.squares { expect users.has(i) == assets_in(world, [square]).has(asset) }
}
