import ./neighborhood { Shape }
import ./samples { AssetIndex, Sample, SmallRadius, assets_in, squares_around, without }

test "after each cut, the ledger has what another survey would find" (
  sample: Sample,
  cuts: Set<AssetIndex>,
  radius: SmallRadius,
  shape: Shape,
) {
  var world = sample.world()
  original = copy world
  neighborhood = Neighborhood { radius, shape }
  var ledger = Ledger.new(original, neighborhood, survey.survey(original, neighborhood))
  for asset in cuts {
    _ = ledger.cut(original, asset)
    world = without(world, [asset])
    expect ledger.readings.sorted_by(reading => (reading.spot.y, reading.spot.x))
      == survey.survey(world, neighborhood).readings
  }

  for i, square in world.squares {
    expect Set.of(ledger.assets_at(original, i))
      == assets_in(world, squares_around(world, square.spot, neighborhood))
  }
}
