import ./neighborhood { Shape }
import ./samples { Sample, SmallRadius }
import ./survey

test "the assets that are blamed add up to the total, longest first" (
  sample: Sample,
  radius: SmallRadius,
  shape: Shape,
) {
  world = sample.world()
  neighborhood = Neighborhood { radius, shape }
  rows = route.along(world, :rows)
  found = survey.survey(world, neighborhood)
  for reading in found.readings {
    lengths = assets_at(world, rows, neighborhood, reading.spot).map(i => world.assets[i].length)
    expect lengths.sum() == reading.bytes and lengths.reversed().is_sorted()
  }

  for crossing in found.crossings {
    lengths = new_assets(world, rows, neighborhood, crossing).map(i => world.assets[i].length)
    expect lengths.sum() == crossing.new_bytes and lengths.reversed().is_sorted()
  }
}

test "the lists have the largest totals" (totals: List<u8>, count: u8) {
  readings = totals.map(bytes => Reading { spot: Spot { x: 0, y: 0 }, bytes, is_incomplete: false })
  all = readings.map(reading => Crossing {
    origin: reading.spot,
    destination: Spot { x: 1, y: 0 },
    new_bytes: reading.bytes,
    is_incomplete: false,
  })

  largest = copy totals.sorted().reversed().first_items(count)
  expect spots(readings, count).map(reading => u8(reading.bytes)) == largest
  expect crossings(all, count).map(crossing => u8(crossing.new_bytes))
    == largest.filter(bytes => bytes > 0)
}
