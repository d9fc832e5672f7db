import ./neighborhood { Shape }
import ./samples { Sample, SmallRadius, assets_in, has_problem, length_of, squares_around }
import ./world { Asset, Folder, Square }

fn count_afresh(world: World, neighborhood: Neighborhood) -> Survey {
  var found = Survey {}
  for square in world.squares.sorted_by(square => (square.spot.y, square.spot.x)) {
    spot = square.spot
    here = squares_around(world, spot, neighborhood)
    bytes = length_of(world, assets_in(world, here))
    found.readings.push(Reading { spot, bytes, is_incomplete: has_problem(world, here) })

    for other in world.squares {
      if (other.spot.x - spot.x, other.spot.y - spot.y) is (0, 1 | -1) | (1 | -1, 0) {
        there = squares_around(world, other.spot, neighborhood)
        found.crossings.push(Crossing {
          origin: spot,
          destination: other.spot,
          new_bytes: length_of(world, assets_in(world, there).difference(assets_in(world, here))),
          is_incomplete: has_problem(world, here + there),
        })
      }
    }
  }

  found
}

fn expect_fresh_count(world: World, neighborhood: Neighborhood) {
  found = survey(world, neighborhood)
  expected = count_afresh(world, neighborhood)
  expect found.readings == expected.readings
  expect in_order(found.crossings) == in_order(expected.crossings)
}

fn in_order(crossings: [Crossing]) -> List<Crossing> {
  crossings.sorted_by(crossing => (crossing.origin.name(), crossing.destination.name()))
}

// Each square has an asset of its own, whose length is the next power of two.
fn unshared_world(spots: [Spot]) -> World {
  World {
    assets: List.filled_by(spots.size, i => Asset { path: "asset{i}", length: 1 << i }),
    folders: List.filled_by(spots.size, i => Folder { assets: [i] }),
    subfolders: List.filled(spots.size, List<Size>()),
    squares: List.filled_by(spots.size, i => Square { spot: spots[i], folder: i }),
  }
}

test "sliding gives a fresh count" (sample: Sample, radius: SmallRadius, shape: Shape) {
  expect_fresh_count(sample.world(), Neighborhood { radius, shape })
}

test "sliding gives a fresh count on a nearly full map" (
  holes: List<u8>,
  radius: SmallRadius,
  shape: Shape,
) {
  var spots = List.filled_by(42, i => Spot { x: i % 7 - 3, y: i / 7 - 2 })
  for hole in holes.first_items(8) { _ = spots.swap_remove(Int(hole) % spots.size) }
  expect_fresh_count(unshared_world(spots), Neighborhood { radius, shape })
}

test "the map's far corners and the largest radius" {
  (low, high) = (-(1 << 31), (1 << 31) - 1)
  world = unshared_world([Spot { x: low, y: low }, Spot { x: 0, y: 0 }, Spot { x: high, y: high }])
  square = survey(world, Neighborhood { radius: 3_037_000_499, shape: :square })
  circle = survey(world, Neighborhood { radius: 3_037_000_499, shape: :circle })
  expect square.readings.map(reading => Int(reading.bytes)) == [3, 7, 6]
  expect circle.readings.map(reading => Int(reading.bytes)) == [1, 6, 6]
}

test "an asset that one square drops as another brings it in isn't new" {
  world = World {
    assets: [Asset { path: "tree", length: 100 }],
    folders: [Folder { assets: [0] }, Folder { assets: [0] }],
    subfolders: [[], []],
    squares: List.filled_by(2, i => Square { spot: Spot { x: i, y: 0 }, folder: i }),
  }

  found = survey(world, Neighborhood { radius: 0, shape: :square })
  expect found.crossings.map(crossing => Int(crossing.new_bytes)) == [0, 0]
}
