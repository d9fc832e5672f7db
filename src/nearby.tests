import ./neighborhood { Shape }
import ./samples { SmallRadius, squares_around }
import ./world { Folder, Square }

// The map is large enough for both ways of searching to be used at each radius.
test "the squares near any of several are those that load one of them" (
  holes: List<u8>,
  picks: List<u8>,
  radius: SmallRadius,
  shape: Shape,
) {
  var squares =
    List.filled_by(110, i => Square { spot: Spot { x: i % 11 - 5, y: i / 11 }, folder: 0 })
  for hole in holes.first_items(20) { _ = squares.swap_remove(Int(hole) % squares.size) }
  world = World { assets: [], folders: [Folder {}], subfolders: [[]], squares }
  others = Set.of(picks.map(pick => Size(Int(pick) % squares.size)))
  neighborhood = Neighborhood { radius, shape }

  found = squares_near_any(route.along(world, :rows), neighborhood, others, world)
  for i, square in squares {
    loaded = squares_around(world, square.spot, neighborhood)
    expect found.has(i) == others.any(other => loaded.has(squares[other]))
  }
}
