// Searches the map for the squares that are near a spot, and for the assets that they load.
import ./fresh_count { is_loaded_at, is_near, lists }
import ./neighborhood { Neighborhood }
import ./route { Stop, band, first_line, is_in_order, is_route, stops_near, visits }
import ./world { Spot, World }
import ./reach { reachable }

// Returns the indexes of the squares that are loaded at `center`. `rows` is the route along them.
pub fn squares_near(
  rows: [Stop],
  neighborhood: Neighborhood,
  center: Spot,
  world: World,
) -> List<Size> {
  proved require is_route(rows, world, :rows)
  claim every square in result { square < world.squares.size }
  claim every i, square in world.squares {
    lists(result, i) == is_near(neighborhood, center, square.spot)
  }

  nearby = band(rows, :rows, center.y, neighborhood.radius)
  var found = List<Size>(), done = 0
  while done < nearby.size {
    invariant every square in found {
      square < world.squares.size and is_near(neighborhood, center, world.squares[square].spot)
    }

    invariant every stop in nearby[..done] {
      if is_near(neighborhood, center, stop.spot) { lists(found, stop.square) }
    }

    line = first_line(nearby[done..], :rows)
    (start, end) = stops_near(line, :rows, line[0].spot.y, neighborhood, center)
    for at in start..end { found.push(line[at].square) }
    done += line.size
  }

  found
}

// Returns the indexes of the squares at which any of `others` is loaded. `rows` is the route along
// the world's rows.
pub fn squares_near_any(
  rows: [Stop],
  neighborhood: Neighborhood,
  others: Set<Size>,
  world: World,
) -> Set<Size> {
  proved require is_route(rows, world, :rows), every other in others { other < world.squares.size }
  claim every square in result { square < world.squares.size }
  claim every i, square in world.squares {
    result.has(i) == any other in others {
      is_near(neighborhood, square.spot, world.squares[other].spot)
    }
  }

  var found = Set<Size>()

  // Both ways give the same answer. This one is quicker until the neighborhoods would fill the map.
  side = 2 * neighborhood.radius + 1
  if others.size <= rows.size / side / side {
    for other in others {
      invariant every square in found { square < world.squares.size }
      invariant every i, square in world.squares {
        found.has(i) == any done in others {
          not _rest.has(done) and is_near(neighborhood, world.squares[done].spot, square.spot)
        }
      }

      found.extend(squares_near(rows, neighborhood, world.squares[other].spot, world))
    }

    return found
  }

  targets = rows.filter(stop => others.has(stop.square))
  prove every other in others {
    any target in targets { target.spot == world.squares[other].spot }
  } by {
    prove visits(rows, other)
  }

  for done, stop in rows {
    invariant every square in found { square < world.squares.size }
    invariant every i, square in world.squares {
      found.has(i)
        == (visits(rows[..done], i) and any other in others {
          is_near(neighborhood, square.spot, world.squares[other].spot)
        })
    }

    if others.has(stop.square) or is_any_near(targets, neighborhood, stop.spot) {
      _ = found.add(stop.square)
    }
  }

  found
}

// Whether any of `stops`, which are in order along the rows, is loaded at `center`.
fn is_any_near(stops: [Stop], neighborhood: Neighborhood, center: Spot) -> Bool {
  proved require is_in_order(stops, :rows)
  claim result == any stop in stops { is_near(neighborhood, center, stop.spot) }

  nearby = band(stops, :rows, center.y, neighborhood.radius)
  var done = 0
  while done < nearby.size {
    invariant every stop in nearby[..done] { not is_near(neighborhood, center, stop.spot) }

    line = first_line(nearby[done..], :rows)
    (start, end) = stops_near(line, :rows, line[0].spot.y, neighborhood, center)
    if start < end { return true }
    done += line.size
  }

  false
}

// Returns the indexes of the assets that are loaded at `spot`. `rows` is the route along the
// world's rows.
pub fn loaded_assets(
  world: World,
  rows: [Stop],
  neighborhood: Neighborhood,
  spot: Spot,
) -> Set<Size> {
  proved require is_route(rows, world, :rows)
  claim every asset: Size {
    result.has(asset) == is_loaded_at(world, neighborhood, spot, asset)
  }

  near = squares_near(rows, neighborhood, spot, world)
  folders = reachable(world.subfolders, near.map(square => world.squares[square].folder))
  var assets = Set<Size>()
  for folder in folders {
    invariant every asset: Size {
      assets.has(asset) == any i, held in world.folders {
        folders.has(i) and not _rest.has(i) and lists(held.assets, asset)
      }
    }

    assets.extend(world.folders[folder].assets)
  }

  assets
}
