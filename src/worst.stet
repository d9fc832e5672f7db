// Picks out the worst spots and crossings, and the assets that are responsible for them.
import ./fresh_count { is_loaded_at }
import ./nearby
import ./neighborhood { Neighborhood }
import ./route { Stop, is_route }
import ./survey { Crossing, Reading }
import ./world { Asset, Spot, World }

spec fn is_earlier(a: Spot, b: Spot) -> Bool { a.y < b.y or (a.y == b.y and a.x < b.x) }

pub spec fn spot_outranks(a: Reading, b: Reading) -> Bool {
  a.bytes > b.bytes or (a.bytes == b.bytes and is_earlier(a.spot, b.spot))
}

spec fn crossing_outranks(a: Crossing, b: Crossing) -> Bool {
  if a.new_bytes != b.new_bytes { return a.new_bytes > b.new_bytes }
  if a.origin != b.origin { return is_earlier(a.origin, b.origin) }

  // From one square, the order is left, right, up, down.
  (a_is_sideways, b_is_sideways) = (a.destination.y == a.origin.y, b.destination.y == b.origin.y)
  if a_is_sideways != b_is_sideways {
    a_is_sideways
  } else {
    is_earlier(a.destination, b.destination)
  }
}

spec fn is_longest_first(world: World, assets: [Size]) -> Bool {
  every i in 1..assets.size {
    (first, second) = (world.assets.get(assets[i - 1]), world.assets.get(assets[i]))
    if first is some(a) and second is some(b) { not asset_outranks(b, a) }
  }
}

spec fn asset_outranks(a: Asset, b: Asset) -> Bool {
  a.length > b.length or (a.length == b.length and a.path < b.path)
}

// The heaviest spot has the lowest rank, and ties go row by row.
pub fn rank(reading: Reading) -> (i128, Int, Int) {
  (-reading.bytes, reading.spot.y, reading.spot.x)
}

// Returns the heaviest first.
pub fn spots(readings: [Reading], count: Size) -> List<Reading> {
  claim result.size == min(count, readings.size) and every listed in result { readings.has(listed) }

  // The list is in order, and no spot is left off it for one that it outranks.
  claim every i in 1..result.size { not spot_outranks(result[i], result[i - 1]) }
  claim every reading in readings {
    result.has(reading) or every listed in result { not spot_outranks(reading, listed) }
  }

  var ranked = readings.sorted_by(reading => rank(reading))
  ranked.truncate(count)
  ranked
}

// Returns the costliest first, leaving out those that load nothing. Ties go row by row.
pub fn crossings(all: [Crossing], count: Size) -> List<Crossing> {
  claim result.size <= count and every listed in result { all.has(listed) }
  claim every listed in result { listed.new_bytes > 0 }

  // A crossing that loads anything is only left off if the list is full.
  claim every crossing in all {
    if crossing.new_bytes > 0 and not result.has(crossing) { result.size == count }
  }

  // The list is in order, and no crossing is left off it for one that it outranks.
  claim every i in 1..result.size { not crossing_outranks(result[i], result[i - 1]) }
  claim every crossing in all {
    result.has(crossing) or every listed in result { not crossing_outranks(crossing, listed) }
  }

  var ranked = all.filter(crossing => crossing.new_bytes > 0)
  ranked.sort_by(crossing => {
    (from, to) = (crossing.origin, crossing.destination)
    (-crossing.new_bytes, from.y, from.x, to.y != from.y, to.y, to.x)
  })

  ranked.truncate(count)
  ranked
}

// Returns the indexes of the assets that are loaded at `spot`, longest first. `rows` is the route
// along the world's rows.
pub fn assets_at(world: World, rows: [Stop], neighborhood: Neighborhood, spot: Spot) -> List<Size> {
  proved require is_route(rows, world, :rows)
  claim is_longest_first(world, result)
  claim every asset: Size {
    result.has(asset) == is_loaded_at(world, neighborhood, spot, asset)
  }

  longest_first(world, nearby.loaded_assets(world, rows, neighborhood, spot))
}

// Returns the indexes of the assets that the crossing has to load, longest first.
pub fn new_assets(
  world: World,
  rows: [Stop],
  neighborhood: Neighborhood,
  crossing: Crossing,
) -> List<Size> {
  proved require is_route(rows, world, :rows)
  claim is_longest_first(world, result)
  claim every asset: Size {
    result.has(asset)
      == (is_loaded_at(world, neighborhood, crossing.destination, asset)
        and not is_loaded_at(world, neighborhood, crossing.origin, asset))
  }

  before = nearby.loaded_assets(world, rows, neighborhood, crossing.origin)
  longest_first(
    world,
    nearby.loaded_assets(world, rows, neighborhood, crossing.destination).difference(before),
  )
}

fn longest_first(world: World, assets: Set<Size>) -> List<Size> {
  claim is_longest_first(world, result)
  claim every asset: Size { result.has(asset) == assets.has(asset) }

  assets.keys().sorted_by(asset => (-world.assets[asset].length, world.assets[asset].path[..]))
}
