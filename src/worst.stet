// Picks out the worst spots and crossings, and the assets that are responsible for them.
import ./fresh_count { is_near, is_needed, lists }
import ./neighborhood { Neighborhood }
import ./survey { Crossing, Reading }
import ./world { Spot, World }

// Returns the heaviest first. Ties stay in their order.
pub fn spots(readings: [Reading], count: Size) -> List<Reading> {
  claim result.size == min(count, readings.size) and every listed in result { readings.has(listed) }
  claim every i in 1..result.size { result[i - 1].bytes >= result[i].bytes }
  claim every reading in readings {
    result.has(reading) or every listed in result { listed.bytes >= reading.bytes }
  }

  var ranked = readings.sorted_by(reading => -reading.bytes)
  ranked.truncate(count)
  ranked
}

// Returns the costliest first, leaving out those that load nothing. Ties go row by row.
pub fn crossings(all: [Crossing], count: Size) -> List<Crossing> {
  claim result.size <= count and every listed in result { all.has(listed) }
  claim every i in 1..result.size { result[i - 1].new_bytes >= result[i].new_bytes }

  // A crossing that loads anything is only left off if the list is full of ones at least as bad.
  claim every crossing in all {
    if crossing.new_bytes > 0 and not result.has(crossing) {
      result.size == count and every listed in result { listed.new_bytes >= crossing.new_bytes }
    }
  }

  var ranked = all.filter(crossing => crossing.new_bytes > 0)
  ranked.sort_by(crossing => (-crossing.new_bytes, crossing.origin.y, crossing.origin.x))
  ranked.truncate(count)
  ranked
}

// Returns the indexes of the assets that are loaded at `spot`, longest first.
pub fn assets_at(world: World, neighborhood: Neighborhood, spot: Spot) -> List<Size> {
  claim every asset: Size {
    result.has(asset) == is_needed(world, neighborhood, spot, asset)
  }

  longest_first(world, loaded_assets(world, neighborhood, spot))
}

// Returns the indexes of the assets that the crossing has to load, longest first.
pub fn new_assets(world: World, neighborhood: Neighborhood, crossing: Crossing) -> List<Size> {
  claim every asset: Size {
    result.has(asset)
      == (is_needed(world, neighborhood, crossing.destination, asset)
        and not is_needed(world, neighborhood, crossing.origin, asset))
  }

  before = loaded_assets(world, neighborhood, crossing.origin)
  longest_first(world, loaded_assets(world, neighborhood, crossing.destination).difference(before))
}

fn loaded_assets(world: World, neighborhood: Neighborhood, spot: Spot) -> Set<Size> {
  claim every asset: Size {
    result.has(asset) == is_needed(world, neighborhood, spot, asset)
  }

  var folders = Set<Size>(), assets = Set<Size>()
  for done, square in world.squares {
    invariant every folder: Size {
      folders.has(folder) == any i in 0..done {
        is_near(neighborhood, spot, world.squares[i].spot)
          and lists(world.squares[i].folders, folder)
      }
    }

    if neighborhood.covers(spot, square.spot) { folders.extend(square.folders) }
  }

  for folder in folders {
    invariant every asset: Size {
      assets.has(asset) == any i, held in world.folders {
        folders.has(i) and not _rest.has(i) and lists(held.assets, asset)
      }
    }

    assets.extend(world.folders[folder].assets)
  }

  assets
}

fn longest_first(world: World, assets: Set<Size>) -> List<Size> {
  claim every asset: Size { result.has(asset) == assets.has(asset) }

  assets.keys().sorted_by(asset => (-world.assets[asset].length, world.assets[asset].path[..]))
}
