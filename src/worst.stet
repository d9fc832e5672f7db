// Picks out the worst spots and crossings, and the assets that are responsible for them.
import ./neighborhood { Neighborhood }
import ./survey { Crossing, Reading }
import ./world { Spot, World }

// Returns the heaviest first. Ties stay in their order.
pub fn spots(readings: [Reading], count: Size) -> List<Reading> {
  var ranked = readings.sorted_by(reading => -reading.bytes)
  ranked.truncate(count)
  ranked
}

// Returns the costliest first, leaving out those that load nothing. Ties go row by row.
pub fn crossings(all: [Crossing], count: Size) -> List<Crossing> {
  var ranked = all.filter(crossing => crossing.new_bytes > 0)
  ranked.sort_by(crossing => (-crossing.new_bytes, crossing.origin.y, crossing.origin.x))
  ranked.truncate(count)
  ranked
}

// Returns the indexes of the assets that are loaded at `spot`, longest first.
pub fn assets_at(world: World, neighborhood: Neighborhood, spot: Spot) -> List<Size> {
  longest_first(world, loaded_assets(world, neighborhood, spot))
}

// Returns the indexes of the assets that the crossing has to load, longest first.
pub fn new_assets(world: World, neighborhood: Neighborhood, crossing: Crossing) -> List<Size> {
  before = loaded_assets(world, neighborhood, crossing.origin)
  longest_first(world, loaded_assets(world, neighborhood, crossing.destination).difference(before))
}

fn loaded_assets(world: World, neighborhood: Neighborhood, spot: Spot) -> Set<Size> {
  var folders = Set<Size>(), assets = Set<Size>()
  for square in world.squares {
    if neighborhood.covers(spot, square.spot) { folders.extend(square.folders) }
  }

  for folder in folders { assets.extend(world.folders[folder].assets) }

  assets
}

fn longest_first(world: World, assets: Set<Size>) -> List<Size> {
  assets.keys().sorted_by(asset => (-world.assets[asset].length, world.assets[asset].path[..]))
}
