// What the survey's numbers mean, in the spec's terms. These definitions are only used by claims.
import ./neighborhood { Neighborhood }
import ./reach { has_path }
import ./world { Spot, Square, World }

pub spec fn is_near(neighborhood: Neighborhood, center: Spot, other: Spot) -> Bool {
  is_within(neighborhood, other.x - center.x, other.y - center.y)
}

pub spec fn is_within(neighborhood: Neighborhood, dx: Int, dy: Int) -> Bool {
  radius = neighborhood.radius
  match neighborhood.shape {
    :square => -radius <= dx <= radius and -radius <= dy <= radius
    :circle => dx * dx + dy * dy <= radius * radius
  }
}

pub spec fn reaches_asset(world: World, square: Square, asset: Int) -> Bool {
  any index, folder in world.folders {
    has_path(world.subfolders, square.folder, index) and lists(folder.assets, asset)
  }
}

pub spec fn reaches_problem(world: World, square: Square) -> Bool {
  any index, folder in world.folders {
    has_path(world.subfolders, square.folder, index) and folder.problems.size > 0
  }
}

pub spec fn lists(indexes: [Size], index: Int) -> Bool {
  any each in indexes { each == index }
}

pub spec fn is_loaded_at(world: World, neighborhood: Neighborhood, spot: Spot, asset: Int) -> Bool {
  any square in world.squares {
    is_near(neighborhood, spot, square.spot) and reaches_asset(world, square, asset)
  }
}

pub spec fn problem_at(world: World, neighborhood: Neighborhood, spot: Spot) -> Bool {
  any square in world.squares {
    is_near(neighborhood, spot, square.spot) and reaches_problem(world, square)
  }
}

// The sum is over the world's assets, so each counts once however many ways it's reached.
pub spec fn bytes_at(world: World, neighborhood: Neighborhood, spot: Spot) -> Int {
  range_list(0, world.assets.size).sum(asset => {
    if is_loaded_at(world, neighborhood, spot, asset) { asset_length(world, asset) } else { 0 }
  })
}

// The same, with only the assets that `is_counted` picks.
pub spec fn bytes_among(
  world: World,
  neighborhood: Neighborhood,
  spot: Spot,
  is_counted: fn(Int) -> Bool,
) -> Int {
  range_list(0, world.assets.size).sum(asset => {
    if is_counted(asset) and is_loaded_at(world, neighborhood, spot, asset) {
      asset_length(world, asset)
    } else {
      0
    }
  })
}

pub spec fn is_in(set: Set<Size>, index: Int) -> Bool {
  any each in set { each == index }
}

pub spec fn new_bytes(
  world: World,
  neighborhood: Neighborhood,
  origin: Spot,
  destination: Spot,
) -> Int {
  range_list(0, world.assets.size).sum(asset => {
    is_new = is_loaded_at(world, neighborhood, destination, asset)
      and not is_loaded_at(world, neighborhood, origin, asset)
    if is_new { asset_length(world, asset) } else { 0 }
  })
}

pub spec fn asset_length(world: World, asset: Int) -> Int {
  if 0 <= asset < world.assets.size { world.assets[asset].length } else { 0 }
}
