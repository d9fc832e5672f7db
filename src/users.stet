// Which squares reach an asset. The links are followed backward, so that an asset with few users
// costs little however large the world is.
import ./reach { reachable }
import ./world { World }

pub type Users {
  holders: List<List<Size>>,  // by asset, the folders that hold it directly
  parents: List<List<Size>>,  // by folder, including those that link to it
  squares: List<List<Size>>,  // by folder, the squares that start there
}

pub fn Users.new(world: World) -> Users {
  Users {
    holders: invert(world.folders.map(folder => folder.assets), world.assets.size),
    parents: invert(world.subfolders, world.folders.size),
    squares: invert(world.squares.map(square => [square.folder]), world.folders.size),
  }
}

// Returns the indexes of the squares that reach the asset.
pub fn Users.of(self, asset: Size) -> Set<Size> {
  var found = Set<Size>()
  for folder in reachable(@parents, @holders[asset]) { found.extend(@squares[folder]) }
  found
}

// Returns, for each of `count` items, the groups that list it.
fn invert(groups: [List<Size>], count: Size) -> List<List<Size>> {
  var inverted = List.filled(count, List<Size>())
  for group, items in groups {
    for item in items { inverted[item].push(group) }
  }

  inverted
}
