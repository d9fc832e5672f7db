// Small generated worlds, and a slow count that's written from the spec's words.
import ./neighborhood { Neighborhood }
import ./world { Asset, Folder, Problem, Spot, Square, World }

pub type Near = Int where -3 <= it <= 3
pub type AssetIndex = Int where 0 <= it < 8
pub type FolderIndex = Int where 0 <= it < 6

pub data Sample {
  squares: List<(Near, Near, List<FolderIndex>)>,
  contents: [List<AssetIndex>; 6],
  links: List<(FolderIndex, FolderIndex)>,
  broken_folder: FolderIndex?,
}

// Each asset's length is a different power of ten, so a total shows which assets were counted. Each
// square has an empty folder of its own, with links to some of the six.
pub fn Sample.world(self) -> World {
  var subfolders = List.filled(6, List<Size>()), squares = Map<Spot, Square>()
  for (parent, child) in @links.first_items(8) { subfolders[parent].push(child) }
  for (x, y, folders) in @squares {
    spot = Spot { x, y }
    squares[spot] = Square { spot, folder: subfolders.size }
    subfolders.push(folders.map(folder => Size(folder)))
  }

  World {
    assets: List.filled_by(8, i => Asset { path: "asset{i}", length: 10.pow(i) }),
    folders: List.filled_by(6, i => Folder {
      assets: @contents[i].map(asset => Size(asset)),
      problems: if @broken_folder == i { [Problem { path: "link", reason: "broken" }] } else { [] },
    }) + List.filled(@squares.size, Folder {}),
    subfolders,
    squares: squares.values(),
  }
}

pub type SmallRadius = Int where 0 <= it <= 4

pub fn squares_around(world: World, spot: Spot, neighborhood: Neighborhood) -> List<Square> {
  radius = neighborhood.radius
  world.squares.filter(square => {
    (dx, dy) = (square.spot.x - spot.x, square.spot.y - spot.y)
    match neighborhood.shape {
      :square => -radius <= dx <= radius and -radius <= dy <= radius
      :circle => dx * dx + dy * dy <= radius * radius
    }
  })
}

// Returns the folders that a square reaches, nearest first.
pub fn folders_of(world: World, square: Square) -> List<Size> {
  var found: List<Size> = [square.folder], done = 0
  while done < found.size {
    for child in world.subfolders[found[done]] { _ = found.push_unique(child) }
    done += 1
  }

  found
}

pub fn assets_in(world: World, squares: [Square]) -> Set<Size> {
  var assets = Set<Size>()
  for square in squares {
    for folder in folders_of(world, square) { assets.extend(world.folders[folder].assets) }
  }

  assets
}

pub fn length_of(world: World, assets: Set<Size>) -> Int {
  assets.keys().sum(asset => world.assets[asset].length)
}

pub fn has_problem(world: World, squares: [Square]) -> Bool {
  squares.any(
    square => folders_of(world, square).any(folder => not world.folders[folder].problems.is_empty())
  )
}

// The world once these assets have been deleted from every folder.
pub fn without(world: World, assets: [Size]) -> World {
  World {
    ..world,
    folders: world.folders.map(folder => Folder {
      ..folder,
      assets: folder.assets.filter(i => not assets.has(i)),
    }),
  }
}
