import ./samples { FolderIndex, Sample, assets_in, has_problem, length_of }

test "each square weighs what it did" (sample: Sample) {
  world = sample.world()
  small = bundle(world).world
  for i, square in world.squares {
    expect length_of(small, assets_in(small, [small.squares[i]]))
      == length_of(world, assets_in(world, [square]))
    expect has_problem(small, [small.squares[i]]) == has_problem(world, [square])
  }
}

// Adds a folder with one new asset, and a link to it in each of `parents`.
fn with_folder(take world: World, parents: [FolderIndex]) -> World {
  for parent in parents { world.subfolders[parent].push(world.folders.size) }
  World {
    assets: world.assets + [Asset { path: "new", length: 1 }],
    folders: world.folders + [Folder { assets: [world.assets.size] }],
    subfolders: world.subfolders + [[]],
    squares: world.squares,
  }
}

// How much there is for a survey to load and unload.
fn bulk(world: World) -> Int {
  world.folders.sum(folder => 1 + folder.assets.size) + world.subfolders.sum(links => links.size)
}

test "more of what the same folders link to adds no work" (
  sample: Sample,
  parents: List<FolderIndex>,
) {
  once = with_folder(sample.world(), parents)
  twice = with_folder(once, parents.reversed())
  expect bulk(bundle(twice).world) == bulk(bundle(once).world)
}

test "assets that are too long for one bundle get another" {
  longest = Int.max_value()
  world = World {
    assets: [longest - 1, 1, 1, 2, longest].map(length => Asset { path: "sparse", length }),
    folders: [Folder { assets: [0, 1, 2, 3, 4] }],
    subfolders: [[]],
    squares: [Square { spot: Spot { x: 0, y: 0 }, folder: 0 }],
  }

  expect bundle(world).world.assets.map(asset => asset.length) == [longest, 3, longest]
}
