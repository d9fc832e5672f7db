import ./bundles
import ./samples { Sample, assets_in, has_problem, length_of }
import ./world { Asset, Spot, Square }

test "the running total is a fresh count" (sample: Sample, steps: List<(u8, Bool)>) {
  world = sample.world()
  if world.squares.is_empty() { return }

  bundled = bundles.bundle(world).world
  var window = Window.new(bundled), loaded = Map<Int, Square>()
  for (choice, is_loaded) in steps {
    index = Int(choice) % world.squares.size
    window.set_all_loaded(bundled, [index], is_loaded)
    if is_loaded { loaded[index] = world.squares[index] } else { _ = loaded.swap_remove(index) }

    expect window.bytes() == length_of(world, assets_in(world, loaded.values()))
    expect window.is_incomplete() == has_problem(world, loaded.values())
  }
}

test "the longest possible files add up exactly" {
  world = World {
    assets: List.filled(3, Asset { path: "sparse", length: Int.max_value() }),
    folders: [Folder { assets: [0, 1, 2] }],
    subfolders: [[]],
    squares: [Square { spot: Spot { x: 0, y: 0 }, folder: 0 }],
  }

  var window = Window.new(world)
  window.set_all_loaded(world, [0], true)
  expect window.bytes() == i128(Int.max_value()) * 3
}
