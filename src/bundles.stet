// Shrinks a world without changing any total. Each group of folders becomes one folder, and the
// assets that the same groups hold become one bundle. So a shared pack is as quick to load as a
// file.
import ./fresh_count {
  asset_length, bytes_at, is_loaded_at, lists, new_bytes, problem_at, reaches_asset,
  reaches_problem,
}
import ./groups { Groups, distinct_sorted, groups_of }
import ./neighborhood { Neighborhood }
import ./reach { all_lead_forward, has_link, invert }
import ./world { Asset, Folder, Length, Spot, Square, World }

part proofs/bundles

// The assets of `world` are the bundles, which have no paths.
pub data Bundled { world: World, of_asset: ProofOnly<List<Size>> }

pub spec fn Bundled.stands_for(self, original: World) -> Bool {
  adds_up(@world.assets, original, @of_asset)
    and @of_asset.size == original.assets.size
    and @world.squares.size == original.squares.size
    and every i, square in original.squares {
      @world.squares[i].spot == square.spot
        and reaches_problem(@world, @world.squares[i]) == reaches_problem(original, square)
        and every asset, bundle in @of_asset {
          reaches_asset(@world, @world.squares[i], bundle) == reaches_asset(original, square, asset)
        }
    }
}

pub fn bundle(world: World) -> Bundled {
  claim result.stands_for(world) and all_lead_forward(result.world.subfolders)

  found = groups.find(world)
  bundles = bundle_assets(world, found.of_folder)
  small = World {
    assets: bundles.assets,
    folders: merged_folders(world, found, bundles.holders),
    subfolders: found.links,
    squares: List.filled_by(world.squares.size, i => Square {
      spot: world.squares[i].spot,
      folder: i,
    }),
  }

  Bundled { world: small, of_asset: bundles.of_asset }
}

type Bundles {
  assets: List<Asset> = [],
  holders: List<List<Size>> = [],  // by bundle, the groups that hold it
  by_holders: Map<List<Size>, Size> = Map(),
  of_asset: ProofOnly<List<Size>> = proof_only([]),
}

fn bundle_assets(world: World, of_folder: [Size]) -> Bundles {
  proved require of_folder.size == world.folders.size
  claim result.is_in_step(world) and result.of_asset.size == world.assets.size
  claim every asset, bundle in result.of_asset {
    are_holders(result.holders[bundle], world, of_folder, asset)
  }

  holders = invert(world.folders.map(folder => folder.assets), world.assets.size)
  var bundles = Bundles {}
  for asset, folders in holders {
    invariant bundles.is_in_step(world) and bundles.of_asset.size == asset
    invariant every earlier, bundle in bundles.of_asset {
      are_holders(bundles.holders[bundle], world, of_folder, earlier)
    }

    bundles.add(
      proof_only(world),
      world.assets[asset].length,
      distinct_sorted(groups_of(folders, of_folder)),
    )
  }

  bundles
}

// Adds the world's next asset.
fn Bundles.add(edit self, world: ProofOnly<World>, length: Length, holders: [Size]) {
  proved require @is_in_step(world), length == asset_length(world, @of_asset.size)
  claim @is_in_step(world) and (old @holders).is_prefix_of(@holders)
  claim @of_asset.size == old @of_asset.size + 1 and (old @of_asset).is_prefix_of(@of_asset)
  claim @holders[@of_asset[@of_asset.size - 1]] == holders

  // A few sparse files can add up to more than a Length holds, and then need another bundle.
  if @by_holders.get(holders) is some(known)
      and @assets[known].length.checked_add(length) is some(sum) {
    @assets[known].length = sum
    @of_asset = proof_only(@of_asset + [known])
    return
  }

  bundle = @assets.size
  @assets.push(Asset { path: "", length })
  @holders.push(copy holders)
  @by_holders[copy holders] = bundle
  @of_asset = proof_only(@of_asset + [bundle])
}

// Returns a folder for each group. `holders` has each bundle's groups.
fn merged_folders(world: World, found: Groups, holders: [List<Size>]) -> List<Folder> {
  proved require found.of_folder.size == world.folders.size
  claim result.size == found.links.size
  claim every group, merged in result {
    every bundle: Int {
      lists(merged.assets, bundle) == has_link(holders, bundle, group)
    }
  }

  claim every group, merged in result {
    (merged.problems.size > 0) == group_has_problem(world, found.of_folder, group)
  }

  var merged = invert(holders, found.links.size).map(assets => Folder { assets })
  for done, folder in world.folders {
    merged[found.of_folder[done]].problems.extend(folder.problems)
  }

  merged
}
