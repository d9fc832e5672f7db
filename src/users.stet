// Which squares reach an asset. The links are followed backward, so that an asset with few users
// costs little however large the world is.
import ./fresh_count { lists, reaches_asset }
import ./reach { has_link, has_path, invert, joined_path, longer_path, reachable, spreads }
import ./world { World }

part proofs/users

// Every call on a Users has to be given the world that it was made for.
pub type Users {
  holders: List<List<Size>>,  // by asset, the folders that hold it directly
  parents: List<List<Size>>,  // by folder, including those that link to it
  squares: List<List<Size>>,  // by folder, the squares that start there
}

pub spec fn Users.is_for(self, world: World) -> Bool {
  @holders.size == world.assets.size
    and @parents.size == @squares.size == world.folders.size
    and every asset, folders in @holders {
      every folder: Int {
        lists(folders, folder)
          == (0 <= folder < world.folders.size and lists(world.folders[folder].assets, asset))
      }
    }
    and are_reversed(world.subfolders, @parents)
    and every folder, squares in @squares {
      every i: Int {
        lists(squares, i) == (0 <= i < world.squares.size and world.squares[i].folder == folder)
      }
    }
    and every square in world.squares { square.folder < world.folders.size }
}

pub fn Users.new(world: World) -> Users {
  claim result.is_for(world)

  Users {
    holders: invert(world.folders.map(folder => folder.assets), world.assets.size),
    parents: invert(world.subfolders, world.folders.size),
    squares: invert(world.squares.map(square => [square.folder]), world.folders.size),
  }
}

// Returns the indexes of the squares that reach the asset.
pub fn Users.of(self, world: ProofOnly<World>, asset: Size) -> Set<Size> {
  proved require @is_for(world)
  claim asset < world.assets.size
  claim every i in result { i < world.squares.size }
  claim every i, square in world.squares { result.has(i) == reaches_asset(world, square, asset) }

  folders = reachable(@parents, @holders[asset])
  var found = Set<Size>()
  for folder in folders {
    invariant every i in found { i < world.squares.size }
    invariant every i, square in world.squares {
      found.has(i) == (folders.has(square.folder) and not _rest.has(square.folder))
    }

    found.extend(@squares[folder])
  }

  prove every square in world.squares {
    every holder in 0..world.folders.size {
      has_path(world.subfolders, square.folder, holder) == has_path(@parents, holder, square.folder)
    }
  } by {
    reversed_path(world.subfolders, @parents, square.folder, holder)
    reversed_path(@parents, world.subfolders, holder, square.folder)
  }

  found
}
