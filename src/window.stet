// A running total of the distinct assets in a changing set of squares.
//
// Loaded squares are counted as users of their folders, and folders in use as users of their
// assets. So a large shared folder only costs time when its first user comes or its last one goes.
import ./world { Folder, World }

// The contents of a set of folders.
type Contents {
  is_loaded: List<Bool>,  // by folder
  users: List<Int>,       // by asset
  bytes: i128 = 0,        // A few sparse files can add up to more than an Int holds.
  problem_count: Int = 0,
}

fn Contents.set_loaded(edit self, world: World, index: Size, is_loaded: Bool) {
  if @is_loaded[index] == is_loaded { return }

  folder = world.folders[index]
  change = if is_loaded { 1 } else { -1 }
  for asset in folder.assets {
    was_used = @users[asset] > 0
    @users[asset] += change
    if was_used != (@users[asset] > 0) { @bytes += change * world.assets[asset].length }
  }

  @problem_count += change * folder.problems.size
  @is_loaded[index] = is_loaded
}

// Every call on a Window has to be given the world that it was made for.
pub type Window {
  is_loaded: List<Bool>,  // by square
  users: List<Int>,       // by folder
  contents: Contents,
}

// Returns a window with no squares loaded.
pub fn Window.new(world: World) -> Window {
  Window {
    is_loaded: List.filled(world.squares.size, false),
    users: List.filled(world.folders.size, 0),
    contents: Contents {
      is_loaded: List.filled(world.folders.size, false),
      users: List.filled(world.assets.size, 0),
    },
  }
}

// Loads or unloads the square at `index` in the world's list.
fn Window.set_loaded(edit self, world: World, index: Size, is_loaded: Bool) {
  if @is_loaded[index] == is_loaded { return }

  change = if is_loaded { 1 } else { -1 }
  for folder in world.squares[index].folders {
    @users[folder] += change
    @contents.set_loaded(world, folder, @users[folder] > 0)
  }

  @is_loaded[index] = is_loaded
}

pub fn Window.set_all_loaded(edit self, world: World, indexes: [Size], is_loaded: Bool) {
  for index in indexes { @set_loaded(world, index, is_loaded) }
}

pub fn Window.bytes(self) -> i128 { @contents.bytes }

// Whether a loaded square has something that couldn't be measured.
pub fn Window.is_incomplete(self) -> Bool { @contents.problem_count > 0 }
