// A running total of the distinct assets in a changing set of squares.
//
// A loaded square is counted as a user of its folder, and a folder in use as a user of its
// subfolders and its assets. So a shared folder, with all that's below it, only costs time when its
// first user comes or its last one goes.
//
// Folders in a cycle would count as each other's users, and so would never be unloaded. So the
// world has to be one whose links all lead forward, as a bundled one's do.
import ./fresh_count { asset_length, lists, reaches_asset, reaches_problem }
import ./reach { all_lead_forward, has_path, longer_path, spreads }
import ./world { Folder, Square, World }

part proofs/window

// The contents of a set of folders.
type Contents {
  is_loaded: List<Bool>,  // by folder
  users: List<Int>,       // by asset
  bytes: i128 = 0,        // A few sparse files can add up to more than an Int holds.
  problem_count: Int = 0,
}

fn Contents.set_loaded(edit self, world: World, index: Size, is_loaded: Bool) {
  proved require @is_in_step(world)
  claim @is_in_step(world)
  claim index < old @is_loaded.size
    and @is_loaded == (old @is_loaded).with_item_at(index, is_loaded)

  if @is_loaded[index] == is_loaded { return }

  folder = world.folders[index]
  change = if is_loaded { 1 } else { -1 }
  for at, asset in folder.assets {
    invariant @users.size == world.assets.size and @bytes == used_bytes(world, @users)
    invariant every i in 0..@users.size {
      @users[i] == (old @users)[i] + signed(is_loaded, mentions(folder.assets[..at], i))
    }

    spec before = @users
    was_used = @users[asset] > 0
    @users[asset] += change
    if was_used != (@users[asset] > 0) { @bytes += change * world.assets[asset].length }
    proof bytes_after_change(world, before, @users, asset)
  }

  prove every i in 0..@users.size {
    @users[i]
      == users_of(asset_lists(world), @is_loaded.with_item_at(index, is_loaded), i, @is_loaded.size)
  } by {
    users_after_flip(asset_lists(world), @is_loaded, index, i, @is_loaded.size)
  }

  proof problems_after_flip(world.folders, @is_loaded, index, world.folders.size)

  @problem_count += change * folder.problems.size
  @is_loaded[index] = is_loaded
}

// Every call on a Window has to be given the world that it was made for.
pub type Window {
  pub readonly is_loaded: List<Bool>,  // by square
  users: List<Int>,                    // by folder
  contents: Contents,
}

// Every count and total agrees with which squares are loaded.
pub spec fn Window.is_in_step(self, world: World) -> Bool {
  @has_counts(world) and @is_settled_but_for([])
}

pub spec fn Window.is_empty(self, world: World) -> Bool {
  @is_loaded.size == world.squares.size and every i in 0..@is_loaded.size { not @is_loaded[i] }
}

// Whether any of the squares that are marked in `loaded` reaches the asset.
pub spec fn holds_asset(world: World, loaded: [Bool], asset: Int) -> Bool {
  any i, square in world.squares {
    i < loaded.size and loaded[i] and reaches_asset(world, square, asset)
  }
}

pub spec fn holds_problem(world: World, loaded: [Bool]) -> Bool {
  any i, square in world.squares {
    i < loaded.size and loaded[i] and reaches_problem(world, square)
  }
}

pub spec fn bytes_held(world: World, loaded: [Bool]) -> Int {
  range_list(0, world.assets.size).sum(asset => {
    if holds_asset(world, loaded, asset) { asset_length(world, asset) } else { 0 }
  })
}

pub fn Window.new(world: World) -> Window {
  proved require all_lead_forward(world.subfolders)
  claim result.is_in_step(world) and result.is_empty(world)

  Window {
    is_loaded: List.filled(world.squares.size, false),
    users: List.filled(world.folders.size, 0),
    contents: Contents {
      is_loaded: List.filled(world.folders.size, false),
      users: List.filled(world.assets.size, 0),
    },
  }
}

// Loads or unloads the squares at `indexes` in the world's list.
pub fn Window.set_all_loaded(edit self, world: World, indexes: [Size], is_loaded: Bool) {
  proved require @is_in_step(world)
  claim @is_in_step(world) and @is_loaded.size == old @is_loaded.size
  claim every i in 0..@is_loaded.size {
    @is_loaded[i] == if lists(indexes, i) { is_loaded } else { (old @is_loaded)[i] }
  }

  var pending = List<Size>()  // the folders whose users have changed
  for index in indexes { @set_square_loaded(world, index, is_loaded, edit pending) }

  // Any order is right, but the map's order is much kinder to the cache than its reverse.
  pending.reverse()
  while pending.pop() is some(folder) {
    invariant @has_counts(world) and @is_settled_but_for(pending)

    @settle(world, folder, edit pending)
  }
}

fn Window.set_square_loaded(
  edit self,
  world: World,
  index: Size,
  is_loaded: Bool,
  edit pending: List<Size>,
) {
  proved require @has_counts(world), @is_settled_but_for(pending)
  claim @has_counts(world) and @is_settled_but_for(pending)
  claim index < old @is_loaded.size
    and @is_loaded == (old @is_loaded).with_item_at(index, is_loaded)

  if @is_loaded[index] == is_loaded { return }

  folder = world.squares[index].folder
  @users[folder] += if is_loaded { 1 } else { -1 }
  pending.push(folder)

  spec starts = start_lists(world)
  prove every i in 0..@users.size {
    users_of(starts, @is_loaded.with_item_at(index, is_loaded), i, @is_loaded.size)
      == users_of(starts, @is_loaded, i, @is_loaded.size) + signed(is_loaded, Int(i == folder))
  } by {
    users_after_flip(starts, @is_loaded, index, i, @is_loaded.size)
  }

  @is_loaded[index] = is_loaded
}

// Loads the folder if it has gained its first user, and unloads it if it has lost its last.
fn Window.settle(edit self, world: World, folder: Size, edit pending: List<Size>) {
  proved require @has_counts(world), @is_settled_but_for(pending + [folder])
  claim @has_counts(world) and @is_settled_but_for(pending) and @is_loaded == old @is_loaded

  is_used = @users[folder] > 0
  if @contents.is_loaded[folder] == is_used { return }

  children = world.subfolders[folder]
  for at, child in children {
    invariant @users.size == old @users.size and every i in 0..@users.size {
      @users[i] == (old @users)[i] + signed(is_used, mentions(children[..at], i))
    }

    @users[child] += if is_used { 1 } else { -1 }
  }

  pending.extend(children)

  spec (links, before) = (world.subfolders, @contents.is_loaded)
  prove every i in 0..@users.size {
    users_of(links, before.with_item_at(folder, is_used), i, links.size)
      == users_of(links, before, i, links.size) + signed(is_used, mentions(children, i))
  } by {
    users_after_flip(links, before, folder, i, links.size)
  }

  @contents.set_loaded(world, folder, is_used)
}

pub fn Window.bytes(self) -> i128 { @contents.bytes }

// Whether a loaded square has something that couldn't be measured.
pub fn Window.is_incomplete(self) -> Bool { @contents.problem_count > 0 }

// The running numbers are what a count of the loaded squares would give.
pub proof fn Window.is_exact(self, world: World) {
  require @is_in_step(world)
  claim @bytes() == bytes_held(world, @is_loaded)
  claim @is_incomplete() == holds_problem(world, @is_loaded)

  @folders_in_use(world)
  prove every asset in 0..world.assets.size {
    (@contents.users[asset] > 0) == holds_asset(world, @is_loaded, asset)
  } by {
    @assets_in_use(world, asset)
  }
}
