// Why the window's counts of users give the right total.
part of window

spec fn mentions(indexes: [Size], index: Int) -> Int {
  claim result >= 0 and (result > 0) == lists(indexes, index)

  last = indexes.last() else return 0
  mentions(indexes[..indexes.size - 1], index) + Int(last == index)
}

// How many times the loaded users among the first `count` list `item`. `items_of` is by user.
spec fn users_of(items_of: [List<Size>], loaded: [Bool], item: Int, count: Int) -> Int {
  decreases count
  claim result >= 0
  claim if count <= items_of.size == loaded.size {
    (result > 0) == any i in 0..count { loaded[i] and lists(items_of[i], item) }
  }

  if not 0 < count <= items_of.size == loaded.size { return 0 }
  users_of(items_of, loaded, item, count - 1)
    + if loaded[count - 1] { mentions(items_of[count - 1], item) } else { 0 }
}

proof fn users_after_flip(items_of: [List<Size>], loaded: [Bool], at: Int, item: Int, count: Int) {
  require 0 <= at < loaded.size, 0 <= count <= items_of.size == loaded.size
  decreases count
  claim users_of(items_of, loaded.with_item_at(at, not loaded[at]), item, count)
    == users_of(items_of, loaded, item, count)
      + if at >= count { 0 } else { signed(not loaded[at], mentions(items_of[at], item)) }

  if count > 0 { users_after_flip(items_of, loaded, at, item, count - 1) }
}

spec fn signed(is_added: Bool, amount: Int) -> Int {
  if is_added { amount } else { -amount }
}

spec fn counts_users(users: [Int], items_of: [List<Size>], loaded: [Bool]) -> Bool {
  items_of.size == loaded.size and every item in 0..users.size {
    users[item] == users_of(items_of, loaded, item, items_of.size)
  }
}

spec fn asset_lists(world: World) -> [List<Size>] {
  claim result.size == world.folders.size
  claim every i in 0..result.size { result[i] == world.folders[i].assets }

  world.folders.map(folder => folder.assets)
}

// For each square, the one folder that it's a user of.
spec fn start_lists(world: World) -> [List<Size>] {
  claim result.size == world.squares.size
  claim every i, square in world.squares { result[i] == [square.folder] }

  world.squares.map(square => start_list(square))
}

spec fn start_list(square: Square) -> List<Size> { [square.folder] }

spec fn length_if_used(world: World, users: [Int], asset: Int) -> Int {
  if 0 <= asset < users.size and users[asset] > 0 { asset_length(world, asset) } else { 0 }
}

spec fn used_bytes(world: World, users: [Int]) -> Int {
  range_list(0, world.assets.size).sum(asset => length_if_used(world, users, asset))
}

proof fn bytes_after_change(world: World, before: [Int], after: [Int], at: Int) {
  require 0 <= at < before.size, before.size == after.size == world.assets.size
  require every i in 0..before.size { i == at or before[i] == after[i] }
  claim used_bytes(world, after) - length_if_used(world, after, at)
    == used_bytes(world, before) - length_if_used(world, before, at)
}

spec fn problems_in(folders: [Folder], loaded: [Bool], count: Int) -> Int {
  decreases count
  claim result >= 0
  claim if count <= folders.size == loaded.size {
    (result > 0) == any i in 0..count { loaded[i] and folders[i].problems.size > 0 }
  }

  if not 0 < count <= folders.size == loaded.size { return 0 }
  problems_in(folders, loaded, count - 1)
    + if loaded[count - 1] { folders[count - 1].problems.size } else { 0 }
}

proof fn problems_after_flip(folders: [Folder], loaded: [Bool], at: Int, count: Int) {
  require 0 <= at < loaded.size, 0 <= count <= folders.size == loaded.size
  decreases count
  claim problems_in(folders, loaded.with_item_at(at, not loaded[at]), count)
    == problems_in(folders, loaded, count)
      + if at >= count { 0 } else { signed(not loaded[at], folders[at].problems.size) }

  if count > 0 { problems_after_flip(folders, loaded, at, count - 1) }
}

spec fn Contents.is_in_step(self, world: World) -> Bool {
  @users.size == world.assets.size
    and counts_users(@users, asset_lists(world), @is_loaded)
    and @bytes == used_bytes(world, @users)
    and @problem_count == problems_in(world.folders, @is_loaded, world.folders.size)
}

// A folder's users are the loaded squares and the loaded folders that link to it.
spec fn Window.has_counts(self, world: World) -> Bool {
  all_lead_forward(world.subfolders)
    and @contents.is_in_step(world)
    and @is_loaded.size == world.squares.size
    and @users.size == @contents.is_loaded.size == world.folders.size == world.subfolders.size
    and every i, square in world.squares {
      if @is_loaded[i] { square.folder < world.folders.size }
    }
    and every i in 0..@users.size {
      @users[i]
        == users_of(start_lists(world), @is_loaded, i, @is_loaded.size)
          + users_of(world.subfolders, @contents.is_loaded, i, @users.size)
    }
}

// Apart from those that are pending, just the folders that have users are loaded.
spec fn Window.is_settled_but_for(self, pending: [Size]) -> Bool {
  @users.size == @contents.is_loaded.size and every i in 0..@users.size {
    lists(pending, i) or @contents.is_loaded[i] == (@users[i] > 0)
  }
}

spec fn holds_folder(world: World, loaded: [Bool], folder: Int) -> Bool {
  any i, square in world.squares {
    i < loaded.size and loaded[i] and has_path(world.subfolders, square.folder, folder)
  }
}

// With no cycles, following a folder's users upward ends at a loaded square.
proof fn Window.no_folder_is_extra(self, world: World, folder: Int) {
  require @is_in_step(world), 0 <= folder < @users.size, @contents.is_loaded[folder]
  decreases folder
  claim holds_folder(world, @is_loaded, folder)

  if range_list(0, @users.size)
        .first_where(i => @contents.is_loaded[i] and lists(world.subfolders[i], folder))
      is some(parent) {
    @no_folder_is_extra(world, parent)
    prove every square in world.squares {
      if has_path(world.subfolders, square.folder, parent) {
        has_path(world.subfolders, square.folder, folder)
      }
    } by {
      longer_path(world.subfolders, square.folder, parent, folder)
    }
  }
}

proof fn Window.no_folder_is_missed(self, world: World, square: Int, folder: Int) {
  require @is_in_step(world), 0 <= square < @is_loaded.size, @is_loaded[square]
  require has_path(world.subfolders, world.squares[square].folder, folder)
  claim 0 <= folder < @users.size and @contents.is_loaded[folder]

  loaded = @contents.is_loaded
  start = world.squares[square].folder
  spreads(world.subfolders, i => 0 <= i < loaded.size and loaded[i], start, folder)
}

proof fn Window.folders_in_use(self, world: World) {
  require @is_in_step(world)
  claim every i in 0..world.folders.size {
    @contents.is_loaded[i] == holds_folder(world, @is_loaded, i)
  }

  prove every i in 0..world.folders.size {
    if @contents.is_loaded[i] { holds_folder(world, @is_loaded, i) }
  } by {
    @no_folder_is_extra(world, i)
  }

  prove every j, square in world.squares {
    every i in 0..world.folders.size {
      if @is_loaded[j] and has_path(world.subfolders, square.folder, i) { @contents.is_loaded[i] }
    }
  } by {
    @no_folder_is_missed(world, j, i)
  }
}

proof fn Window.assets_in_use(self, world: World, asset: Int) {
  require @is_in_step(world), 0 <= asset < world.assets.size
  claim (@contents.users[asset] > 0) == holds_asset(world, @is_loaded, asset)

  @folders_in_use(world)
}
