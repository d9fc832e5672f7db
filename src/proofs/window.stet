// Why the window's counts of users give the right total.
part of window

spec fn mentions(indexes: [Size], index: Int) -> Int {
  claim result >= 0 and (result > 0) == lists(indexes, index)

  last = indexes.last() else return 0
  mentions(indexes[..indexes.size - 1], index) + Int(last == index)
}

// How many times the loaded groups among the first `count` list `item`.
spec fn users_of(groups: [List<Size>], loaded: [Bool], item: Int, count: Int) -> Int {
  decreases count
  claim result >= 0
  claim if count <= groups.size == loaded.size {
    (result > 0) == any i in 0..count { loaded[i] and lists(groups[i], item) }
  }

  if not 0 < count <= groups.size == loaded.size { return 0 }
  users_of(groups, loaded, item, count - 1)
    + if loaded[count - 1] { mentions(groups[count - 1], item) } else { 0 }
}

proof fn users_after_flip(groups: [List<Size>], loaded: [Bool], at: Int, item: Int, count: Int) {
  require 0 <= at < loaded.size, 0 <= count <= groups.size == loaded.size
  decreases count
  claim users_of(groups, loaded.with_item_at(at, not loaded[at]), item, count)
    == users_of(groups, loaded, item, count)
      + if at >= count { 0 } else { signed(not loaded[at], mentions(groups[at], item)) }

  if count > 0 { users_after_flip(groups, loaded, at, item, count - 1) }
}

spec fn signed(is_added: Bool, amount: Int) -> Int {
  if is_added { amount } else { -amount }
}

spec fn counts_users(users: [Int], groups: [List<Size>], loaded: [Bool]) -> Bool {
  groups.size == loaded.size
    and every item in 0..users.size { users[item] == users_of(groups, loaded, item, groups.size) }
}

spec fn asset_lists(world: World) -> [List<Size>] {
  claim result.size == world.folders.size
  claim every i in 0..result.size { result[i] == world.folders[i].assets }

  world.folders.map(folder => folder.assets)
}

spec fn folder_lists(world: World) -> [List<Size>] {
  claim result.size == world.squares.size
  claim every i in 0..result.size { result[i] == world.squares[i].folders }

  world.squares.map(square => square.folders)
}

spec fn length_if_used(world: World, users: [Int], asset: Int) -> Int {
  if 0 <= asset < users.size and users[asset] > 0 { asset_length(world, asset) } else { 0 }
}

spec fn used_bytes(world: World, users: [Int]) -> Int {
  range_list(0, world.assets.size).sum(asset => length_if_used(world, users, asset))
}

proof fn bytes_after_change(world: World, before: [Int], after: [Int], at: Int) {
  require 0 <= at < before.size, before.size == after.size == world.assets.size
  require every i in 0..before.size { i == at or before[i] == after[i] }
  claim used_bytes(world, after) - length_if_used(world, after, at)
    == used_bytes(world, before) - length_if_used(world, before, at)
}

spec fn problems_in(folders: [Folder], loaded: [Bool], count: Int) -> Int {
  decreases count
  claim result >= 0
  claim if count <= folders.size == loaded.size {
    (result > 0) == any i in 0..count { loaded[i] and folders[i].problems.size > 0 }
  }

  if not 0 < count <= folders.size == loaded.size { return 0 }
  problems_in(folders, loaded, count - 1)
    + if loaded[count - 1] { folders[count - 1].problems.size } else { 0 }
}

proof fn problems_after_flip(folders: [Folder], loaded: [Bool], at: Int, count: Int) {
  require 0 <= at < loaded.size, 0 <= count <= folders.size == loaded.size
  decreases count
  claim problems_in(folders, loaded.with_item_at(at, not loaded[at]), count)
    == problems_in(folders, loaded, count)
      + if at >= count { 0 } else { signed(not loaded[at], folders[at].problems.size) }

  if count > 0 { problems_after_flip(folders, loaded, at, count - 1) }
}

spec fn Contents.is_in_step(self, world: World) -> Bool {
  @users.size == world.assets.size
    and counts_users(@users, asset_lists(world), @is_loaded)
    and @bytes == used_bytes(world, @users)
    and @problem_count == problems_in(world.folders, @is_loaded, world.folders.size)
}

// Just the folders that have users are loaded.
spec fn Window.has_used_folders(self, world: World) -> Bool {
  @users.size == @contents.is_loaded.size == world.folders.size
    and every i in 0..@users.size { @contents.is_loaded[i] == (@users[i] > 0) }
}

proof fn Window.assets_in_use(self, world: World, asset: Int) {
  require @is_in_step(world), 0 <= asset < world.assets.size
  claim (@contents.users[asset] > 0) == holds_asset(world, @is_loaded, asset)

  prove every i in 0..world.folders.size {
    @contents.is_loaded[i]
      == any j in 0..world.squares.size { @is_loaded[j] and lists(world.squares[j].folders, i) }
  }
}
