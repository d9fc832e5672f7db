// Reads a world from its folder. Each folder is listed once, however many squares link to it.
import cores
import io
import ./disk { Entry, Identity }
import ./fresh_count { lists }
import ./world { Asset, Folder, Problem, Spot, Square, World }

part proofs/scan

const folders_per_batch = 512

pub type ScanError = no_squares | same_square(first: Text, second: Text)

// `other_folders` names those at the top that aren't squares, so that a misspelled one is noticed.
pub data Scan { world: World, other_folders: List<Text> }

pub fn scan(top: Path) -> Scan {
  root = io.real_path(top)
  var catalog = Catalog { root }, names = Map<Spot, Text>(), homes = List<(Spot, Size)>()
  var other_folders = List<Text>()
  for name in io.list_names(top) {
    entry = disk.look_up(disk.join(root, name))
    spot = world.parse_spot(name) else {
      if entry.target is :folder(_) { other_folders.push(name) }
      continue
    }

    if names.get(spot) is some(first) { fail ScanError.same_square(first, name) }
    names[spot] = name
    homes.push((spot, catalog.add_square(entry)))
  }

  if homes.is_empty() { fail ScanError.no_squares }
  catalog.list_all()

  squares =
    homes.map(((spot, home)) => Square { spot, folders: reachable(catalog.subfolders, home) })
  Scan {
    world: World { assets: take catalog.assets, folders: take catalog.folders, squares },
    other_folders,
  }
}

// The distinct files and folders that have been found so far.
type Catalog {
  root: Text,
  assets: List<Asset> = [],
  folders: List<Folder> = [],
  subfolders: List<List<Size>> = [],  // by folder, including those that it links to
  asset_indexes: Map<Identity, Size> = Map(),
  folder_indexes: Map<Identity, Size> = Map(),
  unlisted: List<(Size, Text)> = [],  // the index and path of each folder that's still to be listed
}

// Returns the index of a folder that holds just the square's entry. That way a square can be a
// link, and if it's broken, that's a problem in the square like any other.
fn Catalog.add_square(edit self, entry: Entry) -> Size {
  home = @new_folder()
  if entry.target is :file(_, _) {
    @add_problem(home, entry.path, "a square has to be a folder")
  } else {
    @add(home, entry)
  }

  home
}

// System calls take most of a survey's time, so they're spread over the cores, a batch of folders
// at a time. The results are added in order, so the report is the same in every run.
fn Catalog.list_all(edit self) {
  while not @unlisted.is_empty() {
    level = replace(edit @unlisted, [])
    for batch in level.chunks(folders_per_batch) {
      listings = cores.map(batch, ((_, path)) => disk.look_inside(path))
      for i, (folder, _) in batch {
        for entry in listings[i] { @add(folder, entry) }
      }
    }
  }
}

fn Catalog.add(edit self, parent: Size, entry: Entry) {
  {
    match entry.target {
      :file(identity, length) => {
        asset = @index_of_asset(entry, identity, length)
        @folders[parent].assets.push(asset)
      }
      :folder(identity) => {
        folder = @index_of_folder(entry, identity)
        @subfolders[parent].push(folder)
      }
      :unmeasurable(reason) => @add_problem(parent, entry.path, reason)
    }
  } catch e {
    @add_problem(parent, entry.path, "can't be resolved: {disk.explain(e.reason)}")
  }
}

fn Catalog.index_of_asset(edit self, entry: Entry, identity: Identity, length: Int) -> Size {
  if @asset_indexes.get(identity) is some(known) {
    // If a file is being written, two looks may disagree. The longer is the safe one.
    @assets[known].length = max(@assets[known].length, length)
    return known
  }

  index = @assets.size
  @assets.push(Asset { path: @relative(entry.real_path()), length })
  @asset_indexes[identity] = index
  index
}

fn Catalog.index_of_folder(edit self, entry: Entry, identity: Identity) -> Size {
  if @folder_indexes.get(identity) is some(known) { return known }

  // With the real path, a chain of links between folders doesn't reach the system's limit on links.
  path = entry.real_path()
  index = @new_folder()
  @folder_indexes[identity] = index
  @unlisted.push((index, path))
  index
}

fn Catalog.new_folder(edit self) -> Size {
  @folders.push(Folder {})
  @subfolders.push([])
  @folders.size - 1
}

fn Catalog.add_problem(edit self, folder: Size, path: Str, reason: Str) {
  problem = Problem { path: @relative(path), reason }
  @folders[folder].problems.push(problem)
}

// A path outside the world stays absolute.
fn Catalog.relative(self, path: Str) -> Text { path.trim_prefix(disk.join(@root, "")) }

// Returns `start` and every folder below it, once each, even if links form a cycle.
fn reachable(subfolders: [List<Size>], start: Size) -> List<Size> {
  claim is_all_below(result, subfolders, start)

  var found: List<Size> = [start], seen = Set.of(found), done = 0
  while done < found.size {
    invariant grows_from(found, subfolders, start) and has_subfolders(found, subfolders, done)
    invariant every folder: Size { seen.has(folder) == lists(found, folder) }

    children = subfolders[found[done]]
    spec parent = found[done]
    for at, folder in children {
      invariant done < found.size and found[done] == parent
      invariant grows_from(found, subfolders, start) and has_subfolders(found, subfolders, done)
      invariant every other: Size { seen.has(other) == lists(found, other) }
      invariant every child in children[..at] { seen.has(child) }

      if seen.add(folder) { found.push(folder) }
    }

    done += 1
  }

  found
}
