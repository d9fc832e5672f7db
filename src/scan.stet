// Reads a world from its folder. Each folder is listed once, however many squares link to it.
import cores
import io
import ./changes { Snapshot }
import ./disk { Entry, Identity }
import ./findings {
  Depth, Findings, Place, Sighting, are_the_files, leads_to, leads_within, sees_file, sees_folder,
  sees_no_ignored_file, sees_problem,
}
import ./fresh_count { lists }
import ./ignore { Patterns }
import ./keep
import ./reach { has_path, longer_path, spreads }
import ./world { Asset, Folder, Problem, Spot, Square, World }

part proofs/scan

const folders_per_batch = 512

pub type ScanError = no_squares | same_square(first: Text, second: Text)

// `other_folders` names those at the top that aren't squares, so that a misspelled one is noticed.
// `kept` has the assets that mustn't be cut.
pub data Scan {
  world: World,
  other_folders: List<Text>,
  kept: Set<Size>,
  findings: ProofOnly<Findings>,
}

pub fn scan(top: Path, kept_paths: [Text] = [], ignored: Patterns = ignore.nothing) -> Scan {
  claim if succeeds {
    result.findings.match_world(result.world) and result.findings.are_complete(result.world)
  }

  claim if succeeds { sees_no_ignored_file(result.findings.sightings, ignored) }

  // An asset is kept if it's one of the kept files, under whatever name it was found.
  claim if succeeds {
    any keep.find(_, _) returned found {
      every asset, file in result.findings.files {
        if found.files.has(file) { result.kept.has(asset) }
      }
    }
  }

  // Every name of a square gets one, and no spot has two.
  claim if succeeds {
    any Catalog.add_squares(_, names) returned _ {
      every name in names {
        if world.parse_spot(name) returns some(spot) {
          any square in result.world.squares { square.spot == spot }
        }
      }
    }
  }

  claim if succeeds {
    every j, square in result.world.squares {
      every i in 0..j { result.world.squares[i].spot != square.spot }
    }
  }

  root = io.real_path(top)
  top_names = disk.names_in(root)
  var kept = keep.find(root, kept_paths), catalog = Catalog { root, ignored }
  top_level = catalog.add_squares(top_names)

  // Deleting one of these with all its names would take a square off the map.
  kept.add_files(top_level.square_files)

  catalog.list_all()
  catalog.add_changes(changes.second_look(catalog.snapshots, ignored, kept.starts, kept.snapshots))

  spec findings = catalog.findings()
  kept_assets = catalog.assets_among(kept.files.keys())
  Scan {
    world: catalog.into_world(top_level.homes),
    other_folders: top_level.other_folders,
    kept: kept_assets,
    findings: proof_only(findings),
  }
}

// What the names in the world's own folder turned out to be.
data TopLevel {
  homes: List<(Spot, Size)> = [],  // each square's spot and folder
  square_files: List<Entry> = [],  // the files that are named as squares
  other_folders: List<Text> = [],
}

// A folder that has been found, and is still to be listed.
data Unlisted { index: Size, path: Text, identity: Identity }

// The distinct files and folders that have been found so far.
type Catalog {
  root: Text,
  ignored: Patterns,
  assets: List<Asset> = [],
  folders: List<Folder> = [],
  subfolders: List<List<Size>> = [],  // by folder, including those that it links to
  asset_indexes: Map<Identity, Size> = Map(),
  folder_indexes: Map<Identity, Size> = Map(),
  unlisted: List<Unlisted> = [],
  snapshots: List<Snapshot> = [],  // for the second look

  // These are only for claims.
  listed: ProofOnly<List<Place>> = proof_only([]),
  sightings: ProofOnly<List<Sighting>> = proof_only([]),
  files: ProofOnly<List<Identity>> = proof_only([]),  // by asset
  places: ProofOnly<List<Place>> = proof_only([]),    // by folder
}

// Adds a square for each of the names in the world's folder that reads as one.
fn Catalog.add_squares(edit self, top_names: [Text]) -> TopLevel {
  proved require @is_in_step(), @places.is_empty()
  claim if succeeds {
    @is_in_step() and @has_queued_the_rest([]) and @has_homes(result.homes)
  }

  claim if succeeds {
    every name in top_names {
      if world.parse_spot(name) returns some(spot) {
        any home in result.homes { home.0 == spot }
      }
    }
  }

  var found = TopLevel {}, names = Map<Spot, Text>()
  for name in top_names {
    invariant every spot: Spot { @places.has(:square(spot)) == names.has(spot) }

    entry = disk.look_up(disk.join(@root, name))
    spot = world.parse_spot(name) else {
      if entry.target is :folder(_) { found.other_folders.push(name) }
      continue
    }

    if names.get(spot) is some(first) { fail ScanError.same_square(first, name) }
    names[spot] = name
    found.homes.push((spot, @add_square(spot, entry)))
    if entry.target is :file(_, _) { found.square_files.push(entry) }
  }

  if found.homes.is_empty() { fail ScanError.no_squares }
  found
}

// Returns the index of a folder that holds just the square's entry. That way a square can be a
// link, and if it's broken, that's a problem in the square like any other.
fn Catalog.add_square(edit self, spot: Spot, entry: Entry) -> Size {
  proved require @is_in_step(), @has_queued_the_rest([]), not @places.has(:square(spot))
  claim @is_in_step() and @has_queued_the_rest([])
  claim result == old @places.size and (old @places + [:square(spot)]).is_prefix_of(@places)
  claim every i in result + 1..@places.size { @places[i] is :folder(_) }
  claim (old @sightings).is_prefix_of(@sightings)
  claim @sightings[old @sightings.size..] is [seen]
    and seen.place == :square(spot)
    and match entry.target {
      :folder(_) => are_sightings_of([seen], :square(spot), [entry])
      :file(_, _) | :unmeasurable(_) => seen.target is :unmeasurable(_)
    }

  home = @new_folder(:square(spot))
  if entry.target is :file(_, _) {
    @add_problem(home, entry.path, "a square has to be a folder")
  } else {
    @add(home, entry)
  }

  home
}

// System calls take most of a survey's time, so they're spread over the cores, a batch of folders
// at a time. The results are added in order, so the report is the same in every run.
fn Catalog.list_all(edit self) {
  proved require @is_in_step(), @has_queued_the_rest([])
  claim @is_in_step() and @extends(old self)
  claim every place in @places {
    if place is :folder(_) { @listed.has(place) }
  }

  while not @unlisted.is_empty() {
    invariant @is_in_step() and @extends(old self) and @has_queued_the_rest([])

    level = replace(edit @unlisted, [])
    for start in 0..level.size by folders_per_batch {
      invariant @is_in_step()
        and @extends(old self)
        and @has_queued_the_rest(level[min(start, level.size)..])

      @list_batch(level[start..].first_items(folders_per_batch))
    }
  }
}

fn Catalog.list_batch(edit self, batch: [Unlisted]) {
  proved require @is_in_step(), are_folders(batch, @places)
  claim @is_in_step() and @extends(old self) and @queues_new_folders(old self)
  claim every folder in batch { @listed.has(@places[folder.index]) }

  ignored = @ignored
  found = cores.map(batch, folder => changes.first_look(folder.path, folder.identity, ignored))
  for i, (entries, snapshot) in take found {
    @add_entries(batch[i].index, entries)
    if take snapshot is some(taken) { @snapshots.push(taken) }
  }
}

// Files each of the second look's problems under its folder.
fn Catalog.add_changes(edit self, problems: [(Identity, Problem)]) {
  proved require @is_in_step()
  claim @is_in_step() and @extends(old self) and @places == old @places

  for (folder, problem) in problems {
    index = @folder_indexes.get(folder) else panic("a snapshot is of a folder that was found")
    @add_problem(index, problem.path, problem.reason)
  }
}

fn Catalog.add_entries(edit self, folder: Size, entries: [Entry]) {
  proved require @is_in_step(), folder < @places.size, @places[folder] is :folder(_)
  claim @is_in_step() and @extends(old self) and @queues_new_folders(old self)
  claim @listed == old @listed + [@places[folder]]

  // Every entry but the ignored files is recorded, in this folder.
  claim are_sightings_of(
    @sightings[old @sightings.size..],
    @places[folder],
    entries.filter(entry => not @ignored.leave_out(entry)),
  )

  for entry in entries {
    if not @ignored.leave_out(entry) { @add(folder, entry) }
  }

  @listed = proof_only(@listed + [@places[folder]])
}

fn Catalog.add(edit self, parent: Size, entry: Entry) {
  proved require @is_in_step(), parent < @folders.size, not @ignored.leave_out(entry)
  claim @is_in_step()
    and @extends(old self)
    and @queues_new_folders(old self)
    and @listed == old @listed
  claim are_sightings_of(@sightings[old @sightings.size..], @places[parent], [entry])
  claim Entry.real_path failed _ or @sightings[old @sightings.size].target == entry.target

  {
    match entry.target {
      :file(identity, length) => @add_file(parent, entry, identity, length)
      :folder(identity) => @add_folder(parent, entry, identity)
      :unmeasurable(reason) => @add_problem(parent, entry.path, reason)
    }
  } catch e {
    @add_problem(parent, entry.path, "can't be resolved: {disk.explain(e.reason)}")
  }
}

fn Catalog.add_file(edit self, parent: Size, entry: Entry, identity: Identity, length: Int) {
  proved require @is_in_step(), parent < @folders.size, not @ignored.match_name(entry.path)
  claim if fails { identical(self, old self) }
  claim if succeeds { @is_in_step() }

  asset = @index_of_asset(entry, identity, length)
  @folders[parent].assets.push(asset)
  spec seen = Sighting { place: @places[parent], path: entry.path, target: :file(identity, length) }
  @sightings = proof_only(@sightings + [seen])
}

fn Catalog.add_folder(edit self, parent: Size, entry: Entry, identity: Identity) {
  proved require @is_in_step(), parent < @folders.size
  claim if fails { identical(self, old self) }
  claim if succeeds { @is_in_step() }

  folder = @index_of_folder(entry, identity)
  @subfolders[parent].push(folder)
  spec seen = Sighting { place: @places[parent], path: entry.path, target: :folder(identity) }
  @sightings = proof_only(@sightings + [seen])
}

fn Catalog.add_problem(edit self, parent: Size, path: Str, reason: Str) {
  proved require @is_in_step(), parent < @folders.size
  claim @is_in_step()

  problem = Problem { path: @relative(path), reason }
  @folders[parent].problems.push(problem)
  spec seen = Sighting { place: @places[parent], path, target: :unmeasurable(reason) }
  @sightings = proof_only(@sightings + [seen])
}

fn Catalog.index_of_asset(edit self, entry: Entry, identity: Identity, length: Int) -> Size {
  if @asset_indexes.get(identity) is some(known) {
    // If a file is being written, two looks may disagree. The longer is the safe one.
    @assets[known].length = max(@assets[known].length, length)
    return known
  }

  index = @assets.size
  @assets.push(Asset { path: @relative(entry.real_path(identity)), length })
  @asset_indexes[identity] = index
  @files = proof_only(@files + [identity])
  index
}

fn Catalog.index_of_folder(edit self, entry: Entry, identity: Identity) -> Size {
  if @folder_indexes.get(identity) is some(known) { return known }

  // With the real path, a chain of links between folders doesn't reach the system's limit on links.
  path = entry.real_path(identity)
  index = @new_folder(:folder(identity))
  @folder_indexes[identity] = index
  @unlisted.push(Unlisted { index, path, identity })
  index
}

fn Catalog.new_folder(edit self, place: Place) -> Size {
  @folders.push(Folder {})
  @subfolders.push([])
  @places = proof_only(@places + [place])
  @folders.size - 1
}

// Returns the assets that are among the files. A file that no square reaches isn't an asset.
fn Catalog.assets_among(self, files: [Identity]) -> Set<Size> {
  proved require @is_in_step()
  claim every asset, file in @files { result.has(asset) == files.has(file) }

  var assets = Set<Size>()
  for file in files {
    if @asset_indexes.get(file) is some(asset) { _ = assets.add(asset) }
  }

  assets
}

// `homes` has each square's spot, and the folder that `add_square` returned for it.
fn Catalog.into_world(take self, homes: [(Spot, Size)]) -> World {
  proved require @is_in_step(), @has_homes(homes)
  claim (old self).findings().match_world(result)
  claim result.squares.size == homes.size
    and every i, home in homes { result.squares[i].spot == home.0 }

  spec catalog = self
  squares = homes.map(((spot, folder)) => Square { spot, folder })
  found = World {
    assets: take @assets,
    folders: take @folders,
    subfolders: take @subfolders,
    squares,
  }

  prove every square in found.squares { catalog.findings().match_square(found, square) } by {
    square_matches(catalog, found, square)
  }

  found
}

// A path outside the world stays absolute.
fn Catalog.relative(self, path: Str) -> Text { path.trim_prefix(disk.join(@root, "")) }
