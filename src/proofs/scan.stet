// Why each square gets just the folders that it leads to.
part of scan

// The catalog has all that was seen, and nothing else.
spec fn Catalog.is_in_step(self) -> Bool {
  @folders.size == @subfolders.size == @places.size
    and are_the_files(@assets, @files, @sightings)
    and indexes_files(@asset_indexes, @files)
    and indexes_places(@folder_indexes, @places)
    and are_the_places(@places, @sightings)
    and holds_files(@folders, @places, @files, @sightings)
    and holds_folders(@subfolders, @places, @sightings)
    and holds_problems(@folders, @places, @sightings)
    and are_folders(@unlisted, @places)
}

// Nothing that was found has been forgotten, and the new places are folders.
spec fn Catalog.extends(self, before: Catalog) -> Bool {
  before.sightings.is_prefix_of(@sightings)
    and before.listed.is_prefix_of(@listed)
    and before.places.is_prefix_of(@places)
    and every i in before.places.size..@places.size { @places[i] is :folder(_) }
}

spec fn Catalog.queues_new_folders(self, before: Catalog) -> Bool {
  every i in 0..@places.size {
    if i >= before.places.size or is_queued(before.unlisted, i) { is_queued(@unlisted, i) }
  }
}

// Every folder has been listed, is queued, or is one of those that were `taken` from the queue.
spec fn Catalog.has_queued_the_rest(self, taken: [Unlisted]) -> Bool {
  every i, place in @places {
    if place is :folder(_) {
      @listed.has(place) or is_queued(@unlisted, i) or is_queued(taken, i)
    }
  }
}

spec fn is_queued(queue: [Unlisted], folder: Int) -> Bool {
  any item in queue { item.index == folder }
}

spec fn are_folders(queue: [Unlisted], places: [Place]) -> Bool {
  every item in queue {
    item.index < places.size and places[item.index] is :folder(_)
  }
}

// There's a sighting for each entry. A link that changed while it was resolved can't be measured.
spec fn are_sightings_of(sightings: [Sighting], place: Place, entries: [Entry]) -> Bool {
  sightings.size == entries.size and every i, seen in sightings {
    seen.place == place
      and (seen.target == entries[i].target
        or (entries[i].is_link and seen.target is :unmeasurable(_)))
  }
}

spec fn indexes_files(indexes: Map<Identity, Size>, files: [Identity]) -> Bool {
  every file, i in indexes { i < files.size and files[i] == file }
    and every file in files { indexes.has(file) }
}

spec fn indexes_places(indexes: Map<Identity, Size>, places: [Place]) -> Bool {
  every folder, i in indexes { i < places.size and places[i] == :folder(folder) }
    and every place in places {
      if place is :folder(folder) { indexes.has(folder) }
    }
}

// Every place that a sighting mentions is there once.
spec fn are_the_places(places: [Place], sightings: [Sighting]) -> Bool {
  every j in 0..places.size {
    every i in 0..j { places[i] != places[j] }
  }
    and every seen in sightings {
      places.has(seen.place) and if seen.target is :folder(folder) { places.has(:folder(folder)) }
    }
}

spec fn holds_files(
  folders: [Folder],
  places: [Place],
  files: [Identity],
  sightings: [Sighting],
) -> Bool {
  folders.size == places.size and every i in 0..places.size {
    every asset in folders[i].assets { asset < files.size } and every asset in 0..files.size {
      lists(folders[i].assets, asset) == sees_file(sightings, places[i], files[asset])
    }
  }
}

spec fn holds_folders(subfolders: [List<Size>], places: [Place], sightings: [Sighting]) -> Bool {
  subfolders.size == places.size and every i in 0..places.size {
    every child in subfolders[i] { child < places.size } and every child in 0..places.size {
      lists(subfolders[i], child) == sees_folder(sightings, places[i], places[child])
    }
  }
}

spec fn holds_problems(folders: [Folder], places: [Place], sightings: [Sighting]) -> Bool {
  folders.size == places.size and every i in 0..places.size {
    (folders[i].problems.size > 0) == sees_problem(sightings, places[i])
  }
}

spec fn Catalog.findings(self) -> Findings {
  Findings { sightings: @sightings, listed: @listed, files: @files }
}

// Each square has a folder of its own, and something was seen there.
spec fn Catalog.has_homes(self, homes: [(Spot, Size)]) -> Bool {
  every j, home in homes {
    home.1 < @places.size
      and @places[home.1] == :square(home.0)
      and any seen in @sightings { seen.place == :square(home.0) }
      and every i in 0..j { homes[i].0 != home.0 }
  }
}

// `found` begins with `start`, has the subfolders of all its folders, and has nothing else.
spec fn is_all_below(found: [Size], subfolders: [List<Size>], start: Size) -> Bool {
  grows_from(found, subfolders, start) and has_subfolders(found, subfolders, found.size)
}

// Each folder after the first is in an earlier one.
spec fn grows_from(found: [Size], subfolders: [List<Size>], start: Size) -> Bool {
  found.size > 0 and found[0] == start and every i in 1..found.size {
    any j in 0..i { is_subfolder(subfolders, found[j], found[i]) }
  }
}

// The subfolders of the first `count` are all there too.
spec fn has_subfolders(found: [Size], subfolders: [List<Size>], count: Int) -> Bool {
  count <= found.size and every i in 0..count {
    found[i] < subfolders.size and every child in subfolders[found[i]] { lists(found, child) }
  }
}

spec fn is_subfolder(subfolders: [List<Size>], parent: Size, child: Size) -> Bool {
  parent < subfolders.size and lists(subfolders[parent], child)
}

spec fn Catalog.gave_folders(self, square: Square, home: Size) -> Bool {
  @is_in_step()
    and home < @places.size
    and @places[home] == :square(square.spot)
    and is_all_below(square.folders, @subfolders, home)
}

// Wherever the square leads is one of its folders.
proof fn no_folder_is_missed(
  catalog: Catalog,
  square: Square,
  home: Size,
  place: Place,
  depth: Int,
) {
  require catalog.gave_folders(square, home),
    leads_within(catalog.sightings, square.spot, place, depth)
  decreases depth
  claim any folder in square.folders { catalog.places[folder] == place }

  if place != :square(square.spot) {
    if catalog.sightings.first_where(
      seen => seen.target is :folder(found)
        and place == :folder(found)
        and leads_within(catalog.sightings, square.spot, seen.place, depth - 1)
    ) is some(last) {
      no_folder_is_missed(catalog, square, home, last.place, depth - 1)
    }
  }
}

// The square leads to each of its folders.
proof fn no_folder_is_extra(catalog: Catalog, square: Square, home: Size, at: Int, depth: Int) {
  require catalog.gave_folders(square, home), 0 <= at < square.folders.size, at <= depth
  decreases at
  claim leads_within(catalog.sightings, square.spot, catalog.places[square.folders[at]], depth)

  if square.folders[..at].find_where(
    parent => is_subfolder(catalog.subfolders, parent, square.folders[at])
  ) is some(earlier) {
    no_folder_is_extra(catalog, square, home, earlier, depth - 1)
  }
}

proof fn square_matches(catalog: Catalog, found: World, square: Square, home: Size) {
  require catalog.gave_folders(square, home), found.folders == catalog.folders
  claim catalog.findings().match_square(found, square)

  prove every at, folder in square.folders {
    leads_to(catalog.sightings, square.spot, catalog.places[folder])
  } by {
    depth = Depth { folders: at }
    no_folder_is_extra(catalog, square, home, at, depth.folders)
  }

  prove every seen in catalog.sightings {
    every depth: Depth {
      if leads_within(catalog.sightings, square.spot, seen.place, depth.folders) {
        any folder in square.folders { catalog.places[folder] == seen.place }
      }
    }
  } by {
    no_folder_is_missed(catalog, square, home, seen.place, depth.folders)
  }
}
