// Why each square gets just the folders that it leads to.
part of scan

// The catalog has all that was seen, and nothing else.
spec fn Catalog.is_in_step(self) -> Bool {
  @folders.size == @subfolders.size == @places.size
    and are_the_files(@assets, @files, @sightings)
    and indexes_files(@asset_indexes, @files)
    and indexes_places(@folder_indexes, @places)
    and are_the_places(@places, @sightings)
    and holds_files(@folders, @places, @files, @sightings)
    and holds_folders(@subfolders, @places, @sightings)
    and holds_problems(@folders, @places, @sightings)
    and are_folders(@unlisted, @places)
    and sees_no_ignored_file(@sightings, @ignored)
}

// Nothing that was found has been forgotten, and the new places are folders.
spec fn Catalog.extends(self, before: Catalog) -> Bool {
  before.sightings.is_prefix_of(@sightings)
    and before.listed.is_prefix_of(@listed)
    and before.places.is_prefix_of(@places)
    and every i in before.places.size..@places.size { @places[i] is :folder(_) }
}

spec fn Catalog.queues_new_folders(self, before: Catalog) -> Bool {
  every i in 0..@places.size {
    if i >= before.places.size or is_queued(before.unlisted, i) { is_queued(@unlisted, i) }
  }
}

// Every folder has been listed, is queued, or is one of those that were `taken` from the queue.
spec fn Catalog.has_queued_the_rest(self, taken: [Unlisted]) -> Bool {
  every i, place in @places {
    if place is :folder(_) {
      @listed.has(place) or is_queued(@unlisted, i) or is_queued(taken, i)
    }
  }
}

spec fn is_queued(queue: [Unlisted], folder: Int) -> Bool {
  any item in queue { item.index == folder }
}

spec fn are_folders(queue: [Unlisted], places: [Place]) -> Bool {
  every item in queue {
    item.index < places.size and places[item.index] is :folder(_)
  }
}

// There's a sighting for each entry. A link that changed while it was resolved can't be measured.
spec fn are_sightings_of(sightings: [Sighting], place: Place, entries: [Entry]) -> Bool {
  sightings.size == entries.size and every i, seen in sightings {
    seen.place == place
      and seen.path == entries[i].path
      and (seen.target == entries[i].target
        or (entries[i].is_link and seen.target is :unmeasurable(_)))
  }
}

spec fn indexes_files(indexes: Map<Identity, Size>, files: [Identity]) -> Bool {
  every file, i in indexes { i < files.size and files[i] == file }
    and every file in files { indexes.has(file) }
}

spec fn indexes_places(indexes: Map<Identity, Size>, places: [Place]) -> Bool {
  every folder, i in indexes { i < places.size and places[i] == :folder(folder) }
    and every place in places {
      if place is :folder(folder) { indexes.has(folder) }
    }
}

// Every place that a sighting mentions is there once.
spec fn are_the_places(places: [Place], sightings: [Sighting]) -> Bool {
  every j in 0..places.size {
    every i in 0..j { places[i] != places[j] }
  }
    and every seen in sightings {
      places.has(seen.place) and if seen.target is :folder(folder) { places.has(:folder(folder)) }
    }
}

spec fn holds_files(
  folders: [Folder],
  places: [Place],
  files: [Identity],
  sightings: [Sighting],
) -> Bool {
  folders.size == places.size and every i in 0..places.size {
    every asset in folders[i].assets { asset < files.size } and every asset in 0..files.size {
      lists(folders[i].assets, asset) == sees_file(sightings, places[i], files[asset])
    }
  }
}

spec fn holds_folders(subfolders: [List<Size>], places: [Place], sightings: [Sighting]) -> Bool {
  subfolders.size == places.size and every i in 0..places.size {
    every child in subfolders[i] { child < places.size } and every child in 0..places.size {
      lists(subfolders[i], child) == sees_folder(sightings, places[i], places[child])
    }
  }
}

spec fn holds_problems(folders: [Folder], places: [Place], sightings: [Sighting]) -> Bool {
  folders.size == places.size and every i in 0..places.size {
    (folders[i].problems.size > 0) == sees_problem(sightings, places[i])
  }
}

spec fn Catalog.findings(self) -> Findings {
  Findings { sightings: @sightings, listed: @listed, files: @files }
}

// Each square has a folder of its own, and something was seen there.
spec fn Catalog.has_homes(self, homes: [(Spot, Size)]) -> Bool {
  every j, home in homes {
    home.1 < @places.size
      and @places[home.1] == :square(home.0)
      and any seen in @sightings { seen.place == :square(home.0) }
      and every i in 0..j { homes[i].0 != home.0 }
  }
}

spec fn Catalog.gave_folder(self, square: Square) -> Bool {
  @is_in_step() and square.folder < @places.size and @places[square.folder] == :square(square.spot)
}

// There's a path to wherever the square leads.
proof fn no_folder_is_missed(catalog: Catalog, square: Square, place: Place, depth: Int) {
  require catalog.gave_folder(square), leads_within(catalog.sightings, square.spot, place, depth)
  decreases depth
  claim every folder in 0..catalog.places.size {
    if catalog.places[folder] == place { has_path(catalog.subfolders, square.folder, folder) }
  }

  if place == :square(square.spot) { return }

  if catalog.sightings.first_where(
    seen => seen.target is :folder(found)
      and place == :folder(found)
      and leads_within(catalog.sightings, square.spot, seen.place, depth - 1)
  ) is some(last) {
    no_folder_is_missed(catalog, square, last.place, depth - 1)
    if catalog.places.find(last.place) is some(parent)
        and catalog.places.find(place) is some(child) {
      longer_path(catalog.subfolders, square.folder, parent, child)
    }
  }
}

proof fn leads_on(sightings: [Sighting], spot: Spot, parent: Place, child: Place) {
  require leads_to(sightings, spot, parent), sees_folder(sightings, parent, child)
  claim leads_to(sightings, spot, child)

  prove every depth: Depth {
    if leads_within(sightings, spot, parent, depth.folders) { leads_to(sightings, spot, child) }
  } by {
    deeper = Depth { folders: max(depth.folders, 0) + 1 }
    prove leads_within(sightings, spot, parent, deeper.folders - 1)
    prove leads_within(sightings, spot, child, deeper.folders)
  }
}

// The square leads to wherever there's a path.
proof fn no_folder_is_extra(catalog: Catalog, square: Square, folder: Int) {
  require catalog.gave_folder(square), has_path(catalog.subfolders, square.folder, folder)
  claim 0 <= folder < catalog.places.size
    and leads_to(catalog.sightings, square.spot, catalog.places[folder])

  (sightings, places) = (catalog.sightings, catalog.places)
  prove every parent in 0..places.size {
    every child in catalog.subfolders[parent] {
      if leads_to(sightings, square.spot, places[parent]) {
        leads_to(sightings, square.spot, places[child])
      }
    }
  } by {
    leads_on(sightings, square.spot, places[parent], places[child])
  }

  spreads(
    catalog.subfolders,
    i => 0 <= i < places.size and leads_to(sightings, square.spot, places[i]),
    square.folder,
    folder,
  )
}

proof fn square_matches(catalog: Catalog, found: World, square: Square) {
  require catalog.gave_folder(square)
  require identical(found.folders, catalog.folders), identical(found.subfolders, catalog.subfolders)
  claim catalog.findings().match_square(found, square)

  prove every folder, place in catalog.places {
    if has_path(found.subfolders, square.folder, folder) {
      leads_to(catalog.sightings, square.spot, place)
    }
  } by {
    no_folder_is_extra(catalog, square, folder)
  }

  prove every folder, place in catalog.places {
    every depth: Depth {
      if leads_within(catalog.sightings, square.spot, place, depth.folders) {
        has_path(found.subfolders, square.folder, folder)
      }
    }
  } by {
    no_folder_is_missed(catalog, square, place, depth.folders)
  }
}
