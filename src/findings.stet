// What a scan saw on the disk, with no indexes or counts. Only claims use this, and it's never
// stored.
import ./disk { Identity, Target }
import ./fresh_count { reaches_asset, reaches_problem }
import ./ignore { Patterns }
import ./world { Asset, Spot, Square, World }

// Where a name was found. A square's place has one name in it, which is the square's own.
pub type Place = square(Spot) | folder(Identity)

// What one name turned out to lead to.
pub data Sighting { place: Place, path: Text, target: Target }

pub spec fn sees_file(sightings: [Sighting], place: Place, file: Identity) -> Bool {
  any seen in sightings {
    seen.place == place and seen.target is :file(found, _) and found == file
  }
}

pub spec fn sees_folder(sightings: [Sighting], place: Place, child: Place) -> Bool {
  any seen in sightings {
    seen.place == place and seen.target is :folder(found) and child == :folder(found)
  }
}

pub spec fn sees_problem(sightings: [Sighting], place: Place) -> Bool {
  any seen in sightings { seen.place == place and seen.target is :unmeasurable(_) }
}

// No file was seen by an ignored name, so none is an asset or is loaded on account of one.
pub spec fn sees_no_ignored_file(sightings: [Sighting], ignored: Patterns) -> Bool {
  every seen in sightings {
    if seen.target is :file(_, _) { not ignored.match_name(seen.path) }
  }
}

// Every file that was seen is exactly one asset, with the greatest length that it was seen at.
// `files` says which file each asset is.
pub spec fn are_the_files(assets: [Asset], files: [Identity], sightings: [Sighting]) -> Bool {
  assets.size == files.size
    and every j in 0..files.size {
      every i in 0..j { files[i] != files[j] }
    }
    and every seen in sightings {
      if seen.target is :file(file, length) {
        any i in 0..files.size { files[i] == file and assets[i].length >= length }
      }
    }
    and every i in 0..files.size {
      any seen in sightings { seen.target == :file(files[i], assets[i].length) }
    }
}

pub spec data Findings {
  sightings: List<Sighting>,
  listed: List<Place>,    // the folders whose listings are among the sightings
  files: List<Identity>,  // by asset
}

// Whether going into at most `depth` folders, or links to them, leads from a square to `place`.
pub spec fn leads_within(sightings: [Sighting], spot: Spot, place: Place, depth: Int) -> Bool {
  decreases depth

  place == :square(spot)
    or (depth > 0 and any seen in sightings {
      seen.target is :folder(found)
        and place == :folder(found)
        and leads_within(sightings, spot, seen.place, depth - 1)
    })
}

pub spec data Depth { folders: Int }

pub spec fn leads_to(sightings: [Sighting], spot: Spot, place: Place) -> Bool {
  any depth: Depth { leads_within(sightings, spot, place, depth.folders) }
}

pub spec fn leads_to_file(sightings: [Sighting], spot: Spot, file: Identity) -> Bool {
  any seen in sightings {
    leads_to(sightings, spot, seen.place) and seen.target is :file(found, _) and found == file
  }
}

pub spec fn leads_to_problem(sightings: [Sighting], spot: Spot) -> Bool {
  any seen in sightings {
    leads_to(sightings, spot, seen.place) and seen.target is :unmeasurable(_)
  }
}

// The square has just the assets that it leads to, and a problem just if it leads to one.
pub spec fn Findings.match_square(self, world: World, square: Square) -> Bool {
  reaches_problem(world, square) == leads_to_problem(@sightings, square.spot)
    and every asset, file in @files {
      reaches_asset(world, square, asset) == leads_to_file(@sightings, square.spot, file)
    }
}

pub spec fn Findings.match_world(self, world: World) -> Bool {
  are_the_files(world.assets, @files, @sightings)
    and every square in world.squares { @match_square(world, square) }
}

// Each square was looked up, and every folder that was seen was listed.
pub spec fn Findings.are_complete(self, world: World) -> Bool {
  every square in world.squares {
    any seen in @sightings { seen.place == :square(square.spot) }
  }
    and every seen in @sightings {
      if seen.target is :folder(found) { @listed.has(:folder(found)) }
    }
}
