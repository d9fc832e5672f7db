// What a scan saw on the disk, with no indexes or counts. Only claims use this, and it's never
// stored.
import ./disk { Identity, Target }
import ./world { Asset, Spot }

// Where a name was found. A square's place has one name in it, which is the square's own.
pub type Place = square(Spot) | folder(Identity)

// What one name turned out to lead to.
pub data Sighting { place: Place, target: Target }

pub spec fn sees_file(sightings: [Sighting], place: Place, file: Identity) -> Bool {
  any seen in sightings {
    seen.place == place and seen.target is :file(found, _) and found == file
  }
}

pub spec fn sees_folder(sightings: [Sighting], place: Place, child: Place) -> Bool {
  any seen in sightings {
    seen.place == place and seen.target is :folder(found) and child == :folder(found)
  }
}

pub spec fn sees_problem(sightings: [Sighting], place: Place) -> Bool {
  any seen in sightings { seen.place == place and seen.target is :unmeasurable(_) }
}

// Every file that was seen is exactly one asset, with the greatest length that it was seen at.
// `files` says which file each asset is.
pub spec fn are_the_files(assets: [Asset], files: [Identity], sightings: [Sighting]) -> Bool {
  assets.size == files.size
    and every j in 0..files.size {
      every i in 0..j { files[i] != files[j] }
    }
    and every seen in sightings {
      if seen.target is :file(file, length) {
        any i in 0..files.size { files[i] == file and assets[i].length >= length }
      }
    }
    and every i in 0..files.size {
      any seen in sightings { seen.target == :file(files[i], assets[i].length) }
    }
}
