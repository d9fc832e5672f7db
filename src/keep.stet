// Finds the files that --keep protects. This is apart from the scan, so that a kept folder that no
// square reaches adds nothing to the report.
import cores
import io
import ./disk { Entry, Identity }
import ./ignore { Patterns }
import ./listing { Listing }

// `path` is as it was given.
pub data CantKeep { path: Text, reason: Text }

pub type Kept {
  pub readonly files: Set<Identity> = Set(),
  folders: Set<Identity> = Set(),  // Each is listed once, however many of the paths reach it.
  starts: List<Entry> = [],        // where the paths led
  listings: List<Listing> = [],
}

// Finds the files that `paths` lead to. Those that aren't absolute are relative to `root`.
pub fn find(root: Str, paths: [Text]) -> Kept {
  var kept = Kept {}
  for path in paths {
    if path.is_empty() { fail CantKeep { path, reason: "the path is empty" } }

    start = if path.starts_with("/") { path } else { disk.join(root, path) }
    kept.add_all(path, start) catch io.Error(error) {
      fail CantKeep { path, reason: disk.explain(error.reason) }
    }
  }

  kept
}

// Fails unless the paths still lead to the same files. If they do, any look at one of those since
// `find` saw the identity that's in `files`.
pub fn Kept.confirm(self) {
  for start in @starts { listing.confirm(start) }
  for doubts in cores.map(@listings, first_look => first_look.look_again(Patterns.new([]))) {
    if doubts.first() is some(doubt) { fail doubt }
  }
}

// Adds every file that can be reached from `start`, which is where `path` points.
fn Kept.add_all(edit self, path: Str, start: Str) {
  var pending: List<Entry> = [disk.look_up_existing(start)]
  @starts.extend(pending)
  while pending.pop() is some(entry) {
    match entry.target {
      :file(file, _) => _ = @files.add(file)
      :folder(folder) => if @folders.add(folder) {
        (entries, remembered) = listing.read(entry.real_path(folder), folder, Patterns.new([]))
        pending.append(entries)
        if remembered is some(first_look) { @listings.push(first_look) }
      }
      // Going on without what's hidden there could get a kept asset cut.
      :unmeasurable(reason) => if not entry.is_dead_end() {
        fail CantKeep { path, reason: "{entry.path}: {reason}" }
      }
    }
  }
}
