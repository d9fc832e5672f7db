// Finds the files that --keep protects. This is apart from the scan, so that a kept folder that no
// square reaches adds nothing to the report.
import io
import ./disk { Entry, Identity }

// `path` is as it was given.
pub data CantKeep { path: Text, reason: Text }

// Returns the files that `paths` lead to. Those that aren't absolute are relative to `root`.
pub fn find(root: Str, paths: [Text]) -> Set<Identity> {
  var search = Search {}
  for path in paths {
    if path.is_empty() { fail CantKeep { path, reason: "the path is empty" } }

    start = if path.starts_with("/") { path } else { disk.join(root, path) }
    search.add_all(path, start) catch io.Error(error) {
      fail CantKeep { path, reason: disk.explain(error.reason) }
    }
  }

  search.files
}

// A folder is listed once, however many of the paths reach it.
type Search { files: Set<Identity> = Set(), folders: Set<Identity> = Set() }

// Adds every file that can be reached from `start`, which is where `path` points.
fn Search.add_all(edit self, path: Str, start: Str) {
  var pending: List<Entry> = [disk.look_up_existing(start)]
  while pending.pop() is some(entry) {
    match entry.target {
      :file(file, _) => _ = @files.add(file)
      :folder(folder) => if @folders.add(folder) {
        pending.append(disk.look_inside_folder(entry.real_path(folder), folder))
      }
      // Going on without what's hidden there could get a kept asset cut.
      :unmeasurable(reason) => if not entry.is_dead_end() {
        fail CantKeep { path, reason: "{entry.path}: {reason}" }
      }
    }
  }
}
