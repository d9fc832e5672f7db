// Finds the files that --keep protects. This is apart from the scan, so that a kept folder that no
// square reaches adds nothing to the report.
import io
import ./changes { Snapshot }
import ./disk { Entry, Identity }
import ./ignore

// `path` is as it was given.
pub data CantKeep { path: Text, reason: Text }

pub type Kept {
  pub readonly files: Set<Identity> = Set(),
  folders: Set<Identity> = Set(),  // Each is listed once, however many of the paths reach it.

  // These are for the second look.
  pub readonly starts: List<Entry> = [],  // where the paths led
  pub readonly snapshots: List<Snapshot> = [],
}

// Finds the files that `paths` lead to. Those that aren't absolute are relative to `root`.
pub fn find(root: Str, paths: [Text]) -> Kept {
  var kept = Kept {}
  for path in paths {
    if path.is_empty() { fail CantKeep { path, reason: "the path is empty" } }

    start = if path.starts_with("/") { path } else { disk.join(root, path) }
    kept.add_all(path, start) catch io.Error(error) {
      fail CantKeep { path, reason: disk.explain(error.reason) }
    }
  }

  kept
}

// Adds files that have been looked up already.
pub fn Kept.add_files(edit self, entries: [Entry]) {
  claim every file in old @files { @files.has(file) }

  for entry in entries {
    if entry.target is :file(file, _) { _ = @files.add(file) }
  }

  @starts = entries + @starts
}

// Adds every file that can be reached from `start`, which is where `path` points.
fn Kept.add_all(edit self, path: Str, start: Str) {
  var pending: List<Entry> = [disk.look_up_existing(start)]
  @starts.extend(pending)
  while pending.pop() is some(entry) {
    match entry.target {
      :file(file, _) => _ = @files.add(file)
      :folder(folder) => if @folders.add(folder) {
        (entries, snapshot) = changes.first_look(entry.real_path(folder), folder, ignore.nothing)
        pending.append(entries)
        if snapshot is some(taken) { @snapshots.push(taken) }
      }
      // Going on without what's hidden there could get a kept asset cut.
      :unmeasurable(reason) => if not entry.is_dead_end() {
        fail CantKeep { path, reason: "{entry.path}: {reason}" }
      }
    }
  }
}
