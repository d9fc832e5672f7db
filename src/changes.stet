// Notices files that change during a survey. The first look at a folder leaves a snapshot of its
// files, and once the whole world has been read, the second look compares that with the disk.
//
// An identity only stands for a file until it's saved: the new copy gets another, and the old one
// may go to any other file. But if every name leads to the same identity after all of them have
// been read, then there was a moment at which they all did.
import cores
import ./disk { Entry, Identity, Stamp }
import ./ignore { Patterns }
import ./world { Problem }

// A change after which no report is made. If a name leads to another file, totals could be too high
// as well as too low, even at spots that don't load it. Any change to what's kept could get it cut.
pub type ChangeError = replaced(path: Text) | kept_changed(Problem)

data File { identity: Identity, is_link: Bool }

pub type Snapshot {
  path: Text,
  folder: Identity,
  stamp: Stamp?,
  files: List<File> = [],
  names: Text = "",  // Each file's name and a slash. That takes far less memory than a list.
}

// Looks up everything in the folder that was found at `path`. There's no Snapshot if the folder
// itself couldn't be read, which the one entry then says.
pub fn first_look(path: Str, folder: Identity, ignored: Patterns) -> (List<Entry>, Snapshot?) {
  stamp = disk.stamp_of(path)  // This has to come first, to show any change during the listing.
  entries = disk.look_inside_folder(path, folder)
  if entries is [only] and only.path == path { return (entries, none) }

  var snapshot = Snapshot { path, folder, stamp }
  for entry in entries {
    if entry.target is :file(file, _) and not ignored.leave_out(entry) {
      snapshot.files.push(File { identity: file, is_link: entry.is_link })
      snapshot.names.add("{disk.name_of(entry.path)}/")
    }
  }

  // Every snapshot is held until the scan ends, and a copy has no spare room.
  (entries, copy snapshot)
}

// Returns a problem, with its folder, for each file that has come to the `loaded` folders or gone
// from them. Fails if any file has been replaced, or if what's kept has changed in any way.
pub fn second_look(
  loaded: [Snapshot],
  ignored: Patterns,
  kept_entries: [Entry],
  kept_folders: [Snapshot],
) -> List<(Identity, Problem)> {
  problems = compare_folders(loaded, ignored)
  for entry in kept_entries {
    :file(identity, _) | :folder(identity) = entry.target else continue
    if compare_name(entry.path, entry.is_link, identity) is some(problem) {
      fail ChangeError.kept_changed(problem)
    }
  }

  if compare_folders(kept_folders, ignore.nothing).first() is some((_, problem)) {
    fail ChangeError.kept_changed(problem)
  }

  problems
}

fn compare_folders(snapshots: [Snapshot], ignored: Patterns) -> List<(Identity, Problem)> {
  var found = List<(Identity, Problem)>()
  for i, problems in take cores.map(snapshots, snapshot => compare_folder(snapshot, ignored)) {
    for problem in take problems { found.push((snapshots[i].folder, problem)) }
  }

  found
}

// Returns nothing if the folder still has just the same files, whatever their lengths.
fn compare_folder(snapshot: Snapshot, ignored: Patterns) -> List<Problem> {
  // Reading every folder twice would double a survey's time. The stamp vouches for the files that
  // are in the folder, but not for those that its links lead to.
  is_untouched = snapshot.stamp is not none and disk.stamp_of(snapshot.path) == snapshot.stamp
  names = snapshot.names.split('/').list()
  var problems = List<Problem>()
  for i, file in snapshot.files {
    if is_untouched and not file.is_link { continue }

    path = disk.join(snapshot.path, names[i])
    if compare_name(path, file.is_link, file.identity) is some(problem) { problems.push(problem) }
  }

  if not is_untouched { problems.append(added_files(snapshot, ignored)) }
  problems
}

// Returns none if the name still leads to `identity`, and fails if it leads to another.
fn compare_name(path: Str, is_link: Bool, identity: Identity) -> Problem? {
  target = if is_link { disk.follow(path) } else { disk.look_up(path).target }
  match target {
    :file(found, _) | :folder(found) if found == identity => none
    :file(_, _) | :folder(_) => fail ChangeError.replaced(path)
    :unmeasurable(reason) => Problem { path, reason }
  }
}

fn added_files(snapshot: Snapshot, ignored: Patterns) -> List<Problem> {
  names = disk.names_in(snapshot.path) catch e {
    return [Problem { path: snapshot.path, reason: "can't be listed: {disk.explain(e.reason)}" }]
  }

  known = Set.of(snapshot.names.split('/').map(name => "{name}"))
  names.filter_map(name => {
    if known.has(name) { return none }

    entry = disk.look_up(disk.join(snapshot.path, name))
    if entry.target is not :file(_, _) or ignored.leave_out(entry) { return none }
    Problem { path: entry.path, reason: "added during the survey" }
  })
}
