// Remembers which files a folder held, so that a second look can tell whether they've changed.
//
// An identity only stands for a file until it's saved: the new copy gets another, and the old one
// may go to any other file. But if every name leads to the same identity after all of them have
// been read, then there was a moment at which they all did.
import ./disk { Entry, Identity, Stamp }
import ./ignore { Patterns }

// A name now leads to another file. Totals could then be too high as well as too low, even at spots
// that don't load it, so no report is made.
pub data Replaced { path: Text }

// Something that changed in another way, or that couldn't be looked at again.
pub data Doubt { path: Text, reason: Text }

data File { identity: Identity, is_link: Bool }

pub type Listing {
  path: Text,
  stamp: Stamp?,
  files: List<File> = [],
  names: Text = "",  // Each file's name and a slash. That takes far less memory than a list.
}

// Looks up everything in the folder that was found at `path`. There's no Listing if the folder
// itself couldn't be read, which the one entry then says.
pub fn read(path: Str, identity: Identity, ignored: Patterns) -> (List<Entry>, Listing?) {
  stamp = disk.stamp_of(path)  // This has to come first, to show any change during the listing.
  entries = disk.look_inside_folder(path, identity)
  if entries is [only] and only.path == path { return (entries, none) }

  var listing = Listing { path, stamp }
  for entry in entries {
    if entry.target is :file(file, _) and not ignored.leave_out(entry) {
      listing.files.push(File { identity: file, is_link: entry.is_link })
      listing.names.add("{disk.name_of(entry.path)}/")
    }
  }

  // Every listing is kept until the scan ends, and a copy has no spare room.
  (entries, copy listing)
}

// Returns nothing if the folder still has just the same files, whatever their lengths.
pub fn Listing.look_again(self, ignored: Patterns) -> List<Doubt> {
  // Reading every folder twice would double a survey's time. The stamp vouches for the files that
  // are in the folder, but not for those that its links lead to.
  is_untouched = @stamp is not none and disk.stamp_of(@path) == @stamp
  names = @names.split('/').list()
  var doubts = List<Doubt>()
  for i, file in @files {
    if is_untouched and not file.is_link { continue }

    if file.look_again(disk.join(@path, names[i])) is some(doubt) { doubts.push(doubt) }
  }

  if not is_untouched { doubts.append(@added_files(ignored)) }
  doubts
}

// Fails unless the entry still leads to the file or folder that it did.
pub fn confirm(entry: Entry) {
  :file(identity, _) | :folder(identity) = entry.target else return
  if File { identity, is_link: entry.is_link }.look_again(entry.path) is some(doubt) { fail doubt }
}

fn File.look_again(self, path: Str) -> Doubt? {
  target = if @is_link { disk.follow(path) } else { disk.look_up(path).target }
  match target {
    :file(found, _) | :folder(found) if found == @identity => none
    :file(_, _) | :folder(_) => fail Replaced { path }
    :unmeasurable(reason) => Doubt { path, reason }
  }
}

fn Listing.added_files(self, ignored: Patterns) -> List<Doubt> {
  names = disk.names_in(@path) catch e {
    return [Doubt { path: @path, reason: "can't be listed: {disk.explain(e.reason)}" }]
  }

  known = Set.of(@names.split('/').map(name => "{name}"))
  names.filter_map(name => {
    if known.has(name) { return none }

    entry = disk.look_up(disk.join(@path, name))
    if entry.target is not :file(_, _) or ignored.leave_out(entry) { return none }
    Doubt { path: entry.path, reason: "added during the survey" }
  })
}
