// Asks the file system what each name leads to. No asset is opened, so its contents are never read,
// and a named pipe can't stall the survey.
import file_details
import io
import system

// What makes two names the same file or folder, whether they're hard links or symbolic ones.
pub data Identity { device: Int, inode: Int }

pub type Target =
  | file(identity: Identity, length: Int)
  | folder(Identity)
  | unmeasurable(reason: Text)

pub data Entry { path: Text, is_link: Bool = false, target: Target }

// The target says just what the system did. A file has its full length, and only a regular file or
// a folder can be measured.
spec fn Target.agrees_with(self, stat: io.Stat) -> Bool {
  match self {
    :file(identity, length) => stat.kind == :file and identity.is_of(stat) and length == stat.size
    :folder(identity) => stat.kind == :folder and identity.is_of(stat)
    :unmeasurable(_) => stat.kind != :file and stat.kind != :folder
  }
}

spec fn Identity.is_of(self, stat: io.Stat) -> Bool {
  @device == stat.device and @inode == stat.inode
}

// Every path here is one that the system resolved, plus a name from a listing or a path
// from --keep. Following links wherever they lead is the point of the survey.
fn to_path(path: Str) -> Path { system.any_path(path) }

pub fn join(folder: Str, name: Str) -> Text { "{folder.trim_suffix("/")}/{name}" }

pub fn name_of(path: Str) -> Str { path.cut_last('/').1 else path }

// Describes what `path` leads to, following links.
pub fn look_up(path: Str) -> Entry {
  claim result.path == path

  // Nothing is measured unless the system answered, for the link's target if it's a link.
  claim result.target is :unmeasurable(_)
    or if result.is_link {
      any io.stat(_) returned found { found is some(stat) and result.target.agrees_with(stat) }
    } else {
      any io.stat_no_follow(_) returned found {
        found is some(stat) and result.target.agrees_with(stat)
      }
    }

  found = io.stat_no_follow(to_path(path)) catch e {
    return Entry { path, target: :unmeasurable(explain(e.reason)) }
  }

  match found {
    none => Entry { path, target: :unmeasurable("removed during the survey") }
    some(stat) if stat.kind == :link => Entry { path, is_link: true, target: follow(path) }
    some(stat) => Entry { path, target: target_of(stat) }
  }
}

// Like `look_up`, but fails if the path leads nowhere.
pub fn look_up_existing(path: Str) -> Entry {
  if io.stat(to_path(path)) is none { fail io.error(to_path(path), :missing) }
  look_up(path)
}

pub fn names_in(folder: Str) -> List<Text> { io.list_names(to_path(folder)) }

// Looks up everything in the folder that was found at `path`. If another has taken its place, the
// one entry says so.
pub fn look_inside_folder(path: Str, identity: Identity) -> List<Entry> {
  claim (result.size == 1 and result[0].target is :unmeasurable(_))
    or (any look_inside(listed) returned entries { listed == path and result == entries }
      and is_at(identity, path) returned true)

  entries = look_inside(path)
  if is_at(identity, path) { return entries }
  [Entry { path, target: :unmeasurable(explain(:changed)) }]
}

// Looks up everything in a folder, in order of name. If it can't be listed, the one entry says so.
fn look_inside(folder: Str) -> List<Entry> {
  claim io.list_names.calls.size == 1
  claim if io.list_names failed _ { result.size == 1 and result[0].target is :unmeasurable(_) }
  claim every io.list_names(_) returned names {
    result.size == names.size and every i, name in names { result[i].path == join(folder, name) }
  }

  names = io.list_names(to_path(folder)) catch e {
    return [Entry { path: folder, target: :unmeasurable("can't be listed: {explain(e.reason)}") }]
  }

  names.map(name => look_up(join(folder, name)))
}

// A folder gets a new stamp whenever a name in it is added, removed or given to another file. The
// time is its ctime, since a program such as rsync puts the mtime back.
pub data Stamp { identity: Identity, changed: system.FileTime }

// Returns none if there's no stamp to rely on, as when the next change could come in the same tick
// as the last one.
pub fn stamp_of(folder: Str) -> Stamp? {
  now = Clock.now()
  found = try (file_details.metadata(to_path(folder), follow: false) catch _ { none })

  // A disk that only keeps whole seconds may tick every 2 s, and the others about every 10 ms.
  longest_tick = if found.changed.subsecond_nanos == 0 { 3s } else { 50ms }
  if found.changed > system.FileTime.of(now - longest_tick) { return none }

  Stamp { identity: Identity { device: found.device, inode: found.inode }, changed: found.changed }
}

// Returns the path of the entry's target, with no links in it. Fails if the link no longer leads to
// `identity`.
pub fn Entry.real_path(self, identity: Identity) -> Text {
  claim if succeeds and @is_link { is_at(identity, result) returned true }

  if not @is_link { return @path }

  path = io.real_path(to_path(@path))
  if not is_at(identity, path) { fail io.error(to_path(@path), :changed) }
  path
}

// Whether the system says that there's no file or folder here, as with a broken link, a loop of
// links or a pipe. It's false if the system can't tell.
pub fn Entry.is_dead_end(self) -> Bool {
  found = io.stat(to_path(@path)) catch e { return @is_link and e.reason == :invalid }
  stat = found else return true
  target_of(stat) is :unmeasurable(_)
}

// A link may be repointed or a folder renamed between two calls, so that they're about different
// things although they have the same path.
fn is_at(identity: Identity, path: Str) -> Bool {
  claim if result {
    any look_up(_) returned entry {
      entry.path == path and entry.target is :file(found, _) | :folder(found) and found == identity
    }
  }

  match look_up(path).target {
    :file(found, _) | :folder(found) => found == identity
    :unmeasurable(_) => false
  }
}

pub fn follow(link: Str) -> Target {
  found = io.stat(to_path(link)) catch e { return broken(link, e.reason) }
  stat = found else return broken(link, :missing)
  target_of(stat)
}

fn broken(link: Str, reason: system.FsError) -> Target {
  target = file_details.link_target(to_path(link)) catch _ {
    return :unmeasurable("broken link: {explain(reason)}")
  }

  :unmeasurable("broken link to {system.decode_file_name(target)}: {explain(reason)}")
}

fn target_of(stat: io.Stat) -> Target {
  claim result.agrees_with(stat)

  identity = Identity { device: stat.device, inode: stat.inode }
  match stat.kind {
    :file => :file(identity, stat.size)  // The length, and not the blocks that are allocated.
    :folder => :folder(identity)
    :link | :pipe | :socket | :char_device | :block_device | :unknown =>
      :unmeasurable("not a regular file or a folder")
  }
}

pub fn explain(reason: system.FsError) -> Text {
  if reason == :invalid { return "links form a loop, or the path is too long" }
  if reason == :changed { return "changed during the survey" }
  io.Error { path: "", reason }.unquoted().trim_prefix(": ")
}
