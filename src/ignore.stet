// Decides which files --ignore leaves out.
import glob
import ./disk { Entry }

pub type Patterns { wildcards: List<Text> }

pub const nothing = Patterns { wildcards: [] }

// Only `*` is special in a pattern, so the library's other two special characters are escaped.
pub fn Patterns.new(given: [Text]) -> Patterns {
  Patterns { wildcards: given.map(pattern => pattern.replace(`\`, `\\`).replace("?", `\?`)) }
}

// Whether any pattern matches the whole of the path's last name.
pub fn Patterns.match_name(self, path: Str) -> Bool {
  @wildcards.any(wildcard => glob.matches_wildcard(wildcard, disk.name_of(path)))
}

// A link goes by its own name. Anything that couldn't be measured stays, as it may be a folder.
pub fn Patterns.leave_out(self, entry: Entry) -> Bool {
  // No pattern hides a broken link, or what's in a folder.
  claim if entry.target is :folder(_) | :unmeasurable(_) { not result }

  entry.target is :file(_, _) and @match_name(entry.path)
}

pub proof fn nothing_is_left_out_unasked(entry: Entry) {
  claim not Patterns.new([]).leave_out(entry)
  claim not nothing.leave_out(entry)
}
