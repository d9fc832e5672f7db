// Makes folders, files and links on a test's disk.
import file_details
import io
import system

// Each line is "folder/", "file LENGTH", "link -> TARGET" or "hard-link = FILE". Files are sparse.
pub fn make_tree(lines: [Str]) {
  for line in lines {
    words = line.words().list()
    if words[0].cut_last('/') is (parent, some(_)) { io.make_folders(system.any_path(parent)) }

    path = system.any_path(words[0])
    match words {
      [_] => {}
      [_, length] => io.open_to_write(path).resize(length.to_int() else panic("a bad length"))
      [_, "->", target] => file_details.make_symlink(system.any_path(target), path)
      [_, "=", file] => file_details.make_hard_link(system.any_path(file), path)
      else => panic("a bad line")
    }
  }
}

// Renames a new copy of the same length over the file, as editors do. The disk may give the copy an
// inode that was just freed.
pub fn save(path: Str) {
  start_saving(path)
  finish_saving(path)
}

pub fn start_saving(path: Str) {
  stat = io.stat(system.any_path(path)) else panic("the test made it")
  io.open_to_write(system.any_path("{path}.new")).resize(stat.size)
}

pub fn finish_saving(path: Str) {
  io.rename(system.any_path("{path}.new"), system.any_path(path))
}
