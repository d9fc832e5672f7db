import file_details
import io
import system { FakeDisk }
import tasks
import unix
import ./trees { make_tree, save }

with Fs, Disk, FileInfo, FileControl = FakeDisk.new()

fn ignored() -> Patterns { Patterns.new(["*.psd"]) }

// Makes the folder w, and takes the first look at it once it's `age` old.
fn snapshot_at(age: Duration) -> Snapshot {
  make_tree(["oak 3", "w/hut 1", "w/hut.psd 2", "w/oak -> ../oak", "w/bad -> gone", "w/sub/"])
  _ = tasks.sleep(age)
  :folder(identity) = disk.look_up("/here/w").target else panic("the test made it")
  first_look("/here/w", identity, ignored()).1 else panic("it can be read")
}

fn changes_since(snapshot: Snapshot) -> List<Problem> {
  second_look([snapshot], ignored(), [], []).map(((_, problem)) => problem)
}

test "a file that's saved is noticed, even behind a link" {
  snapshot = snapshot_at(each(0s, 1m))
  (saved, path) = each(("w/hut", "/here/w/hut"), ("oak", "/here/w/oak"), ("w/oak", "/here/w/oak"))
  save(saved)
  expect changes_since(snapshot) fails ChangeError.replaced(path)
}

test "a file that's moved is a problem under both names" {
  snapshot = snapshot_at(each(0s, 1m))
  io.rename("w/hut", "w/shed")
  expect changes_since(snapshot) == [
    Problem { path: "/here/w/hut", reason: "removed during the survey" },
    Problem { path: "/here/w/shed", reason: "added during the survey" },
  ]
}

test "ignored files may come and go, and a file may be written in place" {
  snapshot = snapshot_at(each(0s, 1m))
  save("w/hut.psd")
  make_tree(["w/oak.psd 5", "w/hut 9", "oak 9"])
  expect changes_since(snapshot).is_empty()
}

test "a save is noticed if the folder's time is put back" {
  snapshot = snapshot_at(1m)
  before = file_details.metadata("w", follow: false) else panic("the test made it")
  save("w/hut")
  file_details.set_times("w", before.modified, before.accessed)
  expect changes_since(snapshot) fails ChangeError.replaced(_)
}

test "a folder has no stamp if the disk's clock may not have ticked since its last change" {
  _ = snapshot_at(10s)
  now = system.FileTime.of(Clock.now())
  changed = each(
    system.FileTime.of(Clock.now() - 10ms),
    system.FileTime.from_seconds(now.seconds - 1),
    system.FileTime.from_seconds(now.seconds + 3600),  // The disk's clock is ahead.
  )
  folder = file_details.metadata("w", follow: false) else panic("the test made it")
  FileInfo.stat.answer_next(:ok(unix.Metadata { ..folder, changed }))
  expect disk.stamp_of("/here/w") is none
}

test "a folder that hasn't been touched isn't read again" {
  snapshot = snapshot_at(1m)
  (lookups, lists) = (Fs.stat_path.calls.size, Fs.list.calls.size)
  expect changes_since(snapshot).is_empty()
  expect Fs.stat_path.calls.size == lookups
  expect Fs.list.calls.size == lists
}

test "a folder that can no longer be listed is a problem" {
  snapshot = snapshot_at(0s)
  Fs.list.answer_next(:failed(:denied))
  expect changes_since(snapshot)
    == [Problem { path: "/here/w", reason: "can't be listed: access is denied" }]
}
