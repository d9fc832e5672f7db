import file_details
import system { FakeDisk }
import ./samples { assets_in, folders_of, has_problem, length_of }
import ./trees { make_tree }

with Fs, Disk, FileInfo, FileControl = FakeDisk.new()

// Returns a line for each square, with its assets and then its problems.
fn describe(top: Path, ignored: [Text] = []) -> List<Text> {
  found = scan(top, ignored: Patterns.new(ignored)).world
  found.squares.map(square => {
    assets = assets_in(found, [square]).map(i => "{found.assets[i].path}={found.assets[i].length}")
    problems =
      folders_of(found, square).flat_map(i => found.folders[i].problems.map(each => "{each.path}?"))
    "{square.spot.name()}: {(assets.sorted() + problems).join(" ")}"
  })
}

fn stat_of(path: Path) -> io.Stat { io.stat(path) else panic("the test made it") }

// Overrides what the next names lead to, in the order that they're looked up. The fake disk never
// repeats an inode number or changes a file by itself.
fn next_looks_find(stats: [io.Stat]) {
  for stat in stats { Fs.stat_path.answer_next(:ok(stat)) }
}

test "hard links and symbolic links are one asset, and a copy is another" {
  make_tree([
    "w/shared/tree 50",
    "w/0_0/a -> ../shared/tree",
    "w/0_0/b -> a",
    "w/0_1/hard = w/shared/tree",
    "w/0_2/tree 50",
  ])

  expect describe("w") == ["0_0: shared/tree=50", "0_1: shared/tree=50", "0_2: 0_2/tree=50"]
  expect scan("w").world.assets.size == 2
}

test "subfolders, hidden files and links that leave the world are counted" {
  make_tree(["pack/deep/rock 7", "w/0_0/a/b/.hidden 3", "w/0_0/pack -> ../../pack", "w/1_0/"])
  expect describe("w") == ["0_0: /here/pack/deep/rock=7 0_0/a/b/.hidden=3", "1_0: "]
}

test "squares that link to each other each reach everything" {
  make_tree(["w/0_0/a 1", "w/5_5/b 2", "w/0_0/far -> ../5_5", "w/5_5/back -> ../0_0"])
  expect describe("w") == ["0_0: 0_0/a=1 5_5/b=2", "5_5: 0_0/a=1 5_5/b=2"]
}

test "a chain of folders may be longer than the system's limit on links in a path" {
  for i in 0..60 { make_tree(["w/p{i}/next -> ../p{i + 1}"]) }
  make_tree(["w/p60/end 9", "w/0_0/next -> ../p0"])
  expect describe("w") == ["0_0: p60/end=9"]
}

test "a broken link belongs to every square that reaches it, and to no other" {
  make_tree([
    "w/pack/bad -> gone",
    "w/unused/bad -> gone",
    "w/0_0/pack -> ../pack",
    "w/0_1/pack -> ../pack",
    "w/0_2/",
  ])

  expect describe("w") == ["0_0: pack/bad?", "0_1: pack/bad?", "0_2: "]
}

test "a square may be a link, but not a broken one, a file or a locked folder" {
  make_tree(["w/sea/wave 4", "w/0_0 -> sea", "w/0_1 -> gone", "w/0_2 10"])
  file_details.make_folder("w/0_3", 0)
  expect describe("w") == ["0_0: sea/wave=4", "0_1: 0_1?", "0_2: 0_2?", "0_3: 0_3?"]
}

test "files on two disks are distinct" {
  make_tree(["w/0_0/a 1", "/tmp/b 2", "w/0_0/b -> /tmp/b"])
  expect describe("w") == ["0_0: /tmp/b=2 0_0/a=1"]
}

test "files on two disks are distinct even if they have one inode number" {
  make_tree(["w/0_0/a 1", "w/0_0/b 2"])
  a = stat_of("w/0_0/a")
  in_turn = [stat_of("w/0_0"), a, io.Stat { ..a, device: a.device + 1, size: 2 }]
  next_looks_find(in_turn[..] + in_turn[..])  // All three are looked up twice.
  expect describe("w") == ["0_0: 0_0/a=1 0_0/b=2"]
}

test "folders on two disks are distinct even if they have one inode number" {
  make_tree(["w/0_0/a 1", "w/0_1/b 2"])
  first = stat_of("w/0_0")
  second = io.Stat { ..first, device: first.device + 1 }

  // Each folder is looked up again after the names in it.
  next_looks_find([first, second, stat_of("w/0_0/a"), first, stat_of("w/0_1/b"), second])
  expect describe("w") == ["0_0: 0_0/a=1", "0_1: 0_1/b=2"]
}

test "a file that's seen at several lengths counts at the longest" {
  make_tree(["w/0_0/a 1", "w/0_0/b = w/0_0/a", "w/0_0/c = w/0_0/a"])
  lengths = each([9, 5, 1], [5, 9, 1], [1, 5, 9], [9, 1, 5])
  file = stat_of("w/0_0/a")
  next_looks_find([stat_of("w/0_0")] + lengths.map(size => io.Stat { ..file, size }))
  expect describe("w") == ["0_0: 0_0/a=9"]
}

test "a folder whose name only starts like the world's is outside it" {
  make_tree(["w2/pack/rock 7", "w2/pack/bad -> gone", "w/0_0/pack -> ../../w2/pack"])
  expect describe("w") == ["0_0: /here/w2/pack/rock=7 /here/w2/pack/bad?"]
}

test "paths are relative to where the world really is" {
  make_tree(["real/0_0/a 1", "w -> real"])
  expect describe(each("w", "w/", "./real/0_0/..", "/here/real")) == ["0_0: 0_0/a=1"]
}

test "a link to the folder above makes that square reach the whole world" {
  make_tree(["w/0_0/up -> ..", "w/9_9/far 2", "w/unused/rock 3", "w/unused/bad -> gone"])
  expect describe("w") == ["0_0: 9_9/far=2 unused/rock=3 unused/bad?", "9_9: 9_9/far=2"]
}

test "folders that aren't squares are named" {
  make_tree(["w/0_0/", "w/0-1/", "w/shared/", "w/notes.txt 5"])
  expect scan("w").other_folders == ["0-1", "shared"]
}

test "a world with no squares, or with one square twice, is refused" {
  make_tree(["empty/shared/", "twice/1_2/", "twice/01_2/"])
  expect scan("empty") fails ScanError.no_squares
  expect scan("twice") fails ScanError.same_square("01_2", "1_2")
}

test "whatever call fails, a square isn't passed as complete with an asset missing" {
  make_tree([
    "w/pack/tree 50",
    "w/0_0/own/hut 7",
    "w/0_0/pack -> ../pack",
    "w/0_0/a -> ../pack/tree",
  ])
  expect_no_silent_loss(57)
}

test "whatever call fails, an asset that only one link leads to isn't lost silently" {
  make_tree(["w/pack/tree 50", "w/rock 7", "w/0_0/pack -> ../pack", "w/0_0/a -> ../rock"])
  expect_no_silent_loss(57)
}

// Scans w again and again, failing each disk call in turn.
fn expect_no_silent_loss(total: Int) {
  var incomplete_count = 0
  for call in 0..60 {
    Fs.failing_calls = [call]
    found = scan("w").world catch _ { continue }
    if has_problem(found, found.squares) {
      incomplete_count += 1
    } else {
      expect length_of(found, assets_in(found, found.squares)) == total
    }
  }

  expect incomplete_count >= 10  // The failures did reach the lookups.
  expect Fs.failing_calls != []  // The last one came too late, so every call had its turn.
}

// A generated tree has these folders, with two names in each. The first three are squares.
const sample_folders: List<Str> = ["w/0_0", "w/0_1", "w/1_0", "w/0_0/sub", "w/pack", "outside"]

type FolderNumber = Int where 0 <= it < 6
type Slot = Int where 0 <= it < 12  // a name in the folder `slot / 2`
type Filling = file | nothing | folder_link(FolderNumber) | link(Slot) | hard_link(Slot) | pipe

fn slot_path(slot: Slot) -> Text { "/here/{sample_folders[slot / 2]}/name{slot}" }

// Each file's length is a different power of two, so a total shows which ones were counted.
fn make_sample(slots: [Filling; 12]) {
  for folder in sample_folders { make_tree(["{folder}/"]) }
  for slot in 0..12 {
    if slots[slot] == :file { make_tree(["{slot_path(slot)} {1 << slot}"]) }
  }

  for slot in 0..12 {
    path = slot_path(slot)
    match slots[slot] {
      :file | :nothing => {}
      :folder_link(folder) => make_tree(["{path} -> /here/{sample_folders[folder]}"])
      :link(other) => make_tree(["{path} -> {slot_path(other)}"])
      :hard_link(other) => if slots[other] == :file { make_tree(["{path} = {slot_path(other)}"]) }
      :pipe => file_details.make_pipe(system.any_path(path), 0o600)
    }
  }
}

type Ending = at_file(Slot) | at_folder(FolderNumber) | absent | unmeasurable

// Works out where a name leads from the description alone, without the disk.
fn ending(slots: [Filling; 12], slot: Slot, links_followed: Int = 0) -> Ending {
  match slots[slot] {
    :file => :at_file(slot)
    :nothing => :absent
    :folder_link(folder) => :at_folder(folder)
    :hard_link(other) => if slots[other] == :file { :at_file(other) } else { :absent }
    :pipe => :unmeasurable
    :link(_) if links_followed > slots.size => :unmeasurable
    :link(other) => match ending(slots, other, links_followed + 1) {
      :absent => :unmeasurable
      found => found
    }
  }
}

// Returns the total length of the files below a folder, and how many names can't be measured.
fn count_by_hand(slots: [Filling; 12], start: FolderNumber, ignored: [Slot]) -> (Int, Int) {
  var folders = Set.of([Int(start)]), files = Set<Int>(), problems = Set<Int>()
  for _ in sample_folders {
    if folders.has(0) { _ = folders.add(3) }  // 0_0 holds sub.
    for slot in 0..12 {
      if not folders.has(slot / 2) { continue }
      match ending(slots, slot) {
        :at_file(file) => if not ignored.has(slot) { _ = files.add(file) }
        :at_folder(folder) => _ = folders.add(folder)
        :unmeasurable => _ = problems.add(slot)
        :absent => {}
      }
    }
  }

  (files.keys().sum(file => 1 << file), problems.size)
}

fn expect_count_by_hand(slots: [Filling; 12], ignored: [Slot]) {
  make_sample(slots)
  found = scan("w", ignored: Patterns.new(ignored.map(slot => "n*e{slot}"))).world
  expect found.squares.map(square => square.spot.name()) == ["0_0", "0_1", "1_0"]
  for i in 0..3 {
    square = found.squares[i]
    problem_count = folders_of(found, square).sum(folder => found.folders[folder].problems.size)
    expect (length_of(found, assets_in(found, [square])), problem_count)
      == count_by_hand(slots, i, ignored)
  }

  // The heading counts every asset, so none may be left that no square loads.
  expect assets_in(found, found.squares).size == found.assets.size
}

test "each square reaches what a count by hand does, whatever the links" (slots: [Filling; 12]) {
  expect_count_by_hand(slots, [])
}

test "ignoring names leaves what a count by hand does" (slots: [Filling; 12], ignored: List<Slot>) {
  expect_count_by_hand(slots, ignored)
}

test "a link that's repointed during the survey doesn't give one folder another's files" {
  make_tree(["w/v1/big 50", "w/v2/small 1", "w/0_0 -> v1", "w/9_9/pack -> ../v1"])

  // 0_0 leads to v1 when it's looked up, and to v2 by the time that it's resolved.
  Disk.real_path.answer_next(:ok("/here/w"))
  Disk.real_path.answer_next(:ok("/here/w/v2"))
  expect describe("w") == ["0_0: 0_0?", "9_9: v1/big=50"]
}

test "a link to a file is ignored by its own name, and not by its target's" {
  make_tree([
    "w/art/sky.psd 5",
    "w/art/oak.mesh 7",
    "w/0_0/sky.tex -> ../art/sky.psd",
    "w/0_0/oak.psd -> ../art/oak.mesh",
    "w/0_1/oak.mesh -> ../0_0/oak.psd",
    "w/0_2/art -> ../art",
  ])

  expect describe("w", ["*.psd"])
    == ["0_0: art/sky.psd=5", "0_1: art/oak.mesh=7", "0_2: art/oak.mesh=7"]
}

test "a hard link counts and is shown just where its name isn't ignored" {
  make_tree(["w/0_0/sky.psd 5", "w/0_1/sky.tex = w/0_0/sky.psd", "w/0_2/sky.psd = w/0_0/sky.psd"])
  expect describe("w", ["*.psd"]) == ["0_0: ", "0_1: 0_1/sky.tex=5", "0_2: "]
}

test "folders and links to them are looked into, whatever their names" {
  make_tree(["pack/a 1", "w/0_0/own.psd/b 2", "w/0_0/link.psd -> ../../pack", "w/0_1 -> ../pack"])
  expect describe("w", ["*.psd", "0_*", "pack"])
    == ["0_0: /here/pack/a=1 0_0/own.psd/b=2", "0_1: /here/pack/a=1"]
}

test "nothing that can't be measured is ignored" {
  make_tree(["w/0_0/bad -> gone", "w/0_0/loop -> loop", "w/0_0/up -> ..", "w/0_1/", "w/0_2 10"])
  file_details.make_pipe("w/0_1/pipe", 0o600)
  file_details.make_folder("w/0_1/locked", 0)
  expect describe("w", ["*"]) == describe("w").map(line => line.replace("0_2=10 ", ""))
  expect describe("w", ["*"])[1..] == ["0_1: 0_1/pipe? 0_1/locked?", "0_2: 0_2?"]
}

test "a file that's added during the scan is a problem in its own folder, and in no other" {
  make_tree(["w/0_0/a 1", "w/0_1/b 2", "w/0_1/late 3", "w/0_2/c 4"])

  // The first listing of 0_1 comes before the file does.
  Fs.list.answer_next(:ok(["0_0", "0_1", "0_2"]))
  Fs.list.answer_next(:ok(["a"]))
  Fs.list.answer_next(:ok(["b"]))
  expect describe("w") == ["0_0: 0_0/a=1", "0_1: 0_1/b=2 0_1/late?", "0_2: 0_2/c=4"]
}
