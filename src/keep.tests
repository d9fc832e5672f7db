import file_details
import system { FakeDisk }
import ./changes { ChangeError }
import ./trees { make_tree, start_saving }
import ./world { Problem }

with Fs, Disk, FileInfo, FileControl = FakeDisk.new()

fn files_at(paths: [Str]) -> Set<Identity> {
  Set.of(paths.map(path => {
    :file(identity, _) = disk.look_up("/here/{path}").target else panic("the test made it")
    identity
  }))
}

test "a path is relative to the world unless it's absolute, and may be a link" {
  make_tree(["w/0_0/a 1", "w/0_0/b 2", "w/link -> 0_0/a", "hard = w/0_0/a", "w/home -> 0_0"])
  path = each("0_0/a", "./0_0//a", "link", "home/a", "../hard", "/here/hard", "/here/w/link")
  expect find("/here/w", [path]).files == files_at(["w/0_0/a"])
}

test "a folder protects all that it reaches, and several paths add up" {
  make_tree([
    "w/story/deep/.hero 1",
    "w/story/deep/up -> ..",
    "w/story/pack -> ../../pack",
    "pack/rock 2",
    "pack/hut -> ../w/0_0/hut",
    "w/0_0/hut 3",
    "w/0_0/bush 4",
  ])
  story: List<Str> = ["w/story/deep/.hero", "pack/rock", "w/0_0/hut"]
  expect find("/here/w", [each("story", "story/", "story/deep")]).files == files_at(story)
  expect find("/here/w", ["story", "0_0", "story"]).files == files_at(story + ["w/0_0/bush"])
}

test "a broken link, a loop or a pipe in a kept folder is passed over" {
  make_tree(["w/story/a 1", "w/story/bad -> gone", "w/story/loop -> loop", "w/story/in -> a/b"])
  file_details.make_pipe("w/story/pipe", 0o600)
  expect find("/here/w", ["story"]).files == files_at(["w/story/a"])
  expect find("/here/w", ["story/pipe"]).files.is_empty()
}

test "a path that leads nowhere is refused" {
  make_tree(["w/a 1", "w/bad -> gone", "w/loop -> loop"])
  path = each("gone", "bad", "loop", "a/b", "/a", "")
  expect find("/here/w", ["a", path]) fails CantKeep { path, .. }
}

test "a folder that can't be read is refused, even below the one that's kept" {
  make_tree(["w/story/a 1", "w/link -> story/locked"])
  file_details.make_folder("w/story/locked", 0)
  path = each("story/locked", "link", "story")
  expect find("/here/w", [path]) fails CantKeep {
    path,
    reason: "/here/w/story/locked: can't be listed: access is denied",
  }
}

test "whatever call fails, a kept file isn't left out silently" {
  make_tree([
    "w/story/own/hut 7",
    "w/story/pack -> ../pack",
    "w/story/a -> ../rock",
    "w/pack/tree 50",
    "w/rock 1",
  ])
  expected = files_at(["w/story/own/hut", "w/pack/tree", "w/rock"])
  var refusal_count = 0
  for call in 0..60 {
    Fs.failing_calls = [call]
    found = find("/here/w", ["story"]) catch _ {
      refusal_count += 1
      continue
    }

    expect found.files == expected
  }

  expect refusal_count >= 10     // The failures did reach the lookups.
  expect Fs.failing_calls != []  // The last one came too late, so every call had its turn.
}

test "a copy that appears in a kept folder is noticed" {
  make_tree(["w/story/deep/hero 1"])
  kept = find("/here/w", ["story"])
  expect changes.second_look([], ignore.nothing, kept.starts, kept.snapshots) succeeds
  start_saving("w/story/deep/hero")
  problem = Problem { path: "/here/w/story/deep/hero.new", reason: "added during the survey" }
  expect changes.second_look(
    [],
    ignore.nothing,
    kept.starts,
    kept.snapshots,
  ) fails ChangeError.kept_changed(problem)
}
