import system { FakeDisk }

with Fs, Disk, FileInfo, FileControl = FakeDisk.new()

test "every kind of link leads to the same file" {
  io.save("tree", "12345")
  file_details.make_hard_link("tree", "hard")
  file_details.make_symlink("tree", "soft")
  file_details.make_symlink("soft", "softer")

  tree = look_up("/here/tree").target
  expect tree is :file(_, 5)
  expect look_inside("/here").map(entry => entry.target) == [tree, tree, tree, tree]
  expect tree is :file(identity, _) and look_up("/here/softer").real_path(identity) == "/here/tree"
}

test "a link to nothing, through a file or to itself is broken" {
  io.save("tree", "")
  file_details.make_symlink("gone", "a")
  file_details.make_symlink("tree/leaf", "b")
  file_details.make_symlink("c", "c")

  expect look_up("/here/a").target == :unmeasurable("broken link to gone: no such file or folder")
  expect look_up("/here/b").target
    == :unmeasurable("broken link to tree/leaf: no such file or folder")
  expect look_up("/here/c").target
    == :unmeasurable("broken link to c: links form a loop, or the path is too long")
}

test "a pipe, a locked folder and a name that has gone can't be measured" {
  file_details.make_pipe("pipe", 0o600)
  file_details.make_folder("locked", 0)

  expect look_up("/here/pipe").target == :unmeasurable("not a regular file or a folder")
  expect look_inside("/here/locked").map(entry => entry.target)
    == [:unmeasurable("can't be listed: access is denied")]
  expect look_up("/here/gone").target == :unmeasurable("removed during the survey")
}

test "a socket or a device can't be measured" {
  io.save("tree", "")
  stat = io.stat("tree") else panic("the test made it")
  kind = each(system.FileKind.socket, :char_device, :block_device, :unknown)
  expect target_of(io.Stat { ..stat, kind }) == :unmeasurable("not a regular file or a folder")
}

test "a link that vanishes while it's being followed is broken" {
  expect follow("/here/gone") == :unmeasurable("broken link: no such file or folder")
}
