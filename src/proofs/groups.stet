// Why the groups have the same paths as the folders.
part of groups

// The squares' groups have no sources. The others come after theirs, and the map finds them by
// those.
spec fn Sources.is_in_step(self, square_count: Int) -> Bool {
  square_count <= @of_group.size
    and every i in 0..square_count { @of_group[i].size == 0 }
    and every group, sources in @of_group {
      every source in sources { source < group }
    }
    and every key, group in @groups {
      square_count <= group < @of_group.size and @of_group[group] == key
    }
}

proof fn sources_come_first(sources: Sources, square_count: Int, links: [List<Size>]) {
  require sources.is_in_step(square_count), links.size == sources.of_group.size
  require every a: Int {
    every b: Int { has_link(links, a, b) == has_link(sources.of_group, b, a) }
  }

  claim all_lead_forward(links)
}

spec fn is_source(
  links: [List<Size>],
  starts: [Size],
  of_folder: [Size],
  folder: Int,
  group: Int,
) -> Bool {
  opaque

  (0 <= group < starts.size and starts[group] == folder)
    or any parent, its_group in of_folder { its_group == group and has_link(links, parent, folder) }
}

// The folder's group is its one source, or has the same sources.
spec fn is_placed(
  links: [List<Size>],
  starts: [Size],
  of_folder: [Size],
  sources: [List<Size>],
  folder: Int,
) -> Bool {
  0 <= folder < of_folder.size
    and of_folder[folder] < sources.size
    and (every group: Int {
      is_source(links, starts, of_folder, folder, group) == (group == of_folder[folder])
    }
      or (of_folder[folder] >= starts.size and every group: Int {
        is_source(links, starts, of_folder, folder, group)
          == lists(sources[of_folder[folder]], group)
      }))
}

// Placing a folder doesn't disturb one that it has no link to.
proof fn stays_placed(
  links: [List<Size>],
  starts: [Size],
  of_folder: [Size],
  sources: [List<Size>],
  more_sources: [List<Size>],
  folder: Int,
  its_group: Size,
  earlier: Int,
) {
  require is_placed(links, starts, of_folder, sources, earlier), sources.is_prefix_of(more_sources)
  require 0 <= folder < of_folder.size, folder != earlier, not has_link(links, folder, earlier)
  claim is_placed(links, starts, of_folder.with_item_at(folder, its_group), more_sources, earlier)
}

proof fn same_sources(
  links: [List<Size>],
  starts: [Size],
  of_folder: [Size],
  folder: Int,
  its_group: Size,
  other: Int,
) {
  require 0 <= folder < of_folder.size, not has_link(links, folder, other)
  claim every group: Int {
    is_source(links, starts, of_folder.with_item_at(folder, its_group), other, group)
      == is_source(links, starts, of_folder, other, group)
  }
}

proof fn same_paths(
  folders: Untangled,
  starts: [Size],
  of_folder: [Size],
  sources: [List<Size>],
  links: [List<Size>],
  square: Int,
  folder: Int,
) {
  require folders.has_no_cycle(), of_folder.size == folders.links.size
  require 0 <= square < starts.size <= sources.size, 0 <= folder < of_folder.size
  require every i in 0..starts.size { sources[i].size == 0 }
  require every i in 0..of_folder.size { is_placed(folders.links, starts, of_folder, sources, i) }
  require every a: Int {
    every b: Int { has_link(links, a, b) == has_link(sources, b, a) }
  }

  decreases folders.depths[folder]
  claim has_path(links, square, of_folder[folder])
    == has_path(folders.links, starts[square], folder)

  prove every parent in 0..of_folder.size {
    if has_link(folders.links, parent, folder) {
      has_path(links, square, of_folder[parent]) == has_path(folders.links, starts[square], parent)
    }
  } by {
    same_paths(folders, starts, of_folder, sources, links, square, parent)
  }

  // A square's group is only reached from that square.
  prove every i in 0..starts.size { has_path(links, square, i) == (square == i) } by {
    // Nothing links to it.
    prove every group in 0..links.size { not has_link(links, group, i) } by {
      prove not has_link(sources, i, group)
    }

    last_step(links, square, i)
  }

  // A folder or a group is reached just if one of its sources is.
  last_step(links, square, of_folder[folder])
  prove has_path(folders.links, starts[square], folder) == any group in 0..sources.size {
    is_source(folders.links, starts, of_folder, folder, group) and has_path(links, square, group)
  }
}
