// Puts folders that are always loaded together in one group.
//
// A folder's sources are the squares that start there, and the groups of the folders that link to
// it. It's loaded just when one of those is. So a folder with one source joins that group, and
// folders with the same sources share a new one.
import ./fresh_count { lists }
import ./reach { all_lead_forward, has_link, has_path, invert, last_step }
import ./untangled { Untangled, untangle }
import ./world { World }

part proofs/groups

// The first groups are the squares' own, in the world's order. The others come after their sources.
pub data Groups { of_folder: List<Size>, links: List<List<Size>> }

// A square's group leads to a folder's just if the square leads to the folder.
pub spec fn Groups.stand_for(self, world: World) -> Bool {
  @of_folder.size == world.folders.size
    and world.squares.size <= @links.size
    and every group in @of_folder { group < @links.size }
    and every i, square in world.squares {
      every folder, group in @of_folder {
        has_path(@links, i, group) == has_path(world.subfolders, square.folder, folder)
      }
    }
}

pub fn find(world: World) -> Groups {
  claim result.stand_for(world) and all_lead_forward(result.links)

  untangled = untangle(world.subfolders)
  starts = world.squares.map(square => untangled.heads[square.folder])
  groups = group(untangled, starts)
  prove every i, square in world.squares {
    every folder, group in groups.of_folder {
      has_path(groups.links, i, group) == has_path(world.subfolders, square.folder, folder)
    }
  } by {
    untangled.has_same_paths(world.subfolders, square.folder, folder)
  }

  groups
}

// `starts` has each square's folder.
fn group(folders: Untangled, starts: [Size]) -> Groups {
  proved require folders.has_no_cycle(), every start in starts { start < folders.links.size }
  claim result.of_folder.size == folders.links.size and starts.size <= result.links.size
  claim every group in result.of_folder { group < result.links.size }
  claim all_lead_forward(result.links)
  claim every i, start in starts {
    every folder, group in result.of_folder {
      has_path(result.links, i, group) == has_path(folders.links, start, folder)
    }
  }

  count = folders.links.size
  parents = invert(folders.links, count)
  squares = invert(starts.map(start => [start]), count)
  var of_folder = List.filled(count, Size(0))
  var sources = Sources { of_group: List.filled(starts.size, List<Size>()) }
  order = top_down(folders)
  for done, folder in order {
    invariant of_folder.size == count and sources.is_in_step(starts.size)
    invariant every earlier in order[..done] {
      is_placed(folders.links, starts, of_folder, sources.of_group, earlier)
    }

    key = distinct_sorted(squares[folder] + groups_of(parents[folder], of_folder))
    prove every group: Int {
      lists(key, group) == is_source(folders.links, starts, of_folder, folder, group)
    }

    spec known = sources.of_group
    its_group = sources.group_for(key, proof_only(starts.size))
    prove every earlier in order[..done] {
      is_placed(
        folders.links,
        starts,
        of_folder.with_item_at(folder, its_group),
        sources.of_group,
        earlier,
      )
    } by {
      stays_placed(
        folders.links, starts, of_folder, known, sources.of_group, folder, its_group, earlier,
      )
    }

    proof same_sources(folders.links, starts, of_folder, folder, its_group, folder)
    of_folder[folder] = its_group
  }

  links = invert(sources.of_group, sources.of_group.size)
  proof sources_come_first(sources, starts.size, links)
  prove every i, start in starts {
    every folder, group in of_folder {
      has_path(links, i, group) == has_path(folders.links, start, folder)
    }
  } by {
    same_paths(folders, starts, of_folder, sources.of_group, links, i, folder)
  }

  Groups { of_folder, links }
}

// Returns every folder, each after all those that link to it.
fn top_down(folders: Untangled) -> List<Size> {
  proved require folders.has_no_cycle()
  claim every folder in result { folder < folders.links.size }
  claim every folder in 0..folders.links.size { lists(result, folder) }
  claim every j, later in result {
    every i in 0..j {
      result[i] != later and folders.depths[result[i]] <= folders.depths[later]
    }
  }

  List.filled_by(folders.links.size, i => Size(i)).sorted_by(i => folders.depths[i])
}

type Sources { of_group: List<List<Size>>, groups: Map<List<Size>, Size> = Map() }

fn Sources.group_for(edit self, key: [Size], square_count: ProofOnly<Size>) -> Size {
  proved require @is_in_step(square_count), every group in key { group < @of_group.size }
  claim @is_in_step(square_count) and (old @of_group).is_prefix_of(@of_group)
  claim result < @of_group.size
  claim key == [result] or (result >= square_count and @of_group[result] == key)

  if key is [only] { return only }
  if @groups.get(key) is some(known) { return known }

  @groups[copy key] = @of_group.size
  @of_group.push(copy key)
  @of_group.size - 1
}

pub fn groups_of(folders: [Size], of_folder: [Size]) -> List<Size> {
  claim every folder in folders { folder < of_folder.size }
  claim every group: Int {
    lists(result, group) == any folder in folders { of_folder[folder] == group }
  }

  folders.map(folder => of_folder[folder])
}

// Two lists with the same members become equal.
pub fn distinct_sorted(take groups: List<Size>) -> List<Size> {
  claim every group: Int { lists(result, group) == lists(old groups, group) }

  groups.sort()
  groups.dedup()
  groups
}
