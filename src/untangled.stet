// The links between folders, rearranged so that they have no cycles but still lead to the same
// folders. src/groups.stet needs that, to place each folder after all those that link to it.
//
// Folders that all lead to each other form a tangle, and one of them is its head. A link into a
// tangle goes to its head, and the head has a link to each of the others.
import graph
import ./fresh_count { lists }
import ./reach { empty_path, has_link, has_path, joined_path, longer_path, reachable, spreads }

part proofs/untangled

// Each list is by folder.
pub type Untangled {
  pub readonly heads: List<Size>,
  pub readonly links: List<List<Size>>,
  pub readonly depths: List<Int>,  // Every link leads deeper.
}

pub spec fn Untangled.stands_for(self, original: [List<Size>]) -> Bool {
  @heads.size == @links.size == @depths.size == original.size
    and every folder, head in @heads {
      head < original.size
        and has_path(original, folder, head)
        and (head == folder or lists(@links[head], folder))
    }
    and @adds_no_path(original)
    and @loses_no_link(original)
    and @has_no_cycle()
}

pub spec fn Untangled.adds_no_path(self, original: [List<Size>]) -> Bool {
  every parent, children in @links {
    every child in children { has_path(original, parent, child) }
  }
}

pub spec fn Untangled.loses_no_link(self, original: [List<Size>]) -> Bool {
  every parent, children in original {
    every child in children {
      child < @heads.size
        and parent < @heads.size
        and parent < @links.size
        and (@heads[child] == @heads[parent] or lists(@links[parent], @heads[child]))
    }
  }
}

pub spec fn Untangled.has_no_cycle(self) -> Bool {
  @depths.size == @links.size and every parent, children in @links {
    every child in children {
      child < @depths.size and 0 <= @depths[parent] < @depths[child]
    }
  }
}

// The library's search for tangles isn't proved, so its answer is checked.
pub fn untangle(original: [List<Size>]) -> Untangled {
  claim result.stands_for(original)

  tangles = graph.Graph
    .of(original, (edges, children) => {
      for child in children { edges.add(child) }
    })
    .strongly_connected_components()

  heads = List.filled_by(original.size, folder => Size(tangles.root_of(folder)))
  if not are_heads(heads, original) { panic("a tangle's folders lead to each other") }

  // The library numbers the tangles from the bottom up.
  depths = List.filled_by(original.size, folder => {
    2 * (tangles.count - Int(tangles.labels[folder])) + Int(heads[folder] != folder)
  })

  untangled = Untangled { links: links_by_heads(original, heads), heads, depths }
  for parent, children in untangled.links {
    if not children.all(child => 0 <= untangled.depths[parent] < untangled.depths[child]) {
      panic("the links between tangles have no cycle")
    }
  }

  prove every parent, children in untangled.links {
    every child in children { has_path(original, parent, child) }
  } by {
    if untangled.heads[child] != parent {
      if original[parent].first_where(member => untangled.heads[member] == child) is some(member) {
        longer_path(original, parent, parent, member)
        joined_path(original, parent, member, child)
      }
    }
  }

  untangled
}

fn links_by_heads(original: [List<Size>], heads: [Size]) -> List<List<Size>> {
  proved require heads.size == original.size, every head in heads { head < heads.size }
  claim result.size == original.size
  claim every children in original {
    every child in children { child < original.size }
  }

  claim every parent in 0..original.size {
    every child: Size {
      lists(result[parent], child) == is_due_link(original, heads, original.size, parent, child)
    }
  }

  var links = List.filled(original.size, List<Size>())
  for folder, children in original {
    invariant every parent in 0..original.size {
      every child: Size {
        lists(links[parent], child) == is_due_link(original, heads, folder, parent, child)
      }
    }

    head = heads[folder]
    if head != folder { links[head].push(folder) }
    links[folder].extend(heads_of(children, heads).filter(other => other != head))
  }

  links
}

fn heads_of(folders: [Size], heads: [Size]) -> List<Size> {
  claim result.size == folders.size
  claim every i, folder in folders { folder < heads.size and result[i] == heads[folder] }

  folders.map(folder => heads[folder])
}

// Checks that each folder and its head lead to each other.
fn are_heads(heads: [Size], original: [List<Size>]) -> Bool {
  proved require heads.size == original.size
  claim if result {
    every folder, head in heads {
      head < heads.size and has_path(original, head, folder) and has_path(original, folder, head)
    }
  }

  if not heads.all(head => heads[head] == head) { return false }

  var forward = List.filled(heads.size, List<Size>()), backward = copy forward
  for parent, children in original {
    invariant are_inner_links(forward, backward, heads, original)

    for child in children {
      invariant are_inner_links(forward, backward, heads, original)

      if heads[child] == heads[parent] {
        forward[parent].push(child)
        backward[child].push(parent)
      }
    }
  }

  (from_heads, to_heads) = (reachable(forward, heads), reachable(backward, heads))
  for folder in 0..heads.size {
    invariant every i in 0..folder {
      has_path(original, heads[i], i) and has_path(original, i, heads[i])
    }

    if not from_heads.has(folder) or not to_heads.has(folder) { return false }
    proof both_ways(forward, backward, heads, original, folder)
  }

  true
}
