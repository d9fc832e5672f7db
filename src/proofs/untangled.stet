// Why the untangled links lead to the same folders.
part of untangled

// Whether one of the first `count` folders calls for this link.
spec fn is_due_link(
  original: [List<Size>],
  heads: [Size],
  count: Int,
  parent: Int,
  child: Int,
) -> Bool {
  (0 <= child < count <= heads.size and child != parent and heads[child] == parent)
    or (0 <= parent < count <= heads.size == original.size
      and child != heads[parent]
      and any member in original[parent] { member < heads.size and heads[member] == child })
}

// `forward` has only links within a tangle, and `backward` has only their reverses.
spec fn are_inner_links(
  forward: [List<Size>],
  backward: [List<Size>],
  heads: [Size],
  original: [List<Size>],
) -> Bool {
  forward.size == backward.size == heads.size and every i in 0..heads.size {
    every j in forward[i] {
      j < heads.size and heads[j] == heads[i] and has_link(original, i, j)
    }
      and every j in backward[i] {
        j < heads.size and heads[j] == heads[i] and has_link(original, j, i)
      }
  }
}

proof fn both_ways(
  forward: [List<Size>],
  backward: [List<Size>],
  heads: [Size],
  original: [List<Size>],
  folder: Int,
) {
  require are_inner_links(forward, backward, heads, original), 0 <= folder < heads.size
  require every head in heads { head < heads.size and heads[head] == head }
  require any head in heads { has_path(forward, head, folder) }
  require any head in heads { has_path(backward, head, folder) }
  claim has_path(original, heads[folder], folder) and has_path(original, folder, heads[folder])

  prove every i in 0..heads.size {
    every j in forward[i] {
      if has_path(original, heads[i], i) { has_path(original, heads[j], j) }
    }
  } by {
    longer_path(original, heads[i], i, j)
  }

  prove every i in 0..heads.size {
    every j in backward[i] {
      if has_path(original, i, heads[i]) { has_path(original, j, heads[j]) }
    }
  } by {
    joined_path(original, j, i, heads[i])
  }

  if heads.first_where(head => has_path(forward, head, folder)) is some(head) {
    empty_path(original, head)
    spreads(forward, i => 0 <= i < heads.size and has_path(original, heads[i], i), head, folder)
  }

  if heads.first_where(head => has_path(backward, head, folder)) is some(head) {
    empty_path(original, head)
    spreads(backward, i => 0 <= i < heads.size and has_path(original, i, heads[i]), head, folder)
  }
}

// A folder's head leads to just what the folder did.
pub proof fn Untangled.has_same_paths(self, original: [List<Size>], start: Int, end: Int) {
  require @stands_for(original), 0 <= start < original.size, 0 <= end < original.size
  claim has_path(@links, @heads[start], end) == has_path(original, start, end)

  head = @heads[start]
  if has_path(@links, head, end) {
    prove every parent in 0..@links.size {
      every child in @links[parent] {
        if has_path(original, start, parent) { has_path(original, start, child) }
      }
    } by {
      joined_path(original, start, parent, child)
    }

    spreads(@links, folder => has_path(original, start, folder), head, end)
  }

  if has_path(original, start, end) {
    prove every parent in 0..@links.size {
      every child in @links[parent] {
        if has_path(@links, head, parent) { has_path(@links, head, child) }
      }
    } by {
      longer_path(@links, head, parent, child)
    }

    spreads(original, i => 0 <= i < @heads.size and has_path(@links, head, @heads[i]), start, end)
  }
}
