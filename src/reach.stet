// Which folders lead to which. `links` has, for each folder, the indexes of those that are directly
// in it, whether as subfolders or by links.
import ./fresh_count { lists }

part proofs/reach

pub spec fn has_link(links: [List<Size>], parent: Int, child: Int) -> Bool {
  0 <= parent < links.size and lists(links[parent], child)
}

// Every link leads to a later folder, so there's no cycle.
pub spec fn all_lead_forward(links: [List<Size>]) -> Bool {
  every parent, children in links {
    every child in children { parent < child < links.size }
  }
}

// Whether following at most `steps` links leads from `start` to `end`.
pub spec fn has_path_within(links: [List<Size>], start: Int, end: Int, steps: Int) -> Bool {
  decreases steps

  start == end
    or (steps > 0 and any parent in 0..links.size {
      has_link(links, parent, end) and has_path_within(links, start, parent, steps - 1)
    })
}

pub spec data Steps { count: Int }

pub spec fn has_path(links: [List<Size>], start: Int, end: Int) -> Bool {
  opaque

  any steps: Steps { has_path_within(links, start, end, steps.count) }
}

// Returns `starts` and every folder below them, even if links form a cycle.
pub fn reachable(links: [List<Size>], starts: [Size]) -> Set<Size> {
  claim every folder in result { folder < links.size }
  claim every folder: Size {
    result.has(folder) == any start in starts { has_path(links, start, folder) }
  }

  var found = Set.of(starts), pending = found.keys()
  prove every start in starts { has_path(links, start, start) } by { empty_path(links, start) }
  while pending.pop() is some(parent) {
    invariant is_partial_search(links, starts, found, pending)

    for at, child in links[parent] {
      invariant is_partial_search(links, starts, found, pending + [parent])
      invariant every earlier in links[parent][..at] { found.has(earlier) }

      prove every start in starts {
        if has_path(links, start, parent) { has_path(links, start, child) }
      } by {
        longer_path(links, start, parent, child)
      }

      if found.add(child) { pending.push(child) }
    }
  }

  prove every start in starts {
    every folder: Size {
      if has_path(links, start, folder) { found.has(folder) }
    }
  } by {
    spreads(links, other => any each in found { each == other }, start, folder)
  }

  found
}

// Returns, for each of `count` items, the owners that list it. `items_of` is by owner.
pub fn invert(items_of: [List<Size>], count: Size) -> List<List<Size>> {
  claim result.size == count
  claim every owner: Int {
    every item: Int {
      has_link(result, item, owner) == has_link(items_of, owner, item)
    }
  }

  var inverted = List.filled(count, List<Size>())
  for owner, items in items_of {
    for at, item in items {
      invariant every other: Int {
        every each: Int {
          has_link(inverted, each, other)
            == ((other < owner and has_link(items_of, other, each))
              or (other == owner and lists(items[..at], each)))
        }
      }

      inverted[item].push(owner)
    }
  }

  inverted
}
