// Facts about paths, and why a search finds just the folders that have one.
part of reach

// All that's been found is below a start, and has had its links followed unless it's pending.
spec fn is_partial_search(
  links: [List<Size>],
  starts: [Size],
  found: Set<Size>,
  pending: [Size],
) -> Bool {
  every start in starts { found.has(start) }
    and every folder in pending { found.has(folder) }
    and every folder in found {
      any start in starts { has_path(links, start, folder) }
        and (pending.has(folder)
          or (folder < links.size and every child in links[folder] { found.has(child) }))
    }
}

pub proof fn empty_path(links: [List<Size>], start: Int) { claim has_path(links, start, start) }

pub proof fn longer_path(links: [List<Size>], start: Int, parent: Int, child: Int) {
  require has_path(links, start, parent), has_link(links, parent, child)
  claim has_path(links, start, child)

  prove every steps: Steps {
    if has_path_within(links, start, parent, steps.count) { has_path(links, start, child) }
  } by {
    more = Steps { count: max(steps.count, 0) + 1 }
    prove has_path_within(links, start, parent, more.count - 1)
    prove has_path_within(links, start, child, more.count)
  }
}

pub proof fn joined_path(links: [List<Size>], start: Int, middle: Int, end: Int) {
  require has_path(links, start, middle), has_path(links, middle, end)
  claim has_path(links, start, end)

  prove every parent in 0..links.size {
    every child in links[parent] {
      if has_path(links, start, parent) { has_path(links, start, child) }
    }
  } by {
    longer_path(links, start, parent, child)
  }

  spreads(links, folder => has_path(links, start, folder), middle, end)
}

pub proof fn last_step(links: [List<Size>], start: Int, end: Int) {
  claim has_path(links, start, end)
    == (start == end or any parent in 0..links.size {
      has_link(links, parent, end) and has_path(links, start, parent)
    })

  prove every parent in 0..links.size {
    if has_link(links, parent, end) and has_path(links, start, parent) {
      has_path(links, start, end)
    }
  } by {
    longer_path(links, start, parent, end)
  }
}

// What every link passes on, every path does.
pub proof fn spreads(links: [List<Size>], holds: fn(Int) -> Bool, start: Int, end: Int) {
  require holds(start), has_path(links, start, end)
  require every parent in 0..links.size {
    every child in links[parent] {
      if holds(parent) { holds(child) }
    }
  }

  claim holds(end)

  prove every steps: Steps {
    if has_path_within(links, start, end, steps.count) { holds(end) }
  } by {
    spreads_within(links, holds, start, end, steps.count)
  }
}

proof fn spreads_within(
  links: [List<Size>],
  holds: fn(Int) -> Bool,
  start: Int,
  end: Int,
  steps: Int,
) {
  require holds(start), has_path_within(links, start, end, steps)
  require every parent in 0..links.size {
    every child in links[parent] {
      if holds(parent) { holds(child) }
    }
  }

  decreases steps
  claim holds(end)

  if start != end {
    prove every parent in 0..links.size {
      if has_path_within(links, start, parent, steps - 1) { holds(parent) }
    } by {
      spreads_within(links, holds, start, parent, steps - 1)
    }
  }
}
