// Why following the links backward finds the same paths.
part of users

spec fn are_reversed(links: [List<Size>], reversed: [List<Size>]) -> Bool {
  every a: Int {
    every b: Int { has_link(links, a, b) == has_link(reversed, b, a) }
  }
}

proof fn reversed_path(links: [List<Size>], reversed: [List<Size>], start: Int, end: Int) {
  require are_reversed(links, reversed)
  claim if has_path(links, start, end) { has_path(reversed, end, start) }

  if has_path(links, start, end) {
    prove every parent in 0..links.size {
      every child in links[parent] {
        if has_path(reversed, parent, start) { has_path(reversed, child, start) }
      }
    } by {
      longer_path(reversed, child, child, parent)
      joined_path(reversed, child, parent, start)
    }

    spreads(links, folder => has_path(reversed, folder, start), start, end)
  }
}
