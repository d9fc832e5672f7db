type FolderIndex = Int where 0 <= it < 7

fn links_of(pairs: [(FolderIndex, FolderIndex)]) -> List<List<Size>> {
  var links = List.filled(7, List<Size>())
  for (parent, child) in pairs.first_items(12) { links[parent].push(child) }
  links
}

fn below_by_hand(links: [List<Size>], start: Size) -> Set<Size> {
  var found = Set.of([start])
  for _ in links {
    for parent in found.keys() { found.extend(links[parent]) }
  }

  found
}

test "a folder's head leads to just what the folder did, and never back to itself" (
  pairs: List<(FolderIndex, FolderIndex)>,
) {
  original = links_of(pairs)
  untangled = untangle(original)
  for folder in 0..7 {
    expect reachable(original, [folder]) == below_by_hand(original, folder)
    expect below_by_hand(untangled.links, untangled.heads[folder])
      == below_by_hand(original, folder)
    expect not reachable(untangled.links, untangled.links[folder]).has(folder)
  }
}

test "the check rejects a tangle whose folders don't all lead to each other" {
  links = links_of([(0, 1), (1, 0), (1, 2)])
  expect are_heads([0, 0, 2, 3, 4, 5, 6], links)
  expect not are_heads([0, 0, 0, 3, 4, 5, 6], links)  // 2 doesn't lead back.
  expect not are_heads([2, 2, 2, 3, 4, 5, 6], links)  // 2 leads nowhere.
  expect not are_heads([1, 0, 2, 3, 4, 5, 6], links)
}
