// Why each square gets just the folders that it leads to.
part of scan

// `found` begins with `start`, has the subfolders of all its folders, and has nothing else.
spec fn is_all_below(found: [Size], subfolders: [List<Size>], start: Size) -> Bool {
  grows_from(found, subfolders, start) and has_subfolders(found, subfolders, found.size)
}

// Each folder after the first is in an earlier one.
spec fn grows_from(found: [Size], subfolders: [List<Size>], start: Size) -> Bool {
  found.size > 0 and found[0] == start and every i in 1..found.size {
    any j in 0..i { is_subfolder(subfolders, found[j], found[i]) }
  }
}

// The subfolders of the first `count` are all there too.
spec fn has_subfolders(found: [Size], subfolders: [List<Size>], count: Int) -> Bool {
  count <= found.size and every i in 0..count {
    found[i] < subfolders.size and every child in subfolders[found[i]] { lists(found, child) }
  }
}

spec fn is_subfolder(subfolders: [List<Size>], parent: Size, child: Size) -> Bool {
  parent < subfolders.size and lists(subfolders[parent], child)
}
