fn matches(pattern: Str, name: Str) -> Bool { Patterns.new([pattern]).match_name("/w/0_0/{name}") }

test "a star is any run of characters, including none and a leading dot" {
  expect matches("*.psd", each("sky.psd", ".psd", ".sky.psd", "sky.psd.psd", "é\n.psd"))
  expect not matches("*.psd", each("sky.PSD", "sky.psd.tex", "skypsd"))
}

test "the two ends of a pattern can't share a character" {
  expect matches("a*a", "aa") and not matches("a*a", "a")
}

test "every other character stands for itself" {
  (pattern, other) =
    each(("lod?", "lod1"), ("[ab]", "a"), ("\{a,b}", "a"), (`\a`, "a"), (`a\`, "a"))
  expect matches(pattern, pattern) and not matches(pattern, other)
  expect matches(`\*`, `\x`) and not matches(`\*`, "*")
}

test "the folder is no part of the name" {
  expect not matches(each("0_0*", "*w*", "*0*sky"), "sky")
}

test "one pattern of several is enough, and none matches nothing" {
  expect Patterns.new(["*.bak", "sky", "tmp*"]).match_name(each("/a.bak", "/sky", "/tmp1"))
  expect not Patterns.new([]).match_name("/sky")
}

test "only a file or a link to one is left out" {
  all = Patterns.new(["*"])
  identity = disk.Identity { device: 1, inode: 2 }
  entry = Entry { path: "/w/0_0/a", is_link: each(false, true), target: :file(identity, 5) }
  expect all.leave_out(entry)
  expect not all.leave_out(Entry { ..entry, target: :folder(identity) })
  expect not all.leave_out(Entry { ..entry, target: :unmeasurable("broken link") })
}

// The rule as it's worded, trying every run for each star.
fn matches_slowly(pattern: [Char], name: [Char]) -> Bool {
  first = pattern.first() else return name.is_empty()
  if first != '*' {
    return name.first() == first and matches_slowly(pattern[1..], name[1..])
  }

  for run in 0..=name.size {
    if matches_slowly(pattern[1..], name[run..]) { return true }
  }

  false
}

// Returns every text of up to `size` characters from the alphabet.
fn all_texts(alphabet: Str, size: Int) -> List<Text> {
  if size == 0 { return [""] }

  var texts: List<Text> = [""]
  for rest in all_texts(alphabet, size - 1) {
    for first in alphabet.chars { texts.push("{first}{rest}") }
  }

  texts
}

test "every short pattern matches the names that a slow search says" {
  (alphabet, size) = each(("ab*", 5), (`é*?\`, 4))
  texts = all_texts(alphabet, size)
  for pattern in texts {
    for name in texts {
      expect matches(pattern, name) == matches_slowly(pattern.char_list(), name.char_list())
    }
  }
}
