# Notes

## Rules that must always hold

1. The total that I'm shown for a spot is what a fresh count there would give. An asset counts once,
   from however many loaded squares and by whatever links I reach it, and at its full length even if
   it's sparse on disk.
2. A neighborhood with a broken link, or with anything else that couldn't be measured, is never
   marked within budget.
3. A crossing costs just the bytes that are loaded after it and weren't before it, and no worse
   crossing is left off the list.
4. The survey never changes my world, and neither does planning cuts.
5. If I make all the listed cuts and survey again, I get exactly the "after" figures.
6. An asset that I asked to keep is never cut, and no asset is cut twice.
7. Each listed cut is needed: without it, some spot that loads its asset would be over budget.
   Dropping a needless one never puts a spot over budget.
8. A file that the squares reach only by ignored names adds nothing to any figure, and is never cut.
9. Saving assets once each during a survey never gets a kept asset cut, and never gives me a wrong
   total without a warning. A world that didn't change never gets that warning.

## Other rules

- Any name in the world's folder that's two integers joined by `_` is a square, leading zeros and
  all. A world is refused if a coordinate doesn't fit in a signed 32-bit number, if two names are
  the same square, or if it has no squares.
- Two names are one asset if they lead to the same device and inode. A folder or a link has no
  length of its own.
- A link back to a folder above isn't a loop, and brings in all that's below that folder. So a link
  from a square to `..` makes that square reach the whole world, with every broken link in it.
- These can't be measured, and are treated as a broken link is: a loop of links, a folder that can't
  be read, a pipe, a socket, a device, a path that's too long for the system, a link or a folder
  that's switched for another while it's being looked at, and a square that isn't a folder.
- A broken link that no square reaches isn't reported. The others are listed once each, by path,
  however small `--top` is.
- A total that equals the budget is within it. One that's already over is marked over, even if
  something in it couldn't be measured.
- A crossing that loads nothing isn't listed, and one is unverified if either end has something that
  couldn't be measured.
- Ties among spots go row by row, and among assets and cuts by the path that's shown. Ties among
  crossings go row by row, by the square that they leave, and from one square in the order left,
  right, up, down on the map.
- An asset is shown by its real path, relative to the world if it's inside. With hard links, that's
  the first name that the survey met and didn't ignore, or where it leads if it's a link.
- Control characters in a name or a pattern, and bytes that aren't UTF-8, are shown as a replacement
  mark.
- An `--ignore` pattern may start with a dash. One that's given twice is shown twice in the heading.

## Other rules for `--cuts` and `--keep`

- Every area is counted, and `--top` of them are listed, in order of their heaviest spots before any
  cuts. The section is left out if there are none.
- The listed areas are planned in order, each with the earlier cuts made. Each cut is for the area's
  heaviest spot that's still over budget, and is one of the assets there that are neither kept nor
  cut.
- Once all the cuts are picked, each is judged once, in the report's order. It's dropped if, with
  its asset put back and all the cuts that haven't been dropped made, no spot that loads it is over
  budget. That goes for every spot on the map, listed or not, and even one whose kept assets alone
  are over budget. A spot that's only unverified isn't over budget.
- Cuts don't mend anything that couldn't be measured.
- "Used by" gives every square that reaches the asset by a name that isn't ignored, however far
  away.
- Up to four squares are named, row by row. More are given as a count and the corners of the
  smallest rectangle that holds them.
- `--keep` is refused with exit code 2, even if no spot is over budget, if there's no `--cuts`, or
  if its PATH is empty, leads nowhere or reaches anything that can't be read, where a kept asset
  could be hidden.
- Keeping something that no square loads is harmless, even a pipe, a socket or a device. In a kept
  folder, those are passed over, and so is a broken link or a loop of links.
- `--keep` goes by ignored names too, so keeping `cliff.psd` protects it where it's loaded as
  `cliff.tex`.
- A file that's named as a square counts as kept, since deleting it with all its names would take
  the square off the map.
