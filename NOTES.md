# Notes

## Open questions about the spec

None.

## Rules that must always hold

1. An asset that I reach from several loaded squares, by whatever links, counts once.
2. An asset counts at its full length, even if it's sparse on disk.
3. The total that I'm shown for a spot is what a fresh count at that spot would give.
4. A neighborhood with a broken link, or with anything else that couldn't be measured, is never
   marked within budget.
5. A crossing costs just the bytes that I need after it and didn't have before it, and no worse
   crossing is left off the list.
6. The survey never changes my world, and neither does planning cuts.
7. If I make all the listed cuts and survey again, I get exactly the "after" figures.
8. An asset that I asked to keep is never cut, and no asset is cut twice.
9. A file that the squares reach only by ignored names adds nothing to any figure, and is never cut.
10. Saving assets once each during a survey never gets a kept asset cut, and never gives me a wrong
    total without a warning. A world that didn't change never gets that warning.
11. Each listed cut is needed: without it, some spot that loads its asset would be over budget.
12. Dropping a needless cut never puts a spot over budget.

## Other rules

- The game loads a square around the player, unless `--shape circle` is given.
- Two names are one asset if they lead to the same device and inode. Copies are separate assets.
- An asset is shown by its real path, relative to the world if it's inside. With hard links, that's
  the first name that the survey met and didn't ignore, or where it leads if it's a link.
- Hidden files count, unless they're ignored. A folder or a link has no length of its own.
- These can't be measured, and are treated as a broken link is: a loop of links, a folder that can't
  be read, a pipe, a socket, a device, a path that's too long for the system, a name that vanishes
  during the survey, a link or a folder that's switched for another while it's being looked at, and
  a square that isn't a folder.
- A link back to a folder above isn't a loop, and brings in all that's below that folder. So a link
  from a square to `..` makes that square reach the whole world, with every broken link in it.
- A broken link that no square reaches isn't reported. The others are listed once each, by path,
  however small `--top` is.
- A total that equals the budget is within it. One that's already over is marked over, even if
  something in it couldn't be measured.
- A circle loads the squares whose centers are at most the radius from the center of the player's.
- A crossing is a move between two squares that share a side, so there are none on a diagonal. One
  that loads nothing isn't listed, and one is unverified if either end has something unmeasured.
- Ties among spots go row by row, and among assets by path. Ties among crossings go row by row, by
  the square that they leave, and from one square in the order left, right, up, down on the map.
- Coordinates may have leading zeros, and have to fit in a signed 32-bit number. A world is refused
  if one doesn't, if two names are the same square, or if it has no squares.
- A file that's written in place doesn't count as a change during the survey. If it's seen at two
  lengths, the longer one counts.

## Other rules for `--cuts`

- An area is all the over-budget spots that are joined by shared sides. Every area is counted, and
  `--top` of them are listed, in order of their heaviest spots before any cuts.
- The listed areas are planned in order, each with the earlier cuts made. An area gets up to N cuts
  of its own. Each is for its heaviest spot that's still over budget, passing over any whose kept
  assets alone are over budget.
- Of the assets there that are neither kept nor cut, the cut is the shortest that alone brings the
  spot's total down to the budget, or else the longest. Ties go by the path that's shown.
- Once all the cuts are picked, each is judged once, in the report's order. It's dropped if, with
  its asset put back and all the cuts that haven't been dropped made, no spot that loads it is over
  budget. That goes for every spot on the map, listed or not, and even one whose kept assets alone
  are over budget. A spot that's only unverified isn't over budget.
- "Used by" gives every square that reaches the asset by a name that isn't ignored, however far
  away.
- Every "after" figure assumes all the cuts in the report, including later areas'. Cuts don't mend
  anything that couldn't be measured.
- Up to four squares are named, row by row. More are given as a count and the corners of the
  smallest rectangle that holds them.
- The section is left out if no spot is over budget. The rest of the report and the exit code
  describe the world as it is.
- Keeping something that no square loads is harmless, even a pipe or a device. `--keep` without
  `--cuts` is refused with exit code 2, and so is a PATH that's empty, leads nowhere or can't be
  read, even if no spot is over budget.
- `--keep` refuses a folder that has something unreadable below it, since a kept asset could be
  hidden there. A broken link, a loop of links, a pipe, a socket or a device is passed over.
- A file that's named as a square counts as kept, since deleting it with all its names would take
  the square off the map.

## Other rules for `--ignore`

- It's a name that's ignored. A file with several names or links counts for just the squares that
  reach it by one that isn't ignored.
- `--ignore` never hides anything that can't be measured, such as a broken link, a pipe or a square
  that's a file. So a broken `cliff.psd` still makes its spots unverified.
- `--keep` goes by ignored names too, so keeping `cliff.psd` protects it where it's loaded as
  `cliff.tex`.
- A PATTERN may start with a dash. One that's given twice is shown twice in the heading, and control
  characters are replaced there, as they are in names.
