# Notes

## Open questions about the spec

- **Is the radius a square or a circle?** The spec doesn't say. The default is a square, which
  holds the circle and so never counts too little. `--shape circle` gives the other reading.
- **Can the player stand where there's no folder?** Taken as no, since the world has "one folder per
  map square". Such a place gets no total and no crossings, so a gap between two heavy squares isn't
  reported, although both would be loaded there. An empty folder makes it a square.
- **How is a square's folder named?** Taken as `X_Y`, such as `12_-3`.
- **Should a misspelled square fail the survey?** Taken as no, since it can't be told from a folder
  of shared assets. One such as `3-4` is named in the heading but isn't measured, so the exit code
  can be 0 however heavy it is.
- **Can the player cross a corner?** Taken as no. A diagonal step can load more than any crossing
  that's listed.
- **Should a world that changes during the survey be refused?** Taken as no, since that needs a
  snapshot or a second pass. An asset that's moved to a folder that has been read already is missed.
- **Does a link from a square to `..` really load the whole world?** Taken as yes, like a link to
  any other folder, since that never counts too little.

## Rules that must always hold

1. An asset that I reach from several loaded squares, by whatever links, counts once.
2. An asset counts at its full length, even if it's sparse on disk.
3. The total that I'm shown for a spot is what a fresh count at that spot would give.
4. A neighborhood with a broken link, or with anything else that couldn't be measured, is never
   marked within budget.
5. A crossing costs just the bytes that I need after it and didn't have before it, and no worse
   crossing is left off the list.
6. The survey never changes my world.

## Other rules

- Two names are one asset if they lead to the same device and inode. Copies are separate assets.
- An asset is shown by its real path, relative to the world if it's inside. With hard links, that's
  the first name that the survey met.
- Hidden files count. A folder or a link has no length of its own.
- These can't be measured, and are treated as a broken link is: a loop of links, a folder that can't
  be read, a pipe, a socket, a device, a path that's too long for the system, a name that vanishes
  during the survey, a link or a folder that's switched for another while it's being looked at, and
  a square that isn't a folder.
- A link back to a folder above isn't a loop, and brings in all that's below that folder. So a link
  from a square to `..` makes that square reach the whole world, with every broken link in it.
- A broken link that no square reaches isn't reported. The others are listed once each, by path,
  however small `--top` is.
- A total that equals the budget is within it. One that's already over is marked over, even if
  something in it couldn't be measured.
- A circle loads the squares whose centers are at most the radius from the center of the player's.
- A crossing is a move between two squares that share a side, so there are none on a diagonal. One
  that loads nothing isn't listed, and one is unverified if either end has something unmeasured.
- Ties among spots go row by row, and among assets by path. Ties among crossings go row by row, by
  the square that they leave, and from one square in the order left, right, up, down on the map.
- Coordinates may have leading zeros, and have to fit in a signed 32-bit number. A world is refused
  if one doesn't, if two names are the same square, or if it has no squares.
- The survey isn't a snapshot. If a file is seen at two lengths, the longer one counts.
