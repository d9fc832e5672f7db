# Reviews

## 2027-01-07, at 49e51f2

One bug was found, and it's about time. No wrong figure, verdict or cut was found.

### Bug: a survey takes minutes when nearby squares link to different shared packs

The input is 256 by 256 squares and 100 shared packs of 12,000 files. Each square links to one pack,
so there are 1.27 million files and links.

```python
import os, random
random.seed(1)
for p in range(100):
    for a in range(4000):
        os.makedirs(f"packs/{p}/{a}")
        for n in ("mesh", "tex", "mat"):
            with open(f"packs/{p}/{a}/{n}", "w") as f: f.truncate(1000)
for x in range(256):
    for y in range(256):
        for w, p in ("mixed", random.randrange(100)), ("regions", x // 26 * 10 + y // 26):
            os.makedirs(f"{w}/{x}_{y}")
            os.symlink(f"../../packs/{p}", f"{w}/{x}_{y}/pack")
```

    heaviest-spot mixed --radius 3 --budget 500M

- **Right:** a report in seconds. README.md gives about 2 s for a map of this size with 1.3 million
  files and links at radius 3, and doesn't say that it depends on where the links are. `regions`,
  with the same files and as many links, takes 5 s. A short Python script that reads `mixed` and
  counts every spot afresh takes 18 s.
- **Seen:** 165 s, on four cores with the world in memory. Its count of spots over budget, 1,095, is
  the script's.
- **Smaller worlds show it too.** With 50 such packs it takes 71 s, against 4 s in regions. One
  folder of 100,000 files takes 41 s at radius 0 if every other square links to it, against 2 s at
  radius 3 if they all do.

### For the owner to decide

Each of these follows README.md or NOTES.md, and each was seen. The first four end with exit code 0.

1. **A misspelled square passes.** With 900 B in `1-0`, or in `1_0` with a space after it, a budget
   of 100 B is met. The heading names the folder, but the space can't be seen there. If `1-0` is a
   broken link, it isn't named at all.
2. **A place with no folder passes.** With 60 B in each of `0_0` and `2_0`, `-r 1 -b 100` is met,
   though a player at `1_0` would load 120 B.
3. **An asset that's moved during the survey can be missed.** With a 500 B file going back and forth
   between two of 2,000 squares, 6 of 100 surveys met a budget of 100 B, with no warning.
4. **A diagonal step isn't listed.** With 60 B in each of `3_1`, `1_3` and `3_3` of a 4 by 4 map at
   radius 1, the worst crossing is given as 120 B, but `1_1 -> 2_2` loads 180 B.
5. **A plan can delete more than it has to.** With a budget of 100 B, `0_0` has its own 30 B asset
   and a shared 80 B one, and `2_0` has the shared one and a kept 25 B. At radius 0 the plan cuts
   the 30 B and then the 80 B, though the second cut alone is enough.
6. **A mistyped link in a kept folder protects nothing, and nothing says so.** With
   `keep/hero -> ../0_0/her0`, `--keep keep` offers `0_0/hero` as a cut.
7. **A long plan takes minutes.** If all of 256 by 256 squares link to 100,000 small files, 1 GiB in
   all, `-r 3 -b 900M --cuts 10000` takes 125 s for its 5,396 cuts.
8. **`--ignore` can't hide an editor's lock.** Emacs leaves a broken link, `.#name`, beside a file
   that's being edited. It fails the survey even with `--ignore '.#*'`. This is the open question in
   NOTES.md.
9. **A dated backup is read as a square.** A copy of the world in its own folder `20270107_1200` is
   surveyed as one heavy square. A file named `202701071200_1` at the top gets the whole world
   refused, even if its name is ignored.

### What was tried

- 8,000 generated worlds on real folders, against a separate model. They had hard links, chains and
  cycles of links, broken links, pipes, linked squares, ties, the extreme coordinates, both shapes,
  `--ignore` and `--keep`. The marks, totals, crossings, named assets, plans and exit codes all
  agreed. The cuts were made in 2,751 of them, and a new survey gave the "after" counts each time.
- Odd budgets, the largest radius and counts, empty patterns and ones that look like options, names
  that aren't UTF-8, extreme dates, links into /proc and /dev, and a world inside a square.
- 400,000 files in one folder, 30,000 `--keep` paths, a plan of 40,789 cuts (16 s), a survey that
  was paused for minutes, and an asset that was saved again and again during the survey.
- Not tried: a real folder that can't be read, since the review ran as root.

## 2027-01-07, at 1b50f26

Two new bugs were found. The code hasn't changed since the review above, so its bug is still open.

### Bug 1: a kept asset is offered as a cut if it's saved during the survey

The asset is saved once, as many editors and rsync do it, by renaming a new copy over the old one.
Its path and length stay the same. This is for bash, and the survey takes about 0.6 s.

    mkdir world; (cd world; printf '%s\n' {0..255}_{0..255} | xargs mkdir)
    truncate -s 400 world/99_99/hero
    truncate -s 500 world/99_99/rock
    (sleep 0.2; cp world/99_99/hero new; mv new world/99_99/hero) &
    heaviest-spot world -r 0 -b 600 --cuts 1 --keep 99_99/hero

- **Right:** `cut 500 B: 99_99/rock`, as without the save, or else a refusal. Rule 8 in NOTES.md
  says that an asset that I asked to keep is never cut. README.md advises against surveying a world
  that's changing, but the only harm that it names is a missed asset.
- **Seen:** `cut 400 B: 99_99/hero, used by 99_99`, with no warning, in 20 runs of 20. That's the
  very path that was given to `--keep`. A save at any time tried from 0.05 s to 0.4 s did it.
- It also happens when `--keep` names a folder with a link to the asset, where the designer is less
  likely to notice before deleting it. Writing the file in place does no harm.

### Bug 2: a long, narrow map takes minutes when its squares share a library

Unlike in the earlier review's bug, every square links to the same folder.

```python
import os
for a in range(100000):
    os.makedirs(f"library/{a}")
    for n in ("mesh", "tex", "mat"):
        with open(f"library/{a}/{n}", "w") as f: f.truncate(1000)
for w, width, height in ("block", 245, 245), ("road", 20000, 3):
    for x in range(width):
        for y in range(height):
            os.makedirs(f"{w}/{x}_{y}")
            os.symlink("../../library", f"{w}/{x}_{y}/library")
```

    heaviest-spot road --radius 3 --budget 500M

- **Right:** a report in seconds. `block` has as many squares, the same files and the same total at
  every spot, and takes 3 to 4 s.
- **Seen:** 87 s and 100 s in two runs, on four cores with the world in memory. The totals are right.
- It grows with the map's length: 11 s for 2,048 by 32 squares, 37 s for 8,192 by 8, and 295 s for
  65,536 by 1, against 4 s for 256 by 256. So only a very long map, such as a railway's, is hit hard.

### For the owner to decide

1. **Saving two assets during the survey can pass a world that's over budget all along.** On a 256
   by 256 map on a real disk, `10_0/castle` and `9_0/market` had 1,000 B each, so `-r 1 -b 1500` had
   4 spots over budget. Each was saved once, as in bug 1, 0.2 to 0.35 s into the survey. The disk
   gave the new `market` the old `castle`'s inode. All 6 such runs counted one asset too few and
   ended with exit code 0, with no warning. README.md's advice covers this, but it speaks of assets
   that are "added or moved", and a re-export wouldn't seem to be either.
2. **A cut may not say which file to delete.** Names that aren't UTF-8, as from a Japanese zip file,
   lose their bytes in the report. `\x8a\xe2.tex` and `\x96\xd8.tex` in one folder are both shown as
   two replacement marks and `.tex`. Only the length tells them apart, and the path that's shown
   can't be given to `find -samefile` or `--keep`.
3. **Cuts cost more at a large radius.** With 1,000 assets that only the west column of a 256 by 256
   map links to, a survey with `--cuts 100` takes 1 s at radius 3, 12 s at 32 and 21 s at 64 (4 s
   without the cuts). README.md's figures for cuts are only for radius 3.

### What was tried

These showed nothing wrong:

- Real permissions, in a process without root's power to bypass them: folders that can't be listed
  or can't be entered, as a square, inside one, behind a link, above the world and under `--keep`.
- WORLD and `--keep` paths with `.`, `..` after a link, and doubled or trailing slashes. Assets with
  24 odd names, such as `a\b`, `...`, a lone space and both spellings of `é`.
- A closed output, a pipe that doesn't block, a reader that waits 100 s, one core, and a limit of 12
  open files.
- 1,030 by 1,030 squares (9 s at radius 3, and 52 s for a circle of 32), 983,040 broken links (5 s),
  and 10,000 squares on a diagonal (under 1 s, though the heat map is 100 MB).

Not done again: checking what README.md calls proved, which the issue said to skip, and comparing
generated worlds with a model.
