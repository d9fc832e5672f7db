# Heaviest Spot in the World

Surveys an open world's folders on Linux, and finds where the assets loaded around the player exceed
the memory budget. It prints a heat map, the heaviest spots, the worst border crossings, the assets
most responsible for each, and every broken link. It can also list each area that's over budget, and
what to cut there.

## Running it

Build it with `stet build -o tmp/heaviest-spot`, and put that on your PATH.

    heaviest-spot WORLD --radius N --budget SIZE [--shape square|circle] [--top N] [--assets N]
                  [--ignore PATTERN]... [--cuts N [--keep PATH]...]

WORLD has a folder named `X_Y` for each map square, such as `12_-3`. Every file in or below that
folder is an asset, and so is whatever its links lead to, including whole folders. SIZE is in bytes
or powers of 1,024, such as `512M`. `--top` sets how many spots, crossings and areas are listed (5),
and `--assets` how many assets are named under each spot and crossing (3).

    mkdir -p world/shared world/{0..7}_{0..3}
    truncate -s 40M world/shared/trees.mesh
    truncate -s 70M world/5_1/castle.mesh
    truncate -s 25M world/6_2/market.tex
    for square in world/*_*; do ln -s ../shared/trees.mesh $square; done
    ln -s ../shared/statue.mesh world/0_3
    heaviest-spot world --radius 1 --budget 128M --top 1

That prints:

```text
World:   32 squares, 3 distinct assets, 135.0 MiB
Radius:  1 (square)
Budget:  128.0 MiB (134,217,728 bytes)
Folders that aren't squares: shared

   0 1 2 3 4 5 6 7

0  : : : : + + + :
1  : : : : + # # -
2  ? ? : : + # # -
3  ? ? : : : - - -

within budget:  . up to 20%   : 40%   - 60%   = 80%   + 100%
over budget:    # up to 125%  @ more  ! over, and something couldn't be measured
unverified:     ? something couldn't be measured

Heaviest spots
  5_1: 135.0 MiB (141,557,760 bytes), over budget by 7.0 MiB
      70.0 MiB  52%  5_1/castle.mesh
      40.0 MiB  30%  shared/trees.mesh
      25.0 MiB  19%  6_2/market.tex

Worst crossings
  3_0 -> 4_0: 70.0 MiB (73,400,320 bytes) to load
      70.0 MiB 100%  5_1/castle.mesh

Couldn't be measured
  0_3/statue.mesh: broken link to ../shared/statue.mesh: no such file or folder

Spots: 4 over budget, 4 unverified, 24 within budget
```

The exit code is 0 if every spot is within budget, 1 if any is over or unverified, 2 if the survey
couldn't be made, and 3 if the report couldn't be written. NOTES.md has the finer rules.

On four cores with a warm cache, 256 by 256 squares with 1.3 million files and links take about 3 s
and 170 MB at radius 3, and about 8 s at a radius that covers the whole map. A shared folder is held
in memory once, however many squares link to it. Naming the assets under a spot or a crossing goes
through all that it loads, so with 100,000 shared assets `--top 1000` takes 8 s. `--assets 0` skips
that.

Assets that are always loaded together, such as a pack's, are totaled as one. So the map's shape
hardly matters, and nor does where a pack is linked from. A survey is still slow if a large folder
keeps coming into the neighborhood and leaving it, and its assets are each shared in a different
way. On 256 by 256 squares:

- **Scattered packs that overlap at random** take 35 s at radius 3, with 100 packs and 100,000 files
  that are each in 12 of them.
- **A library that's linked both whole and file by file** takes 25 s at radius 0, if every other
  square links to it and each square also links to a different one of its 100,000 files.

These aren't measured, and so can't fail the survey:

- **A misspelled square,** such as `3-4`. It can't be told from a folder of shared assets, so it's
  only named in the heading.
- **A place with no folder.** It gets no total and no crossings, even between two heavy squares. An
  empty folder makes it a square.
- **A diagonal step,** which can load more than any crossing that's listed.

## Changes during a survey

Once it has read the world, the survey checks that each name still leads to the same file.

- If one leads to another file, as it does after an editor saves by renaming a new copy over the old
  one, there's no report. The survey says `PATH: changed during the survey`, and exits with 2.
- A file that was added, removed or moved is listed as something that couldn't be measured.
- If that file is one that `--keep` protects, there's no report either, and the exit code is 2.
- Ignored files may change freely, unless they're kept.

These can still go unnoticed:

- A file that's written in place. It counts at the greatest length that was seen.
- A square, a folder or a link to a folder that's added, removed, moved or repointed.
- A broken link that's mended in a kept folder. What it now leads to isn't protected.
- A file that's replaced several times, and gets its old inode back.
- A save on a disk that doesn't keep its folders' change times, or that answers from a stale cache,
  as a network disk may.
- Any change after that check. The report is then on the world as it was before.

A copy that an editor still hasn't renamed by then counts as an asset.

The check adds up to a quarter to most surveys' time, and nearly half if almost every name is a link
to a file. It takes longer if the disk's clock is ahead, as every folder is then read twice.

## Ignoring files

`--ignore PATTERN`, which may be repeated, leaves out files that the game never loads. Put the
pattern in quotes, or the shell may expand it.

    heaviest-spot world --radius 1 --budget 128M --ignore '*.psd' --ignore '.DS_Store'

A file whose name matches is left out at any depth, from every figure and list and from the cuts.
The heading says so:

```text
Budget:  128.0 MiB (134,217,728 bytes)
Ignored: *.psd, .DS_Store
```

- PATTERN has to match the whole name, without its folder. `*` stands for any run of characters,
  including none and including a leading dot. Every other character stands for itself, and case
  matters. A PATTERN that's empty or has a `/` is refused, with exit code 2.
- A link to a file goes by its own name. So a link `cliff.tex` that leads to `cliff.psd` still
  counts, and is shown by its real path, as `cliff.psd`.
- Folders, and links to them, are looked into whatever their names.
- A broken link, or anything else that can't be measured, is reported even if its name matches.

With 1.3 million files and links, each pattern adds about 0.1 s.

## Planning cuts

`--cuts N` adds a section with the areas that are over budget, and up to N assets to cut in each. An
area is all the over-budget spots that are joined by shared sides. The example above gains this with
`--cuts 3 --keep 6_2/market.tex`:

```text
Areas over budget: 1
  5_1, 6_1, 5_2, 6_2: heaviest 5_1, 135.0 MiB (141,557,760 bytes)
    cut 40.0 MiB (41,943,040 bytes): shared/trees.mesh, used by 32 squares in 0_0..7_3
    after: 0 over budget, 0 unverified, 4 within budget; heaviest 5_1, 95.0 MiB (99,614,720 bytes)
  World after all cuts: 0 over budget, 4 unverified, 28 within budget
```

Each cut is for the area's heaviest spot, and is the shortest asset that's enough for that spot, or
else the longest. A cut that the others make needless is then dropped. It isn't replaced, so an area
may list fewer than N cuts and still be over budget.

A cut means deleting the asset from the whole world, with all its names and links, even ignored
ones, which `find -L world -samefile world/shared/trees.mesh` lists. The "after" figures assume just
the cuts in the report. The program deletes nothing, and the exit code is still for the world as it
is.

`--keep PATH`, which may be repeated, protects a file, or all that a folder reaches, under whatever
name it's loaded. PATH is relative to WORLD unless it's absolute. It's refused, with exit code 2, if
it leads nowhere or reaches a folder that can't be read. A spot whose kept assets alone are over
budget is named, and gets no cuts of its own.

On 256 by 256 squares at radius 3, with the whole map as one area, `--cuts 100` adds about 1 s. A
cut of an asset that most squares use takes about 20 ms, so 100 of those in each of five areas add
up to 10 s. It takes twice that if the spot that it was picked for turns out not to need it. Each
cut also goes through all that its spot loads, and `--keep` totals the map again.

## What's proved

Reading the disk:

- A name is only measured if the system says that it leads to a regular file or a folder. A file
  gets the full length that the system gave.
- Every name in a folder is looked up, and a folder that can't be listed counts as something that
  couldn't be measured.
- Once a folder in a square has been read, its path is checked again, and the listing is only used
  if it's still the same folder. A link's real path is checked in the same way.

Working out what each square holds (src/findings.stet defines the terms):

- Every name that reads as a square gets one, and no spot has two. Every folder that a square leads
  to is looked into, and only ignored files are left out.
- No file counts by an ignored name, so one that has only such names isn't an asset. No pattern
  hides a folder or anything that couldn't be measured, and with no patterns nothing is left out.
- Names that lead to the same device and inode are one asset, at the greatest length that was seen.
- A square has just the assets that it leads to, through any chain of folders and links, cycles
  included. It's flagged just if it leads to something that couldn't be measured.

The survey (src/fresh_count.stet and src/reach.stet define the terms):

- Every square gets a total, which equals a fresh count that takes each nearby asset once.
- Every border is measured both ways. A crossing costs exactly the assets that are needed after it
  and weren't before.
- A spot is "within budget", in the list and on the map, just when its total fits and no square that
  it loads is flagged.
- A finished survey's exit code is 0 just when every spot fits the budget, with the radius and shape
  that were asked for, and no square leads to anything that couldn't be measured.
- No spot or crossing is left off a list for a lighter one, and ties go as NOTES.md says.
- The assets named under a spot are picked from exactly those that it loads, and under a crossing
  from those that are new. They go longest first, and then by path.
- The list of what couldn't be measured is sorted by path, and has a line for every folder with such
  a thing in it. That it names each one, where a folder has several, is only tested.

The plan of cuts (src/cuts.stet defines the terms):

- Every spot's "after" total equals a fresh count that leaves out just the listed cuts. Cuts don't
  change which spots have something that couldn't be measured.
- No asset is cut twice, and none is cut that's one of the files found for `--keep`. Finding those
  files is only tested.
- Each listed cut is needed: with its asset put back, some spot that loads it would be over budget.

Each of these steps in planning is proved by itself. That they're given your options and the right
spots, and that the plan lists just what they picked, is only tested.

- The areas hold just the spots that are over budget.
- A cut is picked for the heaviest spot. Of the assets there that are neither kept nor cut, it's the
  shortest that's enough, or else the longest.
- At most N cuts are picked for an area, and fewer only if each of its spots then fits, or has kept
  assets that alone are over budget. The "kept assets alone" line is for just those last spots.
- Dropping cuts never puts a spot over budget, or further over, and adds no cut to any area.
- A cut is "used by" exactly the squares that reach the asset.

The totals rely on a library to find the cycles among folders. That isn't proved, so its answer is
checked on every run, and a wrong one would stop the survey.

The compiler also checks that the program only reads files, and can't connect to anything or run
another program. That's checked when it's built, and isn't a sandbox.

## Where the proofs stop

They take the system's answers as given, and say nothing about a run that panics or never ends.
These jobs are only tested too:

- Asking the system about the right path, and filing every answer, with none dropped, under the
  name, folder or square that it was asked for. That includes telling a link from a file, resolving
  it, and not calling a sound name unmeasurable.
- Noticing that a file was saved, added or removed during the survey.
- Reading the options and the squares' names, which names your `--ignore` patterns match, and the
  paths and reasons that are shown.
- Which spots share an area, the order of the areas, which spot is shown as an area's heaviest, and
  that spots whose kept assets alone are over budget are passed over.
- That the cuts are judged in the report's order, and that those that stay keep their places.
- That deleting the cuts from the disk leaves the world that the "after" figures count.
- Putting the proved pieces on the page: the layout, the printed numbers and counts, each mark's
  place and shade, and that nothing is listed twice.
- Time. Memory is only measured by hand.

The tests use a simulated disk, with generated tangles of links that are compared with a count by
hand, with each call failed in turn, and with a link or a folder switched, or assets saved, before
each call. Equal inodes on two disks, a file that grows and a folder that can't be read are only
tried there. Plans are compared with a slow one on generated worlds, and short patterns with a slow
matcher. Scripts run the built program on real folders, with and without `--ignore`, compare it with
a separate count, make the listed cuts and survey again, save assets during a survey, and check that
the world is unchanged. They time long lists, heavily linked worlds, scattered packs, narrow maps
and cuts on a large map.

Indexes and overflow are checked at run time.
