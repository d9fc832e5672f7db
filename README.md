# Heaviest Spot in the World

This Linux program tells level designers where an open world needs more memory than the game has.
The world is stored as one folder for each map square, and the game loads every square within a
radius of the player. The program adds up the assets that are loaded at each spot, and compares
that with your budget. It prints a heat map, the heaviest spots, the border crossings that load the
most, and the assets that are responsible. It can also suggest what to cut. It never changes a file.

## Running a survey

Build the program from the top of this project, and put it on your PATH.

```sh
stet build -o tmp/heaviest-spot
cd tmp
export PATH="$PWD:$PATH"
```

These bash commands make a small world with one broken link, and survey it.

```bash
mkdir -p world/shared world/{0..7}_{0..3}
truncate -s 40M world/shared/trees.mesh
truncate -s 70M world/5_1/castle.mesh
truncate -s 25M world/6_2/market.tex
for square in world/*_*; do ln -s ../shared/trees.mesh $square; done
ln -s ../shared/statue.mesh world/0_3
heaviest-spot world --radius 1 --budget 128M --top 1
```

The report shows that the castle and the market are too close together. The spots near the broken
link are unverified, since nobody can tell how much they load.

```text
World:   32 squares, 3 distinct assets, 135.0 MiB
Radius:  1 (square)
Budget:  128.0 MiB (134,217,728 bytes)
Folders that aren't squares: shared

   0 1 2 3 4 5 6 7

0  : : : : + + + :
1  : : : : + # # -
2  ? ? : : + # # -
3  ? ? : : : - - -

within budget:  . up to 20%   : 40%   - 60%   = 80%   + 100%
over budget:    # up to 125%  @ more  ! over, and something couldn't be measured
unverified:     ? something couldn't be measured

Heaviest spots
  5_1: 135.0 MiB (141,557,760 bytes), over budget by 7.0 MiB
      70.0 MiB  52%  5_1/castle.mesh
      40.0 MiB  30%  shared/trees.mesh
      25.0 MiB  19%  6_2/market.tex

Worst crossings
  3_0 -> 4_0: 70.0 MiB (73,400,320 bytes) to load
      70.0 MiB 100%  5_1/castle.mesh

Couldn't be measured
  0_3/statue.mesh: broken link to ../shared/statue.mesh: no such file or folder

Spots: 4 over budget, 4 unverified, 24 within budget
```

The exit code is 0 if every spot is within budget, 1 if any is over or unverified, 2 if the survey
couldn't be made, and 3 if the report couldn't be written.

Your own world needs a folder named `X_Y` for each square, such as `12_-3`. Every file in or below
that folder is an asset, even a hidden one, and so is whatever its links lead to, including whole
folders. A file counts once at each spot, however many links or hard links lead to it, and at its
full length even if it's sparse. A copy is a separate asset.

- `--radius N` says how many squares are loaded on each side of the player.
- `--budget SIZE` is in bytes or powers of 1,024, such as `512M`.
- `--shape circle` loads only the squares whose centers are within the radius of the center of the
  player's. Without it, the loaded area is a square.
- `--top N` sets how many spots, crossings and areas are listed. The default is 5.
- `--assets N` sets how many assets are named under each spot and crossing. The default is 3.

[NOTES.md](NOTES.md) has the finer rules, such as how ties are broken.

## Ignoring files

`--ignore PATTERN`, which may be repeated, leaves files that the game never loads out of every
figure, list and cut. Put the pattern in quotes, or the shell may expand it.

```bash
heaviest-spot world --radius 1 --budget 128M --ignore '*.psd' --ignore '.DS_Store'
```

The report's heading then gives the patterns.

```text
Ignored: *.psd, .DS_Store
```

- PATTERN has to match the file's whole name, without its folder. `*` stands for any run of
  characters, including none and including a leading dot. Every other character stands for itself,
  and case matters. A PATTERN that's empty or has a `/` is refused.
- It's the name that's ignored, so a link `cliff.tex` that leads to `cliff.psd` still counts, for
  the squares that reach that link.
- Folders, and links to them, are looked into whatever their names. A broken link, or anything else
  that can't be measured, is reported even if its name matches.

## Planning cuts

`--cuts N` lists the areas that are over budget, with up to N assets to cut in each. An area is all
the over-budget spots that are joined by shared sides. `--keep PATH`, which may be repeated,
protects a file, or all that a folder reaches, under whatever name it's loaded. PATH is relative to
the world unless it's absolute.

```bash
heaviest-spot world --radius 1 --budget 128M --cuts 3 --keep 6_2/market.tex
```

The report gains this section. The rest of it, and the exit code, are still for the world as it is.

```text
Areas over budget: 1
  5_1, 6_1, 5_2, 6_2: heaviest 5_1, 135.0 MiB (141,557,760 bytes)
    cut 40.0 MiB (41,943,040 bytes): shared/trees.mesh, used by 32 squares in 0_0..7_3
    after: 0 over budget, 0 unverified, 4 within budget; heaviest 5_1, 95.0 MiB (99,614,720 bytes)
  World after all cuts: 0 over budget, 4 unverified, 28 within budget
```

Each cut is for the area's heaviest spot, and is the shortest asset that's enough for that spot, or
else the longest. A spot whose kept assets alone are over budget is named, and gets no cuts of its
own. A cut that the others make needless is then dropped. It isn't replaced, so an area may list
fewer than N cuts and still be over budget.

To make a cut, delete the asset from the whole world, with all its names and links, even ignored
ones. `find -L world -samefile world/shared/trees.mesh` lists them. Every "after" figure assumes
that you make all the cuts in the report, and no others.

## Limits

### What isn't measured

These can't fail a survey.

- **A misspelled square,** such as `3-4`, can't be told from a folder of shared assets. It's only
  named in the heading.
- **A place with no folder** gets no total and no crossings, even between two heavy squares. An
  empty folder makes it a square.
- **A diagonal step** isn't a crossing, though it can load more than any that's listed.

### Changes during a survey

Once it has read the world, the survey checks that each name still leads to the same file. If one
doesn't, as after an editor saves by renaming a new copy over the old one, you get
`PATH: changed during the survey` and no report. A file that was added, removed or moved is listed
as something that couldn't be measured, but if it's kept there's no report either. Ignored files may
change freely, unless they're kept. A copy that an editor hasn't renamed yet counts as an asset.

These changes can go unnoticed:

- A file is written in place. It counts at the greatest length that was seen.
- A square, a folder or a link to a folder is added, removed, moved or repointed.
- A broken link is mended in a kept folder. What it now leads to isn't protected.
- A file is replaced several times, and gets its old inode back.
- A file is saved on a disk that doesn't record its folders' change times, or that answers from a
  stale cache, as a network disk may.
- Anything changes after that check. The report is then on the world as it was before.

### Speed

The times here are for 256 by 256 squares, on four cores with a warm cache. With 1.3 million files
and links, a survey takes about 5 s and 200 MB at radius 3, and about 12 s at a radius that covers
the whole map. It takes longer if the disk's clock is ahead, as every folder is then read twice.

The map's shape hardly matters, and nor does where a shared pack is linked from. But two layouts
stay slow, because a large folder keeps coming and going while its assets are each shared in a
different way.

- **Scattered packs that overlap at random** take about 30 s at radius 3, with 100 packs and 100,000
  files that are each in 12 of them.
- **A library that's linked both whole and file by file** takes 25 s at radius 0, if every other
  square links to it and each square also links to a different one of its 100,000 files.

Long lists take time too. With 100,000 shared assets, `--top 1000` adds 4 s unless you also give
`--assets 0`. At radius 3, 100 cuts of assets that most squares use add about 2 s. A large radius
costs more, and a plan with thousands of cuts can take minutes.

## What's proved and what's only tested

`stet prove` shows that these hold for every world, given what the system says about its files. It
says nothing about a run that crashes or never ends.

- Every spot's total equals a fresh count, which takes each nearby asset once, at its full length.
- A spot is called within budget just when its total fits and all that it loads could be measured. A
  finished survey exits with 0 just when every spot is.
- Every border is measured both ways, and a crossing costs exactly the assets that it newly loads.
- No spot or crossing is left off its list for a lighter one. The assets that are named under it are
  picked from those that it loads, longest first.
- No file counts by an ignored name, and no pattern hides a folder or a broken link.
- The "after" totals equal a fresh count without the listed cuts. No asset is cut twice, each listed
  cut is needed, and dropping a needless one never puts a spot over budget.
- None of the files that were found for `--keep` is cut. Finding them is only tested.
- The program only reads files, and runs no other program.

The totals rely on a library to find folders that link to each other in a cycle. Its answer isn't
proved, but is checked on every run, and a wrong one would stop the survey.

These jobs are only tested:

- Reading your options and the squares' names, and deciding which names a pattern matches.
- Asking the system about the right paths, and filing every answer under the right folder.
- Noticing that a file changed during the survey.
- Forming the areas, and putting a plan together in the right order. The choice of each cut is
  proved, but not that it's given your options and the right spots.
- That deleting the cuts from the disk leaves the world that the "after" figures count.
- Printing the report, with each path, number and mark in its place and no broken link left out.
- Speed. Memory is only measured by hand.

`stet test --scripts` runs the tests. They compare the program with slow, separate counts, on
simulated disks that fail and change and on real folders, and they run the examples above.
