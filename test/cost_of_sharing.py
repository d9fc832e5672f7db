#!/usr/bin/env python3
"""Checks that the time that the built program, $PROGRAM, takes doesn't depend on a map's layout.

Each survey is compared with a twin that has as many squares and links, and the same files.
"""
import os
import random
import resource
import subprocess

SIDE = 200
BLOCK = [(x, y) for x in range(SIDE) for y in range(SIDE)]
ENTRIES = 10000
ALLOWED_RATIO = 3


def make_file(path):
    os.makedirs(os.path.dirname(path), exist_ok=True)
    with open(path, "wb") as file:
        file.truncate(1000)


def make_map(top, spots, targets_of):
    for x, y in spots:
        os.makedirs(f"{top}/{x}_{y}")
        for n, target in enumerate(targets_of(x, y)):
            os.symlink(f"../../{target}", f"{top}/{x}_{y}/link{n}")
    return top


def seconds_for(top, radius):
    """Returns the processor time of one survey."""
    before = resource.getrusage(resource.RUSAGE_CHILDREN)
    command = [os.environ["PROGRAM"], top, "-r", str(radius), "-b", "1T"]
    subprocess.run(command, check=True, capture_output=True)
    after = resource.getrusage(resource.RUSAGE_CHILDREN)
    return after.ru_utime + after.ru_stime - before.ru_utime - before.ru_stime


def expect_like_twin(case, survey, twin):
    seconds, twin_seconds = seconds_for(*survey), seconds_for(*twin)
    print(f"{case}: {seconds:.1f} s, against {twin_seconds:.1f} s", flush=True)
    assert seconds <= ALLOWED_RATIO * twin_seconds, case


rng = random.Random(1)
for pack in range(16):
    for n in range(3000):
        make_file(f"packs/{pack}/{n}/mesh")
mixed = make_map("mixed", BLOCK, lambda x, y: [f"packs/{rng.randrange(16)}"])
regions = make_map("regions", BLOCK, lambda x, y: [f"packs/{x // 50 * 4 + y // 50}"])
expect_like_twin("scattered packs", (mixed, 1), (regions, 1))

checkered = make_map("checkered", BLOCK, lambda x, y: ["packs/0", "packs/1", "packs/2"] if (x + y) % 2 else [])
expect_like_twin("a library in every other square", (checkered, 0), (checkered, 3))

# However the packs are built, their size mustn't count each time that one comes or goes.
for n in range(ENTRIES):
    make_file(f"pool/{n}/mesh")


def own_file(path, n):
    make_file(path)


def hard_link(path, n):
    os.link(f"pool/{rng.randrange(ENTRIES)}/mesh", path)


def link_to_shared_folder(path, n):
    os.symlink(f"../../pool/{rng.randrange(ENTRIES)}", path)


def folder_that_needs_others(path, n):
    make_file(f"{path}/mesh")
    os.symlink(f"../{rng.randrange(n + 1)}", f"{path}/needs")
    os.symlink(f"../{rng.randrange(n + 1)}/mesh", f"{path}/borrows")


def folder_that_links_back(path, n):
    make_file(f"{path}/mesh")
    os.symlink("..", f"{path}/up")


scattered = make_map("scattered", BLOCK, lambda x, y: [f"built/{rng.randrange(4)}"])
quarters = make_map("quarters", BLOCK, lambda x, y: [f"built/{x * 4 // SIDE}"])
kinds = own_file, hard_link, link_to_shared_folder, folder_that_needs_others, folder_that_links_back
for make_entry in kinds:
    for pack in range(4):
        os.makedirs(f"built/{pack}")
        for n in range(ENTRIES):
            make_entry(f"built/{pack}/{n}", n)
    expect_like_twin(f"packs of {make_entry.__name__}", (scattered, 0), (quarters, 0))
    os.rename("built", make_entry.__name__)

# Many folders that lead to each other take no longer than as many that don't.
for n in range(3 * ENTRIES):
    for library, target in ("cyclic", ".."), ("acyclic", "../../pool/0"):
        os.makedirs(f"{library}/{n}")
        os.symlink(target, f"{library}/{n}/link")
in_cycle = make_map("in_cycle", [(0, 0)], lambda x, y: ["cyclic"])
no_cycle = make_map("no_cycle", [(0, 0)], lambda x, y: ["acyclic"])
expect_like_twin("a library whose folders link back to it", (in_cycle, 0), (no_cycle, 0))


def map_with_library(top, spots):
    """Each square also links to one part of the library, so no two parts are loaded alike."""
    parts = iter(range(ENTRIES))
    return make_map(top, spots, lambda x, y: ["pool", f"pool/{next(parts)}"])


block = map_with_library("block", [(n % 100, n // 100) for n in range(ENTRIES)])
road = map_with_library("road", [(n, 0) for n in range(ENTRIES)])
expect_like_twin("a long, narrow map", (road, 3), (block, 3))

# The map's shape mustn't matter, however its rows and columns begin and end.
bends = [0]
while len(bends) < ENTRIES:
    bends.append(min(max(bends[-1] + rng.choice([-1, 0, 1]), 0), 20))
shapes = {
    "a road that winds south": [(x, y) for y, x in enumerate(bends)],
    "a road that winds east": list(enumerate(bends)),
    "islands": [(n * 9, rng.randrange(20)) for n in range(ENTRIES)],
}
for case, spots in shapes.items():
    expect_like_twin(case, (map_with_library(case, spots), 3), (block, 3))
