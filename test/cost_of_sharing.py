#!/usr/bin/env python3
"""Checks that the time that the built program, $PROGRAM, takes doesn't depend on a map's layout.

Each survey is compared with a twin that has as many squares and links, and the same files.
"""
import os
import random

from helpers import grid, in_empty_folder, make_file, make_map, survey

SIDE = 200
ENTRIES = 10000
LENGTH = 1000
ALLOWED_RATIO = 3


def expect_like_twin(case, tried, twin):
    """Each of the two is a map's folder and a radius."""
    seconds, twin_seconds = (survey(top, f"-r {r} -b 1T").seconds for top, r in (tried, twin))
    print(f"{case}: {seconds:.1f} s, against {twin_seconds:.1f} s", flush=True)
    assert seconds <= ALLOWED_RATIO * twin_seconds, case


def make_library(path, size):
    """Makes a folder for each of `size` assets."""
    for n in range(size):
        make_file(f"{path}/{n}/mesh", LENGTH)


# These are the ways to make the nth entry of a pack. Two of them draw on the library `pool`.


def own_file(path, n, rng):
    make_file(path, LENGTH)


def hard_link(path, n, rng):
    os.link(f"pool/{rng.randrange(ENTRIES)}/mesh", path)


def link_to_shared_folder(path, n, rng):
    os.symlink(f"../../pool/{rng.randrange(ENTRIES)}", path)


def folder_that_needs_others(path, n, rng):
    make_file(f"{path}/mesh", LENGTH)
    os.symlink(f"../{rng.randrange(n + 1)}", f"{path}/needs")
    os.symlink(f"../{rng.randrange(n + 1)}/mesh", f"{path}/borrows")


def folder_that_links_back(path, n, rng):
    make_file(f"{path}/mesh", LENGTH)
    os.symlink("..", f"{path}/up")


KINDS = own_file, hard_link, link_to_shared_folder, folder_that_needs_others, folder_that_links_back


@in_empty_folder()
def check_scattered_packs():
    rng = random.Random(1)
    for pack in range(16):
        make_library(f"packs/{pack}", 3000)
    make_map("mixed", grid(SIDE, SIDE), lambda x, y: [f"../packs/{rng.randrange(16)}"])
    make_map("regions", grid(SIDE, SIDE), lambda x, y: [f"../packs/{x // 50 * 4 + y // 50}"])
    expect_like_twin("scattered packs", ("mixed", 1), ("regions", 1))


@in_empty_folder()
def check_checkerboard():
    packs = [f"packs/{n}" for n in range(3)]
    for pack in packs:
        make_library(pack, 3000)
    links = [f"../{pack}" for pack in packs]
    make_map("checkered", grid(SIDE, SIDE), lambda x, y: links if (x + y) % 2 else [])
    expect_like_twin("a library in every other square", ("checkered", 0), ("checkered", 3))


@in_empty_folder()
def check_packs_of_every_kind():
    """However the packs are built, their size mustn't count each time that one comes or goes."""
    rng = random.Random(1)
    make_library("pool", ENTRIES)
    make_map("scattered", grid(SIDE, SIDE), lambda x, y: [f"../packs/{rng.randrange(4)}"])
    make_map("quarters", grid(SIDE, SIDE), lambda x, y: [f"../packs/{x * 4 // SIDE}"])
    for make_entry in KINDS:
        for pack in range(4):
            os.makedirs(f"packs/{pack}")
            for n in range(ENTRIES):
                make_entry(f"packs/{pack}/{n}", n, rng)
        expect_like_twin(f"packs of {make_entry.__name__}", ("scattered", 0), ("quarters", 0))
        os.rename("packs", f"done with {make_entry.__name__}")  # That's quicker than deleting them.


@in_empty_folder()
def check_large_cycle():
    """Many folders that lead to each other take no longer than as many that don't."""
    make_file("other/mesh", LENGTH)
    for n in range(3 * ENTRIES):
        for library, target in ("cyclic", ".."), ("acyclic", "../../other"):
            os.makedirs(f"{library}/{n}")
            os.symlink(target, f"{library}/{n}/link")
    make_map("in_cycle", [(0, 0)], lambda x, y: ["../cyclic"])
    make_map("no_cycle", [(0, 0)], lambda x, y: ["../acyclic"])
    expect_like_twin("a library whose folders link back to it", ("in_cycle", 0), ("no_cycle", 0))


def make_map_with_library(top, spots):
    """Each square also links to one part of the library, so no two parts are loaded alike."""
    parts = iter(range(ENTRIES))
    make_map(top, spots, lambda x, y: ["../library", f"../library/{next(parts)}"])


@in_empty_folder()
def check_shapes():
    """The map's shape mustn't matter, however its rows and columns begin and end."""
    rng = random.Random(1)
    bends = [0]
    while len(bends) < ENTRIES:
        bends.append(min(max(bends[-1] + rng.choice([-1, 0, 1]), 0), 20))
    shapes = {
        "a long, narrow map": grid(ENTRIES, 1),
        "a road that winds south": [(x, y) for y, x in enumerate(bends)],
        "a road that winds east": list(enumerate(bends)),
        "islands": [(n * 9, rng.randrange(20)) for n in range(ENTRIES)],
    }

    make_library("library", ENTRIES)
    make_map_with_library("block", grid(100, ENTRIES // 100))
    for case, spots in shapes.items():
        make_map_with_library(case, spots)
        expect_like_twin(case, (case, 3), ("block", 3))


def main():
    check_scattered_packs()
    check_checkerboard()
    check_packs_of_every_kind()
    check_large_cycle()
    check_shapes()


main()
