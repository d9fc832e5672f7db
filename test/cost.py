#!/usr/bin/env python3
"""Checks that the built program, $PROGRAM, takes time in proportion to the world and the report.

Each case is compared with a plain survey of as many squares, so the machine's speed doesn't matter.
"""
import os

from helpers import grid, in_empty_folder, make_file, make_map, survey

SIDE = 200
SQUARES = SIDE * SIDE
PACK = 1000
LIBRARY = 5000
ALLOWED_RATIO = 8


def make_world(links_of=lambda x, y: [], width=SIDE):
    """Makes a full map, with one asset of one byte in each square."""
    make_map("world", grid(width, SQUARES // width), links_of, terrain=1)


def make_pack():
    for n in range(PACK):
        make_file(f"world/pack/{n}", 1)


def make_library(links_back):
    for n in range(LIBRARY):
        make_file(f"world/library/{n}/mesh", 1)
        if links_back:
            os.symlink("..", f"world/library/{n}/up")


def expect_like_plain(case, plain_seconds, options=""):
    report, seconds = survey("world", f"-r 1 -b 1G {options}")
    ratio = seconds / plain_seconds
    print(f"{case}: {ratio:.1f} times a plain survey", flush=True)
    assert ratio <= ALLOWED_RATIO, case
    return report


def expect_full_list(case, plain_seconds, options=""):
    report = expect_like_plain(case, plain_seconds, f"--top 1000000 {options}")
    assert report.count(", within budget by") == SQUARES, case


def expect_heaviest(case, plain_seconds, length):
    report = expect_like_plain(case, plain_seconds)
    assert f"({length:,} bytes), within budget" in report, case


@in_empty_folder()
def check_plain_world():
    """Returns the time that every case is compared with."""
    make_world()
    plain_seconds = max(survey("world", "-r 1 -b 1G").seconds for _ in range(3))
    expect_full_list("every spot", plain_seconds)
    patterns = " ".join(f"--ignore=*r*{n}*" for n in range(50))
    expect_like_plain("fifty patterns to ignore", plain_seconds, patterns)
    return plain_seconds


@in_empty_folder()
def check_long_row(plain_seconds):
    make_world(width=SQUARES)
    expect_full_list("every spot of one long row", plain_seconds)


@in_empty_folder()
def check_shared_pack(plain_seconds):
    make_pack()
    make_world(lambda x, y: ["pack"])
    case = "every spot, with a shared pack and no assets named"
    expect_full_list(case, plain_seconds, "--assets 0")


@in_empty_folder()
def check_library(plain_seconds):
    make_library(links_back=False)
    make_world(lambda x, y: ["library"])
    expect_heaviest("a library with a folder for each asset", plain_seconds, LIBRARY + 9)


@in_empty_folder()
def check_library_with_cycles(plain_seconds):
    make_library(links_back=True)
    make_world(lambda x, y: [f"library/{x}"])
    expect_heaviest("folders that link back to their library", plain_seconds, LIBRARY + 9)


@in_empty_folder()
def check_ring(plain_seconds):
    make_world(lambda x, y: [f"{x + 1}_{y}" if x + 1 < SIDE else f"0_{(y + 1) % SIDE}"])
    expect_heaviest("a ring through every square", plain_seconds, SQUARES)


@in_empty_folder()
def check_links_right_and_down(plain_seconds):
    make_world(lambda x, y: [f"{a}_{b}" for a, b in [(x + 1, y), (x, y + 1)] if max(a, b) < SIDE])
    expect_heaviest("links to the next squares", plain_seconds, SQUARES)


@in_empty_folder()
def check_links_to_the_world(plain_seconds):
    make_pack()
    make_library(links_back=True)
    make_world(lambda x, y: ["."])
    expect_heaviest("links to the whole world", plain_seconds, SQUARES + PACK + LIBRARY)


def main():
    plain_seconds = check_plain_world()
    check_long_row(plain_seconds)
    check_shared_pack(plain_seconds)
    check_library(plain_seconds)
    check_library_with_cycles(plain_seconds)
    check_ring(plain_seconds)
    check_links_right_and_down(plain_seconds)
    check_links_to_the_world(plain_seconds)


main()
