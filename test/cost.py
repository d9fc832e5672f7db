#!/usr/bin/env python3
"""Checks that the built program, $PROGRAM, takes time in proportion to the world and the report.

Each case is compared with a plain survey of as many squares, so the machine's speed doesn't matter.
"""
import os
import resource
import subprocess

SIDE = 200
SQUARES = SIDE * SIDE
ALLOWED_RATIO = 8


def make_file(path, length):
    with open(path, "wb") as file:
        file.truncate(length)


def make_map(top, width):
    """Makes a full map, with one asset of one byte in each square."""
    spots = [(i % width, i // width) for i in range(SQUARES)]
    for x, y in spots:
        os.makedirs(f"{top}/{x}_{y}")
        make_file(f"{top}/{x}_{y}/terrain", 1)
    return spots


def survey(top, *options):
    """Returns the report, and the processor time that it took."""
    before = resource.getrusage(resource.RUSAGE_CHILDREN)
    command = [os.environ["PROGRAM"], top, "-r", "1", "-b", "1G", *options]
    report = subprocess.run(command, check=True, capture_output=True, text=True).stdout
    after = resource.getrusage(resource.RUSAGE_CHILDREN)
    return report, after.ru_utime + after.ru_stime - before.ru_utime - before.ru_stime


def expect_quick(case, top, *options):
    report, seconds = survey(top, *options)
    ratio = seconds / plain_seconds
    print(f"{case}: {ratio:.1f} times a plain survey")
    assert ratio <= ALLOWED_RATIO, case
    return report


def check_full_list(case, top, *options):
    report = expect_quick(case, top, "--top", "1000000", *options)
    assert report.count(", within budget by") == SQUARES


def link_all(top, spots, targets_of):
    """Replaces each square's links with ones to `targets_of(x, y)`."""
    for x, y in spots:
        folder = f"{top}/{x}_{y}"
        for name in os.listdir(folder):
            if name != "terrain":
                os.remove(f"{folder}/{name}")
        for n, target in enumerate(targets_of(x, y)):
            os.symlink(f"../{target}", f"{folder}/link{n}")


spots = make_map("world", SIDE)
plain_seconds = max(survey("world")[1] for _ in range(3))
check_full_list("every spot", "world")
expect_quick("fifty patterns to ignore", "world", *[f"--ignore=*r*{n}*" for n in range(50)])

make_map("road", SQUARES)
check_full_list("every spot of one long row", "road")

os.mkdir("world/pack")
for n in range(1000):
    make_file(f"world/pack/{n}", 1)
link_all("world", spots, lambda x, y: ["pack"])
check_full_list("every spot, with a shared pack and no assets named", "world", "--assets", "0")


def check_links(case, targets_of, heaviest):
    link_all("world", spots, targets_of)
    report = expect_quick(case, "world")
    assert f"({heaviest:,} bytes), within budget" in report, case


for n in range(5000):
    os.makedirs(f"world/library/{n}")
    make_file(f"world/library/{n}/mesh", 1)
check_links("a library with a folder for each asset", lambda x, y: ["library"], 5000 + 9)

for n in range(5000):
    os.symlink("..", f"world/library/{n}/up")
check_links("folders that link back to their library", lambda x, y: [f"library/{x}"], 5000 + 9)


def next_in_ring(x, y):
    after = (y * SIDE + x + 1) % SQUARES
    return ["{}_{}".format(*spots[after])]


def right_and_down(x, y):
    return [f"{a}_{b}" for a, b in [(x + 1, y), (x, y + 1)] if max(a, b) < SIDE]


check_links("a ring through every square", next_in_ring, SQUARES)
check_links("links to the next squares", right_and_down, SQUARES)
check_links("links to the whole world", lambda x, y: ["."], SQUARES + 1000 + 5000)
