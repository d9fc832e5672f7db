#!/usr/bin/env python3
"""Checks that `--cuts 100` adds only seconds to the built program, $PROGRAM, on a large map."""
import os
import resource
import subprocess

SIDE = 256
ALLOWED_SECONDS = 10


def make_file(path, length):
    with open(path, "wb") as file:
        file.truncate(length)


def survey(*options):
    """Returns the report, and the processor time that it took."""
    before = resource.getrusage(resource.RUSAGE_CHILDREN)
    run = subprocess.run([os.environ["PROGRAM"], "world", *options], capture_output=True, text=True)
    after = resource.getrusage(resource.RUSAGE_CHILDREN)
    assert run.returncode == 1, run.stderr
    return run.stdout, after.ru_utime + after.ru_stime - before.ru_utime - before.ru_stime


def expect_quick(case, options, cut_options, expected_lines):
    _, plain_seconds = survey(*options.split())
    report, seconds = survey(*options.split(), "--cuts", "100", *cut_options.split())
    print(f"{case}: {seconds - plain_seconds:.1f} s more")
    assert seconds - plain_seconds <= ALLOWED_SECONDS, case
    for text, count in expected_lines.items():
        assert report.count(text) == count, (case, text)


# Every square links to one pack, and the black squares of a checkerboard to another as well.
for pack, length in [("common", 1000), ("black", 2000)]:
    os.makedirs(f"world/{pack}")
    for n in range(200):
        make_file(f"world/{pack}/{n}", length)
for y in range(SIDE):
    for x in range(SIDE):
        os.mkdir(f"world/{x}_{y}")
        make_file(f"world/{x}_{y}/terrain", 10)
        os.symlink("../common", f"world/{x}_{y}/common")
        if (x + y) % 2 == 0:
            os.symlink("../black", f"world/{x}_{y}/black")

expect_quick(
    "one area, and cuts that half the squares use",
    "-r 3 -b 1",
    "",
    {"  65,536 squares in 0_0..255_255: ": 1, "used by 32,768 squares": 100},
)
expect_quick(
    "one area, and cuts that every square uses",
    "-r 3 -b 400000",
    "--keep black",
    {"used by 65,536 squares": 100},
)
expect_quick(
    "an area for every black square",
    "-r 0 -b 600000 --top 100000 --assets 0",
    "--keep common --keep black",
    {"Areas over budget: 32,768\n": 1, "/terrain, used by": 32768},
)
