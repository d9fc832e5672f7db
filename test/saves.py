#!/usr/bin/env python3
"""Saves assets on a real disk while the built program, $PROGRAM, is surveying it."""
import os
import shutil
import subprocess
import time

from helpers import PROGRAM, grid, in_empty_folder, make_file, make_map

SIDE = 100
MOMENTS = 12


def save(path):
    """Renames a copy over the file, and puts all the times back as rsync does."""
    folder = os.stat(os.path.dirname(path))
    shutil.copy2(path, "new")
    os.rename("new", path)
    os.utime(os.path.dirname(path), ns=(folder.st_atime_ns, folder.st_mtime_ns))


def survey_while_saving(options, saved=(), delay=0):
    command = [PROGRAM, "world", *options.split()]
    run = subprocess.Popen(command, stdout=subprocess.PIPE, stderr=subprocess.PIPE, text=True)
    time.sleep(delay)
    for path in saved:
        save(f"world/{path}")
    report, errors = run.communicate()
    return run.returncode, report, errors


def expect_right_or_refused(options, saved, expected_line):
    start = time.monotonic()
    right = survey_while_saving(options)
    seconds = time.monotonic() - start
    assert expected_line in right[1] and "during the survey" not in right[1], right

    for moment in range(MOMENTS):
        result = survey_while_saving(options, saved, seconds * moment / MOMENTS)
        code, report, errors = result
        is_refused = code == 2 and not report and errors.endswith(": changed during the survey\n")
        assert result == right or is_refused, (options, saved, result)


@in_empty_folder()
def check_two_assets():
    make_map("world", grid(SIDE, SIDE))
    make_file("world/10_0/castle", 1000)
    make_file("world/9_0/market", 1000)
    expect_right_or_refused("-r 1 -b 1500", ["10_0/castle", "9_0/market"], "Spots: 4 over budget")


@in_empty_folder()
def check_shared_asset():
    make_map("world", grid(SIDE, SIDE))
    make_file("world/shared/oak", 1000)
    for path in "world/10_0/castle", "world/9_0/market":
        os.symlink("../shared/oak", path)
    expect_right_or_refused("-r 1 -b 1500", ["shared/oak"], "Spots: 0 over budget")


@in_empty_folder()
def check_kept_asset():
    make_map("world", grid(SIDE, SIDE))
    make_file("world/99_99/hero", 4000)
    make_file("world/99_99/rock", 5000)
    os.mkdir("world/story")
    os.symlink("../99_99/hero", "world/story/hero")
    for kept in "99_99/hero", "story":
        options = f"-r 0 -b 6000 --cuts 1 --keep {kept}"
        expect_right_or_refused(options, ["99_99/hero"], ": 99_99/rock, used by")


def main():
    check_two_assets()
    check_shared_asset()
    check_kept_asset()


main()
