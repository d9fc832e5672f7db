#!/usr/bin/env python3
"""Checks that `--cuts 100` adds only seconds to the built program, $PROGRAM, on a large map."""
from helpers import grid, make_file, make_map, survey

SIDE = 256
ALLOWED_SECONDS = 10


def make_checkerboard():
    """Every square links to one pack, and the black squares to another as well."""
    for pack, length in [("common", 1000), ("black", 2000)]:
        for n in range(200):
            make_file(f"world/{pack}/{n}", length)
    make_map(
        "world",
        grid(SIDE, SIDE),
        lambda x, y: ["common"] if (x + y) % 2 else ["common", "black"],
        terrain=10,
    )


def expect_cuts_add_little(case, options, cut_options, expected_lines):
    plain = survey("world", options, exit_codes=[1])
    report, seconds = survey("world", f"{options} --cuts 100 {cut_options}", exit_codes=[1])
    print(f"{case}: {seconds - plain.seconds:.1f} s more", flush=True)
    assert seconds - plain.seconds <= ALLOWED_SECONDS, case
    for text, count in expected_lines.items():
        assert report.count(text) == count, (case, text)


def main():
    make_checkerboard()
    expect_cuts_add_little(
        "one area, and cuts that half the squares use",
        "-r 3 -b 1",
        "",
        {"  65,536 squares in 0_0..255_255: ": 1, "used by 32,768 squares": 100},
    )
    expect_cuts_add_little(
        "one area, and cuts that every square uses",
        "-r 3 -b 400000",
        "--keep black",
        {"used by 65,536 squares": 100},
    )
    expect_cuts_add_little(
        "an area for every black square",
        "-r 0 -b 600000 --top 100000 --assets 0",
        "--keep common --keep black",
        {"Areas over budget: 32,768\n": 1, "/terrain, used by": 32768},
    )


main()
