#!/usr/bin/env python3
"""Checks the built program, $PROGRAM, against a fresh count of real folders at every spot.

It also makes the cuts that the program lists, and surveys again.
"""
import os
import random
import re

from helpers import make_file, survey


def make_world(top, side, rng):
    """Makes a map with holes, shared packs, every kind of link and a few broken ones."""
    shared = []
    for pack in range(6):
        for n in range(4):
            shared.append(f"packs/{pack}/{n}")
            make_file(f"{top}/{shared[-1]}", rng.randrange(1 << 30))
        if rng.random() < 0.4:
            os.symlink(f"../{rng.randrange(6)}", f"{top}/packs/{pack}/needs")

    places = range(-2, side - 2)
    spots = [(x, y) for x in places for y in places if rng.random() < 0.85]
    for x, y in spots:
        folder = f"{top}/{x}_{y}"
        make_file(f"{folder}/own/terrain", rng.randrange(1 << 30))
        os.symlink(f"../{rng.choice(shared)}", f"{folder}/soft")
        os.link(f"{top}/{rng.choice(shared)}", f"{folder}/hard")
        if rng.random() < 0.2:
            os.symlink(f"../packs/{rng.randrange(6)}", f"{folder}/pack")
        if rng.random() < 0.02:
            os.symlink("../gone", f"{folder}/broken")
    return spots


def is_ignored(path, patterns):
    name = os.path.basename(path)
    return any(re.fullmatch(".*".join(map(re.escape, each.split("*"))), name) for each in patterns)


def collect(path, assets, seen, ignored=()):
    """Adds the files at or below `path` to `assets`, and returns whether a link is broken."""
    if not os.path.exists(path):
        return True
    stat = os.stat(path)
    identity = (stat.st_dev, stat.st_ino)
    if os.path.isfile(path):
        if not is_ignored(path, ignored):
            assets[identity] = stat.st_size
    elif identity not in seen:
        seen.add(identity)
        return any([collect(f"{path}/{name}", assets, seen, ignored) for name in os.listdir(path)])
    return False


def count_afresh(top, spots, center, radius, shape, ignored):
    assets, seen, is_broken = {}, set(), False
    for x, y in spots:
        dx, dy = abs(x - center[0]), abs(y - center[1])
        if max(dx, dy) <= radius and (shape == "square" or dx**2 + dy**2 <= radius**2):
            is_broken |= collect(f"{top}/{x}_{y}", assets, seen, ignored)
    return assets, is_broken


def options_for(radius, budget, shape, ignored):
    patterns = " ".join(f"--ignore={pattern}" for pattern in ignored)
    return f"-r {radius} -b {budget} --shape {shape} {patterns}"


def check(seed, side, radius, shape, ignored=()):
    top = f"world{seed}"
    spots = make_world(top, side, random.Random(seed))
    fresh = {spot: count_afresh(top, spots, spot, radius, shape, ignored) for spot in spots}
    totals = {spot: sum(assets.values()) for spot, (assets, _) in fresh.items()}
    budget = sorted(totals.values())[len(totals) // 2]

    expected = set()
    for (x, y), (assets, is_broken) in fresh.items():
        total = totals[x, y]
        verdict = "over" if total > budget else "unverified" if is_broken else "within"
        expected.add((f"{x}_{y}", f"{total:,}", verdict))
        for to in [(x + 1, y), (x - 1, y), (x, y + 1), (x, y - 1)]:
            if to in fresh:
                new = sum(length for key, length in fresh[to][0].items() if key not in assets)
                if new > 0:
                    expected.add((f"{x}_{y} -> {to[0]}_{to[1]}", f"{new:,}", "to"))

    options = options_for(radius, budget, shape, ignored)
    report = survey(top, f"{options} --top 1000000 --assets 0", exit_codes=[1]).report
    listed = re.findall(r"^  (.+): .*?([\d,]+) (?:B|bytes\)),? (\w+)", report, re.MULTILINE)
    assert sorted(listed) == sorted(expected), (seed, set(listed) ^ expected)


def report_on(top, options):
    return survey(top, options, exit_codes=[0, 1]).report


def spots_in(report):
    """Returns each listed spot's total and verdict."""
    listed = re.findall(r"^  (-?\d+)_(-?\d+): .*?([\d,]+) (?:B|bytes\)), (\w+)", report, re.M)
    return {(int(x), int(y)): (int(n.replace(",", "")), verdict) for x, y, n, verdict in listed}


def area_around(start, spots):
    area = [start]
    for x, y in area:
        for side in [(x + 1, y), (x - 1, y), (x, y + 1), (x, y - 1)]:
            if side not in area and side in spots and spots[side][1] == "over":
                area.append(side)
    return area


def delete_everywhere(top, paths):
    """Deletes the files at `paths`, with all their names and links."""
    doomed = {os.stat(f"{top}/{path}").st_ino for path in paths}
    assert len(doomed) == len(paths), "an asset is cut twice"
    names = [f"{folder}/{name}" for folder, _, files in os.walk(top) for name in files]
    for name in [name for name in names if os.path.exists(name) and os.stat(name).st_ino in doomed]:
        os.remove(name)


def files_below(path):
    assets = {}
    collect(path, assets, set())
    return assets


def check_cuts(seed, radius, shape, ignored=()):
    top = f"cut{seed}"
    spots = make_world(top, 12, random.Random(seed))
    loads = [count_afresh(top, spots, spot, radius, shape, ignored)[0] for spot in spots]
    totals = [sum(assets.values()) for assets in loads]
    options = options_for(radius, sorted(totals)[len(totals) * 2 // 3], shape, ignored)
    every_spot = f"{options} --top 1000 --assets 0"
    before, kept = spots_in(report_on(top, every_spot)), files_below(f"{top}/packs/0")
    assert len(before) == len(spots)

    plan = report_on(top, f"{options} --cuts 3 --keep packs/0")
    cuts = re.findall(r"^    cut .*?: (.+), used by", plan, re.M)
    assert cuts, seed
    for path in cuts:
        [asset] = files_below(f"{top}/{path}")
        assert any(asset in assets for assets in loads), "a cut isn't loaded by any square"
    delete_everywhere(top, cuts)
    assert files_below(f"{top}/packs/0") == kept, seed

    again = report_on(top, every_spot)
    after = spots_in(again)
    assert f"  World after all cuts: {again.split('Spots: ')[-1]}" in plan, seed
    starts = re.findall(r": heaviest (-?\d+)_(-?\d+),", plan)
    for (x, y), line in zip(starts, re.findall(r"^    after: (.*)", plan, re.M), strict=True):
        area = area_around((int(x), int(y)), before)
        count = [after[spot][1] for spot in area].count
        worst = "{}_{}".format(*min(area, key=lambda spot: (-after[spot][0], spot[1], spot[0])))
        total = re.search(rf"^  {worst}: (.*?), [a-z]", again, re.M)[1]
        assert line == (
            f"{count('over')} over budget, {count('unverified')} unverified, "
            f"{count('within')} within budget; heaviest {worst}, {total}"
        ), seed


for seed in range(10):
    check(seed, side=9, radius=seed // 2, shape=["square", "circle"][seed % 2])

# This one has more folders than are listed in one batch.
check(10, side=40, radius=2, shape="circle")

for seed in range(12):
    check_cuts(seed, radius=seed // 4, shape=["square", "circle"][seed % 2])

# These match files, hard and symbolic links to files, folders, links to folders and broken links.
for n, ignored in enumerate([["s*t", "1"], ["hard", "own", "*k*"], ["*e*"], ["*r*", "*o*", "0"]]):
    check(20 + n, side=9, radius=n, shape="square", ignored=ignored)
    check_cuts(20 + n, radius=n // 2, shape="circle", ignored=ignored)
