#!/usr/bin/env python3
"""Checks the built program, $PROGRAM, against a fresh count of real folders at every spot."""
import os
import random
import re
import subprocess


def make_file(path, length):
    with open(path, "wb") as file:
        file.truncate(length)


def make_world(top, side, rng):
    """Makes a map with holes, shared packs, every kind of link and a few broken ones."""
    shared = []
    for pack in range(6):
        os.makedirs(f"{top}/packs/{pack}")
        for n in range(4):
            shared.append(f"packs/{pack}/{n}")
            make_file(f"{top}/{shared[-1]}", rng.randrange(1 << 30))
        if rng.random() < 0.4:
            os.symlink(f"../{rng.randrange(6)}", f"{top}/packs/{pack}/needs")

    places = range(-2, side - 2)
    spots = [(x, y) for x in places for y in places if rng.random() < 0.85]
    for x, y in spots:
        folder = f"{top}/{x}_{y}"
        os.makedirs(f"{folder}/own")
        make_file(f"{folder}/own/terrain", rng.randrange(1 << 30))
        os.symlink(f"../{rng.choice(shared)}", f"{folder}/soft")
        os.link(f"{top}/{rng.choice(shared)}", f"{folder}/hard")
        if rng.random() < 0.2:
            os.symlink(f"../packs/{rng.randrange(6)}", f"{folder}/pack")
        if rng.random() < 0.02:
            os.symlink("../gone", f"{folder}/broken")
    return spots


def collect(path, assets, seen):
    """Adds the files at or below `path` to `assets`, and returns whether a link is broken."""
    if not os.path.exists(path):
        return True
    stat = os.stat(path)
    identity = (stat.st_dev, stat.st_ino)
    if os.path.isfile(path):
        assets[identity] = stat.st_size
    elif identity not in seen:
        seen.add(identity)
        return any([collect(f"{path}/{name}", assets, seen) for name in os.listdir(path)])
    return False


def count_afresh(top, spots, center, radius, shape):
    assets, seen, is_broken = {}, set(), False
    for x, y in spots:
        dx, dy = abs(x - center[0]), abs(y - center[1])
        if max(dx, dy) <= radius and (shape == "square" or dx**2 + dy**2 <= radius**2):
            is_broken |= collect(f"{top}/{x}_{y}", assets, seen)
    return assets, is_broken


def check(seed, side, radius, shape):
    top = f"world{seed}"
    spots = make_world(top, side, random.Random(seed))
    fresh = {spot: count_afresh(top, spots, spot, radius, shape) for spot in spots}
    totals = {spot: sum(assets.values()) for spot, (assets, _) in fresh.items()}
    budget = sorted(totals.values())[len(totals) // 2]

    expected = set()
    for (x, y), (assets, is_broken) in fresh.items():
        total = totals[x, y]
        verdict = "over" if total > budget else "unverified" if is_broken else "within"
        expected.add((f"{x}_{y}", f"{total:,}", verdict))
        for to in [(x + 1, y), (x - 1, y), (x, y + 1), (x, y - 1)]:
            if to in fresh:
                new = sum(length for key, length in fresh[to][0].items() if key not in assets)
                if new > 0:
                    expected.add((f"{x}_{y} -> {to[0]}_{to[1]}", f"{new:,}", "to"))

    options = f"-r {radius} -b {budget} --shape {shape} --top 1000000 --assets 0".split()
    run = subprocess.run([os.environ["PROGRAM"], top, *options], capture_output=True, text=True)
    listed = re.findall(r"^  (.+): .* \(([\d,]+) bytes\),? (\w+)", run.stdout, re.MULTILINE)
    assert run.returncode == 1, run.stderr
    assert sorted(listed) == sorted(expected), (seed, set(listed) ^ expected)


for seed in range(10):
    check(seed, side=9, radius=seed // 2, shape=["square", "circle"][seed % 2])

# This one has more folders than are listed in one batch.
check(10, side=40, radius=2, shape="circle")
