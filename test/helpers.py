"""What the scripts here share: making worlds on a real disk, and running $PROGRAM on them."""
import contextlib
import os
import resource
import subprocess
import tempfile
from typing import NamedTuple

PROGRAM = os.path.abspath(os.environ["PROGRAM"])


@contextlib.contextmanager
def in_empty_folder():
    """Gives a case a folder of its own, so that it only surveys what it has made."""
    start = os.getcwd()
    os.chdir(tempfile.mkdtemp(dir=start))  # It goes when the script's own folder does.
    yield
    os.chdir(start)


def make_file(path, length):
    """Makes a sparse file, and any folders above it."""
    os.makedirs(os.path.dirname(path), exist_ok=True)
    with open(path, "wb") as file:
        file.truncate(length)


def grid(width, height):
    return [(x, y) for y in range(height) for x in range(width)]


def make_map(top, spots, links_of=lambda x, y: [], terrain=None):
    """Makes a square at each spot, with a link to each of `links_of(x, y)`, relative to `top`.

    If `terrain` is a length, each square also gets an asset of its own.
    """
    for x, y in spots:
        os.makedirs(f"{top}/{x}_{y}")
        if terrain is not None:
            make_file(f"{top}/{x}_{y}/terrain", terrain)
        for n, target in enumerate(links_of(x, y)):
            os.symlink(f"../{target}", f"{top}/{x}_{y}/link{n}")


class Survey(NamedTuple):
    report: str
    seconds: float  # of processor time


def survey(top, options, exit_codes=(0,)):
    """Runs the program, which has to end with one of `exit_codes`."""
    before = resource.getrusage(resource.RUSAGE_CHILDREN)
    run = subprocess.run([PROGRAM, top, *options.split()], capture_output=True, text=True)
    after = resource.getrusage(resource.RUSAGE_CHILDREN)
    assert run.returncode in exit_codes, (top, options, run.returncode, run.stderr)
    return Survey(run.stdout, after.ru_utime + after.ru_stime - before.ru_utime - before.ru_stime)
