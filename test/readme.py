#!/usr/bin/env python3
"""Runs README.md's examples with the built program, $PROGRAM, and checks what it says they print."""
import os
import pathlib
import re
import subprocess

from helpers import PROGRAM


def main():
    readme = (pathlib.Path(__file__).parent.parent / "README.md").read_text()
    examples = re.findall(r"```bash\n(.*?)```.*?```text\n(.*?)```", readme, re.DOTALL)
    assert len(examples) == readme.count("```bash") > 0

    os.symlink(PROGRAM, "heaviest-spot")
    os.environ["PATH"] = f"{os.getcwd()}:{os.environ['PATH']}"
    for commands, shown in examples:
        run = subprocess.run(["bash", "-c", commands], capture_output=True, text=True)
        assert not run.stderr and shown in run.stdout, (commands, run.stdout, run.stderr)


main()
