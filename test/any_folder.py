#!/usr/bin/env python3
"""Checks that --out is refused at once just when it has no parent folder, however it's spelled.

This needs the built program, whose limits in package.stet don't let it read the parent.
"""
import os
import shutil
import subprocess
from itertools import product

# A search of this many tries would take days.
ENDLESS = 10**13
NAMES = ["folder", "file", "lost", "to_folder", "to_file", "to_lost", ".", ".."]

top = os.getcwd()
os.makedirs("two/deep/folder/folder")
os.chdir("two/deep")
open("file", "w").close()
for name in ("folder", "file", "lost"):
    os.symlink(name, f"to_{name}")


def everything():
    return sorted((at, sorted(folders + files)) for at, folders, files in os.walk(top))


def run(out, tries):
    command = [os.environ["PROGRAM"], "15", "--tries", str(tries), "-o", out]
    return subprocess.run(command, capture_output=True, text=True, timeout=30)


before = everything()
parents = NAMES + [f"{a}/{b}" for a, b in product(NAMES, NAMES)] + [os.getcwd(), f"{top}/lost"]
for parent, last in product(parents, ["cube", "cube/", "/cube//"]):
    out = f"{parent}/{last}"
    try:
        os.listdir(parent)
    except (FileNotFoundError, NotADirectoryError) as error:
        is_missing = isinstance(error, FileNotFoundError)
        why = "its parent folder doesn't exist" if is_missing else "its parent isn't a folder"
        ran = run(out, ENDLESS)
        assert (ran.returncode, ran.stdout) == (3, ""), ran
        assert ran.stderr == f"mazecut: can't make {out}: {why}\n", ran
    else:
        ran = run(out, 0)
        assert (ran.returncode, ran.stderr) == (0, ""), ran
        assert sorted(os.listdir(out)) == ["panels.svg", "solution.txt"], out
        shutil.rmtree(out)

    assert everything() == before, out
