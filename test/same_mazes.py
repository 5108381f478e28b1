#!/usr/bin/env python3
"""Checks that a million tries still give the files that earlier versions gave, by their digests.

It also checks three options that should leave the usual maze of size 15 as it is: sizes in inches,
a limit that it already keeps, and trimming that spares nothing.
"""
import hashlib
import os
import shutil
import subprocess
import tempfile
from collections import namedtuple
from pathlib import Path

PROJECT = Path(__file__).resolve().parent.parent

DIGESTS = {
    # These are from before the search was tuned, when it was the one in src/plain_search.stet.
    "15 --seed 1": "93d0d33b621e1f22",
    "15 --seed 2": "e4fb0f0642d4044d",
    "15 --seed 3": "3586153b1be4ec58",
    "15 --seed 4": "a692b128009ca86f",
    "15 --seed 5": "7881e12308672ecd",
    "21 --pins heart.txt --seed 7": "84956de07aea5437",
    "21 --pins heart.txt --seed 8": "8eeeddd52af75d92",
    "31": "f054145d9fce56d7",
    "35 --pins heart.txt": "db4d5c86baea88bd",
    "63": "b6d4f4dcf4cab97a",
    # These are from the last version whose sizes had only two decimal places.
    "7 --pitch 2.55 --thickness 0.07": "3086b3bef7dff785",
    "9 --pitch 0.01 --thickness 1000": "f6559a52fafe7d24",
    "5 --pitch 999.99 --thickness 3.1000": "078dd2e8b81f8a10",
    # This is from the last version that ignored a row's indent.
    "11 --pins slash.txt": "7df4af44097fe132",
}

ROUTE = "The shortest route takes 276 steps, and the maze has 136 dead ends.\n"
SIZES = "The cube is 66 mm wide. Its rods have to be under 4 mm thick and over 118 mm long.\n"

Run = namedtuple("Run", "printed panels solution")


def run(arguments):
    folder = Path(tempfile.mkdtemp(dir=".")) / "cube"
    command = [os.environ["PROGRAM"], *arguments.split(), "-o", folder]
    printed = subprocess.check_output(command, text=True)
    return Run(printed, *((folder / name).read_bytes() for name in ("panels.svg", "solution.txt")))


def check_digests():
    shutil.copy(PROJECT / "examples/heart.txt", "heart.txt")
    Path("slash.txt").write_text("front\n....#o#\n...#o#.\n..#o#..\n.#o#...\n#o#....\n")
    for arguments, digest in DIGESTS.items():
        _, panels, solution = run(arguments)
        assert hashlib.sha256(panels + solution).hexdigest().startswith(digest), arguments


def check_inches(usual):
    inches = run("15 --pitch 4.7625 --thickness 1.5875")
    assert inches.printed == ROUTE + (
        "The cube is 74.6125 mm wide. Its rods have to be under 4.7625 mm thick"
        " and over 136.525 mm long.\n"
    )
    assert inches.solution == usual.solution


def check_kept_limit(usual):
    walls = (
        "The longest walls are 64 mm on the front plate, 56 mm on the top and 56 mm on the left.\n"
    )
    first, *rest = usual.solution.splitlines(keepends=True)
    solution = b"".join([first, walls.encode(), *rest])
    assert run("15 --max-wall 64") == Run(ROUTE + SIZES + walls, usual.panels, solution)


def check_nothing_to_trim(usual):
    printed = ROUTE + SIZES + "Trimming spared 0 squares.\n"
    assert run("15 --trim") == Run(printed, usual.panels, usual.solution)


check_digests()
usual = run("15 --seed 1")
check_inches(usual)
check_kept_limit(usual)
check_nothing_to_trim(usual)
