#!/usr/bin/env python3
"""Checks that a million tries still give the files that the plain search gave.

The digests were taken from the program before it was tuned, whose search is src/plain_search.stet.
"""
import hashlib
import os
import subprocess
from pathlib import Path

HEART = """\
front
.#######.
##oo#oo##
#ooooooo#
#ooooooo#
##ooooo##
.##ooo##.
..##o##..
...###...
top 1 1
#######
#######
##ooo##
##o####
##ooo##
####o##
##ooo##
#######
#######
"""
DIGESTS = {
    "15 --seed 1": "93d0d33b621e1f22",
    "15 --seed 2": "e4fb0f0642d4044d",
    "15 --seed 3": "3586153b1be4ec58",
    "15 --seed 4": "a692b128009ca86f",
    "15 --seed 5": "7881e12308672ecd",
    "21 --pins heart.txt --seed 7": "84956de07aea5437",
    "21 --pins heart.txt --seed 8": "8eeeddd52af75d92",
    "31": "f054145d9fce56d7",
    "35 --pins heart.txt": "db4d5c86baea88bd",
    "63": "b6d4f4dcf4cab97a",
    # These are from the last version whose sizes had only two decimal places.
    "7 --pitch 2.55 --thickness 0.07": "3086b3bef7dff785",
    "9 --pitch 0.01 --thickness 1000": "f6559a52fafe7d24",
    "5 --pitch 999.99 --thickness 3.1000": "078dd2e8b81f8a10",
    # This is from the last version that ignored a row's indent.
    "11 --pins slash.txt": "7df4af44097fe132",
}

Path("heart.txt").write_text(HEART)
Path("slash.txt").write_text("front\n....#o#\n...#o#.\n..#o#..\n.#o#...\n#o#....\n")
for number, (arguments, digest) in enumerate(DIGESTS.items()):
    folder = Path(f"maze-{number}")
    subprocess.run([os.environ["PROGRAM"], *arguments.split(), "-o", folder], check=True)
    saved = (folder / "panels.svg").read_bytes() + (folder / "solution.txt").read_bytes()
    assert hashlib.sha256(saved).hexdigest().startswith(digest), arguments

# Sizes in inches leave the maze as it is.
inches = "15 -o inches --pitch 4.7625 --thickness 1.5875"
assert subprocess.check_output([os.environ["PROGRAM"], *inches.split()], text=True) == (
    "The shortest route takes 276 steps, and the maze has 136 dead ends.\n"
    "The cube is 74.6125 mm wide. Its rods have to be under 4.7625 mm thick"
    " and over 136.525 mm long.\n"
)
assert Path("inches/solution.txt").read_bytes() == Path("maze-0/solution.txt").read_bytes()

# So does a limit that the maze already keeps.
walls = "The longest walls are 64 mm on the front plate, 56 mm on the top and 56 mm on the left.\n"
limited = "15 -o limited --max-wall 64"
assert subprocess.check_output([os.environ["PROGRAM"], *limited.split()], text=True) == (
    "The shortest route takes 276 steps, and the maze has 136 dead ends.\n"
    "The cube is 66 mm wide. Its rods have to be under 4 mm thick and over 118 mm long.\n" + walls
)
assert Path("limited/panels.svg").read_bytes() == Path("maze-0/panels.svg").read_bytes()
first, *rest = Path("maze-0/solution.txt").read_text().splitlines(keepends=True)
assert Path("limited/solution.txt").read_text() == "".join([first, walls, *rest])

# Trimming leaves both files as they are if the rod gets to every slot.
trimmed = "15 -o trimmed --trim"
assert subprocess.check_output([os.environ["PROGRAM"], *trimmed.split()], text=True) == (
    "The shortest route takes 276 steps, and the maze has 136 dead ends.\n"
    "The cube is 66 mm wide. Its rods have to be under 4 mm thick and over 118 mm long.\n"
    "Trimming spared 0 squares.\n"
)
for name in ("panels.svg", "solution.txt"):
    assert Path("trimmed", name).read_bytes() == Path("maze-0", name).read_bytes()
