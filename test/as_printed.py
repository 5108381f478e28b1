#!/usr/bin/env python3
"""Checks what's printed for runs that are too long for src/main.tests."""
import os
import shutil
import subprocess
from pathlib import Path

PROJECT = Path(__file__).resolve().parent.parent


def printed(arguments):
    return subprocess.check_output([os.environ["PROGRAM"], *arguments.split()], text=True)


# This is README.md's example.
shutil.copytree(PROJECT / "examples", "examples")
assert printed("21 --out heart --pins examples/heart.txt --seed 7") == (
    "The shortest route takes 540 steps, and the maze has 269 dead ends.\n"
    "The cube is 90 mm wide. Its rods have to be under 4 mm thick and over 166 mm long.\n"
)

# The seed is negative, and the climbers can't share the tries evenly.
assert printed("35 -o cube --tries 20001 --seed -3 --max-wall 80 --trim") == (
    "The shortest route takes 594 steps, and the maze has 1,495 dead ends.\n"
    "The cube is 146 mm wide. Its rods have to be under 4 mm thick and over 278 mm long.\n"
    "The longest walls are 80 mm on the front plate, 80 mm on the top and 80 mm on the left.\n"
    "Trimming spared 0 squares.\n"
)
