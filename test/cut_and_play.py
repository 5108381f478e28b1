#!/usr/bin/env python3
"""Runs the built program, cuts the panels out of its SVG, and plays its solution on them.

This knows only what a user would: the two files, and how README.md says to assemble the cube.
"""
import os
import re
import subprocess
from collections import deque
from fractions import Fraction
from pathlib import Path
from xml.etree import ElementTree

PITCH, THICKNESS = "2.5", "3.2"
MOVES = {
    "left": (-1, 0, 0), "right": (1, 0, 0),
    "up": (0, -1, 0), "down": (0, 1, 0),
    "back": (0, 0, -1), "front": (0, 0, 1),
}


def add(point, offset):
    return tuple(a + b for a, b in zip(point, offset))


def distances(start, neighbors):
    found, waiting = {start: 0}, deque([start])
    while waiting:
        here = waiting.popleft()
        for there in neighbors(here):
            if there not in found:
                found[there] = found[here] + 1
                waiting.append(there)
    return found


def cut_out(group, size):
    """Returns a panel's slots, and checks that what's left is in one piece."""
    loops = [
        [tuple(map(Fraction, point.split(","))) for point in shape.get("points").split()]
        for shape in group if shape.get("stroke") == "red"
    ]
    origin = [min(point[axis] for point in loops[-1]) + Fraction(THICKNESS) for axis in (0, 1)]
    slots = set()
    for loop in loops[:-1]:
        corners = [[(a - b) / Fraction(PITCH) for a, b in zip(point, origin)] for point in loop]
        assert all(n.denominator == 1 and 0 < n < size for corner in corners for n in corner)
        for (x, y), (next_x, next_y) in zip(corners, corners[1:] + corners[:1]):
            assert x == next_x or y == next_y
            rows = range(int(min(y, next_y)), int(max(y, next_y)))
            slots ^= {(column, row) for row in rows for column in range(int(x), size)}

    solid = {(column, row) for column in range(size) for row in range(size)} - slots
    sides = [(-1, 0), (1, 0), (0, -1), (0, 1)]
    assert set(distances((0, 0), lambda at: {add(at, side) for side in sides} & solid)) == solid
    return slots


def play(solution, panels):
    def fits(x, y, z):
        return (x, y) in panels["front"] and (x, z) in panels["top"] and (z, y) in panels["left"]

    def ways_out(at):
        return [add(at, move) for move in MOVES.values() if fits(*add(at, move))]

    def numbers(pattern):
        return tuple(int(n.replace(",", "")) for n in re.search(pattern, solution).groups())

    length, dead_ends = numbers(r"takes ([\d,]+) steps?, and the maze has ([\d,]+) dead end")
    start = numbers(r"Start at \((\d+), (\d+), (\d+)\)")
    goal = numbers(r"The goal is \((\d+), (\d+), (\d+)\)")
    assert fits(*start)
    at, steps = start, 0
    for direction, count, stated in re.findall(r"\d\. (\w+) (\d+) +to (\(.*\))", solution):
        for _ in range(int(count)):
            at, steps = add(at, MOVES[direction]), steps + 1
            assert fits(*at), f"a plate blocks {at}"
        assert str(at) == stated

    reached = distances(start, ways_out)
    assert at == goal and steps == length == reached[goal] == max(reached.values())
    assert dead_ends == sum(len(ways_out(at)) == 1 for at in set(reached) - {start, goal})
    return length, dead_ends


def design(size, tries, drawings=()):
    folder = Path(f"cube-{size}")
    Path("pins.txt").write_text("".join(
        f"{face} {left} {top}\n" + "\n".join(rows) + "\n" for face, left, top, rows in drawings
    ))
    options = f"--pins pins.txt --tries {tries} --pitch {PITCH} --thickness {THICKNESS}"
    subprocess.run([os.environ["PROGRAM"], str(size), "-o", folder, *options.split()], check=True)

    sheet = ElementTree.parse(folder / "panels.svg").getroot()
    panels = {group.get("id"): cut_out(group, size) for group in sheet}
    for face, opposite in [("front", "back"), ("top", "bottom"), ("left", "right")]:
        assert panels[face] == {(size - 1 - column, row) for column, row in panels[opposite]}

    for face, left, top, rows in drawings:
        for row, line in enumerate(rows, top):
            for column, symbol in enumerate(line, left):
                assert symbol in (".", "o" if (column, row) in panels[face] else "#")

    return play((folder / "solution.txt").read_text(), panels)


heart = [".oo#oo.", "ooooooo", ".ooooo.", "..ooo..", "...o..."]
slash = ["..#o", ".#o#", "#o#.", "o#.."]

design(5, 0)
design(21, 100_000, [("front", 7, 8, heart), ("top", 2, 3, slash), ("left", 1, 1, slash)])
design(63, 20_000, [("front", 55, 57, heart), ("left", 58, 58, slash)])

# Random slots give a route of about 90 steps, so this fails if the search stops working.
length, dead_ends = design(15, 1_000_000)
assert length >= 240 and dead_ends >= 110, (length, dead_ends)
