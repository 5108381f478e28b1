#!/usr/bin/env python3
"""Runs the built program, cuts the panels out of its SVG, assembles them and plays its solution.

This knows only what a user would: the two files, and how README.md says to assemble the cube.
"""
import os
import re
import subprocess
import tempfile
from collections import deque, namedtuple
from fractions import Fraction
from pathlib import Path
from xml.etree import ElementTree

PITCH, THICKNESS = "2.5", "3.2"
PLATES = ("front", "top", "left")
MOVES = {
    "left": (-1, 0, 0), "right": (1, 0, 0),
    "up": (0, -1, 0), "down": (0, 1, 0),
    "back": (0, 0, -1), "front": (0, 0, 1),
}

# How each mark looks: whether it has ink at the corners, the sides and the middle of its box.
MARKS = {
    "### ##. #..": "F", "### .#. .#.": "T", "#.. #.. ###": "L",
    "### .## ..#": "F", "..# ..# ###": "L",  # These are the mirror images.
    ".#. ... ###": "triangle", "#.# .#. #.#": "cross",
}

# README.md's step 3: each letter's faces, where its head points, and the sides that it's next to.
LETTERS = {
    "F": ({"front", "back"}, "up", {"up", "left"}),
    "T": ({"up", "down"}, "back", {"back", "left"}),
    "L": ({"left", "right"}, "up", {"up", "back"}),
}
SIDES = {offset: name for name, offset in MOVES.items()}

Cube = namedtuple("Cube", "printed solution panels length dead_ends reached")


def add(point, offset):
    return tuple(a + b for a, b in zip(point, offset))


def distances(start, neighbors):
    found, waiting = {start: 0}, deque([start])
    while waiting:
        here = waiting.popleft()
        for there in neighbors(here):
            if there not in found:
                found[there] = found[here] + 1
                waiting.append(there)
    return found


def lines_of(group, color):
    """Returns a panel's lines of one color, in squares from its plate's top left corner."""
    lines = {"red": [], "blue": []}
    for shape in group:
        points = [tuple(map(Fraction, point.split(","))) for point in shape.get("points").split()]
        lines[shape.get("stroke")].append(points)

    outer = lines["red"][-1]
    origin = [min(point[axis] for point in outer) + Fraction(THICKNESS) for axis in (0, 1)]
    return [
        [[(a - b) / Fraction(PITCH) for a, b in zip(point, origin)] for point in line]
        for line in lines[color]
    ]


def cut_out(group, size):
    """Returns a panel's slots, and checks that what's left is in one piece."""
    slots = set()
    for corners in lines_of(group, "red")[:-1]:
        assert all(n.denominator == 1 and 0 < n < size for corner in corners for n in corner)
        for (x, y), (next_x, next_y) in zip(corners, corners[1:] + corners[:1]):
            assert x == next_x or y == next_y
            rows = range(int(min(y, next_y)), int(max(y, next_y)))
            slots ^= {(column, row) for row in rows for column in range(int(x), size)}

    solid = {(column, row) for column in range(size) for row in range(size)} - slots
    sides = [(-1, 0), (1, 0), (0, -1), (0, 1)]
    assert set(distances((0, 0), lambda at: {add(at, side) for side in sides} & solid)) == solid
    return slots


def wall_lengths(slots, size):
    """Returns how many millimeters each solid square is from the frame, if it's joined to that."""
    solid = {(column, row) for column in range(size) for row in range(size)} - slots
    frame = {square for square in solid if {0, size - 1} & set(square)}
    sides = [(-1, 0), (1, 0), (0, -1), (0, 1)]
    found = distances(None, lambda at: {add(at, side) for side in sides} & solid if at else frame)
    return {square: (steps - 1) * Fraction(PITCH) for square, steps in found.items() if square}


def read_mark(line):
    """Returns what an engraved line looks like, and the one square that it's in."""
    def has_ink(x, y):
        return any(
            (x - ax) * (by - ay) == (y - ay) * (bx - ax)
            and min(ax, bx) <= x <= max(ax, bx) and min(ay, by) <= y <= max(ay, by)
            for (ax, ay), (bx, by) in zip(line, line[1:])
        )

    xs, ys = ([min(ns), (min(ns) + max(ns)) / 2, max(ns)] for ns in zip(*line))
    look = " ".join("".join("#" if has_ink(x, y) else "." for x in xs) for y in ys)
    [square] = {(x // 1, y // 1) for x, y in line}
    return MARKS[look], square


class Panel:
    """A panel that's been put on the cube, going by its engraving alone."""

    def __init__(self, group, size):
        self.size, self.slots = size, cut_out(group, size)
        self.marks = [read_mark(line) for line in lines_of(group, "blue")]
        assert all(min(square) >= 0 and max(square) < size for _, square in self.marks)
        assert not any(square in self.slots for _, square in self.marks)

        # Of the 24 ways to hold it with the engraving outward, the instructions have to leave one.
        [(letter, square)] = [mark for mark in self.marks if mark[0] in LETTERS]
        faces, head, beside = LETTERS[letter]
        assert set(square) <= {0, size - 1}
        [(self.face, self.across, self.down)] = [
            (SIDES[cross(across, down)], across, down)
            for across in SIDES for down in SIDES
            if SIDES.get(cross(across, down)) in faces and side(down, -1) == head
            and {side(across, 1 if square[0] else -1), side(down, 1 if square[1] else -1)} == beside
        ]

    def crossing(self, position):
        """Returns the square that a rod passes through."""
        return tuple(
            sum(n * step for n, step in zip(position, way)) + (self.size - 1) * (sum(way) < 0)
            for way in (self.across, self.down)
        )

    def marked(self, shape):
        """Returns the square that a pair of marks on the frame points to."""
        squares = [square for name, square in self.marks if name == shape]
        [column] = [column for column, row in squares if row in (0, self.size - 1)]
        [row] = [row for column, row in squares if column in (0, self.size - 1)]
        assert len(squares) == 2
        return column, row


def side(way, sign):
    return SIDES[tuple(sign * n for n in way)]


def cross(a, b):
    return tuple(a[i - 2] * b[i - 1] - a[i - 1] * b[i - 2] for i in range(3))


def play(solution, panels):
    def fits(*position):
        return all(panel.crossing(position) in panel.slots for panel in panels)

    def ways_out(at):
        return [add(at, move) for move in MOVES.values() if fits(*add(at, move))]

    def numbers(pattern):
        return tuple(int(n.replace(",", "")) for n in re.search(pattern, solution).groups())

    length, dead_ends = numbers(r"takes ([\d,]+) steps?, and the maze has ([\d,]+) dead end")
    start = numbers(r"Start at \((\d+), (\d+), (\d+)\)")
    goal = numbers(r"The goal is \((\d+), (\d+), (\d+)\)")
    for panel in panels:
        assert panel.marked("triangle") == panel.crossing(start), panel.face
        assert panel.marked("cross") == panel.crossing(goal), panel.face

    assert fits(*start)
    at, steps = start, 0
    for direction, count, stated in re.findall(r"\d\. (\w+) (\d+) +to (\(.*\))", solution):
        for _ in range(int(count)):
            at, steps = add(at, MOVES[direction]), steps + 1
            assert fits(*at), f"a plate blocks {at}"
        assert str(at) == stated

    reached = distances(start, ways_out)
    assert at == goal and steps == length == reached[goal] == max(reached.values())
    assert dead_ends == sum(len(ways_out(at)) == 1 for at in set(reached) - {start, goal})
    return length, dead_ends, reached


def make(size, tries, drawings, max_wall, *flags):
    folder = Path(tempfile.mkdtemp(dir=".")) / "cube"
    Path("pins.txt").write_text("".join(
        f"{face} {left} {top}\n" + "\n".join(rows) + "\n" for face, left, top, rows in drawings
    ))
    options = f"--pins pins.txt --tries {tries} --pitch {PITCH} --thickness {THICKNESS}"
    options += f" --max-wall {max_wall}" if max_wall else ""
    command = [os.environ["PROGRAM"], str(size), "-o", folder, *options.split(), *flags]
    printed = subprocess.check_output(command, text=True).splitlines()

    sheet = ElementTree.parse(folder / "panels.svg").getroot()
    panels = {group.get("id"): Panel(group, size) for group in sheet}
    assert len(sheet) == 6 and {name: panel.face for name, panel in panels.items()} == {
        "front": "front", "top": "up", "left": "left",
        "back": "back", "bottom": "down", "right": "right",
    }
    for face, opposite in [("front", "back"), ("top", "bottom"), ("left", "right")]:
        mirrored = {(size - 1 - column, row) for column, row in panels[opposite].slots}
        assert panels[face].slots == mirrored

    for face, left, top, rows in drawings:
        for row, line in enumerate(rows, top):
            for column, symbol in enumerate(line, left):
                assert symbol in (".", "o" if (column, row) in panels[face].slots else "#")

    solution = (folder / "solution.txt").read_text()
    if max_wall:
        walls = [max(wall_lengths(panels[face].slots, size).values()) for face in PLATES]
        assert max(walls) <= Fraction(max_wall), walls
        assert [Fraction(told) for told in re.findall(r"([\d.]+) mm", printed[2])] == walls
        assert solution.splitlines()[1] == printed[2]

    return Cube(printed, solution, panels, *play(solution, panels.values()))


def design(size, tries, drawings=(), max_wall=None):
    cube = make(size, tries, drawings, max_wall)
    return cube.length, cube.dead_ends


def squares_with(symbols, left, top, rows):
    return {
        (column, row) for row, line in enumerate(rows, top)
        for column, symbol in enumerate(line, left) if symbol in symbols
    }


def trim(size, tries, drawings=(), max_wall=None):
    """Returns how many squares are spared, and how many unused ones stay cut without a pin."""
    whole = make(size, tries, drawings, max_wall)
    trimmed = make(size, tries, drawings, max_wall, "--trim")
    assert trimmed.reached == whole.reached and trimmed.printed[:2] == whole.printed[:2]
    moves = re.compile(r"Start at.*The goal is .*?\n", re.DOTALL)
    assert moves.search(trimmed.solution)[0] == moves.search(whole.solution)[0]

    spared = kept = 0
    for face, drawn in zip(PLATES, trimmed.solution.split("plate from outside")[1:]):
        panel = trimmed.panels[face]
        rows = drawn.splitlines()[1:size + 1]
        assert panel.slots == squares_with(" SG", 0, 0, [row[::2] for row in rows])
        assert panel.slots <= whole.panels[face].slots
        spared += len(whole.panels[face].slots - panel.slots)

        pins = set().union(*(squares_with("o", *rest) for name, *rest in drawings if name == face))
        for square in panel.slots - pins - set(map(panel.crossing, whole.reached)):
            length = wall_lengths(panel.slots - {square}, size).get(square)
            assert length is None or (max_wall and length > Fraction(max_wall)), (face, square)
            kept += 1

    assert trimmed.printed[len(whole.printed):] == [
        f"Trimming spared {spared:,} square{'' if spared == 1 else 's'}."
    ]
    return spared, kept


heart = [".oo#oo.", "ooooooo", ".ooooo.", "..ooo..", "...o..."]
slash = ["..#o", ".#o#", "#o#.", "o#.."]

design(5, 0)
for small in (7, 9, 11, 13):
    design(small, 1000)
design(21, 100_000, [("front", 7, 8, heart), ("top", 2, 3, slash), ("left", 1, 1, slash)])
design(63, 20_000, [("front", 55, 57, heart), ("left", 58, 58, slash)])

# Random slots give a route of about 90 steps, so this fails if the search stops working.
length, dead_ends = design(15, 1_000_000)
assert length >= 240 and dead_ends >= 110, (length, dead_ends)

# Stock that's sold in inches.
PITCH, THICKNESS = "4.7625", "1.5875"
design(17, 1000, [("front", 5, 6, heart)])
design(17, 1000, [("front", 5, 6, heart)], max_wall="42.8625")

# With no pins, there's a maze at the least limit that isn't refused, even with no tries.
PITCH, THICKNESS = "4", "3"
for size, least in [(5, 8), (13, 24), (15, 24), (61, 120), (63, 120)]:
    design(size, 0, max_wall=least)

# These are the drawings of examples/heart.txt.
window = ".#######. ##oo#oo## #ooooooo# #ooooooo# ##ooooo## .##ooo##. ..##o##.. ...###...".split()
letter = "####### ####### ##ooo## ##o#### ##ooo## ####o## ##ooo## ####### #######".split()
drawings = [("front", 6, 6, window), ("top", 1, 1, letter)]
assert design(15, 1_000_000, max_wall=32)[0] >= 240
assert design(21, 1_000_000, drawings, max_wall=64)[0] >= 250
assert design(31, 1_000_000, max_wall=80)[0] >= 1500
design(63, 20_000, drawings, max_wall=120)

assert trim(31, 1000) == (584, 0)
assert trim(7, 1_000_000, [("front", 1, 1, ["..#.."] * 5)]) == (17, 0)

# The rod gets to only some of these decorations.
assert trim(21, 0, drawings)[0] > 0
assert trim(63, 0, drawings, max_wall=160)[0] > 0

# Three unused squares would be over this limit, and one would fall out from among these pins.
assert trim(15, 0, max_wall=24) == (249, 3)
assert trim(7, 500, [
    ("front", 1, 1, ".oo.o .o.oo o..oo .o.o. ..#oo".split()),
    ("top", 1, 1, "..oo. o.ooo o..oo .oooo .oo.o".split()),
    ("left", 1, 1, ".o.o. o..o. oooo. ooo.o ooo..".split()),
])[1] == 1
