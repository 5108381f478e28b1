#!/usr/bin/env python3
"""Runs the built program, cuts the panels out of its SVG, assembles them and plays its solution.

This knows only what a user would: the two files, and how README.md says to assemble the cube.
"""
import os
import re
import subprocess
import tempfile
from collections import deque, namedtuple
from fractions import Fraction
from itertools import takewhile
from pathlib import Path
from xml.etree import ElementTree

PROJECT = Path(__file__).resolve().parent.parent
PLATES = ("front", "top", "left")
MOVES = {
    "left": (-1, 0, 0), "right": (1, 0, 0),
    "up": (0, -1, 0), "down": (0, 1, 0),
    "back": (0, 0, -1), "front": (0, 0, 1),
}

# How each mark looks: whether it has ink at the corners, the sides and the middle of its box.
MARKS = {
    "### ##. #..": "F", "### .#. .#.": "T", "#.. #.. ###": "L",
    "### .## ..#": "F", "..# ..# ###": "L",  # These are the mirror images.
    ".#. ... ###": "triangle", "#.# .#. #.#": "cross",
}

# README.md's step 3: each letter's faces, where its head points, and the sides that it's next to.
LETTERS = {
    "F": ({"front", "back"}, "up", {"up", "left"}),
    "T": ({"up", "down"}, "back", {"back", "left"}),
    "L": ({"left", "right"}, "up", {"up", "back"}),
}
SIDES = {offset: name for name, offset in MOVES.items()}

# In millimeters, as they're typed.
Dimensions = namedtuple("Dimensions", "pitch thickness")
DEFAULT = Dimensions("4", "3")
INCHES = Dimensions("4.7625", "1.5875")
FINE = Dimensions("2.5", "3.2")

# What's asked of the program. Each drawing is its plate, its left column, its top row and its rows.
Design = namedtuple("Design", "size tries dimensions drawings max_wall", defaults=((), None))

Cube = namedtuple("Cube", "printed solution panels length dead_ends reached")


def add(point, offset):
    return tuple(a + b for a, b in zip(point, offset))


def distances(start, neighbors):
    found, waiting = {start: 0}, deque([start])
    while waiting:
        here = waiting.popleft()
        for there in neighbors(here):
            if there not in found:
                found[there] = found[here] + 1
                waiting.append(there)
    return found


def lines_of(group, color, dimensions):
    """Returns a panel's lines of one color, in squares from its plate's top left corner."""
    lines = {"red": [], "blue": []}
    for shape in group:
        points = [tuple(map(Fraction, point.split(","))) for point in shape.get("points").split()]
        lines[shape.get("stroke")].append(points)

    pitch, thickness = map(Fraction, dimensions)
    outer = lines["red"][-1]
    origin = [min(point[axis] for point in outer) + thickness for axis in (0, 1)]
    return [
        [[(a - b) / pitch for a, b in zip(point, origin)] for point in line]
        for line in lines[color]
    ]


def cut_out(group, design):
    """Returns a panel's slots, and checks that what's left is in one piece."""
    size, slots = design.size, set()
    for corners in lines_of(group, "red", design.dimensions)[:-1]:
        assert all(n.denominator == 1 and 0 < n < size for corner in corners for n in corner)
        for (x, y), (next_x, next_y) in zip(corners, corners[1:] + corners[:1]):
            assert x == next_x or y == next_y
            rows = range(int(min(y, next_y)), int(max(y, next_y)))
            slots ^= {(column, row) for row in rows for column in range(int(x), size)}

    solid = {(column, row) for column in range(size) for row in range(size)} - slots
    sides = [(-1, 0), (1, 0), (0, -1), (0, 1)]
    assert set(distances((0, 0), lambda at: {add(at, side) for side in sides} & solid)) == solid
    return slots


def wall_lengths(slots, design):
    """Returns how many millimeters each solid square is from the frame, if it's joined to that."""
    size, pitch = design.size, Fraction(design.dimensions.pitch)
    solid = {(column, row) for column in range(size) for row in range(size)} - slots
    frame = {square for square in solid if {0, size - 1} & set(square)}
    sides = [(-1, 0), (1, 0), (0, -1), (0, 1)]
    found = distances(None, lambda at: {add(at, side) for side in sides} & solid if at else frame)
    return {square: (steps - 1) * pitch for square, steps in found.items() if square}


def read_mark(line):
    """Returns what an engraved line looks like, and the one square that it's in."""
    def has_ink(x, y):
        return any(
            (x - ax) * (by - ay) == (y - ay) * (bx - ax)
            and min(ax, bx) <= x <= max(ax, bx) and min(ay, by) <= y <= max(ay, by)
            for (ax, ay), (bx, by) in zip(line, line[1:])
        )

    xs, ys = ([min(ns), (min(ns) + max(ns)) / 2, max(ns)] for ns in zip(*line))
    look = " ".join("".join("#" if has_ink(x, y) else "." for x in xs) for y in ys)
    [square] = {(x // 1, y // 1) for x, y in line}
    return MARKS[look], square


class Panel:
    """A panel that's been put on the cube, going by its engraving alone."""

    def __init__(self, group, design):
        size = design.size
        self.size, self.slots = size, cut_out(group, design)
        self.marks = [read_mark(line) for line in lines_of(group, "blue", design.dimensions)]
        assert all(min(square) >= 0 and max(square) < size for _, square in self.marks)
        assert not any(square in self.slots for _, square in self.marks)

        # Of the 24 ways to hold it with the engraving outward, the instructions have to leave one.
        [(letter, square)] = [mark for mark in self.marks if mark[0] in LETTERS]
        faces, head, beside = LETTERS[letter]
        assert set(square) <= {0, size - 1}
        [(self.face, self.across, self.down)] = [
            (SIDES[cross(across, down)], across, down)
            for across in SIDES for down in SIDES
            if SIDES.get(cross(across, down)) in faces and side(down, -1) == head
            and {side(across, 1 if square[0] else -1), side(down, 1 if square[1] else -1)} == beside
        ]

    def crossing(self, position):
        """Returns the square that a rod passes through."""
        return tuple(
            sum(n * step for n, step in zip(position, way)) + (self.size - 1) * (sum(way) < 0)
            for way in (self.across, self.down)
        )

    def marked(self, shape):
        """Returns the square that a pair of marks on the frame points to."""
        squares = [square for name, square in self.marks if name == shape]
        [column] = [column for column, row in squares if row in (0, self.size - 1)]
        [row] = [row for column, row in squares if column in (0, self.size - 1)]
        assert len(squares) == 2
        return column, row


def side(way, sign):
    return SIDES[tuple(sign * n for n in way)]


def cross(a, b):
    return tuple(a[i - 2] * b[i - 1] - a[i - 1] * b[i - 2] for i in range(3))


def play(solution, panels):
    def fits(*position):
        return all(panel.crossing(position) in panel.slots for panel in panels)

    def ways_out(at):
        return [add(at, move) for move in MOVES.values() if fits(*add(at, move))]

    def numbers(pattern):
        return tuple(int(n.replace(",", "")) for n in re.search(pattern, solution).groups())

    length, dead_ends = numbers(r"takes ([\d,]+) steps?, and the maze has ([\d,]+) dead end")
    start = numbers(r"Start at \((\d+), (\d+), (\d+)\)")
    goal = numbers(r"The goal is \((\d+), (\d+), (\d+)\)")
    for panel in panels:
        assert panel.marked("triangle") == panel.crossing(start), panel.face
        assert panel.marked("cross") == panel.crossing(goal), panel.face

    assert fits(*start)
    at, steps = start, 0
    for direction, count, stated in re.findall(r"\d\. (\w+) (\d+) +to (\(.*\))", solution):
        for _ in range(int(count)):
            at, steps = add(at, MOVES[direction]), steps + 1
            assert fits(*at), f"a plate blocks {at}"
        assert str(at) == stated

    reached = distances(start, ways_out)
    assert at == goal and steps == length == reached[goal] == max(reached.values())
    assert dead_ends == sum(len(ways_out(at)) == 1 for at in set(reached) - {start, goal})
    return length, dead_ends, reached


def run(design, flags):
    """Returns the lines that the program prints, its sheet of panels and its solution."""
    folder = Path(tempfile.mkdtemp(dir=".")) / "cube"
    Path("pins.txt").write_text("".join(
        f"{face} {left} {top}\n" + "\n".join(rows) + "\n"
        for face, left, top, rows in design.drawings
    ))
    pitch, thickness = design.dimensions
    options = f"--pins pins.txt --tries {design.tries} --pitch {pitch} --thickness {thickness}"
    options += f" --max-wall {design.max_wall}" if design.max_wall else ""
    command = [os.environ["PROGRAM"], str(design.size), "-o", folder, *options.split(), *flags]
    printed = subprocess.check_output(command, text=True).splitlines()
    sheet = ElementTree.parse(folder / "panels.svg").getroot()
    return printed, sheet, (folder / "solution.txt").read_text()


def assemble(design, sheet):
    """Returns the six panels by name, and checks that each goes on its own face."""
    panels = {group.get("id"): Panel(group, design) for group in sheet}
    assert len(sheet) == 6 and {name: panel.face for name, panel in panels.items()} == {
        "front": "front", "top": "up", "left": "left",
        "back": "back", "bottom": "down", "right": "right",
    }
    for face, opposite in [("front", "back"), ("top", "bottom"), ("left", "right")]:
        mirrored = {(design.size - 1 - column, row) for column, row in panels[opposite].slots}
        assert panels[face].slots == mirrored
    return panels


def check_pins(design, panels):
    for face, left, top, rows in design.drawings:
        for row, line in enumerate(rows, top):
            for column, symbol in enumerate(line, left):
                assert symbol in (".", "o" if (column, row) in panels[face].slots else "#")


def check_walls(design, panels, printed, solution):
    walls = [max(wall_lengths(panels[face].slots, design).values()) for face in PLATES]
    assert max(walls) <= Fraction(design.max_wall), walls
    assert [Fraction(told) for told in re.findall(r"([\d.]+) mm", printed[2])] == walls
    assert solution.splitlines()[1] == printed[2]


def make(design, *flags):
    """Returns the cube that the program designs, once that has passed every check."""
    printed, sheet, solution = run(design, flags)
    panels = assemble(design, sheet)
    check_pins(design, panels)
    if design.max_wall:
        check_walls(design, panels, printed, solution)
    return Cube(printed, solution, panels, *play(solution, panels.values()))


def squares_with(symbols, left, top, rows):
    return {
        (column, row) for row, line in enumerate(rows, top)
        for column, symbol in enumerate(line, left) if symbol in symbols
    }


def trim(design):
    """Returns how many squares are spared, and how many unused ones stay cut without a pin."""
    size, drawings, max_wall = design.size, design.drawings, design.max_wall
    whole, trimmed = make(design), make(design, "--trim")
    assert trimmed.reached == whole.reached and trimmed.printed[:2] == whole.printed[:2]
    moves = re.compile(r"Start at.*The goal is .*?\n", re.DOTALL)
    assert moves.search(trimmed.solution)[0] == moves.search(whole.solution)[0]

    spared = kept = 0
    for face, drawn in zip(PLATES, trimmed.solution.split("plate from outside")[1:]):
        panel = trimmed.panels[face]
        rows = drawn.splitlines()[1:size + 1]
        assert panel.slots == squares_with(" SG", 0, 0, [row[::2] for row in rows])
        assert panel.slots <= whole.panels[face].slots
        spared += len(whole.panels[face].slots - panel.slots)

        pins = set().union(*(squares_with("o", *rest) for name, *rest in drawings if name == face))
        for square in panel.slots - pins - set(map(panel.crossing, whole.reached)):
            length = wall_lengths(panel.slots - {square}, design).get(square)
            assert length is None or (max_wall and length > Fraction(max_wall)), (face, square)
            kept += 1

    assert trimmed.printed[len(whole.printed):] == [
        f"Trimming spared {spared:,} square{'' if spared == 1 else 's'}."
    ]
    return spared, kept


def example_drawings():
    """Returns the drawings of examples/heart.txt, at the places that they have at size 21."""
    lines = (PROJECT / "examples/heart.txt").read_text().splitlines()
    window, letter = (
        list(takewhile(bool, lines[lines.index(heading) + 1:])) for heading in ("front", "top 1 1")
    )
    return [("front", 6, 6, window), ("top", 1, 1, letter)]


EXAMPLE = example_drawings()

# These have no border, so they cut squares that are off the slots' lines.
BARE_HEART = [".oo#oo.", "ooooooo", ".ooooo.", "..ooo..", "...o..."]
SLASH = ["..#o", ".#o#", "#o#.", "o#.."]


def check_blank_cubes():
    make(Design(5, 0, FINE))
    for size in (7, 9, 11, 13):
        make(Design(size, 1000, FINE))

    # Random slots give a route of about 90 steps, so this fails if the search stops working.
    cube = make(Design(15, 1_000_000, FINE))
    assert cube.length >= 240 and cube.dead_ends >= 110, (cube.length, cube.dead_ends)


def check_decorations():
    on_each_plate = [("front", 7, 8, BARE_HEART), ("top", 2, 3, SLASH), ("left", 1, 1, SLASH)]
    make(Design(21, 100_000, FINE, on_each_plate))
    make(Design(63, 20_000, FINE, [("front", 55, 57, BARE_HEART), ("left", 58, 58, SLASH)]))


def check_inches():
    for max_wall in (None, "42.8625"):
        make(Design(17, 1000, INCHES, [("front", 5, 6, BARE_HEART)], max_wall))


def check_limits():
    # With no pins, there's a maze at the least limit that isn't refused, even with no tries.
    for size, least in [(5, 8), (13, 24), (15, 24), (61, 120), (63, 120)]:
        make(Design(size, 0, DEFAULT, max_wall=least))

    assert make(Design(15, 1_000_000, DEFAULT, max_wall=32)).length >= 240
    assert make(Design(21, 1_000_000, DEFAULT, EXAMPLE, max_wall=64)).length >= 250
    assert make(Design(31, 1_000_000, DEFAULT, max_wall=80)).length >= 1500
    make(Design(63, 20_000, DEFAULT, EXAMPLE, max_wall=120))


def check_trimming():
    assert trim(Design(31, 1000, DEFAULT)) == (584, 0)
    assert trim(Design(7, 1_000_000, DEFAULT, [("front", 1, 1, ["..#.."] * 5)])) == (17, 0)

    # The rod gets to only some of these decorations.
    assert trim(Design(21, 0, DEFAULT, EXAMPLE))[0] > 0
    assert trim(Design(63, 0, DEFAULT, EXAMPLE, max_wall=160))[0] > 0

    # Three unused squares would be over this limit, and one would fall out from among these pins.
    assert trim(Design(15, 0, DEFAULT, max_wall=24)) == (249, 3)
    assert trim(Design(7, 500, DEFAULT, [
        ("front", 1, 1, ".oo.o .o.oo o..oo .o.o. ..#oo".split()),
        ("top", 1, 1, "..oo. o.ooo o..oo .oooo .oo.o".split()),
        ("left", 1, 1, ".o.o. o..o. oooo. ooo.o ooo..".split()),
    ]))[1] == 1


check_blank_cubes()
check_decorations()
check_inches()
check_limits()
check_trimming()
