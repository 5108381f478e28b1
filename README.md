# mazecut

Designs a hand-held cube maze for a laser cutter. Three rods, joined at right angles, slide through
slots in the cube's faces, and can only go where all three plates let them. mazecut tests a million
small slot changes in search of a long route with many dead ends.

    stet build
    tmp/main 15 --out tmp/plain
    tmp/main 21 --out tmp/heart --pins examples/heart.txt --seed 7

The number is how many squares wide a plate is: odd, from 5 to 63. `--out` names a new folder, which
gets **panels.svg**, the cutting outlines, and **solution.txt**, the moves and a drawing of each plate.

| Option | Default | Meaning |
|-|-|-|
| `--pins FILE` | none | Decorations to keep |
| `--seed N` | 1 | Another seed gives another maze |
| `--tries N` | 1000000 | How many slot changes to test. Fewer tend to give an easier maze |
| `--pitch MM` | 4 | The width of a square, and so of a slot or a wall |
| `--thickness MM` | 3 | The thickness of the material |

With the defaults, on four cores with AVX-512:

| Size | Time | Steps | Dead ends |
|-|-|-|-|
| 15 | 0.06 s | 276 | 136 |
| 31 | 0.4 s | 2,694 | 1,349 |
| 63 | 2 s | 16,810 | 10,975 |

It exits with 1 if it finds no way for the rod to move, 2 for bad options or pins, and 3 if it can't save.

## Decorations
A pins file has any number of drawings. Each is headed by its plate: `front`, `top` or `left`. It's
centered, unless the heading gives the column and row of its top left square, counting from 0.

    // A small plus, with a solid border that keeps the slots away from it.
    top 3 3
    .###.
    ##o##
    #ooo#
    ##o##
    .###.

`o` is cut, `#` is solid, and `.` is left to the search. A drawing is refused if it cuts the plate's
outermost squares, or rings any material with cuts. Touching at a corner doesn't count as a join.

Slots run along the odd columns and rows. If a drawing cuts a square that's off those lines, or leaves
a slot ending between two junctions, give it a solid border. Without one, the search floods the whole
maze on every try, which takes 1.3 s at size 15 and 10 s at size 31.

## Making the cube
1. Engrave the blue lines and cut the red ones. They're at true size, so set any kerf offset in your
   cutter's software. The upper row is the front, top and left, and the lower row is their mirror
   images: the back, bottom and right.
2. Join three square rods at their middles. The command prints their thickness and length.
3. Slide the panels onto the rods with the engraving outward. The letters F and L go upright and
   uppermost, with both Fs at the left and both Ls at the back. Both Ts go at the back left, with their
   bars along the back edge. Opposite slots then line up. Mind the Ts: if you swap the top and the
   bottom, they still fit, but the bars are along the left edge and the maze is another one.
4. On each face, the triangles mark the column and row where the rod starts, and the crosses its goal.

## What's proved, and what's tested
The search isn't proved. Instead, these rules are **checked on every run** before anything is saved,
and it's **proved** that no maze which breaks one can pass that check:
- Every plate is in one piece, and its frame is uncut.
- Every square that was read from the pins file as cut or solid still is.
- The route goes from the start to the goal a square at a time, and all three plates allow each step.
- No other route from that start to that goal is shorter, and the maze's length is this route's.

These are **only tested**: reading the pins file; that the search finds a good maze, and that the
check accepts it; the count of dead ends; turning the checked maze into outlines, finger joints and
the solution's text; and that both files are saved or neither is. test/cut_and_play.py rebuilds the
plates from the saved SVG, and plays the saved solution on them. No cube has been cut from real
material yet, and nothing checks how strong a long wall is.

It's also **only tested** that the search's shortcuts don't change its answer. The tests compare it with
src/plain_search.tests, which floods the whole maze on every try, and test/same_mazes.py compares
full-length runs with the files that that search gave.

## The code
| In src/ | Job |
|-|-|
| grid, cube, pins | Plates as bitboards, positions, and decorations |
| search, climber, score | The annealing, and what it keeps |
| islands, slots | Slot changes that leave a plate in one piece |
| space | Extrude, intersect and flood a whole maze of any shape |
| region, gauge | Where a maze is regular, so that a gauge can measure it faster |
| cell_maze, board, ways | The gauge up to size 33, which fills all dead ends at once in vectors |
| forest, lines | The gauge for larger cubes, which floods only what a change disturbs |
| rules, plate_check, solver, maze | The rules, and the proved check of the search's answer |
| panel, sheet, solution, main | The files and the command |
