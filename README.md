# mazecut

mazecut designs a hand-held puzzle cube for you to make with a laser cutter. Inside the cube, three rods
are joined at right angles, and their ends stick out through slots in its faces. The player slides them
from a start to a goal. Opposite faces have the same slots, so there are three patterns, or *plates*, and
the rods can only go where all three let them. That hides a three-dimensional maze in the cube.

The program tests a million small changes to the slots, in search of a long route with many dead ends.
It then saves the outlines to cut, and the solution.

## Designing a maze
Build the program, and run it from the top of this project. This example makes a cube with a heart in
its front and a letter S in its top:

    stet build
    tmp/main 21 --out tmp/heart --pins examples/heart.txt --seed 7

The second command takes under a second, and prints:

    The shortest route takes 540 steps, and the maze has 269 dead ends.
    The cube is 90 mm wide. Its rods have to be under 4 mm thick and over 166 mm long.

A plate is a grid of squares. Some are cut, as slots, and the rest are left as walls. The outermost ones
are its *frame*, which is never cut. The 21 is how many squares wide a plate is, frame included, and has
to be odd, from 5 to 63.

`--out` names a new folder, which gets two files. **panels.svg** has the outlines to cut, and
**solution.txt** has the moves and a drawing of each plate. Nothing that already exists is replaced, so
give each design its own folder. Only the size and the folder are required, so
`tmp/main 15 --out tmp/plain` makes a plain cube.

| Option | Default | Meaning |
|-|-|-|
| `--pins FILE` | none | Decorations to keep |
| `--seed N` | 1 | Another seed usually gives another maze. Small cubes and tight limits can repeat |
| `--tries N` | 1000000 | How many slot changes to test. Fewer tend to give an easier maze |
| `--pitch MM` | 4 | The width of a square, and so of a slot or a wall |
| `--thickness MM` | 3 | The thickness of the material |
| `--max-wall MM` | none | The longest that a wall may be |
| `--trim` | off | Don't cut slots that the rod never gets to |

An option that takes a value is refused if it's given twice, even with the same value or by its other
spelling. To use two pins files, join them. `--trim` may be repeated.

Millimeters may have four decimal places, so 1/8 inch is 3.175 and 3/16 is 4.7625.

The command exits with 1 if it finds no way for the rod to move, 2 for bad options or pins or a limit that
can't be kept, and 3 if it can't save. The new folder's parent has to exist. If it doesn't, or isn't a
folder, you're told before the search.

## Making the cube
No cube has been cut from real material yet, and nothing checks how strong a wall is, so try a piece of
your material first.

1. Engrave the blue lines and cut the red ones. They're at true size, so set any kerf offset in your
   cutter's software. The upper row is the front, top and left, and the lower row is their mirror
   images: the back, bottom and right.
2. Join three square rods at their middles, at right angles. The command prints the thickness that they
   have to be under, which is the slots' width, and the length that they have to be over. Choose rods
   that are **as near the slots' width as will still slide**, since thin ones can twist.
3. Hold the panels around the rods with the engraving outward. The letters F and L go upright and
   uppermost, with both Fs at the left and both Ls at the back. Both Ts go at the back left, with their
   bars along the back edge. Opposite slots then line up. Mind the Ts: if you swap the top and the
   bottom, they still fit, but the bars are along the left edge and the maze is another one.
4. On each panel, the triangles mark the column and row where the rod starts, and the crosses its goal.
   Slide each panel on with **the rod through its starting square**. The rods fit in other places too,
   but some of those have no way to the start or the goal.

## Decorations
To put a picture or a letter in a plate, draw it in a text file and name that with `--pins`. The squares
that you draw are *pinned*, which means that the search has to leave them as they are.

A pins file has any number of drawings. Each is headed by its plate: `front`, `top` or `left`. It's
centered, unless the heading gives the column and row of its top left square, counting from 0.

    // A small plus, with a solid border that keeps the slots away from it.
    top 3 3
    .###.
    ##o##
    #ooo#
    ##o##
    .###.

`o` is cut, `#` is solid, and `.` is left to the search. A drawing is refused if it cuts the plate's
outermost squares, or rings any material with cuts. Touching at a corner doesn't count as a join.
A drawing that's large, or has no solid border, [can take a minute or more](#drawings-that-are-slow).

Draw free squares as periods, and not as spaces. Every row of a drawing needs the same indent as its first,
character for character, so a tab isn't a space. A heading may have any indent. A drawing's rows also have
to be on consecutive lines. A line that's empty, or has only spaces or a comment, is refused between two
rows, and is fine anywhere else. A row may end with a comment.

You can join pins files, even ones that begin with a byte order mark, if each ends with a line break.
Without one, the next file's heading can run into a comment. If that comment has its own line, you're told
of a gap. **A heading that's run into a row's own comment can't be recognized,** as in `### // The endtop`,
and the rows below it are read as more of the same drawing.

## Limiting the walls
Walls hang from the frame, and players push the rod against them. `--max-wall` limits how far any solid
square is from the frame, going a square at a time through the material. Each plate's longest wall is
then printed, and is the second line of solution.txt.

    $ tmp/main 31 --out tmp/short --max-wall 80
    The shortest route takes 2,428 steps, and the maze has 1,288 dead ends.
    The cube is 130 mm wide. Its rods have to be under 4 mm thick and over 246 mm long.
    The longest walls are 80 mm on the front plate, 80 mm on the top and 80 mm on the left.

**It measures length, and doesn't promise strength.** A wall within the limit may still be one square
wide and carry many branches or a whole decoration, so try a piece of your material first.

If the maze that you'd get anyway keeps the limit, you get that one. Otherwise it searches again, within
the limit. A tight limit costs steps, as [a table below](#times) shows.

The search never cuts a `#`, nor an unpinned square whose column and row are both even. If one of those
has to be over the limit, you're told at once which plate needs the most, and how much. To keep any other
limit, the search may leave a junction solid, or split a plate's slots.

## Trimming
An easy maze has many slots that are never used, which cost laser time and weaken the plates. `--trim`
finds the same maze, and then leaves solid each square that the rod doesn't pass through at any position
that it can reach. Dead ends stay, so it plays just as before. Both files show the trimmed plates, and one
more line is printed, which counts the squares of the front, top and left plates:

    $ tmp/main 31 --out tmp/easy --tries 1000 --trim
    The shortest route takes 246 steps, and the maze has 203 dead ends.
    The cube is 130 mm wide. Its rods have to be under 4 mm thick and over 246 mm long.
    Trimming spared 584 squares.

An unused square is still cut if it's pinned as `o`, or if as a solid square it would fall out or be over
`--max-wall`. The longest walls that you're told are those of the trimmed plates.

## Times
Every time on this page was measured on four cores of an AMD EPYC with AVX-512, with the default options
unless it says otherwise. Fewer cores, or a slower processor, take longer. These are with no pins, and
[a large drawing can take a minute or more](#drawings-that-are-slow):

| Size | Time | Steps | Dead ends |
|-|-|-|-|
| 15 | 0.06 s | 276 | 136 |
| 31 | 0.2 s | 2,694 | 1,349 |
| 63 | 1.5 s | 16,810 | 10,975 |

This table gives the route's steps within a limit on the walls. It's with no pins too, and the time is the
longest in its row:

| Size | No limit | A loose limit | A tight one | The least allowed | Time |
|-|-|-|-|-|-|
| 15 | 276 | 274 at 48 mm | 276 at 32 mm | 120 at 24 mm | 0.2 s |
| 31 | 2,694 | 2,552 at 120 mm | 2,428 at 80 mm | 948 at 56 mm | 0.8 s |
| 63 | 16,810 | 13,700 at 320 mm | 4,016 at 160 mm | 2,318 at 120 mm | 4 s |

At size 63, trimming takes under 0.2 s, both with no pins and with all three plates pinned wide open.

### Drawings that are slow
Slots run along the odd columns and rows. If a drawing cuts a square that's off those lines, or leaves
a slot ending between two junctions, give it a solid border. Without one, the search floods the whole
maze on every try, and even one such square takes 0.9 s at size 15, 7 s at size 31 and 45 s at size 63.
A search within `--max-wall` can take as long again. It's also that slow if the limit is so tight that a
slot has to end between two junctions, beside a `#`.

**A large drawing is slow even with a solid border. Fewer tries shorten the wait,** though they tend to
give an easier maze. These times are for size 63, with one square window in the middle of the front plate:

| The window's width | Solid border | Time | With `--max-wall 160` | With `--tries 100000` |
|-|-|-|-|-|
| 15 squares | yes | 1.6 s | 3 s | 0.2 s |
| 31 | yes | 9 s | 16 s | 0.8 s |
| 41 | yes | 21 s | 35 s | 1.9 s |
| 59 | yes | 60 s | 106 s | 6 s |
| 31 | no | 52 s | 102 s | 5 s |

They aren't upper limits. On another machine, the first three took 3, 17 and 34 s, the third took 62 s
with `--max-wall 160`, and the last took 90 s.

## What's proved, and what's tested
If you get the files, no piece of a plate will fall out, and your decorations are as you drew them. The
outlines are those of the maze that the solution solves, and no solution is shorter. No wall is over your
limit, if you gave one. These rules are checked on every run, before anything is saved, and it's proved
that a maze which breaks one can't pass. It's also proved that trimming doesn't change how a maze plays.

*Proved* means that Stet's prover has shown it for every input, and *tested* means that it held for the
inputs that were tried. That the search finds a maze at all, or a hard one, is only tested. So are reading
the numbers that you type, writing the files to the disk, and the steps for making the cube.

None of this covers real material. Nothing checks how strong a wall is, and all that's said here about the
rods takes them to stay square to the panels. Nothing checks where loose ones could go by twisting.

The rest of this part gives the details, for someone who reviews or changes the program.

### The maze and its outlines
The search isn't proved, and nor is tracing the outlines. Instead, these rules are **checked on every
run** before anything is saved, and it's **proved** that nothing which breaks one can pass the checks:
- Every plate is in one piece, and its frame is uncut.
- Every square that your pins file draws as `o` is cut, and every one that it draws as `#` is solid.
- With `--max-wall`, no solid square is farther from the frame than that, at the pitch that's cut.
- The route goes from the start to the goal a square at a time, and all three plates allow each step.
- The goal isn't the start, and no other route between them is shorter.
- No position that the rod can reach is farther from the start than the goal is.
- The count of dead ends is exact.
- Each panel's outlines run along every edge of its material, and nowhere else.

With `--trim`, the plates and their walls are checked again after trimming, and the outlines that are
checked are the trimmed ones. The rules about the route and the dead ends are proved to carry over.

If a check fails, the program panics and saves nothing. That the checks do pass is only tested.

### From your file to the saved files
These are **proved**, with no further check:
- If a pins file is accepted, each of its drawings was read, and the pins are just what they draw.
  Those pin no square both ways, leave the frame uncut, and let nothing fall out. No comment in the
  file runs on past a line break, of any kind.
- If it's accepted, each drawing's squares keep the places that they have in the file, relative to one
  another: its rows are on consecutive lines, with the same indent.
- Nothing is searched for or written until the new folder's parent has been opened.
- The maze that's saved has the size that you asked for, and both files are about that one maze.
- Apart from `--help`, it exits with 0 only after a save of both files to your folder has succeeded.
- panels.svg has that maze's checked outlines for all six panels, at exactly your pitch and
  thickness, with the lower row mirrored. No corner of a cut is rounded, and nor is the sheet's size.
  No panel's cuts stray into another's. Each panel's marks are on the columns and rows of the start
  and the goal, to within 0.01 mm.
- Every finger joins its plate's frame, and the fingers fill the cube's edges without overlapping.
- The moves in solution.txt make each step of the checked route, toward the side that they name. Its
  start, goal and drawings are that maze's, and so are the length and the count of dead ends, both
  there and as they're printed.
- With `--max-wall`, the three lengths that are printed and saved are those of that maze's longest walls,
  exactly. Stet's library turns them into digits.
- A limit on walls is judged too short just when some plate needs more. The plate that needs the most,
  and how much, are worked out exactly. That you're then told so, before any trouble with the folder, is
  only tested.
- Without `--trim`, the maze that's saved is the one that passed the checks above.
- With `--trim`, it plays just like that one. It has the same start, goal, route and dead ends, and the
  rod can make the same journeys from the start.
- Trimming cuts nothing new, and the count of spared squares that's printed is exact. An unused square
  stays cut only if it's pinned as `o`, or if it would fall out or be over `--max-wall` even with every
  other unused, unpinned square solid.
- A rod of the length that it works out passes through both of its panels, wherever the slots let it go.
  Printing that length is only tested.

The proofs begin with the options and the text that Stet's libraries read, and end at `add_file` in
src/main.stet, whose one line hands a file's name and text to the library. They go by what
src/rules.stet and the four src/*_rules.stet files say that a maze and its files mean, so those are the
ones to review.

### Only tested
- That a good pins file is accepted, and the message for a bad one.
- That an option which takes a value is refused if it's given twice.
- That a pitch, a thickness or a limit is read just as you typed it, and refused if it needs a fifth place.
- That each file's text reaches the disk whole, that a failure leaves both files or neither, and that
  nothing is replaced.
- That a parent that's missing or isn't a folder gets its message and exit code 3, and that a good one
  is accepted. test/any_folder.py tries paths with links, dots and extra slashes on a real disk.
- The shapes of the marks and letters, that the outer outline is cut last, and the printed sizes of the
  cube and its rods.
- That the files mean to a reader what the proofs take them to. test/cut_and_play.py cuts the six panels
  from the SVG, assembles them by their letters and the steps above, reads the start and the goal from
  each, measures the walls, and plays the solution. It also compares trimmed cubes with untrimmed ones.
- That the search finds a maze where there is one. It can miss one if the pins let the rod move in only
  a few of thousands of places, and then more tries or another seed may help. Without `--max-wall`, it
  also misses one that needs an unpinned slot to end between two junctions, however long it tries.
- That the search can keep every limit that isn't refused, always finds a maze within one if there are no
  pins, and leaves a maze alone that already keeps it. test/made_in_time.py times it, with no pins.
- That `--trim` changes neither the search nor how a run fails, that its line is printed last and only with
  the option, and that both files are unchanged if it spares nothing. test/made_in_time.py times it.
- That the search finds a good maze, that its best is the one that's checked and saved, and that its
  shortcuts don't change its answer. Only a few of its bit tricks are proved. It's compared with
  src/plain_search.stet, which floods the whole maze on every try.
  test/same_as_plain.stet does that at sizes 13 to 63, for 200,000 down to 12,000 tries, and
  slow/full_length.sh, which you run by hand, for a million. Within a limit on the walls, they're
  compared up to size 35, for 20,000 down to 3,000 tries. test/same_mazes.py has digests of earlier
  versions' files.
- That the processor doesn't matter. test/any_processor.py compares builds with and without AVX-512, one
  with no vectors, and runs on one core or more. It can only run what its own machine has, and nothing
  has been run on ARM, or on an x86 chip without AVX2.

## The code
The command's stages are in `run`, in src/main.stet. `stet prove` proves the claims, and
`stet test --scripts` runs the tests in src/ and the scripts in test/.

| In src/ | Job |
|-|-|
| grid, cube, pins, millimeters | Plates as bitboards, positions, decorations and exact lengths |
| search, layout, climber, score | The annealing, where it starts, and what it keeps |
| lattice | The cells, gates and posts that slots follow, and a change to them |
| islands, slots, limited_slots | Slot changes that leave a plate in one piece, and its walls within a limit |
| space | Extrude, intersect and flood a whole maze of any shape |
| region, gauge | Where a maze is regular, so that a gauge can measure it faster |
| cell_maze, board, ways | The gauge up to size 33, which fills all dead ends at once in vectors |
| forest, lines | The gauge for larger cubes, which floods only what a change disturbs |
| plain_* | The search with no shortcuts, which only tests run |
| rules, plate_check, walls, solver, maze | The rules, and the proved check of the search's answer |
| trim | The slots that needn't be cut, and why the maze plays the same without them |
| panel, outline_check, sheet, solution, main | The outlines and their check, the files and the command |
| pin_rules, panel_rules, sheet_rules, solution_rules | What the files mean, for the claims |
