# Notes

## Open questions about the spec
None.

## Rules that must always hold
1. Every plate stays in one piece, so nothing falls out when I cut it, even with `--max-wall` or `--trim`.
2. All three plates let the rod make each step of the solution, and it ends at the goal.
3. The stated length is the solution's, and there's no shorter way to the goal.
4. My pinned decorations come out exactly as I drew them, even with `--max-wall` or `--trim`. Each
   drawing's squares keep the places that they have in the file, relative to one another.
5. The outlines that I cut are those of the maze that the solution solves.
6. A folder that has no parent to go in is refused without any search, and leaves nothing on my disk.
7. The cuts are at exactly the pitch and the thickness that I typed.
8. No wall that I cut is longer than my limit, even with `--trim`, and the three lengths that I'm told
   are exact.
9. A trimmed maze plays just as the untrimmed one does. It has the same start, goal, moves and dead ends,
   and the rod can reach the same positions. The count of spared squares is exact.
10. No value that I give on the command line is dropped without a word.

## Other rules that a user would notice
### The maze
- A step is one square, so the way from one junction to the next takes at least two.
- A dead end is a position that the rod can reach and can leave in only one direction, other than
  the start and the goal.
- The search chooses both the start and the goal. It raises the product of the route's length and the
  number of dead ends, and deeper dead ends earn something too.
- The same options always give the same maze, whatever the processor or its number of cores.
- In a trimmed maze, a slot may end on any square.

### A limit on the walls
- A solid square's distance is the fewest steps to it from the frame, through solid squares that share
  a side. The frame is at 0, pinned squares count and the fingers don't. A plate's longest wall is its
  greatest distance times the pitch, and may equal `--max-wall`.
- What a plate needs is measured with nothing cut but its `o`s. If several need the most, the refusal
  names the front before the top, and the top before the left.
- A search within a limit has `--tries` tries of its own, after those of the search without one.
- Within a limit, the search ends a slot between two junctions only if the square would otherwise be over
  the limit, or as a last resort when the rod can't move. That last resort may leave any junctions solid.
- If the search finds no way for the rod to move within a limit, the message also suggests a longer
  one. With no pins that never happens, even with no tries.
- With the default pitch, seed and tries, size 15 within 32 mm takes at least 240 steps, size 21 with
  the heart within 64 mm at least 250, and size 31 within 80 mm at least 1,500.

### Time
These promises are for four cores of an AMD EPYC with AVX-512. A search with pins has no promised time.
- With the default pitch, seed and tries, and no pins, size 31 within 80 mm is made in under 5 seconds,
  and size 63 within 160 mm in under a minute.
- At size 63, trimming adds under a second, both with no pins and with all three plates pinned wide open.

### Pins files
- A decoration's cut squares are slots like any others, so the rod may pass through them.
- A `.` that's ringed by cuts is refused, as a `#` is, and is never cut for you.
- A drawing that can't be centered exactly goes half a square up or to the left. Drawings may overlap
  where they agree, and the rows of one have to be equally wide.
- A pins file is UTF-8, and its lines end with LF or CR LF. It's refused if there's another kind of
  line break within a line's text, even in a comment.
- A row's indent is the spaces, tabs, form feeds and CRs before it, after any byte order mark. A line that
  has only those is a gap if it's between two rows. Spaces after a row are ignored.
- The refusal names a drawing's first row that follows a gap or has another indent. Of several mistakes in
  a file, any may be named.
- A byte order mark is ignored if it's the first character of any line. Anywhere else in a heading or
  a row it's refused, even just after an indent or another mark. Within a comment it's accepted.

### Numbers
- The pitch, the thickness and the limit on walls are more than 0 and at most 1,000 mm. Zeros at the end
  don't count toward their four decimal places.
- Printed sizes are exact, and have no trailing zeros. Numbers in panels.svg have two decimal places, or
  three or four where they need them.
- Only the engraved marks are rounded, to the nearest 0.01 mm from the corner of their square.

### What's printed
- Bad options or pins are reported first, and then a limit that can't be kept. Next comes a folder whose
  name is taken, or whose parent is missing, isn't a folder or can't be opened, and then finding no way
  for the rod to move. A failure that only shows on writing, such as a full disk, is reported after the
  search.
- The longest walls are the summary's third line. The count of spared squares comes after them, and isn't
  saved.
- The summary is printed after the files are saved. If that fails, they stay, and the exit code is
  101, or 141 for a closed pipe.
