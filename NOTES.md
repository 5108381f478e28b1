# Notes

## Open questions about the spec
None.

## Rules that must always hold
1. Every plate stays in one piece, so nothing falls out when I cut it.
2. All three plates let the rod make each step of the solution, and it ends at the goal.
3. The stated length is the solution's, and there's no shorter way to the goal.
4. My pinned decorations come out exactly as I drew them. If my pins file is accepted, each drawing's
   squares keep the places that they have in the file, relative to one another.
5. The outlines that I cut are those of the maze that the solution solves.
6. A folder that has no parent to go in is refused without any search, and leaves nothing on my disk.
7. The cuts are at exactly the pitch and the thickness that I typed.
8. Without `--max-wall` or `--trim`, every run gives the same output and files as before that option was
   added, byte for byte. The exceptions are the help, and refusing an uneven indent, a gap or a repeated option.
9. No wall that I cut is longer than my limit, and the three lengths that I'm told are exact.
10. Keeping the limit never alters a decoration, and never lets a piece fall out.
11. A trimmed maze plays just as the untrimmed one does. It has the same start, goal, moves and dead ends,
    and the rod can reach the same positions.
12. The count of spared squares is exact.
13. No value that I give on the command line is dropped without a word.

## Other rules that a user would notice
- The size counts the squares along one side of a plate, frame included.
- The search chooses both the start and the goal.
- The search raises the product of the route's length and the number of dead ends, and deeper dead
  ends earn something too.
- By default, walls have no length limit.
- A solid square's distance is the fewest steps to it from the frame, through solid squares that share
  a side. The frame is at 0, pinned squares count and the fingers don't. A plate's longest wall is its
  greatest distance times the pitch, and may equal `--max-wall`.
- The search never cuts a `#`, nor an unpinned square whose column and row are both even. A limit is
  refused with 2 just when one of those is over it with nothing cut but the `o`s. The message names the
  plate that needs the most, and how much. Ties go to the front, then the top.
- If the maze that I'd get without a limit keeps it, I get that very maze. Otherwise I get the best that
  the search finds within it, which may leave a junction solid or split a plate's slots.
- A search within a limit has `--tries` tries of its own, after those of the search without one.
- Within a limit, the search ends a slot between two junctions only if the square would otherwise be over
  the limit, or as a last resort when the rod can't move. That last resort may leave any junctions solid.
- If the search finds no way for the rod to move within a limit, the message also suggests a longer
  one. With no pins that never happens, even with no tries.
- With the default pitch, seed and tries, size 15 within 32 mm takes at least 240 steps, size 21 with
  the heart within 64 mm at least 250, and size 31 within 80 mm at least 1,500.
- With those defaults and no pins, on four cores of an AMD EPYC with AVX-512, size 31 within 80 mm is made
  in under 5 seconds, and size 63 within 160 mm in under a minute. A search with pins has no promised time.
- With a limit, the three plates' longest walls are the third line that's printed, and the second line
  of solution.txt.
- `--trim` finds the same maze as without it, and then leaves solid each square of a slot that the rod
  doesn't pass through at any position that it can reach. A slot may then end on any square.
- Rules 1, 4 and 9 outrank trimming. So a square stays cut if it's pinned as `o`, or if as a solid square
  it would fall out or be over `--max-wall`. Every other square that the rod never gets to is spared.
- With both options, the three longest walls are those of the trimmed plates.
- The count of spared squares is over the front, top and left plates. It's the last line that's printed,
  and isn't saved. If it's 0, both files are the same as without `--trim`.
- A run that fails without `--trim` fails in the same way with it.
- At size 63 on that same machine, trimming adds under a second, both with no pins and with all three
  plates pinned wide open.
- A step is one square, so the way from one junction to the next takes at least two.
- A dead end is a position that the rod can reach and can leave in only one direction, other than
  the start and the goal.
- The goal is as far from the start as any position that the rod can reach.
- The same options always give the same maze, whatever the processor or its number of cores.
- Outside a decoration, slots run along odd columns and odd rows, and are one square wide.
- A decoration's cut squares are slots like any others, so the rod may pass through them.
- A `.` that's ringed by cuts is refused, as a `#` is, and is never cut for you.
- A drawing that can't be centered exactly goes half a square up or to the left. Drawings may overlap
  where they agree, and the rows of one have to be equally wide.
- A pins file is UTF-8, and its lines end with LF or CR LF. It's refused if there's another kind of
  line break within a line's text, even in a comment.
- A row's indent is the spaces, tabs, form feeds and CRs before it, after any byte order mark. A line that
  has only those is a gap if it's between two rows. Spaces after a row are ignored.
- The refusal names a drawing's first row that follows a gap or has another indent. Of several mistakes in
  a file, any may be named.
- A byte order mark is ignored if it's the first character of any line. Anywhere else in a heading or
  a row it's refused, even just after an indent or another mark. Within a comment it's accepted.
- An existing file or folder is never replaced.
- Bad options or pins are reported first, and then a limit that can't be kept. Next comes a folder whose
  name is taken, or whose parent is missing, isn't a folder or can't be opened, and then finding no way
  for the rod to move. A failure that only shows on writing, such as a full disk, is reported after the
  search.
- The pitch, the thickness and the limit on walls are more than 0 and at most 1,000 mm. A number that
  needs a fifth decimal place is refused, and never rounded. Zeros at the end don't count.
- The sheet's size and the printed sizes are exact. Printed sizes have no trailing zeros, and numbers in
  panels.svg have two decimal places, or three or four where they need them.
- Only the engraved marks are rounded, to the nearest 0.01 mm from the corner of their square.
- The summary is printed after the files are saved. If that fails, they stay, and the exit code is
  101, or 141 for a closed pipe.
