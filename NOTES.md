# Notes

## Open questions about the spec
- **What does the grid size count?** Here it's the squares along one side of a plate, frame
  included. It's odd, since slots and walls alternate, and at most 63, since a row is one word of a
  bitboard. At 2 mm a square, that's already more than a hand can hold.
- **What is a decoration?** Here it's a drawing that pins squares of one plate as solid or as cut.
- **Where does the route start and end?** The spec doesn't say, so the search chooses both.
- **How does a longer route weigh against more dead ends?** The search raises their product. By
  itself, that gives one corridor lined with stubs, so deeper dead ends earn something too. That
  costs about a quarter of the route's length at size 15.
- **How long may a wall be?** Here there's no limit, and a wall is one square wide and held at one
  end. With the defaults, the longest runs 16 squares from the frame at size 15, and 110 at size 63.
  A limit would make plates stronger, and leave the search fewer mazes.
- **Should a free square that's ringed by cuts be cut too?** Here the drawing is refused, as it is
  for a solid one, in case that's the middle of a letter O.
 always hold
1. Every plate stays in one piece, so nothing falls out when I cut it.
2. All three plates let the rod make each step of the solution, and it ends at the goal.
3. The stated length is the solution's, and there's no shorter way to the goal.
4. My pinned decorations come out exactly as I drew them.
5. The outlines that I cut are those of the maze that the solution solves.

## Other rules that a user would notice
- A step is one square, so the way from one junction to the next takes at least two.
- A dead end is a position that the rod can reach and can leave in only one direction, other than
  the start and the goal.
- The goal is as far from the start as any position that the rod can reach.
- The same options always give the same maze, whatever the processor or its number of cores.
- Outside a decoration, slots run along odd columns and odd rows, and are one square wide.
- A decoration's cut squares are slots like any others, so the rod may pass through them.
- A drawing that can't be centered exactly goes half a square up or to the left. Drawings may overlap
  where they agree, and the rows of one have to be equally wide.
- A pins file is UTF-8, and its lines end with LF or CR LF. It's refused if there's another kind of
  line break within a line's text, even in a comment.
- An existing file or folder is never replaced. The new folder's parent has to exist.
- The pitch and the thickness have at most two decimal places, and are at most 1,000 mm.
- The summary is printed after the files are saved. If that fails, they stay, and the exit code is
  101, or 141 for a closed pipe.
