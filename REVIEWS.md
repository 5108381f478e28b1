# Reviews

## 2027-01-08, of f61cab8
One bug, which costs time. No saved maze broke a rule.

### What was tried
- About 7,400 random runs at sizes 5 to 63, with random pins, inch pitches and limits at and around the
  least allowed, each with and without `--trim`. A separate program checked the plates, pins, walls,
  refusals, route, dead ends and spared squares, and up to size 21 the cuts in all six panels.
- About 4,000 heavily pinned runs that found no maze, against a brute-force search for a move.
- Odd numbers and options, and odd pins files: joined, doubled, linked, piped, indented and not UTF-8.
- Two runs to one folder, its name taken or its parent removed during the search, a write cut short, an
  interrupt, links and long names. Nothing was replaced or left half made.
- Times at the default tries, on four cores, for 13 sizes with up to 8 limits, and about 20 drawings.

### Bugs
**1. A large drawing is slow even with a solid border, and nothing warns of it.**

    python3 -c "print('front','#'*43,*['#'+'o'*41+'#']*41,'#'*43,sep='\n')" > window
    tmp/main 63 --out tmp/a --pins window
    tmp/main 63 --out tmp/b --pins window --max-wall 160

*The right answer* is a maze in seconds, or a warning in README.md. That gives a solid border as the cure
for a slow search, and the owner accepted the slow case only "while README.md warns of" it. NOTES.md also
says that size 63 within 160 mm is made in under a minute, and makes no exception for pins.

*The program* made good mazes, in these times. Every drawing is on the front plate, with a whole border.

| Size 63 | No limit | `--max-wall 160` |
|-|-|-|
| The same 43 by 43 squares, all `#` | 1.6 s | 3.5 s |
| A window 31 squares wide | 16 s | 32 s |
| A heart 42 squares wide | 17 s | 33 s |
| The window above, 41 wide | 44 s | 75 s |
| A window 51 wide | 56 s | 114 s |

With no border, a window 31 wide took 114 s with no limit, where README.md says 80 s.

### For the owner to decide
1. **Should a second `--pins` be refused, or read as well?** Today the first file is dropped without a
   word. If `a` has the lines `front` and `#`, and `b` has `top` and `#`, then `7 -o cube --pins a --pins b`
   exits with 0 and cuts the square that `a` pins solid. Joining the files keeps it. The last value wins
   for every option, as in many commands, but here that can cost a decoration and a sheet of material.
2. **Should it give a least thickness for the rods?** It prints only "under 4 mm thick". The route is the
   shortest for rods that stay square to the panels, and thin ones, or ones in a wide window, could twist.
   This comes from reading the rules, and wasn't tried on a real cube.
3. **May a search with no limit miss a maze that a limit finds?** Take a pins file with the lines
   `front ### ### ##. top ##. ##. ### left ### ### ..#`. At size 5 it exits with 1 and says to pin fewer
   squares, and more tries with another seed didn't help. With `--max-wall 1000` it makes a maze of one
   step. About 400 of the 2,200 such refusals with no limit had a possible move, and none of the 1,800
   with one. Those runs all had about half or more of each plate pinned.

## 2027-01-08, second review, of 9f2dea7
One new bug, which alters a decoration. The code hasn't changed, so the bug and the questions above stand.

### What was tried
- Pins files as a person might type them: drawn with spaces, with gaps, with `#` comments, with odd numbers
  in headings, joined without a last line break, and of two million lines.
- About 3,200 runs at the default million tries, for panics, stalls and poor mazes. They had up to 200
  seeds for one design, 174 sets of words, hearts, bands and rings at three limits each, and 532 sets of
  pins that follow the slots' lines, up to size 63. None panicked, and the slowest took 11 s.
- 300 runs against the build from before `--trim` and one without AVX-512, and 167 of them against the
  build from before `--max-wall`. All gave the same output and files, byte for byte.
- Trimming at size 63, with all three plates wide open or one long winding wall. It added 0.1 s at most.
- One core. Size 31 within 80 mm takes 4 s, or 9 s without AVX-512, where NOTES.md says under 5. On four
  cores both builds are under that.
- Closed and full output, umasks, odd folder names, and too few file handles. That last can leave a
  hidden folder, which the next run to that name clears.
- `--pins /dev/zero` reads until the process is killed. No real pins file is endless, so it isn't listed.

### Bugs
**1. A drawing that's shaped with spaces is cut as another shape, without a word.** Save this slash as
`slash`, with `front` at the start of its line, and run `tmp/main 11 --out tmp/a --pins slash`.

    front
        #o#
       #o#
      #o#
     #o#
    #o#

*The right answer* is a slash, or a refusal with 2 and a line number. SPEC.md says that decorations are
never altered, and NOTES.md's rule 4 that they "come out exactly as I drew them". A space within a row is
refused, and so is a plus that's shaped with spaces. README.md doesn't say that each row is moved to the
left on its own. A test has an indent ignored, but only for a drawing of one row.

*The program* exited with 0 and cut an upright bar, in column 5 from row 3 to row 7. The mirror image,
which leans the other way, gave the same plate. It takes rows that have equally many symbols, as in a
stripe or a diagonal. A row of spaces is lost too: `#ooo#`, five spaces and `#ooo#` make an equals sign,
and came out as one hole of 3 by 2 squares.

### For the owner to decide
1. **Should a heading that's run into a comment be caught?** README.md says that joined files each have
   to end with a line break, but nothing tells you if one doesn't, and many editors leave it off.

       printf 'front\n###\n// The end' > a; printf 'top\n#o#\n' > b; cat a b > joined
       tmp/main 9 --out tmp/b --pins joined

   This exits with 0. The top's drawing is cut in the front plate, the front's own moves up a row, and the
   top gets none. Nothing that's printed says which plates were decorated.
2. **Should "another seed gives another maze" be qualified?** At size 15 with `--max-wall 24`, seeds 51
   and 68 give the same panels.svg. Seeds 1 to 100 give 80 different mazes there, and 2 at size 5, if
   those that are only turned, mirrored or played backward count as one. With no limit, all 100 differed
   at each size from 9 to 17. It matters only if everyone at a workshop should get their own.
