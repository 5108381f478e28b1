# Reviews

## 2027-01-08, of f61cab8
One bug, which costs time. No saved maze broke a rule.

### What was tried
- About 7,400 random runs at sizes 5 to 63, with random pins, inch pitches and limits at and around the
  least allowed, each with and without `--trim`. A separate program checked the plates, pins, walls,
  refusals, route, dead ends and spared squares, and up to size 21 the cuts in all six panels.
- About 4,000 heavily pinned runs that found no maze, against a brute-force search for a move.
- Odd numbers and options, and odd pins files: joined, doubled, linked, piped, indented and not UTF-8.
- Two runs to one folder, its name taken or its parent removed during the search, a write cut short, an
  interrupt, links and long names. Nothing was replaced or left half made.
- Times at the default tries, on four cores, for 13 sizes with up to 8 limits, and about 20 drawings.

### Bugs
**1. A large drawing is slow even with a solid border, and nothing warns of it.**

    python3 -c "print('front','#'*43,*['#'+'o'*41+'#']*41,'#'*43,sep='\n')" > window
    tmp/main 63 --out tmp/a --pins window
    tmp/main 63 --out tmp/b --pins window --max-wall 160

*The right answer* is a maze in seconds, or a warning in README.md. That gives a solid border as the cure
for a slow search, and the owner accepted the slow case only "while README.md warns of" it. NOTES.md also
says that size 63 within 160 mm is made in under a minute, and makes no exception for pins.

*The program* made good mazes, in these times. Every drawing is on the front plate, with a whole border.

| Size 63 | No limit | `--max-wall 160` |
|-|-|-|
| The same 43 by 43 squares, all `#` | 1.6 s | 3.5 s |
| A window 31 squares wide | 16 s | 32 s |
| A heart 42 squares wide | 17 s | 33 s |
| The window above, 41 wide | 44 s | 75 s |
| A window 51 wide | 56 s | 114 s |

With no border, a window 31 wide took 114 s with no limit, where README.md says 80 s.

### For the owner to decide
1. **Should a second `--pins` be refused, or read as well?** Today the first file is dropped without a
   word. If `a` has the lines `front` and `#`, and `b` has `top` and `#`, then `7 -o cube --pins a --pins b`
   exits with 0 and cuts the square that `a` pins solid. Joining the files keeps it. The last value wins
   for every option, as in many commands, but here that can cost a decoration and a sheet of material.
2. **Should it give a least thickness for the rods?** It prints only "under 4 mm thick". The route is the
   shortest for rods that stay square to the panels, and thin ones, or ones in a wide window, could twist.
   This comes from reading the rules, and wasn't tried on a real cube.
3. **May a search with no limit miss a maze that a limit finds?** Take a pins file with the lines
   `front ### ### ##. top ##. ##. ### left ### ### ..#`. At size 5 it exits with 1 and says to pin fewer
   squares, and more tries with another seed didn't help. With `--max-wall 1000` it makes a maze of one
   step. About 400 of the 2,200 such refusals with no limit had a possible move, and none of the 1,800
   with one. Those runs all had about half or more of each plate pinned.
