import server/scenarios {
  CommandResult, check_all_or_nothing, check_concurrent, read_file, run_command, write_file,
}

// These pins fix every square, so the longest route is known: it has 8 steps, and no side turns.
const whole_cube = "front\nooo\no#o\no#o\ntop\nooo\n##o\n##o\nleft\no##\no##\nooo\n"

// The same pins, from several Windows files.
const joined_cube = "\u{feff}front\r\nooo\r\no#o\r\no#o\r\n\u{feff}top\r\nooo\r\n\u{feff}##o\r\n##o\r\n\u{feff}\r\n\u{feff}// The last plate.\r\nleft\r\no##\r\no##\r\nooo\r\n"

// The same again, with indents, empty lines and comments wherever they're allowed.
const spaced_cube = "// Three plates.\r\n\r\n front\r\n\r\n// Its rows.\r\n"
  + "    ooo  \r\n\u{feff}    o#o // A post.\r\n    o#o\r\n   \r\n// Next.\r\n"
  + "\ttop\r\nooo\r\n##o\r\n##o\r\nleft\r\n\to##\r\n\to##\r\n\tooo\r\n\r\n// The end"

// The one free square is a gate on the top, which the wall beside it needs if the limit is tight.
const gate_cube = "front\no#ooo\no#o##\nooooo\no#o##\no#ooo\n"
  + "top\no#o.o\no###o\nooooo\no#o##\no#ooo\n"
  + "left\nooo#o\n##o#o\nooooo\no#o##\no#ooo\n"

// The top's middle square is nearest to the frame by way of a junction.
const post_cube = "front\no#o#o\no#o#o\nooooo\no#o#o\no#o#o\n"
  + "top\no#.#o\no#.#o\noo#oo\nooo##\nooooo\n"
  + "left\nooo#o\n##o#o\nooooo\no#o#o\no#o#o\n"

fn with_tool(scene: fn()) {
  scenarios.run(
    main,
    autostart: false,
    files: [
      ("whole", whole_cube),
      ("joined", joined_cube),
      ("gate", gate_cube),
      ("post", post_cube),
      ("corner", "top 1 2\n#\ntop 2 1\n#\n"),
      ("bar", "front\n" + "..#..\n".repeat(5)),
      ("ring", "top\nooo\no#o\nooo"),
      ("wall", "top\n###\n###\n###"),
      ("typo", "\nfrnt\no"),
      ("equals", "front\n#ooo#\n     \n#ooo#\n"),
      ("run-in", "front\n###\n// The endtop\n#o#\n"),
      ("a", "front\n#\n"),
      ("b", "top\n#\n"),
      ("spaced", spaced_cube),
      ("slash", "front\n    #o#\n   #o#\n  #o#\n #o#\n#o#\n"),
    ],
    scene,
  )
}

fn saved(path: Str) -> Text { read_file(path) else panic("it wasn't saved") }

fn expect_refusal(arguments: Str, exit_code: u8, message: Str) {
  expect run_command("{arguments} --tries 20 -o cube")
    == CommandResult { exit_code, stderr: "mazecut: {message}\n" }
  expect read_file("cube/panels.svg") is none
}

test "it saves the outlines and the solution" with scenarios {
  with_tool(() => {
    summary = "The shortest route takes 8 steps, and the maze has 0 dead ends.\n"
    sizes =
      "The cube is 31.5 mm wide. Its rods have to be under 5.5 mm thick and over 48 mm long.\n"
    expect run_command("5 -o cube --pins whole --tries 800 --pitch 5.5 --thickness 2")
      == CommandResult { stdout: summary + sizes }
    expect saved("cube/solution.txt").starts_with(summary)
    expect saved("cube/panels.svg").count("<polygon") == 12
  })
}

test "joined pins files give the maze that one file does" with scenarios {
  with_tool(() => {
    expect run_command("5 -o cube --pins joined --tries 800") == CommandResult {
      stdout: "The shortest route takes 8 steps, and the maze has 0 dead ends.\n"
        + "The cube is 26 mm wide. Its rods have to be under 4 mm thick and over 38 mm long.\n",
    }

    expect run_command("5 -o same --pins whole --tries 800").exit_code == 0
    expect saved("cube/panels.svg") == saved("same/panels.svg")
  })
}

test "sixteenths of an inch are exact" with scenarios {
  with_tool(() => {
    expect run_command("5 -o eighth --pins whole --tries 800 --pitch 3.175 --thickness 3.175")
      == CommandResult {
        stdout: "The shortest route takes 8 steps, and the maze has 0 dead ends.\n"
          + "The cube is 22.225 mm wide. Its rods have to be under 3.175 mm thick and over 31.75 mm long.\n",
      }

    expect saved("eighth/panels.svg").contains(`width="82.675mm" height="56.45mm"`)
    expect run_command("15 -o odd --tries 0 --pitch 4.7625 --thickness 1.5875").stdout.ends_with(
      "The cube is 74.6125 mm wide. Its rods have to be under 4.7625 mm thick and over 136.525 mm long.\n"
    )
  })
}

test "a plate may be drawn in parts, and cut at the largest pitch and the least thickness"
    with scenarios {
  with_tool(() => {
    front = "front 1 1\nooo\no#o\nfront 1 2\no#o\no#o\n"
    top = "top\noo\n##\ntop 3 1\no\no\no\ntop 0 3\n###\n"
    write_file("parts", front + top + "left\no##\no##\nooo\n")
    expect run_command("5 -o cube --pins parts --tries 800 --pitch 1000.00000 --thickness 0.0001")
      == CommandResult {
        stdout: "The shortest route takes 8 steps, and the maze has 0 dead ends.\n"
          + "The cube is 5000.0002 mm wide. Its rods have to be under 1000 mm thick and over 8000.0002 mm long.\n",
      }
  })
}

test "a size that needs a fifth place, or is out of range, is refused" with scenarios {
  with_tool(() => {
    for option in ["--pitch", "--thickness", "--max-wall"] {
      for number in ["3.17501", "0.00001", "999.99999"] {
        expect_refusal(
          "5 {option} {number}",
          2,
          "{option} has to be a number with at most 4 decimal places (see --help)",
        )
      }

      for number in ["0.0000", "-0.0001", "1000.0001"] {
        expect_refusal(
          "5 {option} {number}",
          2,
          "{option}: has to be more than 0 and at most 1000 mm (see --help)",
        )
      }
    }
  })
}

test "the help gives the default pitch and thickness" with scenarios {
  with_tool(() => {
    help = run_command("--help").stdout
    expect help.contains("  --pitch MM        the width of a square (4.00 by default)\n")
    expect help.contains("  --thickness MM    the thickness of the material (3.00 by default)\n")
  })
}

test "the help doesn't promise another maze for every seed" with scenarios {
  with_tool(() => {
    expect run_command("--help").stdout
      .contains("  --seed N          another seed usually gives another maze (1 by default)\n")
  })
}

test "a refusal says why, and saves nothing" with scenarios {
  with_tool(() => {
    for size in [3, 6, 65] {
      expect_refusal("{size}", 2, "SIZE: has to be an odd number from 5 to 63 (see --help)")
    }

    expect_refusal(
      "5 --pitch 0",
      2,
      "--pitch: has to be more than 0 and at most 1000 mm (see --help)",
    )
    expect_refusal("5 --pins lost", 2, "--pins: \"lost\": no such file or folder")
    expect_refusal("5 --pins typo", 2, "--pins: line 2: {pins.Mistake.bad_heading.message}")
    expect_refusal(
      "5 --pins ring",
      2,
      "--pins: column 2, row 2 of the top plate would fall out, so give it a bridge",
    )
    expect_refusal("5 --pins wall", 1, "found no way for the rod to move, so pin fewer squares")
  })
}

test "a free square that's ringed by cuts is refused" with scenarios {
  with_tool(() => {
    write_file("free-ring", "left\nooo\no.o\nooo\n")
    expect_refusal(
      "7 --pins free-ring",
      2,
      "--pins: column 3, row 3 of the left plate would fall out, so give it a bridge",
    )
  })
}

test "drawings that disagree are refused at the later one's row" with scenarios {
  with_tool(() => {
    write_file("clash", "top\n#o#\n\ntop 3 2\n.\n#\n")
    expect_refusal("7 --pins clash", 2, "--pins: line 6: {pins.Mistake.conflict.message}")
  })
}

test "a drawing that's shaped with spaces is refused, with the advice to use periods"
    with scenarios {
  with_tool(
    () => expect_refusal(
      "11 --pins slash",
      2,
      "--pins: line 3: this row isn't indented like the first one of its drawing, so draw free squares as periods",
    )
  )
}

test "a gap between rows is refused, with the advice to add a heading or close it" with scenarios {
  with_tool(
    () => expect_refusal(
      each("11 --pins equals", "9 --pins run-in"),
      2,
      "--pins: line 4: there's a gap above this row, so give it a heading or take the gap out",
    )
  )
}

test "indents, empty lines and comments around a drawing change nothing" with scenarios {
  with_tool(() => {
    expect run_command("5 -o cube --pins spaced --tries 800")
      == run_command("5 -o same --pins whole --tries 800")
    expect saved("cube/panels.svg") == saved("same/panels.svg")
  })
}

test "a second pins file doesn't drop the first" with scenarios {
  with_tool(() => expect_refusal("7 --pins a --pins b", 2, "--pins was given twice (see --help)"))
}

// The options come from the help, so that this covers any that's added later.
test "an option that takes a value can't be given twice, by any of its spellings" with scenarios {
  with_tool(() => {
    var tried = List<Text>()
    for line in run_command("--help").stdout.lines() {
      usage = line.trim().cut_text("  ").0.replace(",", "")
      spellings = usage.words().filter(word => word.starts_with("-"))
      if not usage.starts_with("-") or spellings.size == usage.words().count() { continue }

      name = spellings[spellings.size - 1]
      out = if name == "--out" { "" } else { " -o cube" }
      for first in spellings {
        for second in spellings {
          for again in ["{second} 8", "{second} 9", "--trim {name}=9"] {
            expect run_command("5 {first} 8 {again}{out}") == CommandResult {
              exit_code: 2,
              stderr: "mazecut: {name} was given twice (see --help)\n",
            }
          }
        }
      }

      tried.push(name)
    }

    expect Set.of(tried).has_all(Set.of([
      "--out", "--pins", "--tries", "--seed", "--pitch", "--thickness", "--max-wall",
    ]))
    for folder in ["cube", "8", "9"] { expect read_file("{folder}/panels.svg") is none }
  })
}

test "--trim may be repeated" with scenarios {
  with_tool(() => {
    expect run_command("5 --trim -o cube --pins spaced --trim --tries 800") == CommandResult {
      stdout: "The shortest route takes 8 steps, and the maze has 0 dead ends.\n"
        + "The cube is 26 mm wide. Its rods have to be under 4 mm thick and over 38 mm long.\n"
        + "Trimming spared 0 squares.\n",
    }
  })
}

// A search of these pins would end with 1, so 3 shows that the folder was looked at first.
test "a folder with no parent is refused before the search" with scenarios {
  with_tool(() => {
    expect run_command("5 --pins wall --tries 20 -o no/such") == CommandResult {
      exit_code: 3,
      stderr: "mazecut: can't make no/such: its parent folder doesn't exist\n",
    }

    expect run_command("5 --pins wall --tries 20 -o whole/cube") == CommandResult {
      exit_code: 3,
      stderr: "mazecut: can't make whole/cube: its parent isn't a folder\n",
    }
  })
}

test "so is a folder that already exists" with scenarios {
  with_tool(() => {
    write_file("cube/notes", "An earlier design.\n")
    expect_refusal("5 --pins wall", 3, "cube already exists")
    expect saved("cube/notes") == "An earlier design.\n"
  })
}

test "bad options or pins are reported before a missing parent" with scenarios {
  with_tool(() => {
    expect run_command("5 --pitch 0 -o no/such").exit_code == 2
    expect run_command("5 --pins typo -o no/such") == CommandResult {
      exit_code: 2,
      stderr: "mazecut: --pins: line 2: {pins.Mistake.bad_heading.message}\n",
    }
  })
}

test "the help lists the limit on walls" with scenarios {
  with_tool(() => {
    expect run_command("--help").stdout
      .contains("  --max-wall MM     the longest that a wall may be (no limit by default)\n")
  })
}

test "a wall may equal the limit, which adds one line and changes nothing else" with scenarios {
  with_tool(() => {
    options = "5 --pins whole --tries 800 --pitch 3.175"
    summary = "The shortest route takes 8 steps, and the maze has 0 dead ends.\n"
    sizes = "The cube is 21.875 mm wide. Its rods have to be under 3.175 mm thick and over 31.4 mm long.\n"
    walls = "The longest walls are 6.35 mm on the front plate, 6.35 mm on the top and 6.35 mm on the left.\n"
    expect run_command("{options} -o cube --max-wall 6.35")
      == CommandResult { stdout: summary + sizes + walls }
    expect run_command("{options} -o same") == CommandResult { stdout: summary + sizes }
    expect saved("cube/panels.svg") == saved("same/panels.svg")
    expect saved("cube/solution.txt")
      == saved("same/solution.txt").replace(summary, summary + walls)
  })
}

test "a gate or a junction is left solid if the limit needs it" with scenarios {
  set_time_limit(120s)
  (options, steps, dead_ends, top) = each(
    ("--pins gate --max-wall 16", 18, 8, 16),
    ("--pins gate --max-wall 15.9999", 12, 8, 12),
    ("--pins post --max-wall 12", 12, 7, 12),
  )

  with_tool(() => {
    expect run_command("7 -o cube --tries 4000 {options}") == CommandResult {
      stdout: "The shortest route takes {steps} steps, and the maze has {dead_ends} dead ends.\n"
        + "The cube is 34 mm wide. Its rods have to be under 4 mm thick and over 54 mm long.\n"
        + "The longest walls are 8 mm on the front plate, {top} mm on the top and 8 mm on the left.\n",
    }
  })
}

test "a limit that can't be kept is refused after bad pins, and before a bad folder"
    with scenarios {
  with_tool(() => {
    expect_refusal(
      "7 --pins gate --max-wall 8",
      2,
      "--max-wall: the top plate needs at least 12 mm",
    )
    expect_refusal(
      "5 --pins typo --max-wall 1",
      2,
      "--pins: line 2: {pins.Mistake.bad_heading.message}",
    )

    for folder in ["no/such", "whole"] {
      expect run_command("15 -o {folder} --max-wall 23.9999") == CommandResult {
        exit_code: 2,
        stderr: "mazecut: --max-wall: the front plate needs at least 24 mm\n",
      }
    }
  })
}

test "if the top and the left need as much, the top is named" with scenarios {
  with_tool(() => {
    write_file("tie", "left\n#\ntop\n#\n")
    expect_refusal(
      "15 --pins tie --max-wall 27.9999",
      2,
      "--max-wall: the top plate needs at least 28 mm",
    )
  })
}

test "a search within a limit finds a slot that has to end between two junctions" with scenarios {
  with_tool(() => {
    write_file("tight", "front\n###\n###\n##.\ntop\n##.\n##.\n###\nleft\n###\n###\n..#\n")
    expect run_command("5 -o cube --pins tight --tries 800 --max-wall 1000") == CommandResult {
      stdout: "The shortest route takes 1 step, and the maze has 0 dead ends.\n"
        + "The cube is 26 mm wide. Its rods have to be under 4 mm thick and over 38 mm long.\n"
        + "The longest walls are 8 mm on the front plate, 8 mm on the top and 8 mm on the left.\n",
    }
  })
}

test "if the rod can't move within a limit, a longer one is suggested" with scenarios {
  with_tool(
    () => expect_refusal(
      "5 --pins wall --max-wall 8",
      1,
      "found no way for the rod to move, so pin fewer squares or give a longer --max-wall",
    )
  )
}

test "the help lists trimming, which takes no value" with scenarios {
  with_tool(() => {
    expect run_command("--help").stdout
      .contains("  --trim            don't cut slots that the rod never gets to\n")
    expect run_command("--trim 5 -o cube --tries 0").exit_code == 0
  })
}

test "trimming prints one more line, and only makes slots solid in the solution" with scenarios {
  set_time_limit(120s)
  (options, route, spared, count) = each(
    ("31 --tries 1000", "246 steps, and the maze has 203 dead ends", "584 squares", 584),
    ("31 --tries 0", "108 steps, and the maze has 53 dead ends", "1,026 squares", 1026),
    ("5 --pins corner --tries 1000", "6 steps, and the maze has 1 dead end", "1 square", 1),
    ("7 --pins bar --tries 1000", "8 steps, and the maze has 3 dead ends", "17 squares", 17),
  )

  with_tool(() => {
    whole = run_command("{options} -o whole-cube").stdout
    expect whole.starts_with("The shortest route takes {route}.\n")
    expect run_command("{options} --trim -o cube")
      == CommandResult { stdout: "{whole}Trimming spared {spared}.\n" }

    (before, after) = (saved("whole-cube/solution.txt"), saved("cube/solution.txt"))
    expect after.replace("#", " ") == before.replace("#", " ")
    expect after.count("#") == before.count("#") + 2 * count
  })
}

test "if trimming spares nothing, the files are as they'd be without it" with scenarios {
  with_tool(() => {
    whole = run_command("5 --pins whole --tries 800 -o same").stdout
    expect run_command("5 --pins whole --tries 800 -o cube --trim")
      == CommandResult { stdout: "{whole}Trimming spared 0 squares.\n" }
    expect saved("cube/panels.svg") == saved("same/panels.svg")
    expect saved("cube/solution.txt") == saved("same/solution.txt")
  })
}

test "trimming keeps the limit on walls, and its line comes after theirs" with scenarios {
  with_tool(() => {
    expect run_command("15 -o cube --tries 0 --seed 2 --trim --max-wall 32") == CommandResult {
      stdout: "The shortest route takes 68 steps, and the maze has 71 dead ends.\n"
        + "The cube is 66 mm wide. Its rods have to be under 4 mm thick and over 118 mm long.\n"
        + "The longest walls are 32 mm on the front plate, 32 mm on the top and 32 mm on the left.\n"
        + "Trimming spared 12 squares.\n",
    }
  })
}

test "a run that fails without trimming fails in the same way with it" with scenarios {
  (options, exit_code) = each(
    ("5 -o cube --pins wall", 1),
    ("5 -o cube --pins ring", 2),
    ("7 -o cube --pins gate --max-wall 8", 2),
    ("5 -o no/such", 3),
    ("5 -o whole", 3),
  )

  with_tool(() => {
    failed = run_command("{options} --tries 20")
    expect failed.exit_code == exit_code
    expect run_command("{options} --tries 20 --trim") == failed
    expect read_file("cube/panels.svg") is none
  })
}

test "an earlier design is never replaced" with scenarios {
  with_tool(() => {
    expect run_command("5 -o cube --tries 20").exit_code == 0
    first = saved("cube/panels.svg")
    expect run_command("7 -o cube --tries 20")
      == CommandResult { exit_code: 3, stderr: "mazecut: cube already exists\n" }
    expect saved("cube/panels.svg") == first
  })
}

test "whatever fails, both files are saved or neither is" with scenarios {
  set_time_limit(120s)
  with_tool(() => check_all_or_nothing("5 -o cube --tries 0"))
}

test "two runs into one folder don't mix their files" with scenarios {
  with_tool(() => check_concurrent("5 -o cube --tries 0", "7 -o cube --tries 0", busy: [
    "it's busy",
  ]))
}

// This has more places than the program's numbers, so it shows any that are rounded.
type Exact = Decimal(6)
type TenThousandths = Int where 1 <= it <= 10_000_000

fn exact(number: Str) -> Exact { Exact.read(number) else panic("that isn't a number") }

fn typed(length: Exact) -> Text { length.text().without_trailing_zeros() }

// Returns each distance from the sheet's left edge, and from its top, at which a cut has a corner.
fn cut_lines(svg: Str) -> (Set<Exact>, Set<Exact>) {
  var across = Set<Exact>(), down = Set<Exact>()
  for line in svg.lines() {
    points = line.strip_prefix(`<polygon stroke="red" points="`) else continue
    for point in points.trim_suffix(`"/>`).words() {
      (x, some(y)) = point.cut(',') else panic("that isn't a point")
      across.add(exact(x))
      down.add(exact(y))
    }
  }

  (across, down)
}

test "the cuts and the printed sizes are exactly at any pitch and thickness that I type" (
  pitch_count: TenThousandths,
  thickness_count: TenThousandths,
) with scenarios {
  set_time_limit(120s)
  (pitch, thickness) = (Exact.units(100 * pitch_count), Exact.units(100 * thickness_count))
  (width, rod) = (pitch * 5 + thickness * 2, pitch * 8 + thickness * 2)

  // The fingers have corners on every line of a panel's grid. There are 4 mm before each panel.
  panel_lines = [0, width] + List.filled_by(6, index => thickness + pitch * index)
  lines = List.filled_by(3, index => panel_lines.map(line => (width + 4) * index + 4 + line))
  with_tool(() => {
    ran = run_command("5 -o cube --tries 0 --pitch {typed(pitch)} --thickness {typed(thickness)}")
    expect ran.exit_code == 0
    expect ran.stdout.lines()[1]
      == "The cube is {typed(width)} mm wide. Its rods have to be under {typed(pitch)} mm thick and over {typed(rod)} mm long."

    svg = saved("cube/panels.svg")
    expect cut_lines(svg) == (Set.of(lines[0] + lines[1] + lines[2]), Set.of(lines[0] + lines[1]))
    quoted = svg.split('"').list()
    (across, down) = (quoted[3].trim_suffix("mm"), quoted[5].trim_suffix("mm"))
    expect (exact(across), exact(down)) == (width * 3 + 16, width * 2 + 12)
    expect quoted[7] == "0 0 {across} {down}"
  })
}
