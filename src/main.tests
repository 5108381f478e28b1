import server/scenarios {
  CommandResult, check_all_or_nothing, check_concurrent, read_file, run_command, write_file,
}
import ./samples { corridor_pins }

fn with_tool(scene: fn()) { scenarios.run(main, autostart: false, scene) }

// The machine has one file, whose name is `pins`.
fn with_pins(text: Str, scene: fn()) {
  scenarios.run(main, autostart: false, files: [("pins", text)], scene)
}

fn saved(path: Str) -> Text { read_file(path) else panic("it wasn't saved") }

fn refusal(exit_code: u8, message: Str) -> CommandResult {
  CommandResult { exit_code, stderr: "mazecut: {message}\n" }
}

fn expect_refusal(arguments: Str, exit_code: u8, message: Str) {
  expect run_command("{arguments} --tries 20 -o cube") == refusal(exit_code, message)
  expect read_file("cube/panels.svg") is none
}

fn route_line(steps: Str, dead_ends: Str) -> Text {
  "The shortest route takes {steps}, and the maze has {dead_ends}.\n"
}

fn size_line(width: Str, slot: Str, rod: Str) -> Text {
  "The cube is {width} mm wide. Its rods have to be under {slot} mm thick and over {rod} mm long.\n"
}

fn wall_line(front: Str, top: Str, left: Str) -> Text {
  "The longest walls are {front} mm on the front plate, {top} mm on the top and {left} mm on the left.\n"
}

// What's printed for `corridor_pins`. The whole summary is for the default pitch and thickness.
const corridor_route = route_line("8 steps", "0 dead ends")
const corridor_summary = corridor_route + size_line("26", "4", "38")

// The rod fits nowhere in these, so a run that gets as far as the search ends with 1.
const solid_top = "top\n###\n###\n###"

// ---- Making a maze

test "it saves the outlines and the solution" with scenarios {
  with_pins(corridor_pins, () => {
    expect run_command("5 -o cube --pins pins --tries 800 --pitch 5.5 --thickness 2")
      == CommandResult { stdout: corridor_route + size_line("31.5", "5.5", "48") }
    expect saved("cube/solution.txt").starts_with(corridor_route)
    expect saved("cube/panels.svg").count("<polygon") == 12
  })
}

test "if the rod can't move, it says so and saves nothing" with scenarios {
  message = "found no way for the rod to move, so pin fewer squares"
  with_pins(solid_top, () => expect_refusal("5 --pins pins", 1, message))
}

// ---- Options

test "the help gives the options' meanings and defaults" with scenarios {
  line = each(
    "  --seed N          another seed usually gives another maze (1 by default)\n",
    "  --pitch MM        the width of a square (4.00 by default)\n",
    "  --thickness MM    the thickness of the material (3.00 by default)\n",
    "  --max-wall MM     the longest that a wall may be (no limit by default)\n",
    "  --trim            don't cut slots that the rod never gets to\n",
  )

  with_tool(() => { expect run_command("--help").stdout.contains(line) })
}

test "a size that's even or out of range is refused" with scenarios {
  with_tool(() => {
    for size in [3, 6, 65] {
      expect_refusal("{size}", 2, "SIZE: has to be an odd number from 5 to 63 (see --help)")
    }
  })
}

// The options come from the help, so that this covers any that's added later.
test "an option that takes a value can't be given twice, by any of its spellings" with scenarios {
  with_tool(() => {
    var tried = List<Text>()
    for line in run_command("--help").stdout.lines() {
      usage = line.trim().cut_text("  ").0.replace(",", "")
      spellings = usage.words().filter(word => word.starts_with("-"))
      if not usage.starts_with("-") or spellings.size == usage.words().count() { continue }

      name = spellings[spellings.size - 1]
      out = if name == "--out" { "" } else { " -o cube" }
      for first in spellings {
        for second in spellings {
          for again in ["{second} 8", "{second} 9", "--trim {name}=9"] {
            expect run_command("5 {first} 8 {again}{out}")
              == refusal(2, "{name} was given twice (see --help)")
          }
        }
      }

      tried.push(name)
    }

    expect Set.of(tried).has_all(Set.of([
      "--out", "--pins", "--tries", "--seed", "--pitch", "--thickness", "--max-wall",
    ]))
    for folder in ["cube", "8", "9"] { expect read_file("{folder}/panels.svg") is none }
  })
}

test "a second pins file doesn't drop the first" with scenarios {
  with_tool(() => {
    write_file("front-dot", "front\n#\n")
    write_file("top-dot", "top\n#\n")
    expect_refusal("7 --pins front-dot --pins top-dot", 2, "--pins was given twice (see --help)")
  })
}

// ---- Millimeters

test "sixteenths of an inch are exact" with scenarios {
  with_pins(corridor_pins, () => {
    expect run_command("5 -o eighth --pins pins --tries 800 --pitch 3.175 --thickness 3.175")
      == CommandResult { stdout: corridor_route + size_line("22.225", "3.175", "31.75") }
    expect saved("eighth/panels.svg").contains(`width="82.675mm" height="56.45mm"`)
    expect run_command("15 -o odd --tries 0 --pitch 4.7625 --thickness 1.5875").stdout
      .ends_with(size_line("74.6125", "4.7625", "136.525"))
  })
}

test "a length that needs a fifth place, or is out of range, is refused" with scenarios {
  with_tool(() => {
    for option in ["--pitch", "--thickness", "--max-wall"] {
      for number in ["3.17501", "0.00001", "999.99999"] {
        expect_refusal(
          "5 {option} {number}",
          2,
          "{option} has to be a number with at most 4 decimal places (see --help)",
        )
      }

      for number in ["0", "0.0000", "-0.0001", "1000.0001"] {
        expect_refusal(
          "5 {option} {number}",
          2,
          "{option}: has to be more than 0 and at most 1000 mm (see --help)",
        )
      }
    }
  })
}

// This has more places than the program's numbers, so it shows any that are rounded.
type Exact = Decimal(6)
type TenThousandths = Int where 1 <= it <= 10_000_000

fn exact(number: Str) -> Exact { Exact.read(number) else panic("that isn't a number") }

fn typed(length: Exact) -> Text { length.text().without_trailing_zeros() }

// Returns each distance from the sheet's left edge, and from its top, at which a cut has a corner.
fn cut_lines(svg: Str) -> (Set<Exact>, Set<Exact>) {
  var across = Set<Exact>(), down = Set<Exact>()
  for line in svg.lines() {
    points = line.strip_prefix(`<polygon stroke="red" points="`) else continue
    for point in points.trim_suffix(`"/>`).words() {
      (x, some(y)) = point.cut(',') else panic("that isn't a point")
      across.add(exact(x))
      down.add(exact(y))
    }
  }

  (across, down)
}

test "the cuts and the printed sizes are exactly at any pitch and thickness that I type" (
  pitch_count: TenThousandths,
  thickness_count: TenThousandths,
) with scenarios {
  set_time_limit(120s)
  (pitch, thickness) = (Exact.units(100 * pitch_count), Exact.units(100 * thickness_count))
  (width, rod) = (pitch * 5 + thickness * 2, pitch * 8 + thickness * 2)

  // The fingers have corners on every line of a panel's grid. There are 4 mm before each panel.
  panel_lines = [0, width] + List.filled_by(6, index => thickness + pitch * index)
  lines = List.filled_by(3, index => panel_lines.map(line => (width + 4) * index + 4 + line))
  with_tool(() => {
    ran = run_command("5 -o cube --tries 0 --pitch {typed(pitch)} --thickness {typed(thickness)}")
    expect ran.exit_code == 0
    expect ran.stdout.lines()[1] + "\n" == size_line(typed(width), typed(pitch), typed(rod))

    svg = saved("cube/panels.svg")
    expect cut_lines(svg) == (Set.of(lines[0] + lines[1] + lines[2]), Set.of(lines[0] + lines[1]))
    quoted = svg.split('"').list()
    (across, down) = (quoted[3].trim_suffix("mm"), quoted[5].trim_suffix("mm"))
    expect (exact(across), exact(down)) == (width * 3 + 16, width * 2 + 12)
    expect quoted[7] == "0 0 {across} {down}"
  })
}

// ---- Pins files

// This is `corridor_pins`, from several Windows files.
const joined_corridor = "\u{feff}front\r\nooo\r\no#o\r\no#o\r\n"
  + "\u{feff}top\r\nooo\r\n\u{feff}##o\r\n##o\r\n\u{feff}\r\n"
  + "\u{feff}// The last plate.\r\nleft\r\no##\r\no##\r\nooo\r\n"

// So is this, with indents, empty lines and comments wherever they're allowed.
const spaced_corridor = "// Three plates.\r\n\r\n front\r\n\r\n// Its rows.\r\n"
  + "    ooo  \r\n\u{feff}    o#o // A post.\r\n    o#o\r\n   \r\n// Next.\r\n"
  + "\ttop\r\nooo\r\n##o\r\n##o\r\nleft\r\n\to##\r\n\to##\r\n\tooo\r\n\r\n// The end"

fn expect_same_as_corridor(text: Str) {
  write_file("corridor", corridor_pins)
  write_file("other", text)
  made = CommandResult { stdout: corridor_summary }
  expect run_command("5 -o cube --pins other --tries 800") == made
  expect run_command("5 -o same --pins corridor --tries 800") == made
  expect saved("cube/panels.svg") == saved("same/panels.svg")
}

test "joined pins files give the maze that one file does" with scenarios {
  with_tool(() => expect_same_as_corridor(joined_corridor))
}

test "indents, empty lines and comments around a drawing change nothing" with scenarios {
  with_tool(() => expect_same_as_corridor(spaced_corridor))
}

test "a plate may be drawn in parts, and cut at the largest pitch and the least thickness"
    with scenarios {
  front = "front 1 1\nooo\no#o\nfront 1 2\no#o\no#o\n"
  top = "top\noo\n##\ntop 3 1\no\no\no\ntop 0 3\n###\n"
  with_pins(front + top + "left\no##\no##\nooo\n", () => {
    expect run_command("5 -o cube --pins pins --tries 800 --pitch 1000.00000 --thickness 0.0001")
      == CommandResult { stdout: corridor_route + size_line("5000.0002", "1000", "8000.0002") }
  })
}

test "a pins file that's missing is refused" with scenarios {
  with_tool(() => expect_refusal("5 --pins lost", 2, "--pins: \"lost\": no such file or folder"))
}

const misspelled_heading = "\nfrnt\no"
const heading_refusal = "--pins: line 2: {pins.Mistake.bad_heading.message}"

test "a bad heading is refused with its line" with scenarios {
  with_pins(misspelled_heading, () => expect_refusal("5 --pins pins", 2, heading_refusal))
}

test "drawings that disagree are refused at the later one's row" with scenarios {
  message = "--pins: line 6: {pins.Mistake.conflict.message}"
  with_pins("top\n#o#\n\ntop 3 2\n.\n#\n", () => expect_refusal("7 --pins pins", 2, message))
}

test "a solid or a free square that's ringed by cuts is refused with its place" with scenarios {
  (size, ring, place) = each(
    (5, "top\nooo\no#o\nooo", "column 2, row 2 of the top"),
    (7, "left\nooo\no.o\nooo\n", "column 3, row 3 of the left"),
  )

  message = "--pins: {place} plate would fall out, so give it a bridge"
  with_pins(ring, () => expect_refusal("{size} --pins pins", 2, message))
}

test "a drawing that's shaped with spaces is refused, with the advice to use periods"
    with scenarios {
  slash = "front\n    #o#\n   #o#\n  #o#\n #o#\n#o#\n"
  message = "--pins: line 3: this row isn't indented like the first one of its drawing, "
    + "so draw free squares as periods"
  with_pins(slash, () => expect_refusal("11 --pins pins", 2, message))
}

test "a gap between rows is refused, with the advice to add a heading or close it" with scenarios {
  (size, text) = each((11, "front\n#ooo#\n     \n#ooo#\n"), (9, "front\n###\n// The endtop\n#o#\n"))
  message = "--pins: line 4: there's a gap above this row, so give it a heading or take the gap out"
  with_pins(text, () => expect_refusal("{size} --pins pins", 2, message))
}

// ---- A limit on the walls

// The one free square is a gate on the top, which the wall beside it needs if the limit is tight.
const gate_pins = "front\no#ooo\no#o##\nooooo\no#o##\no#ooo\n"
  + "top\no#o.o\no###o\nooooo\no#o##\no#ooo\n"
  + "left\nooo#o\n##o#o\nooooo\no#o##\no#ooo\n"

// The top's middle square is nearest to the frame by way of a junction.
const post_pins = "front\no#o#o\no#o#o\nooooo\no#o#o\no#o#o\n"
  + "top\no#.#o\no#.#o\noo#oo\nooo##\nooooo\n"
  + "left\nooo#o\n##o#o\nooooo\no#o#o\no#o#o\n"

test "a wall may equal the limit, which adds one line and changes nothing else" with scenarios {
  with_pins(corridor_pins, () => {
    options = "5 --pins pins --tries 800 --pitch 3.175"
    summary = corridor_route + size_line("21.875", "3.175", "31.4")
    walls = wall_line("6.35", "6.35", "6.35")
    expect run_command("{options} -o cube --max-wall 6.35")
      == CommandResult { stdout: summary + walls }
    expect run_command("{options} -o same") == CommandResult { stdout: summary }
    expect saved("cube/panels.svg") == saved("same/panels.svg")
    expect saved("cube/solution.txt")
      == saved("same/solution.txt").replace(corridor_route, corridor_route + walls)
  })
}

test "a gate or a junction is left solid if the limit needs it" with scenarios {
  set_time_limit(120s)
  (text, limit, steps, dead_ends, top) = each(
    (gate_pins, "16", "18 steps", "8 dead ends", "16"),
    (gate_pins, "15.9999", "12 steps", "8 dead ends", "12"),
    (post_pins, "12", "12 steps", "7 dead ends", "12"),
  )

  with_pins(text, () => {
    expect run_command("7 -o cube --tries 4000 --pins pins --max-wall {limit}") == CommandResult {
      stdout: route_line(steps, dead_ends) + size_line("34", "4", "54") + wall_line("8", top, "8"),
    }
  })
}

test "a search within a limit finds a slot that has to end between two junctions" with scenarios {
  with_pins("front\n###\n###\n##.\ntop\n##.\n##.\n###\nleft\n###\n###\n..#\n", () => {
    route = route_line("1 step", "0 dead ends")
    expect run_command("5 -o cube --pins pins --tries 800 --max-wall 1000")
      == CommandResult { stdout: route + size_line("26", "4", "38") + wall_line("8", "8", "8") }
  })
}

test "a limit that can't be kept is refused, with the plate that needs the most" with scenarios {
  message = "--max-wall: the top plate needs at least 12 mm"
  with_pins(gate_pins, () => expect_refusal("7 --pins pins --max-wall 8", 2, message))
}

test "if the top and the left need as much, the top is named" with scenarios {
  tie = "left\n#\ntop\n#\n"
  message = "--max-wall: the top plate needs at least 28 mm"
  with_pins(tie, () => expect_refusal("15 --pins pins --max-wall 27.9999", 2, message))
}

test "if the rod can't move within a limit, a longer one is suggested" with scenarios {
  message = "found no way for the rod to move, so pin fewer squares or give a longer --max-wall"
  with_pins(solid_top, () => expect_refusal("5 --pins pins --max-wall 8", 1, message))
}

// ---- Trimming

test "--trim takes no value, and may be repeated" with scenarios {
  with_pins(spaced_corridor, () => {
    expect run_command("--trim 5 -o blank --tries 0").exit_code == 0
    expect run_command("5 --trim -o cube --pins pins --trim --tries 800")
      == CommandResult { stdout: corridor_summary + "Trimming spared 0 squares.\n" }
  })
}

test "trimming prints one more line, and only makes slots solid in the solution" with scenarios {
  set_time_limit(120s)
  (options, steps, dead_ends, spared, count) = each(
    ("31 --tries 1000", "246 steps", "203 dead ends", "584 squares", 584),
    ("31 --tries 0", "108 steps", "53 dead ends", "1,026 squares", 1026),
    ("5 --pins corner --tries 1000", "6 steps", "1 dead end", "1 square", 1),
    ("7 --pins bar --tries 1000", "8 steps", "3 dead ends", "17 squares", 17),
  )

  with_tool(() => {
    write_file("corner", "top 1 2\n#\ntop 2 1\n#\n")
    write_file("bar", "front\n" + "..#..\n".repeat(5))
    whole = run_command("{options} -o whole").stdout
    expect whole.starts_with(route_line(steps, dead_ends))
    expect run_command("{options} --trim -o cube")
      == CommandResult { stdout: "{whole}Trimming spared {spared}.\n" }

    (before, after) = (saved("whole/solution.txt"), saved("cube/solution.txt"))
    expect after.replace("#", " ") == before.replace("#", " ")
    expect after.count("#") == before.count("#") + 2 * count
  })
}

test "if trimming spares nothing, the files are as they'd be without it" with scenarios {
  with_pins(corridor_pins, () => {
    whole = run_command("5 --pins pins --tries 800 -o same").stdout
    expect run_command("5 --pins pins --tries 800 -o cube --trim")
      == CommandResult { stdout: "{whole}Trimming spared 0 squares.\n" }
    expect saved("cube/panels.svg") == saved("same/panels.svg")
    expect saved("cube/solution.txt") == saved("same/solution.txt")
  })
}

test "trimming keeps the limit on walls, and its line comes after theirs" with scenarios {
  with_tool(() => {
    expect run_command("15 -o cube --tries 0 --seed 2 --trim --max-wall 32") == CommandResult {
      stdout: route_line("68 steps", "71 dead ends")
        + size_line("66", "4", "118")
        + wall_line("32", "32", "32")
        + "Trimming spared 12 squares.\n",
    }
  })
}

test "a run that fails without trimming fails in the same way with it" with scenarios {
  (options, exit_code) = each(
    ("5 -o cube --pins solid", 1),
    ("5 -o cube --pins ring", 2),
    ("7 -o cube --pins gate --max-wall 8", 2),
    ("5 -o no/such", 3),
    ("5 -o ring", 3),
  )

  with_tool(() => {
    write_file("solid", solid_top)
    write_file("ring", "top\nooo\no#o\nooo")
    write_file("gate", gate_pins)
    failed = run_command("{options} --tries 20")
    expect failed.exit_code == exit_code
    expect run_command("{options} --tries 20 --trim") == failed
    expect read_file("cube/panels.svg") is none
  })
}

// ---- Which of several troubles is reported

test "bad options or pins are reported before a limit or a missing parent" with scenarios {
  with_pins(misspelled_heading, () => {
    expect run_command("5 --pitch 0 -o no/such").exit_code == 2
    expect run_command("5 --pins pins -o no/such") == refusal(2, heading_refusal)
    expect_refusal("5 --pins pins --max-wall 1", 2, heading_refusal)
  })
}

test "a limit that can't be kept is reported before a bad folder" with scenarios {
  with_tool(() => {
    write_file("taken", "A plain file.\n")
    for folder in ["no/such", "taken"] {
      expect run_command("15 -o {folder} --max-wall 23.9999")
        == refusal(2, "--max-wall: the front plate needs at least 24 mm")
    }
  })
}

test "a folder with no parent is refused before the search" with scenarios {
  with_pins(solid_top, () => {
    expect run_command("5 --pins pins --tries 20 -o no/such")
      == refusal(3, "can't make no/such: its parent folder doesn't exist")
    expect run_command("5 --pins pins --tries 20 -o pins/cube")
      == refusal(3, "can't make pins/cube: its parent isn't a folder")
  })
}

test "so is a folder that already exists" with scenarios {
  with_pins(solid_top, () => {
    write_file("cube/notes", "An earlier design.\n")
    expect_refusal("5 --pins pins", 3, "cube already exists")
    expect saved("cube/notes") == "An earlier design.\n"
  })
}

// ---- Saving

test "an earlier design is never replaced" with scenarios {
  with_tool(() => {
    expect run_command("5 -o cube --tries 20").exit_code == 0
    first = saved("cube/panels.svg")
    expect run_command("7 -o cube --tries 20") == refusal(3, "cube already exists")
    expect saved("cube/panels.svg") == first
  })
}

test "whatever fails, both files are saved or neither is" with scenarios {
  set_time_limit(120s)
  with_tool(() => check_all_or_nothing("5 -o cube --tries 0"))
}

test "two runs into one folder don't mix their files" with scenarios {
  with_tool(() => check_concurrent("5 -o cube --tries 0", "7 -o cube --tries 0", busy: [
    "it's busy",
  ]))
}
