// mazecut SIZE --out FOLDER
//
// Designs a three-plate cube maze, and saves its cutting outlines and its solution.
import cli
import file_trees
import io
import system
import unix { FileInfo }
import ./grid { GridSize }
import ./maze { Maze }
import ./millimeters { Length, in_millimeters }
import ./pin_rules
import ./pins { Pins }
import ./rules
import ./search
import ./sheet { Dimensions }
import ./sheet_rules
import ./solution
import ./solution_rules
import ./walls { WallLimit }

// Designs a cube maze of three slotted plates, each SIZE squares wide. SIZE is odd, from 5 to 63.
data Options {
  size: GridSize,
  out: cli.File,            // a new folder, for panels.svg and solution.txt
  pins: cli.File?,          // decorations to keep as they're drawn
  tries: Size = 1_000_000,  // how many slot changes to test
  seed: Int = 1,            // another seed usually gives another maze
  pitch: Length?,           // the width of a square (4.00 by default)
  thickness: Length?,       // the thickness of the material (3.00 by default)
  max_wall: Length?,        // the longest that a wall may be (no limit by default)
  trim: Bool,               // don't cut slots that the rod never gets to
}

Options is cli.Cli {
  size as "SIZE",
  out as "-o --out FOLDER",
  pitch as "--pitch MM",
  thickness as "--thickness MM",
  max_wall as "--max-wall MM"
}

// As the options' own defaults, these would have four decimal places in the help.
const default_pitch: Length = 4
const default_thickness: Length = 3

fn Options.dimensions(self) -> Dimensions {
  Dimensions { pitch: @pitch else default_pitch, thickness: @thickness else default_thickness }
}

// Why a run ended without saving a maze.
type Failure { exit_code: u8, message: LogLine }

fn no_maze(message: LogLine) -> Failure { Failure { exit_code: 1, message } }
fn bad_input(message: LogLine) -> Failure { Failure { exit_code: 2, message } }
fn not_saved(message: LogLine) -> Failure { Failure { exit_code: 3, message } }

fn main() -> u8 {
  // With --trim, it prints how many of the found maze's cut squares are solid in the saved one.
  claim if result == 0 {
    after cli.read<Options>(_, _, _, _, _) returned options {
      if options.trim {
        any Maze.new(_, _, _) returned found {
          any save(_, saved, _) returned _ {
            any Console.print(line) returned _ { line == solution_rules.spared(found, saved) }
          }
        }
      }
    }
  }

  // Apart from --help, exit code 0 means that a maze was saved where it was asked for.
  claim if result == 0 {
    after cli.read<Options>(_, _, _, _, _) returned options {
      any save(folder, _, _) returned _ { folder == options.out.path() }
    }
  }

  options = cli.read<Options>("mazecut", reject_repeats: true) catch e { return cli.report(e) }
  run(options) catch e { return io.report(e.exit_code, "mazecut: {e.message}") }
  0
}

fn run(options: Options) {
  dimensions = options.dimensions()
  limit = options.max_wall.map(length => WallLimit { length, pitch: dimensions.pitch })
  pins = read_pins(options) catch e { fail bad_input("--pins: {e}") }
  check_limit(limit, pins)
  check_folder(options)

  found = find_maze(pins, options.tries, options.seed, limit)
  maze = if options.trim { found.trimmed() } else { copy found }
  proof pin_rules.maze_keeps_drawings(maze)

  save(options.out.path(), maze, dimensions) catch e {
    fail not_saved("couldn't save {options.out}: {e}")
  }

  print_summary(maze, dimensions, if options.trim { found } else { none })
}

fn read_pins(options: Options) -> Pins {
  claim if succeeds {
    every io.read_text(_) returned text { pin_rules.hides_no_line(pin_rules.lines_of(text)) }
  }

  claim if succeeds {
    every io.read_text(_) returned text { pin_rules.keeps_places(pin_rules.lines_of(text)) }
  }

  claim if succeeds { result.size == options.size }
  claim if succeeds and options.pins is some(named) {
    any io.read_text(path) returned text {
      path == named.path() and pin_rules.is_reading_of(result, text)
    }
  }

  file = options.pins else return Pins.blank(options.size)
  Pins.parse(options.size, io.read_text(file.path()))
}

fn check_limit(limit: WallLimit?, pins: Pins) {
  need = limit?.unmet_need(pins) else return
  least = system.unquoted_line(in_millimeters(need.length))
  fail bad_input("--max-wall: the {need.face.name} plate needs at least {least}")
}

// Saving would refuse these too, but only after the search.
fn check_folder(options: Options) {
  folder = options.out.path()
  is_taken = io.exists(folder) catch e { fail not_saved("{e}") }
  if is_taken { fail not_saved("{options.out} already exists") }

  // The limits don't let io.stat see the parent. This opens it for the folder's name alone.
  if FileInfo.open_parent(folder, :read) is :failed(reason) {
    fail not_saved("can't make {options.out}: {parent_problem(reason)}")
  }
}

fn parent_problem(reason: system.FsError) -> LogLine {
  match reason {
    :missing => "its parent folder doesn't exist"
    :not_folder => "its parent isn't a folder"
    else => "{reason}"
  }
}

fn find_maze(pins: Pins, tries: Size, seed: Int, limit: WallLimit?) -> Maze {
  best = search.best_maze(pins, tries, seed, limit?.most_steps()) else {
    or_else: LogLine = if limit is none { "" } else { " or give a longer --max-wall" }
    fail no_maze("found no way for the rod to move, so pin fewer squares{or_else}")
  }

  Maze(pins, best, limit) catch flaw { panic("the search proposed a bad maze: {flaw}") }
}

// The folder appears whole or not at all, so outlines never sit beside another maze's solution.
fn save(folder: Path, maze: Maze, dimensions: Dimensions) {
  // Both files are about this one maze.
  claim before add_file(_, name, text) {
    (name == "panels.svg" and sheet_rules.is_sheet(maze, dimensions, text))
      or (name == "solution.txt" and solution_rules.is_solution(maze, text))
  }

  claim never uses files except [file_trees.save_tree_with, add_file]
  claim if succeeds { file_trees.save_tree_with(to: folder) returned _ }

  // Making the sheet checks its outlines, which has to come before the disk is touched.
  (panels, page) = (sheet.svg(maze, dimensions), solution.page(maze))
  options = system.TreeOptions { max_total_bytes: Size.largest(), mode: 0o666 }
  file_trees.save_tree_with(folder, options, (edit tree) => {
    claim if succeeds {
      add_file(name: "panels.svg") returned _ and add_file(name: "solution.txt") returned _
    }

    add_file(edit tree, "panels.svg", panels)
    add_file(edit tree, "solution.txt", page)
  })
}

// A claim can't ask what `add` is given, so this is only tested.
fn add_file(edit tree: file_trees.TreeWriter, name: Str, text: Str) {
  tree.add_file(name, add => add(text))
}

// `untrimmed` is the maze that was found, if this one is a trimming of it.
fn print_summary(maze: Maze, dimensions: Dimensions, untrimmed: read Maze?) {
  claim any Console.print(line) returned _ { line == solution_rules.summary(maze) }
  claim if maze.walls is some(walls) {
    any Console.print(line) returned _ { line == solution_rules.longest_walls(walls) }
  }

  claim if untrimmed is some(whole) {
    any Console.print(line) returned _ { line == solution_rules.spared(whole, maze) }
  }

  width = in_millimeters(dimensions.cube_width(maze.cube.size))
  slot = in_millimeters(dimensions.pitch)
  rod = in_millimeters(dimensions.shortest_rod(maze.cube.size))
  Console.print(solution.summary(maze))
  Console.print(
    "The cube is {width} wide. Its rods have to be under {slot} thick and over {rod} long."
  )

  if maze.walls is some(walls) { Console.print(solution.longest_walls(walls)) }
  if untrimmed is some(whole) { Console.print(solution.spared(whole, maze)) }
}

// The rules below are claims of main too. They tie the options to the files that are saved.

// Nothing else writes a file.
claim never uses files except [files.read, save]

// There's no search until the folder's parent has been found, and no save without a search.
claim before search.best_maze(_, _, _, _) {
  any cli.read<Options>(_, _, _, _, _) returned options {
    any FileInfo.open_parent(path, _) returned :ok(_) { path == options.out.path() }
  }
}

claim before save(_, _, _) { search.best_maze called }

// The maze that's saved was checked against the decorations that were read.
claim before save(_, saved, _) {
  any read_pins(_) returned drawn { saved.pins == drawn }
}

// It has the size that was asked for, and every square that the pins file draws.
claim before save(_, saved, dimensions) {
  any cli.read<Options>(_, _, _, _, _) returned options {
    saved.cube.size == options.size
      and dimensions.pitch == (options.pitch else default_pitch)
      and dimensions.thickness == (options.thickness else default_thickness)
      and if options.pins is some(file) {
        any io.read_text(path) returned text {
          path == file.path() and pin_rules.keeps_drawings(saved.cube, text)
        }
      }
  }
}

// Its walls were measured just if there's a limit, against that and at the pitch that's cut.
claim before save(_, saved, dimensions) {
  any cli.read<Options>(_, _, _, _, _) returned options {
    saved.walls?.limit.length == options.max_wall
      and if saved.walls is some(walls) { walls.limit.pitch == dimensions.pitch }
  }
}

// The counts and the walls that are printed are the saved maze's.
claim before print_summary(shown, _, _) {
  any save(_, saved, _) returned _ { identical(saved, shown) }
}

// With --trim, it's a trimming of the maze that was found, and otherwise it's that very maze.
claim before save(_, saved, _) {
  any cli.read<Options>(_, _, _, _, _) returned options {
    any Maze.new(_, _, _) returned found {
      if options.trim { rules.is_trimming_of(saved, found) } else { identical(saved, found) }
    }
  }
}
