// mazecut SIZE --out FOLDER
//
// Designs a three-plate cube maze, and saves its cutting outlines and its solution.
import cli
import file_trees
import io
import system
import ./grid { GridSize }
import ./maze { Maze }
import ./pins { Pins }
import ./search
import ./sheet { Dimensions, Length, Millimeters }
import ./solution

// Designs a cube maze of three slotted plates, each SIZE squares wide. SIZE is odd, from 5 to 63.
data Options {
  size: GridSize,
  out: cli.File,            // a new folder, for panels.svg and solution.txt
  pins: cli.File?,          // decorations to keep as they're drawn
  tries: Size = 1_000_000,  // how many slot changes to test
  seed: Int = 1,            // another seed gives another maze
  pitch: Length = 4,        // the width of a square
  thickness: Length = 3,    // the thickness of the material
}

Options is cli.Cli {
  size as "SIZE", out as "-o --out FOLDER", pitch as "--pitch MM", thickness as "--thickness MM"
}

const no_maze: u8 = 1
const bad_input: u8 = 2
const not_saved: u8 = 3

fn read_pins(options: Options) -> Pins {
  file = options.pins else return Pins.blank(options.size)
  Pins.parse(options.size, io.read_text(file.path()))
}

// The folder appears whole or not at all, so outlines never sit beside another maze's solution.
fn save(folder: Path, maze: Maze, dimensions: Dimensions) {
  options = system.TreeOptions { max_total_bytes: Size.largest(), mode: 0o666 }
  file_trees.save_tree_with(folder, options, (edit tree) => {
    tree.add_file("panels.svg", add => add(sheet.svg(maze, dimensions)))
    tree.add_file("solution.txt", add => add(solution.page(maze)))
  })
}

fn in_millimeters(length: Millimeters) -> Text { "{length.text().without_trailing_zeros()} mm" }

fn print_summary(maze: Maze, dimensions: Dimensions) {
  width = in_millimeters(dimensions.cube_width(maze.cube.size))
  slot = in_millimeters(dimensions.pitch)
  rod = in_millimeters(dimensions.shortest_rod(maze.cube.size))
  Console.print(solution.summary(maze))
  Console.print(
    "The cube is {width} wide. Its rods have to be under {slot} thick and over {rod} long."
  )
}

fn main() -> u8 {
  // The maze that's saved was checked against the decorations that were read.
  claim before save(_, saved, _) {
    any read_pins(_) returned drawn { saved.pins == drawn }
  }

  options = cli.read<Options>("mazecut") catch e { return cli.report(e) }
  pins = read_pins(options) catch e { return io.report(bad_input, "mazecut: --pins: {e}") }

  // Saving would refuse this too, but only after the search.
  folder = options.out.path()
  is_taken = io.exists(folder) catch e { return io.report(not_saved, "mazecut: {e}") }
  if is_taken {
    return io.report(not_saved, "mazecut: {options.out} already exists")
  }

  best = search.best_maze(pins, options.tries, options.seed) else return io.report(
    no_maze,
    "mazecut: found no way for the rod to move, so pin fewer squares",
  )
  maze = Maze(pins, best) catch flaw { panic("the search proposed a bad maze: {flaw}") }
  dimensions = Dimensions { pitch: options.pitch, thickness: options.thickness }
  save(folder, maze, dimensions) catch e {
    return io.report(not_saved, "mazecut: couldn't save {options.out}: {e}")
  }

  print_summary(maze, dimensions)
  0
}
