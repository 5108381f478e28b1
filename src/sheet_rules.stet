// What panels.svg has to hold for a maze. It takes only the shapes of the marks from the program.
import ./cube { Face }
import ./grid { GridSize }
import ./maze { Maze }
import ./millimeters { Millimeters }
import ./panel { Corner, Outline }
import ./panel_rules
import ./rules
import ./sheet { Dimensions, Mark, goal_cross, initial, start_triangle }

pub spec fn is_sheet(maze: Maze, dimensions: Dimensions, text: [u8]) -> Bool {
  any cuts: [List<Outline>; 3] {
    every face in 0..3 {
      panel_rules.cuts_out(face, maze.cube.size, maze.cube.plates[face], cuts[face])
    } and text == document(maze, dimensions, cuts)
  }
}

// One of the six panels. The mirrored ones are in the lower row.
pub spec data Spot { size: Int, dimensions: Dimensions, face: Face, is_mirrored: Bool }

pub spec fn width(size: Int, dimensions: Dimensions) -> Millimeters {
  dimensions.thickness + dimensions.pitch * size + dimensions.thickness
}

// True if a rod of this length reaches the outside of both its panels, wherever its middle is. A
// thin one can get as near to the frame as you like.
pub spec fn spans_cube(size: Int, dimensions: Dimensions, rod: Millimeters) -> Bool {
  (across, frame) = (width(size, dimensions), dimensions.thickness + dimensions.pitch)
  every middle: Millimeters {
    if frame <= middle <= across - frame { rod >= middle * 2 and rod >= (across - middle) * 2 }
  }
}

// Returns where the panel with this index begins, in either direction. There are 4 mm before each.
pub spec fn margin(size: Int, dimensions: Dimensions, index: Int) -> Millimeters {
  width(size, dimensions) * index + Millimeters(4) * (index + 1)
}

// Returns how far a line of the grid is from its panel's edge, which is line -1.
pub spec fn Spot.line(self, index: Int) -> Millimeters {
  @dimensions.pitch * min(max(index, 0), @size)
    + @dimensions.thickness * (Int(index >= 0) + Int(index > @size))
}

pub spec fn Spot.x(self, across: Millimeters) -> Millimeters {
  margin(@size, @dimensions, Int(@face))
    + (if @is_mirrored { width(@size, @dimensions) - across } else { across })
}

pub spec fn Spot.y(self, down: Millimeters) -> Millimeters {
  margin(@size, @dimensions, Int(@is_mirrored)) + down
}

// A number has the fewest decimal places that are exact, but at least two.
pub spec fn number(length: Millimeters) -> [u8] {
  places = if length.units % 100 == 0 { 2 } else if length.units % 10 == 0 { 3 } else { 4 }
  fixed_point_text(length.units / pow10(4 - places), places)
}

pub spec fn Spot.point(self, across: Millimeters, down: Millimeters) -> [u8] {
  number(@x(across)) + "," + number(@y(down))
}

pub spec fn Spot.cut(self, outline: [Corner]) -> [u8] {
  points = outline.map(corner => @point(@line(corner.column), @line(corner.row)))
  `<polygon stroke="red" points="` + points.join(" ") + "\"/>\n"
}

// Returns the place that's some tenths of a square past a line of the grid. Its distance from the
// line is rounded to the nearest 0.01 mm.
pub spec fn Spot.past(self, index: Int, tenths: Int) -> Millimeters {
  @line(index) + Millimeters.units((@dimensions.pitch.units * tenths + 500) / 1000 * 100)
}

pub spec fn Spot.mark(self, mark: Mark, column: Int, row: Int) -> [u8] {
  points = mark.map(point => @point(@past(column, point.0), @past(row, point.1)))
  `<polyline stroke="blue" points="` + points.join(" ") + "\"/>\n"
}

// The start's column and row are marked on the frame's first row and column, and the goal's on its
// last.
pub spec fn Spot.engraving(self, maze: Maze) -> [u8] {
  (start_column, start_row) = rules.crossing(Int(@face), maze.start)
  (goal_column, goal_row) = rules.crossing(Int(@face), maze.goal)
  @mark(initial(@face), 0, 0)
    + @mark(start_triangle, start_column, 0)
    + @mark(start_triangle, 0, start_row)
    + @mark(goal_cross, goal_column, @size - 1)
    + @mark(goal_cross, @size - 1, goal_row)
}

pub spec fn Spot.name(self) -> [u8] {
  match @face {
    :front => if @is_mirrored { "back" } else { "front" }
    :top => if @is_mirrored { "bottom" } else { "top" }
    :left => if @is_mirrored { "right" } else { "left" }
  }
}

pub spec fn Spot.group(self, maze: Maze, outlines: [Outline]) -> [u8] {
  `<g id="`
    + @name()
    + "\">\n"
    + @engraving(maze)
    + outlines.flat_map(outline => @cut(outline))
    + "</g>\n"
}

pub spec fn panel_row(
  maze: Maze,
  dimensions: Dimensions,
  cuts: [List<Outline>; 3],
  is_mirrored: Bool,
) -> [u8] {
  size = maze.cube.size
  Spot { size, dimensions, face: :front, is_mirrored }.group(maze, cuts[0])
    + Spot { size, dimensions, face: :top, is_mirrored }.group(maze, cuts[1])
    + Spot { size, dimensions, face: :left, is_mirrored }.group(maze, cuts[2])
}

// The view box has the sheet's own numbers, so one unit is a millimeter.
pub spec fn document(maze: Maze, dimensions: Dimensions, cuts: [List<Outline>; 3]) -> [u8] {
  across = number(margin(maze.cube.size, dimensions, 3))
  down = number(margin(maze.cube.size, dimensions, 2))
  `<svg xmlns="http://www.w3.org/2000/svg" width="`
    + across
    + `mm" height="`
    + down
    + "mm\"\n"
    + `  viewBox="0 0 `
    + across
    + " "
    + down
    + `" fill="none" stroke-width="0.1">`
    + "\n"
    + panel_row(maze, dimensions, cuts, false)
    + panel_row(maze, dimensions, cuts, true)
    + "</svg>\n"
}

// No cut strays into another panel, or off the sheet. Each stays 4 mm short of the next margin.
pub proof fn cuts_stay_apart(
  size: GridSize,
  dimensions: Dimensions,
  face: Face,
  is_mirrored: Bool,
  index: Int,
) {
  spec spot = Spot { size, dimensions, face, is_mirrored }
  spec x = spot.x(spot.line(index))
  spec y = spot.y(spot.line(index))
  claim 0 < margin(size, dimensions, Int(face)) <= x <= margin(size, dimensions, Int(face) + 1) - 4
  claim 0
    < margin(size, dimensions, Int(is_mirrored))
    <= y
    <= margin(size, dimensions, Int(is_mirrored) + 1) - 4
}

// Every column and row of a plate is one pitch wide, and a finger is as long as the material is
// thick.
pub proof fn squares_are_true_size(
  size: GridSize,
  dimensions: Dimensions,
  face: Face,
  is_mirrored: Bool,
  index: Int,
) {
  require -1 <= index <= size

  spec spot = Spot { size, dimensions, face, is_mirrored }
  spec wanted = if 0 <= index < size { dimensions.pitch } else { dimensions.thickness }
  claim spot.x(spot.line(index + 1)) - spot.x(spot.line(index))
    == if is_mirrored { -wanted } else { wanted }
  claim spot.y(spot.line(index + 1)) - spot.y(spot.line(index)) == wanted
}
