// Lays the six panels out as an SVG file at their true size. Red lines are cut, and blue ones
// engraved.
import markup
import ./cube { Face }
import ./grid { GridSize, Square }
import ./maze { Maze }
import ./panel { Panel }

pub type Millimeters = Decimal(2)
pub type Length = Millimeters where 0 < it <= 1000, "has to be more than 0 and at most 1000 mm"

// The pitch is the width of a square, and the thickness is the material's.
pub data Dimensions { pitch: Length, thickness: Length }

// A rod has to pass through both of its panels, even when the crossing is next to one of them.
pub fn Dimensions.shortest_rod(self, size: GridSize) -> Millimeters {
  @pitch * (2 * size - 3) + @thickness * 2
}

pub fn Dimensions.cube_width(self, size: GridSize) -> Millimeters { @pitch * size + @thickness * 2 }

// Returns how far a column or a row begins from its panel's edge. The joints are as deep as the
// material is thick.
fn Dimensions.offset(self, size: GridSize, index: Int) -> Millimeters {
  if index < 0 { 0 } else if index > size { @cube_width(size) } else { @thickness + @pitch * index }
}

const spacing: Millimeters = 4

// A line to engrave in one square, through points that are in tenths of its width.
type Mark = List<(Int, Int)>

const start_triangle: Mark = [(5, 2), (8, 8), (2, 8), (5, 2)]
const goal_cross: Mark = [(2, 2), (8, 8), (5, 5), (8, 2), (2, 8)]

table initial(face: Face) -> Mark {
  :front => [(7, 2), (3, 2), (3, 8), (3, 5), (6, 5)]
  :top   => [(2, 2), (8, 2), (5, 2), (5, 8)]
  :left  => [(3, 2), (3, 8), (7, 8)]
}

// Marks go on the frame, where they can't touch a slot. Each pair gives a column and a row.
fn marks(maze: Maze, face: Face) -> List<(Square, Mark)> {
  (start, goal, last) = (maze.start.on(face), maze.goal.on(face), maze.cube.size - 1)
  [
    (Square { column: 0, row: 0 }, initial(face)),
    (Square { column: start.column, row: 0 }, start_triangle),
    (Square { column: 0, row: start.row }, start_triangle),
    (Square { column: goal.column, row: last }, goal_cross),
    (Square { column: last, row: goal.row }, goal_cross),
  ]
}

type Point = (Millimeters, Millimeters)

// Where a panel goes on the sheet.
data Placement { left: Millimeters, top: Millimeters, width: Millimeters, is_mirrored: Bool }

fn Placement.points_text(self, points: [Point]) -> Text {
  points
    .map(((x, y)) => "{@left + (if @is_mirrored { @width - x } else { x })},{@top + y}")
    .join(" ")
}

// Each plate is above its copy for the opposite face. That one is mirrored, so that its engraving
// is on the outside once it's turned over to match.
pub fn svg(maze: Maze, dimensions: Dimensions) -> Text {
  width = dimensions.cube_width(maze.cube.size)
  stride = width + spacing
  var groups = List<Html>()
  for row in 0..2 {
    for column, face in Face.all {
      (left, top) = (spacing + stride * column, spacing + stride * row)
      groups.push(panel_group(maze, face, dimensions, Placement {
        left,
        top,
        width,
        is_mirrored: row == 1,
      }))
    }
  }

  (across, down) = ("{spacing + stride * 3}", "{spacing + stride * 2}")
  document: Html = """
    <svg xmlns="http://www.w3.org/2000/svg" width="{across}mm" height="{down}mm"
      viewBox="0 0 {across} {down}" fill="none" stroke-width="0.1">
    {groups}</svg>

    """
  document.text()
}

fn panel_group(maze: Maze, face: Face, dimensions: Dimensions, placement: Placement) -> Html {
  size = maze.cube.size
  var lines = List<Html>()
  for (square, mark) in marks(maze, face) {
    (left, top) = (dimensions.offset(size, square.column), dimensions.offset(size, square.row))
    points =
      mark.map(((x, y)) => (left + tenths(dimensions.pitch, x), top + tenths(dimensions.pitch, y)))
    lines.push("<polyline stroke=\"blue\" points=\"{placement.points_text(points)}\"/>\n")
  }

  for outline in Panel(maze.cube, face).outlines() {
    points =
      outline.map(at => (dimensions.offset(size, at.column), dimensions.offset(size, at.row)))
    lines.push("<polygon stroke=\"red\" points=\"{placement.points_text(points)}\"/>\n")
  }

  name = if placement.is_mirrored { face.opposite } else { face.name }
  "<g id=\"{name}\">\n{lines}</g>\n"
}

fn tenths(whole: Millimeters, count: Int) -> Millimeters { (whole * count).div(10, :half_up) }
