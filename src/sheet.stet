// Lays the six panels out as an SVG file at their true size. Red lines are cut, and blue ones
// engraved.
import ./cube { Face }
import ./grid { GridSize }
import ./maze { Maze }
import ./millimeters { Length, Millimeters }
import ./panel { Outline, Panel }
import ./sheet_rules { Spot }

// The pitch is the width of a square, and the thickness is the material's.
pub data Dimensions { pitch: Length, thickness: Length }

// A rod has to pass through both of its panels, even when the crossing is next to one of them.
pub fn Dimensions.shortest_rod(self, size: GridSize) -> Millimeters {
  claim sheet_rules.spans_cube(size, self, result)

  @pitch * (2 * size - 2) + @thickness * 2
}

pub fn Dimensions.cube_width(self, size: GridSize) -> Millimeters { @pitch * size + @thickness * 2 }

const spacing: Millimeters = 4

// A line to engrave in one square, through points that are in tenths of its width.
pub type Mark = List<(u8, u8)>

pub const start_triangle: Mark = [(5, 2), (8, 8), (2, 8), (5, 2)]
pub const goal_cross: Mark = [(2, 2), (8, 8), (5, 5), (8, 2), (2, 8)]

pub table initial(face: Face) -> Mark {
  :front => [(7, 2), (3, 2), (3, 8), (3, 5), (6, 5)]
  :top   => [(2, 2), (8, 2), (5, 2), (5, 8)]
  :left  => [(3, 2), (3, 8), (7, 8)]
}

// One of the six panels. Each plate is above its copy for the opposite face. That one is mirrored,
// so that its engraving is on the outside once it's turned over to match.
data Placement { size: GridSize, dimensions: Dimensions, face: Face, is_mirrored: Bool }

spec fn Placement.spot(self) -> Spot {
  Spot { size: @size, dimensions: @dimensions, face: @face, is_mirrored: @is_mirrored }
}

type Hundredths = Decimal(2)
type Thousandths = Decimal(3)

// Writes two decimal places, or as many more as it takes to be exact.
fn number(length: Millimeters) -> Text {
  claim result == sheet_rules.number(length)

  // Nothing is rounded away.
  claim any places in 2..=4 {
    length.units % pow10(4 - places) == 0
      and result == fixed_point_text(length.units / pow10(4 - places), places)
  }

  if length.units % 100 == 0 { return Hundredths.units(length.units / 100).text() }
  if length.units % 10 == 0 { return Thousandths.units(length.units / 10).text() }
  length.text()
}

// Takes a point's distances from the panel's own edges.
fn Placement.point(self, across: Millimeters, down: Millimeters) -> Text {
  claim result == @spot().point(across, down)

  width = @dimensions.cube_width(@size)
  (left, top) =
    (spacing + (width + spacing) * Int(@face), spacing + (width + spacing) * Int(@is_mirrored))
  "{number(left + (if @is_mirrored { width - across } else { across }))},{number(top + down)}"
}

// The file has only numbers and fixed words, so nothing needs escaping. It's built as Text, since a
// proof can't see into Html.
pub fn svg(maze: Maze, dimensions: Dimensions) -> Text {
  claim sheet_rules.is_sheet(maze, dimensions, result)

  cube = maze.cube
  cuts = [
    Panel(cube, :front).outlines(),
    Panel(cube, :top).outlines(),
    Panel(cube, :left).outlines(),
  ]
  stride = dimensions.cube_width(cube.size) + spacing
  (across, down) = (number(spacing + stride * 3), number(spacing + stride * 2))
  text = """
    <svg xmlns="http://www.w3.org/2000/svg" width="{across}mm" height="{down}mm"
      viewBox="0 0 {across} {down}" fill="none" stroke-width="0.1">
    {panel_row(maze, dimensions, cuts, false)}{panel_row(maze, dimensions, cuts, true)}</svg>

    """
  prove text == sheet_rules.document(maze, dimensions, cuts)
  text
}

fn panel_row(
  maze: Maze,
  dimensions: Dimensions,
  cuts: [List<Outline>; 3],
  is_mirrored: Bool,
) -> Text {
  claim result == sheet_rules.panel_row(maze, dimensions, cuts, is_mirrored)

  size = maze.cube.size
  Placement { size, dimensions, face: :front, is_mirrored }.group(maze, cuts[0])
    + Placement { size, dimensions, face: :top, is_mirrored }.group(maze, cuts[1])
    + Placement { size, dimensions, face: :left, is_mirrored }.group(maze, cuts[2])
}

fn Placement.group(self, maze: Maze, outlines: [Outline]) -> Text {
  claim result == @spot().group(maze, outlines)

  var polygons = ""
  for done, outline in outlines {
    invariant polygons == outlines[..done].flat_map(earlier => @spot().cut(earlier))

    polygons.add(@cut(outline))
  }

  name = if @is_mirrored { @face.opposite } else { @face.name }
  "<g id=\"{name}\">\n{@engraving(maze)}{polygons}</g>\n"
}

fn Placement.cut(self, outline: Outline) -> Text {
  claim result == @spot().cut(outline)

  points = outline.map(at => @point(@line(at.column), @line(at.row)))
  "<polygon stroke=\"red\" points=\"{points.join(" ")}\"/>\n"
}

// Marks go on the frame, where they can't touch a slot. Each pair gives a column and a row.
fn Placement.engraving(self, maze: Maze) -> Text {
  claim result == @spot().engraving(maze)

  (start, goal, last) = (maze.start.on(@face), maze.goal.on(@face), @size - 1)
  @mark(initial(@face), 0, 0)
    + @mark(start_triangle, start.column, 0)
    + @mark(start_triangle, 0, start.row)
    + @mark(goal_cross, goal.column, last)
    + @mark(goal_cross, last, goal.row)
}

fn Placement.mark(self, mark: Mark, column: Int, row: Int) -> Text {
  claim result == @spot().mark(mark, column, row)

  points = mark.map(((x, y)) => @point(@past(column, x), @past(row, y)))
  "<polyline stroke=\"blue\" points=\"{points.join(" ")}\"/>\n"
}

// Returns how far a column or a row begins from its panel's edge. The joints are as deep as the
// material is thick.
fn Placement.line(self, index: Int) -> Millimeters {
  claim result == @spot().line(index)

  if index < 0 { return 0 }
  if index > @size { return @dimensions.cube_width(@size) }
  @dimensions.thickness + @dimensions.pitch * index
}

fn Placement.past(self, index: Int, tenths: u8) -> Millimeters {
  claim result == @spot().past(index, tenths)

  offset = (@dimensions.pitch * tenths).div_to_places(10, 2, :half_up)
    else panic("a pitch is at most 1000 mm")
  @line(index) + offset
}
