// A plate as it's cut: its slots, and a ring of finger joints that holds the cube together.
import ./cube { Cube, Face }
import ./grid { GridSize, Square, Squares }
import ./outline_check
import ./panel_rules

// The plate's squares keep their numbers, so the joints are in columns and rows -1 and `size`.
pub type Panel { pub readonly face: Face, pub readonly size: GridSize, pub readonly slots: Squares }

// The top left corner of the square in this column and row.
pub data Corner { column: Int, row: Int }

// A closed loop, with a straight cut from each corner to the next.
pub type Outline = List<Corner>

pub fn Panel.new(cube: Cube, face: Face) -> Panel {
  Panel { face, size: cube.size, slots: cube.slots(face) }
}

// Along each edge of the cube, two panels take turns. The top goes first and also has the cube's
// corners, and the front goes before the left.
pub fn Panel.is_solid(self, square: Square) -> Bool {
  claim result == panel_rules.is_material(Int(@face), @size, @slots, square.column, square.row)

  Square { column, row } = square
  if not (-1 <= column <= @size and -1 <= row <= @size) { return false }
  match (0 <= column < @size, 0 <= row < @size) {
    (true, true) => not @slots.has(square)
    (true, false) => (column % 2 == 0) == (@face is :top)
    (false, true) => (row % 2 == 0) == (@face is not :left)
    (false, false) => @face is :top
  }
}

// One side of a solid square, followed in the direction (dx, dy), with empty space on the left.
data Edge { square: Square, dx: Int, dy: Int }

fn Edge.nearby(self, ahead: Int, leftward: Int) -> Square {
  Square {
    column: @square.column + ahead * @dx + leftward * @dy,
    row: @square.row + ahead * @dy - leftward * @dx,
  }
}

fn Edge.end(self) -> Corner {
  Corner { column: @square.column + (1 + @dx + @dy) / 2, row: @square.row + (1 + @dy - @dx) / 2 }
}

// Returns the outlines in the order to cut them. The outer one is last, since the panel can shift
// once it's free of the sheet.
pub fn Panel.outlines(self) -> List<Outline> {
  claim panel_rules.cuts_out(Int(@face), @size, @slots, result)

  outlines = @trace_all().reversed()
  if not outline_check.cuts_out(self, outlines) { panic("the outlines aren't the panel's") }
  outlines
}

fn Panel.trace_all(self) -> List<Outline> {
  var outlines = List<Outline>(), traced = Set<Edge>()
  for row in -1..=@size {
    for column in -1..=@size {
      // Every outline runs along the top of some solid square.
      edge = Edge { square: Square { column, row }, dx: 1, dy: 0 }
      if @is_solid(edge.square) and not @is_solid(edge.nearby(0, 1)) and not traced.has(edge) {
        outlines.push(@trace_from(edge, edit traced))
      }
    }
  }

  outlines
}

fn Panel.trace_from(self, first: Edge, edit traced: Set<Edge>) -> Outline {
  var corners = List<Corner>(), edge = first
  while not traced.has(edge) {
    traced.add(edge)
    next = @edge_after(edge)
    if next.dx != edge.dx { corners.push(edge.end()) }
    edge = next
  }

  corners
}

// Turns right where the material ends, and left where it's in the way.
fn Panel.edge_after(self, edge: Edge) -> Edge {
  if not @is_solid(edge.nearby(1, 0)) {
    Edge { square: edge.square, dx: -edge.dy, dy: edge.dx }
  } else if @is_solid(edge.nearby(1, 1)) {
    Edge { square: edge.nearby(1, 1), dx: edge.dy, dy: -edge.dx }
  } else {
    Edge { ..edge, square: edge.nearby(1, 0) }
  }
}
