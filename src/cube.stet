// A cube of three slotted plates, and the positions that they allow the crossed rod.
import ./grid { GridSize, Square, Squares }

// Each plate is cut twice, for the face that it's named after and for the opposite one.
pub table Face | opposite: Str {
  front        | "back"
  top          | "bottom"
  left         | "right"
}

// Where the three rods cross. It counts from the top left corner at the back of the cube: x to the
// right, y downward and z toward the front. That way no plate is mirrored when it's seen from
// outside.
pub data Position { x: Int, y: Int, z: Int }

pub table Direction | dx: Int | dy: Int | dz: Int {
  left              | -1      | 0       | 0
  right             | 1       | 0       | 0
  up                | 0       | -1      | 0
  down              | 0       | 1       | 0
  back              | 0       | 0       | -1
  front             | 0       | 0       | 1
}

pub fn Position.step(self, direction: Direction) -> Position {
  Position { x: @x + direction.dx, y: @y + direction.dy, z: @z + direction.dz }
}

// A cell is where the slots' lattices meet, so its coordinates are all odd.
pub fn Position.is_cell(self) -> Bool { @x & @y & @z & 1 == 1 }

// Returns the square where a rod passes through this face.
pub fn Position.on(self, face: Face) -> Square {
  match face {
    :front => Square { column: @x, row: @y }
    :top => Square { column: @x, row: @z }
    :left => Square { column: @z, row: @y }
  }
}

// The axes of each face's columns and rows, where x, y and z are 0, 1 and 2.
pub const axes = [[0, 1], [0, 2], [2, 1]]

// The plates are in the order of the faces, and each is the set of squares that are cut out of it.
pub data Cube { size: GridSize, plates: [Squares; 3] }

pub fn Cube.slots(self, face: Face) -> edit Squares { @plates[Int(face)] }

pub fn Cube.allows(self, position: Position) -> Bool {
  @slots(:front).has(position.on(:front))
    and @slots(:top).has(position.on(:top))
    and @slots(:left).has(position.on(:left))
}
