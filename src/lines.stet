// Finds the passages that one gate controls, by extruding it and intersecting that with the other
// plates. Cells are numbered from 1, along x, then y, then z.
import ./cube { Cube, Position, axes }
import ./grid { GridSize, Square }

// Bit k stands for the passage along an axis from cell `first + k * stride` to the one `step`
// later.
pub data Line { bits: u32 = 0, first: u16 = 0, stride: u16 = 0, step: u16 = 0, axis: u16 = 0 }

// `[a][b][i]` has a bit for each cell along axis b, at index i along a, of the plate with those
// axes.
type Rows = [[[u32; 32]; 3]; 3]

// `cells` are the region's, and `open` are those of them whose next gate along axis a is open.
pub type Lines { width: u8, strides: [u16; 3], cells: Rows, open: Rows }

pub fn Lines.new(size: GridSize) -> Lines {
  (width, empty) = (u16(size / 2), [[[u32(0); 32]; 3]; 3])
  Lines { width: u8(width), strides: [1, width, width * width], cells: empty, open: empty }
}

// Takes on the cells that `region` allows, with every gate closed.
pub fn Lines.load(edit self, region: Cube) {
  self = Lines(region.size)
  for face, [across, down] in axes {
    for square in region.plates[face].list() {
      if not square.is_cell() { continue }
      @cells[across][down][square.column / 2] |= u32(1) << (square.row / 2)
      @cells[down][across][square.row / 2] |= u32(1) << (square.column / 2)
    }
  }
}

// Opens a gate that's closed, or closes one that's open, and returns the passages that go with it.
pub inline fn Lines.flip(edit self, face: Int, gate: Square) -> Line {
  side = gate.column & 1
  indexes = [(gate.column - 1) >> 1, (gate.row - 1) >> 1]
  (axis, beside) = (axes[face][side], axes[face][1 - side])
  (index, offset, through) = (indexes[side], indexes[1 - side], 3 - axis - beside)
  is_in_region = (@cells[axis][beside][index] >> offset) & 1
  @open[axis][beside][index] ^= is_in_region << offset
  Line {
    bits: @open[axis][through][index] & @cells[beside][through][offset] & (0 -% is_in_region),
    first: u16(1 + index * @strides[axis] + offset * @strides[beside]),
    stride: @strides[through],
    step: @strides[axis],
    axis: u16(axis),
  }
}

pub fn Lines.cell_count(self) -> Int { Int(@width) * @strides[2] }

pub fn Lines.number(self, cell: Position) -> u16 {
  u16(1 + cell.x / 2 + cell.y / 2 * @strides[1] + cell.z / 2 * @strides[2])
}

pub fn Lines.position(self, number: Int) -> Position {
  (x, y, z) = ((number - 1) % @width, (number - 1) / @width % @width, (number - 1) / @strides[2])
  Position { x: 2 * x + 1, y: 2 * y + 1, z: 2 * z + 1 }
}

// Returns what a step adds to a cell's number. Way `2 * axis` is forward, and the next is backward.
pub inline fn Lines.step(self, way: Int) -> Int { Int(@strides[way / 2]) * (1 - way % 2 * 2) }
