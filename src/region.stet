// The parts of a cube where the maze is regular, so that it can be measured from its cells alone.
import ./board
import ./cube { Cube, Face, Position }
import ./grid { GridSize, Square, Squares }
import ./lattice { Lattice }

// The positions whose rods are in the same regular network of each plate. Whichever gates are open,
// the rod can't leave its region, and fits in each of its cells. A cube with no pins is one region.
pub data Region { networks: [u16; 3] }

// Returns none if one of the rods is outside its plate's regular networks.
pub fn Region.around(lattices: [Lattice], position: Position) -> Region? {
  var networks = [u16(0); 3]
  for index, face in Face.all {
    networks[index] = try lattices[index].regular_network(position.on(face))
  }

  Region { networks }
}

// Returns a cube that allows just this region's cells.
pub fn Region.cube(self, size: GridSize, lattices: [Lattice]) -> Cube {
  var plates = [Squares {}; 3]
  for face, network in @networks {
    for row in 1..size by 2 {
      for column in 1..size by 2 {
        cell = Square { column, row }
        if lattices[face].regular_network(cell) == network { plates[face].add(cell) }
      }
    }
  }

  Cube { size, plates }
}

// Cells in one row that are all the same number of steps from the start.
data Wave { bits: u64, y: i16, z: i16, depth: u32 }

const no_wave = Wave { bits: 0, y: 0, z: 0, depth: 0 }

// A flood that takes two steps at a time, from cell to cell. Its waves are in the same order as a
// Space's, so the two choose the same one of the farthest positions.
pub type Flood { width: u8, dry: List<u64>, waves: List<Wave>, queued: Size }

pub fn Flood.new(size: GridSize) -> Flood {
  width = size / 2

  // The rows have a border, so that the outermost cells' neighbors can be looked up.
  Flood {
    width: u8(width + 2),
    dry: List.filled((width + 2) * (width + 2), u64(0)),
    waves: List.filled(256, no_wave),
    queued: 0,
  }
}

// Returns the goal for a start in a region. The flood doesn't pass the cell that's blocked.
// Returns none for a gate whose two sides tie, since they may meet in a gate that's farther still.
pub simd fn Flood.farthest(
  edit self,
  cube: Cube,
  start: Position,
  blocked: Position? = none,
) -> Position? {
  @dry.fill(u64.max_value())
  if blocked is some(cell) { @row(cell.y, cell.z) ^= u64(1) << cell.x }
  @queued = 0
  @wet_nearest_cells(start)

  [front, top, left] = cube.plates
  var done = 0
  while done < @queued {
    if @waves.size < @queued + 5 { done -= @drop_waves_before(@waves[done].depth) }
    (bits, y, z) = (@waves[done].bits, Int(@waves[done].y), Int(@waves[done].z))
    depth = @waves[done].depth + 1
    done += 1
    @wet(beside(beside(bits) & front.rows[y] & top.rows[z]), y, z, depth)
    @wet(bits & front.rows[y - 1] & whole_row(left.rows[y - 1], z), y - 2, z, depth)
    @wet(bits & front.rows[y + 1] & whole_row(left.rows[y + 1], z), y + 2, z, depth)
    @wet(bits & top.rows[z - 1] & whole_row(left.rows[y], z - 1), y, z - 2, depth)
    @wet(bits & top.rows[z + 1] & whole_row(left.rows[y], z + 1), y, z + 2, depth)
  }

  last = @waves[done - 1]
  if not start.is_cell() and @sides_tie(last.depth) { return none }
  Position { x: last.bits.trailing_zeros(), y: last.y, z: last.z }
}

// At each depth, the cells that were reached from one side of a gate have the same color.
fn Flood.sides_tie(self, depth: u32) -> Bool {
  var colors = 0
  for wave in reverse @waves[..@queued] {
    if wave.depth < depth { break }
    grid.each_bit(wave.bits, x => {
      colors |= 1 << board.color_of(Position { x, y: wave.y, z: wave.z })
    })
  }

  colors == 0b11
}

fn Flood.wet_nearest_cells(edit self, start: Position) {
  Position { x, y, z } = start
  bits = if x % 2 == 0 { beside(u64(1) << x) } else { u64(1) << x }
  @wet(bits, (y - 1) | 1, (z - 1) | 1, 0)
  @wet(bits, y | 1, z | 1, 0)
}

// An empty wave is written too, and left to be overwritten, as a branch would be mispredicted.
inline fn Flood.wet(edit self, bits: u64, y: Int, z: Int, depth: u32) {
  reached = @row(y, z) & bits
  @row(y, z) ^= reached
  @waves[@queued] = Wave { bits: reached, y: i16(y), z: i16(z), depth }
  @queued += Int(reached != 0)
}

// Makes room in the queue, and returns how many waves it dropped.
fn Flood.drop_waves_before(edit self, depth: u32) -> Int {
  count = @waves[..@queued].partition_point(wave => wave.depth < depth)
  @queued -= count
  @waves.copy_items(count, 0, @queued)
  @waves.grow_to(4 * @queued, no_wave)
  count
}

inline fn Flood.row(self, y: Int, z: Int) -> edit u64 { @dry[((z + 1) * @width + y + 1) >> 1] }

inline fn beside(bits: u64) -> u64 { (bits <<% 1) | (bits >> 1) }

// A square of the left plate opens or closes a whole row.
inline fn whole_row(squares: u64, z: Int) -> u64 { 0 -% ((squares >> z) & 1) }
