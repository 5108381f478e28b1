// Measures a maze for plain_search, by flooding all of it. The order of its waves settles which of
// the farthest positions is the goal.
import ./cube { Cube, Position }
import ./grid { GridSize }
import ./space { Survey }

// Positions in one row that are all the same number of steps from the start.
data Wave { bits: u64, row: u32, steps: u32 }

// A position is bit x of row `z * size + y`. The frames keep every possible position off the
// cube's surface, so its six neighbors are always on the bitboard, and none wraps around.
// One Space serves for any number of cubes of its size, so that the search needn't allocate.
pub type Space { size: GridSize, possible: List<u64>, dry: List<u64>, waves: List<Wave> }

pub fn Space.new(size: GridSize) -> Space {
  rows = List.filled(size * size, u64(0))
  waves = List.filled(size * size * size, Wave { bits: 0, row: 0, steps: 0 })
  Space { size, possible: rows, dry: rows, waves }
}

// Extrudes each plate through the cube, and keeps the positions where all three meet.
pub simd fn Space.load(edit self, cube: Cube) {
  require cube.size == @size

  size = @size
  front = cube.slots(:front).rows[..size]
  left = cube.slots(:left).rows[..size]
  for z in 1..size - 1 {
    top_row = cube.slots(:top).rows[z]
    edit layer = @possible[z * size..][..size]
    for y in 0..size {
      // A square of the left plate opens or closes a whole row.
      layer[y] = front[y] & top_row & (0 -% ((left[y] >> z) & 1))
    }
  }
}

// Returns every possible position, whether or not the rod can get there.
pub fn Space.positions(self) -> List<Position> {
  var positions = List<Position>()
  for row, bits in @possible { grid.each_bit(bits, x => positions.push(@position(row, x))) }
  positions
}

// Floods the loaded cube. Returns none if the start isn't a possible position.
pub fn Space.survey(edit self, start: Position) -> Survey? {
  if (@possible[@row(start)] >> start.x) & 1 == 0 { return none }

  @dry.copy_from(@possible)
  first = Wave { bits: u64(1) << start.x, row: u32(@row(start)), steps: 0 }
  last = flood(edit @dry, edit @waves, @size, first)
  goal = @position(last.row, last.bits.trailing_zeros())
  (reachable, tip_count) = count_flooded(@possible, @dry, @size)
  dead_ends = tip_count - Int(@is_tip(start)) - Int(@is_tip(goal))
  Survey { goal, length: last.steps, dead_ends, reachable }
}

fn Space.row(self, position: Position) -> Int { position.z * @size + position.y }

fn Space.position(self, row: Int, x: Int) -> Position {
  Position { x, y: row % @size, z: row / @size }
}

fn Space.is_tip(self, position: Position) -> Bool {
  (tips(@possible, @row(position), @size) >> position.x) & 1 == 1
}

// Removes from `dry` all that the first wave can reach, nearest first, and returns the last wave.
// A maze's front is only a few positions wide, so this queues the rows that it's in. Shifting the
// whole bitboard for each step would mostly move zeros.
fn flood(edit dry: [u64], edit waves: [Wave], size: GridSize, first: Wave) -> Wave {
  dry[first.row] &= ~first.bits
  waves[0] = first
  var done = 0, queued = 1
  while done < queued {
    Wave { bits, row, steps } = waves[done]
    done += 1
    wet(edit dry, edit waves, edit queued, (bits <<% 1) | (bits >> 1), row, steps + 1)
    wet(edit dry, edit waves, edit queued, bits, Int(row) - 1, steps + 1)
    wet(edit dry, edit waves, edit queued, bits, Int(row) + 1, steps + 1)
    wet(edit dry, edit waves, edit queued, bits, Int(row) - size, steps + 1)
    wet(edit dry, edit waves, edit queued, bits, Int(row) + size, steps + 1)
  }

  waves[queued - 1]
}

// Floods whichever of these bits are still dry. A branch on whether there are any would often be
// mispredicted, so the wave is always written, and an empty one is left to be overwritten.
inline fn wet(
  edit dry: [u64],
  edit waves: [Wave],
  edit queued: Int,
  bits: u64,
  row: Int,
  steps: u32,
) {
  reached = dry[row] & bits
  dry[row] ^= reached
  waves[queued] = Wave { bits: reached, row: u32(row), steps }
  queued += Int(reached != 0)
}

// Returns how many positions were flooded, and how many of those are tips.
simd fn count_flooded(possible: [u64], dry: [u64], size: GridSize) -> (Int, Int) {
  require dry.size == possible.size

  var count = 0, tip_count = 0
  for row in size..possible.size - size {
    count += (possible[row] & ~dry[row]).count_ones()
    tip_count += (tips(possible, row, size) & ~dry[row]).count_ones()
  }

  (count, tip_count)
}

// Returns the possible positions of a row that have exactly one possible neighbor.
inline fn tips(possible: [u64], row: Int, size: GridSize) -> u64 {
  here = possible[row]
  (left, right) = (here <<% 1, here >> 1)
  (up, down) = (possible[row - 1], possible[row + 1])
  (back, front) = (possible[row - size], possible[row + size])
  (x, y, z) = (left | right, up | down, back | front)
  several = (left & right) | (up & down) | (back & front) | (x & y) | ((x | y) & z)
  here & (x | y | z) & ~several
}
