// The inside of a cube as a three-dimensional bitboard, and the flood that measures its maze.
// It suits any maze, but the search only needs it where a Gauge won't do.
import random { Rng }
import ./cube { Cube, Position }
import ./grid { GridSize, Squares }
import ./rules
import ./score { Counts }

// What a flood found. The goal is a position that's as far as any from the start, and `length` is
// that distance in steps. A dead end is any other position that the rod can reach, apart from the
// start, and can leave in only one direction. `reachable` counts every position that it can reach.
pub data Survey { goal: Position, length: Int, dead_ends: Int, reachable: Int }

pub fn Survey.score(self) -> F64 {
  Counts { length: @length, dead_ends: @dead_ends, reachable: @reachable }.score()
}

// Positions in one row that are all the same number of steps from the start.
data Wave { bits: u64, row: u32, steps: u32 }

const no_wave = Wave { bits: 0, row: 0, steps: 0 }

// A position is bit x of row `z * size + y`. The frames keep every possible position off the
// cube's surface, so its six neighbors are always on the bitboard, and none wraps around.
// One Space serves for any number of cubes of its size, so that the search needn't allocate.
pub type Space { size: GridSize, possible: List<u64>, dry: List<u64>, waves: List<Wave> }

pub fn Space.new(size: GridSize) -> Space {
  rows = List.filled(size * size, u64(0))
  waves = List.filled(256, no_wave)
  Space { size, possible: rows, dry: rows, waves }
}

// Extrudes each plate through the cube, and keeps the positions where all three meet.
pub simd fn Space.load(edit self, cube: Cube) {
  require cube.size == @size
  claim every z in 1..@size - 1 {
    every y in 0..@size {
      every x in 0..64 {
        has_bit(@possible[z * @size + y], x) == rules.is_possible(cube, Position { x, y, z })
      }
    }
  }

  size = @size
  front = cube.slots(:front).rows[..size]
  left = cube.slots(:left).rows[..size]
  for z in 1..size - 1 {
    top_row = cube.slots(:top).rows[z]
    edit layer = @possible[z * size..][..size]
    for y in 0..size {
      // A square of the left plate opens or closes a whole row.
      layer[y] = front[y] & top_row & (0 -% ((left[y] >> z) & 1))
    }
  }
}

// Loads the cube, and chooses evenly among its possible positions.
pub simd fn Space.random_position(edit self, cube: Cube, edit rng: Rng) -> Position? {
  @load(cube)
  @choose(edit rng)
}

// Loads just the positions in which the rod can move, and chooses evenly among them.
pub fn Space.random_movable_position(edit self, cube: Cube, edit rng: Rng) -> Position? {
  @load(cube)
  for row in @size..@possible.size - @size {
    along_x = (@possible[row] <<% 1) | (@possible[row] >> 1)
    along_y = @possible[row - 1] | @possible[row + 1]
    @possible[row] &= along_x | along_y | @possible[row - @size] | @possible[row + @size]
  }

  @choose(edit rng)
}

inline fn Space.choose(self, edit rng: Rng) -> Position? {
  count = @possible.sum(bits => bits.count_ones())
  if count == 0 { return none }
  var skipped = rng.below(count), row = 0
  while skipped >= @possible[row].count_ones() {
    skipped -= @possible[row].count_ones()
    row += 1
  }

  @position(row, grid.nth_bit(@possible[row], skipped))
}

// Floods the loaded cube. Returns none if the start isn't a possible position.
pub fn Space.survey(edit self, start: Position) -> Survey? {
  if (@possible[@row(start)] >> start.x) & 1 == 0 { return none }

  @dry.copy_from(@possible)
  first = Wave { bits: u64(1) << start.x, row: u32(@row(start)), steps: 0 }
  last = flood(edit @dry, edit @waves, @size, first)
  goal = @position(last.row, last.bits.trailing_zeros())
  (reachable, tip_count) = count_flooded(@possible, @dry, @size)
  dead_ends = tip_count - Int(@is_tip(start)) - Int(@is_tip(goal))
  Survey { goal, length: last.steps, dead_ends, reachable }
}

// Returns the squares of each plate that the rod passed through in the last survey.
pub simd fn Space.shadows(self) -> [Squares; 3] {
  var front = Squares {}, top = Squares {}, left = Squares {}
  size = @size
  for z in 1..size - 1 {
    (possible, dry) = (@possible[z * size..][..size], @dry[z * size..][..size])
    var layer: u64 = 0
    for y in 0..size {
      reached = possible[y] & ~dry[y]
      front.rows[y] |= reached
      left.rows[y] |= u64(reached != 0) << z
      layer |= reached
    }

    top.rows[z] = layer
  }

  [front, top, left]
}

fn Space.row(self, position: Position) -> Int { position.z * @size + position.y }

fn Space.position(self, row: Int, x: Int) -> Position {
  Position { x, y: row % @size, z: row / @size }
}

fn Space.is_tip(self, position: Position) -> Bool {
  (tips(@possible, @row(position), @size) >> position.x) & 1 == 1
}

// Removes from `dry` all that the first wave can reach, nearest first, and returns the last wave.
// A maze's front is only a few positions wide, so this queues the rows that it's in. Shifting the
// whole bitboard for each step would mostly move zeros.
fn flood(edit dry: [u64], edit waves: List<Wave>, size: GridSize, first: Wave) -> Wave {
  dry[first.row] &= ~first.bits
  waves[0] = first
  var waiting = 1
  loop {
    (done, queued) = spread(edit dry, edit waves, size, waiting)
    if done == queued { return waves[queued - 1] }
    waiting = queued - done
    waves.copy_items(done, 0, waiting)
    waves.grow_to(4 * waiting, no_wave)
  }
}

// Works through the queue until it's empty or full. Returns how many waves were done and queued.
fn spread(edit dry: [u64], edit waves: [Wave], size: GridSize, waiting: Size) -> (Int, Int) {
  var done = 0, queued = Int(waiting)
  while done < queued and queued <= waves.size - 5 {
    Wave { bits, row, steps } = waves[done]
    done += 1
    wet(edit dry, edit waves, edit queued, (bits <<% 1) | (bits >> 1), row, steps + 1)
    wet(edit dry, edit waves, edit queued, bits, Int(row) - 1, steps + 1)
    wet(edit dry, edit waves, edit queued, bits, Int(row) + 1, steps + 1)
    wet(edit dry, edit waves, edit queued, bits, Int(row) - size, steps + 1)
    wet(edit dry, edit waves, edit queued, bits, Int(row) + size, steps + 1)
  }

  (done, queued)
}

// Floods whichever of these bits are still dry. A branch on whether there are any would often be
// mispredicted, so the wave is always written, and an empty one is left to be overwritten.
inline fn wet(
  edit dry: [u64],
  edit waves: [Wave],
  edit queued: Int,
  bits: u64,
  row: Int,
  steps: u32,
) {
  reached = dry[row] & bits
  dry[row] ^= reached
  waves[queued] = Wave { bits: reached, row: u32(row), steps }
  queued += Int(reached != 0)
}

// Returns how many positions were flooded, and how many of those are tips.
simd fn count_flooded(possible: [u64], dry: [u64], size: GridSize) -> (Int, Int) {
  require dry.size == possible.size

  var count = 0, tip_count = 0
  for row in size..possible.size - size {
    count += (possible[row] & ~dry[row]).count_ones()
    tip_count += (tips(possible, row, size) & ~dry[row]).count_ones()
  }

  (count, tip_count)
}

// Returns the possible positions of a row that have exactly one possible neighbor.
inline fn tips(possible: [u64], row: Int, size: GridSize) -> u64 {
  claim every x in 1..63 {
    has_bit(result, x)
      == (has_bit(possible[row], x)
        and Int(has_bit(possible[row], x - 1))
            + Int(has_bit(possible[row], x + 1))
            + Int(has_bit(possible[row - 1], x))
            + Int(has_bit(possible[row + 1], x))
            + Int(has_bit(possible[row - size], x))
            + Int(has_bit(possible[row + size], x))
          == 1)
  }

  here = possible[row]
  (left, right) = (here <<% 1, here >> 1)
  (up, down) = (possible[row - 1], possible[row + 1])
  (back, front) = (possible[row - size], possible[row + size])
  (x, y, z) = (left | right, up | down, back | front)
  several = (left & right) | (up & down) | (back & front) | (x & y) | ((x | y) & z)
  here & (x | y | z) & ~several
}
