// A gauge for cubes that fit in a few vector registers. The search spends most of its time here.
//
// A flood from the start takes a step for each one of the route, with only a few cells in its
// front. So this first fills in all the dead ends at once, from their tips, until only the route is
// left, and then floods outward from the whole route. Each takes about as many steps as the deepest
// dead end, and most changes are seen to score too little on the way.
import cpu/simd512
import ./board { Board, Half, half, ones, total }
import ./cube { Cube, Position, axes }
import ./gauge { Gauge, Measure }
import ./grid { Square }
import ./region { Flood }
import ./score { Counts }
import ./ways { Passages, Ways, one_or_more, two_or_more }

// - `slices` has the region's cells in each plane across x, then across y, and then across z.
// - `extruded` has, for each plate and each of its axes, the cells that it lets go to the next one.
// - `unchanged` is one plate's part of that, from before the last change.
// - `trunk_passages` are those of the trunk that was last kept.
// - The last two colors are those of each trail's farthest cells. The boards come first, so that
//   they stay aligned.
pub type CellMaze<lanes, rows> {
  extruded: [[Board<lanes, rows>; 2]; 3],
  unchanged: [Board<lanes, rows>; 2],
  start: Board<lanes, rows>,
  measured: Trail<lanes, rows>,
  kept: Trail<lanes, rows>,
  trunk_passages: Passages<lanes, rows>,
  slices: List<Board<lanes, rows>>,
  width: u8,
  start_color: u8,
  measured_color: u8,
  kept_color: u8,
}

// What a measure leaves behind. `trunk` is the first part of the route, which wasn't filled in.
// `next` is the odd cell and then the even one after it, through which lie all the farthest. One
// half of `farthest` has those, and the other is left over from an earlier step.
data Trail<lanes, rows> {
  trunk: Board<lanes, rows>,
  next: Board<lanes, rows>,
  farthest: Board<lanes, rows>,
}

// It has no cells until it's loaded.
pub fn CellMaze.new<lanes, rows>() -> CellMaze<lanes, rows> {
  empty = board.empty<lanes, rows>()
  trail = Trail { trunk: empty, next: empty, farthest: empty }
  CellMaze {
    extruded: [[empty; 2]; 3],
    unchanged: [empty; 2],
    start: empty,
    measured: trail,
    kept: trail,
    trunk_passages: [empty; 3],
    slices: [],
    width: 0,
    start_color: 0,
    measured_color: 0,
    kept_color: 0,
  }
}

pub CellMaze<lanes, rows> is Gauge {
  fn start_at(edit self, start: Position) {
    @start = board.empty<lanes, rows>()
    board.add(edit @start, start)
    @start_color = u8(board.color_of(start))
  }

  fn load(edit self, cube: Cube, region: Cube) -> Bool {
    @extrude(cube, region)
    true
  }

  inline fn change(edit self, face: Int, opened: Square, closed: Square) {
    for side in 0..2 { board.store(edit @unchanged[side], @extruded[face][side]) }
    @flip(face, opened)
    @flip(face, closed)
  }

  inline fn undo(edit self, face: Int, _opened: Square, _closed: Square) {
    for side in 0..2 { board.store(edit @extruded[face][side], @unchanged[side]) }
  }

  fn measure(edit self, target: F64) -> Measure { @fill_dead_ends(target) }

  simd fn any_goal(self) -> Position? {
    if not @is_trunk_whole() { return none }
    board.any_cell(@measured.farthest[@measured_color], @measured_color)
  }

  fn keep(edit self) -> Bool { @keep_trail() }

  fn goal(self, cube: Cube, start: Position, edit flood: Flood) -> Position {
    @kept.goal(@kept_color, cube, start, edit flood)
  }
}

simd fn CellMaze.extrude<lanes, rows>(edit self, cube: Cube, region: Cube) {
  (width, empty) = (cube.size / 2, board.empty<lanes, rows>())
  (@width, @slices, @extruded) = (u8(width), List.filled(3 * width, empty), [[empty; 2]; 3])
  for z in 0..width {
    for y in 0..width {
      for x in 0..width {
        cell = Position { x: 2 * x + 1, y: 2 * y + 1, z: 2 * z + 1 }
        if not region.allows(cell) { continue }
        for slice in [x, width + y, 2 * width + z] { board.add(edit @slices[slice], cell) }
      }
    }
  }

  for face, plate in cube.plates {
    for square in plate.list() {
      if square.is_gate() { @flip(face, square) }
    }
  }
}

// Opens a gate that's closed, or closes one that's open.
inline fn CellMaze.flip<lanes, rows>(edit self, face: Int, gate: Square) {
  column = @slices[axes[face][0] * @width + ((gate.column - 1) >> 1)]
  row = @slices[axes[face][1] * @width + ((gate.row - 1) >> 1)]
  edit open = @extruded[face][gate.column & 1]
  for c in 0..2 {
    board.update(edit open[c], (r, k, word) => word ^ (column[c][r][k] & row[c][r][k]))
  }
}

// The rod can go along an axis where both of the plates that have that axis let it.
inline fn CellMaze.passages<lanes, rows>(self) -> Passages<lanes, rows> {
  ways.passages<lanes, rows>((axis, color) => half<lanes, rows>((r, k) => {
    if axis == 0 {
      @extruded[0][0][color][r][k] & @extruded[1][0][color][r][k]
    } else if axis == 1 {
      @extruded[0][1][color][r][k] & @extruded[2][1][color][r][k]
    } else {
      @extruded[1][1][color][r][k] & @extruded[2][0][color][r][k]
    }
  }))
}

// The sums of a word's bits are far too small to wrap, but a guard would keep them out of vectors.
simd fn CellMaze.fill_dead_ends<lanes, rows>(edit self, target: F64) -> Measure {
  simd512.enable()
  open = Ways(@passages())
  joined = board.of<lanes, rows>((c, r, k) => one_or_more(open.at(c, r, k), 0))
  inner = board.of<lanes, rows>((c, r, k) => two_or_more(open.at(c, r, k), @start[c][r][k]))
  tips = board.of<lanes, rows>((c, r, k) => joined[c][r][k] & ~inner[c][r][k])

  // The limits leave out pockets of one or two cells, which are most of what the rod can't reach.
  pairs = open.toward(tips[1], 0, (r, k, six) => one_or_more(six, 0) & tips[0][r][k])
  (reachable, dead_ends, inner_count) = board.totals<lanes, rows>((r, k) => {
    passages = ways.count(open.at(0, r, k), u64.max_value())
    paired = ones(pairs[r][k])
    (
      ones_in(joined, r, k) +% passages -% (paired +% paired +% paired),
      ones_in(tips, r, k) -% (paired +% paired),
      ones(inner[0][r][k]),
    )
  })

  // Once a step fills only one cell, so does every later one, and what's left has no branches.
  var even = inner[0], odd = @unfilled(open, even, 1), even_count = inner_count, steps: u16 = 1
  loop {
    (even_before, odd_before, count_before) = (even, odd, even_count)
    even = @unfilled(open, odd, 0)
    even_count = count(even)
    steps += 2

    // Every other cell of the route is even, and each step filled at most one cell of it.
    length = 2 * (2 * even_count + steps)
    if not score.could_reach(Counts { length, dead_ends, reachable }, target) { return :too_weak }
    odd = @unfilled(open, even, 1)
    if count_before - even_count <= 1 {
      board.update(edit @measured.next[0], (r, k, _) => even_before[r][k] ^ even[r][k])
      board.update(edit @measured.next[1], (r, k, _) => odd_before[r][k] ^ odd[r][k])
      break
    }
  }

  board.store(edit @measured.trunk, [even, odd])
  @flood_from_trunk(open, [even, odd], tips, steps + 1)
}

// Returns the cells of this color that aren't dead ends, if only `others` are left of the other.
inline fn CellMaze.unfilled<lanes, rows>(
  self,
  open: Ways<lanes, rows>,
  others: Half<lanes, rows>,
  color: Int,
) -> Half<lanes, rows> {
  open.toward(others, color, (r, k, six) => two_or_more(six, @start[color][r][k]))
}

// Floods the cells in the reverse of the order that they were filled in. The branch at the trunk's
// end took two steps longer to fill than any other, so it's the last to be flooded.
inline fn CellMaze.flood_from_trunk<lanes, rows>(
  edit self,
  open: Ways<lanes, rows>,
  trunk: Board<lanes, rows>,
  tips: Board<lanes, rows>,
  most_steps: Int,
) -> Measure {
  trunk_steps = count_both(trunk) - 1
  var even = trunk[0], odd = trunk[1]

  // That branch takes as long to flood, or one step less, so only the end needs to be watched.
  unwatched = if trunk_steps > 0 { most_steps - 2 } else { 0 }
  for _ in 0..unwatched by 2 {
    odd = open.toward(even, 1, (r, k, six) => one_or_more(six, odd[r][k]))
    even = open.toward(odd, 0, (r, k, six) => one_or_more(six, even[r][k]))
  }

  var steps = unwatched
  while steps < most_steps {
    more_odd = open.toward(even, 1, (r, k, six) => one_or_more(six, odd[r][k]))
    more_even = open.toward(more_odd, 0, (r, k, six) => one_or_more(six, even[r][k]))
    board.update(edit @measured.farthest[1], (r, k, _) => odd[r][k] ^ more_odd[r][k])
    odd = more_odd
    if board.is_blank<lanes, rows>((r, k) => even[r][k] ^ more_even[r][k]) {
      steps += Int(not board.is_blank<lanes, rows>((r, k) => @measured.farthest[1][r][k]))
      break
    }

    board.update(edit @measured.farthest[0], (r, k, _) => even[r][k] ^ more_even[r][k])
    even = more_even
    steps += 2
  }

  (cells, passages, tip_count) = board.totals<lanes, rows>(
    (r, k) => (
      ones(even[r][k]) +% ones(odd[r][k]),
      ways.count(open.at(0, r, k), even[r][k]),
      ones(tips[0][r][k] & even[r][k]) +% ones(tips[1][r][k] & odd[r][k]),
    )
  )
  @measured_color = u8(steps % 2)

  // A trunk that has no such branch is a loop.
  if passages >= cells or (trunk_steps > 0 and steps == unwatched) { return :has_loop }
  var length = trunk_steps + steps
  if trunk_steps == 0 {
    // An odd start has nothing to flood in the first step, and a start with no way out is its own
    // goal.
    if cells == 1 {
      (@measured.farthest, @measured_color) = (@start, @start_color)
    } else {
      length -= @start_color
    }
  }

  :counted(Counts {
    length: 2 * length,
    dead_ends: tip_count - Int(tip_count > 0),
    reachable: cells + passages,
  })
}

// A loop has no tip, so it's never filled, and it passes for part of the trunk even if the rod
// can't reach it.
inline fn CellMaze.is_trunk_whole<lanes, rows>(self) -> Bool {
  // The last trunk was all one piece. So it still is if there's a way around each passage that it
  // has lost, and if it meets the new one, a flood can then begin all along it.
  var joined = @passages(), sources = @kept.trunk, rounds = 0
  if board.is_blank<lanes, rows>((r, k) => sources[0][r][k] & @measured.trunk[0][r][k]) {
    sources = @start
  }

  while not ways.has_all(joined, @trunk_passages) {
    if rounds == @width {
      sources = @start
      break
    }

    ways.add_shortcuts(edit joined)
    rounds += 1
  }

  Ways(joined).floods(sources, @measured.trunk)
}

simd fn CellMaze.keep_trail<lanes, rows>(edit self) -> Bool {
  simd512.enable()
  if not @is_trunk_whole() { return false }
  trunk_passages = ways.among(@passages(), @measured.trunk)
  for axis in 0..3 {
    board.store(edit @trunk_passages[axis], trunk_passages[axis])
  }

  (@kept, @kept_color) = (@measured, @measured_color)
  true
}

simd fn Trail.goal<lanes, rows>(
  self,
  color: Int,
  cube: Cube,
  start: Position,
  edit flood: Flood,
) -> Position {
  if count(@farthest[color]) == 1 { return board.any_cell(@farthest[color], color) }
  farthest = if count_both(@trunk) == 1 {
    flood.farthest(cube, start)
  } else {
    flood.farthest(cube, board.any_cell(@next[0], 0), board.any_cell(@next[1], 1))
  }

  farthest else panic("the flood began in a cell")
}

inline fn count<lanes, rows>(cells: Half<lanes, rows>) -> Int {
  total<lanes, rows>((r, k) => ones(cells[r][k]))
}

inline fn count_both<lanes, rows>(cells: Board<lanes, rows>) -> Int {
  total<lanes, rows>((r, k) => ones_in(cells, r, k))
}

inline fn ones_in<lanes, rows>(cells: Board<lanes, rows>, r: Int, k: Int) -> u64 {
  ones(cells[0][r][k]) +% ones(cells[1][r][k])
}
