// Sets of a cube's cells as bitboards that fit in vector registers. A cell is a position whose
// coordinates are all odd, and here they're halved, so that they count cells.
//
// The cells are colored like a chessboard, by whether x + y + z is even. Every step changes the
// color, so a flood only has to work on one half of a board at a time.
import ./cube { Position }

// The cells of one color. Each lane holds a diagonal plane, in which x + y + z is the same, and the
// planes wrap around. So one rotation of the lanes serves for a step along any axis. A cell is in
// row `y % rows`, and there it's bit x of the word's field number `y / rows`.
pub type Half<lanes, rows> = [[u64; lanes]; rows]

// The even cells, and then the odd ones.
pub type Board<lanes, rows> = [Half<lanes, rows>; 2]

// Returns how many cells wide a cube may be in 1, 2 or 4 rows, which is also the width of a field.
// It takes at least half as many lanes.
pub inline fn width(rows: Int) -> Int {
  if rows == 1 { 8 } else if rows == 2 { 10 } else { 16 }
}

// Builds a half from a function of the row and the lane.
pub inline fn half<lanes, rows>(word: fn(Int, Int) -> u64) -> Half<lanes, rows> {
  var words = [[u64(0); lanes]; rows]
  update(edit words, (r, k, _) => word(r, k))
  words
}

// Changes each word in place. Assigning a whole half to memory copies it in small pieces, which
// stalls the next vector that loads it.
pub inline fn update<lanes, rows>(edit words: Half<lanes, rows>, change: fn(Int, Int, u64) -> u64) {
  for row in 0..rows {
    for lane in 0..lanes { words[row][lane] = change(row, lane, words[row][lane]) }
  }
}

pub inline fn store<lanes, rows>(edit to: Board<lanes, rows>, from: Board<lanes, rows>) {
  for color in 0..2 { update(edit to[color], (r, k, _) => from[color][r][k]) }
}

// Builds a board from a function of the color, the row and the lane.
pub inline fn of<lanes, rows>(word: fn(Int, Int, Int) -> u64) -> Board<lanes, rows> {
  [half<lanes, rows>((r, k) => word(0, r, k)), half<lanes, rows>((r, k) => word(1, r, k))]
}

pub inline fn empty<lanes, rows>() -> Board<lanes, rows> { [[[u64(0); lanes]; rows]; 2] }

pub fn color_of(cell: Position) -> Int { (cell.x / 2 + cell.y / 2 + cell.z / 2) % 2 }

pub fn add<lanes, rows>(edit board: Board<lanes, rows>, cell: Position) {
  (x, y, z) = (cell.x / 2, cell.y / 2, cell.z / 2)
  board[color_of(cell)][y % rows][(x + y + z) / 2 % lanes] |= u64(1) << (y / rows * width(rows) + x)
}

// Returns one of the cells in a half, which has to have some.
pub fn any_cell<lanes, rows>(cells: Half<lanes, rows>, color: Int) -> Position {
  for row in 0..rows {
    lane = cells[row].find_where(word => word != 0) else continue
    bit = cells[row][lane].trailing_zeros()
    (x, y) = (bit % width(rows), bit / width(rows) * rows + row)
    z = (2 * lane + color - x - y).floor_mod(2 * lanes)
    return Position { x: 2 * x + 1, y: 2 * y + 1, z: 2 * z + 1 }
  }

  panic("there are no cells")
}

// Adds up a number for each word of a half.
pub inline fn total<lanes, rows>(number: fn(Int, Int) -> u64) -> Int {
  var sums = [u64(0); lanes], sum: u64 = 0
  for row in 0..rows {
    for lane in 0..lanes { sums[lane] = sums[lane] +% number(row, lane) }
  }

  for lane in 0..lanes { sum = sum +% sums[lane] }
  Int(sum)
}

// Adds up three numbers at once, in separate bits of one sum. Each total has to be under 2^20.
pub inline fn totals<lanes, rows>(numbers: fn(Int, Int) -> (u64, u64, u64)) -> (Int, Int, Int) {
  sum = total<lanes, rows>((r, k) => {
    (first, second, third) = numbers(r, k)
    first +% (second <<% 20) +% (third <<% 40)
  })

  (sum & 0xf_ffff, (sum >> 20) & 0xf_ffff, sum >> 40)
}

pub inline fn ones(word: u64) -> u64 { u64(word.count_ones()) }

// Tests whether a function of the row and the lane is 0 for every word of a half.
pub inline fn is_blank<lanes, rows>(word: fn(Int, Int) -> u64) -> Bool {
  var unions = [u64(0); lanes], union: u64 = 0
  for row in 0..rows {
    for lane in 0..lanes { unions[lane] |= word(row, lane) }
  }

  for lane in 0..lanes { union |= unions[lane] }
  union == 0
}

// Returns the cells of this color whose next one along an axis is among `others`, which have the
// other color. The axes x, y and z are 0, 1 and 2. Where there's no next cell, the bit is junk.
pub inline fn ahead<lanes, rows>(
  others: Half<lanes, rows>,
  color: Int,
  axis: Int,
) -> Half<lanes, rows> {
  next = half<lanes, rows>((r, k) => others[r][(k + color) % lanes])
  half<lanes, rows>((r, k) => {
    if axis == 0 {
      next[r][k] >> 1
    } else if axis == 1 {
      next[(r + 1) % rows][k] >> (if r == rows - 1 { width(rows) } else { 0 })
    } else {
      next[r][k]
    }
  })
}

// Like `ahead`, for the cell before each one.
pub inline fn behind<lanes, rows>(
  others: Half<lanes, rows>,
  color: Int,
  axis: Int,
) -> Half<lanes, rows> {
  last = half<lanes, rows>((r, k) => others[r][(k + lanes - 1 + color) % lanes])
  half<lanes, rows>((r, k) => {
    if axis == 0 {
      last[r][k] <<% 1
    } else if axis == 1 {
      last[(r + rows - 1) % rows][k] <<% (if r == 0 { width(rows) } else { 0 })
    } else {
      last[r][k]
    }
  })
}
