// The passages between a regular maze's cells, and the steps of a flood through all of them at
// once.
import ./board { Board, Half, ahead, behind, half, is_blank, ones }

// For each axis, the cells that have a passage to the next cell.
pub type Passages<lanes, rows> = [Board<lanes, rows>; 3]

// Builds passages from a function of the axis and the color.
pub inline fn passages<lanes, rows>(
  part: fn(Int, Int) -> Half<lanes, rows>,
) -> Passages<lanes, rows> {
  [[part(0, 0), part(0, 1)], [part(1, 0), part(1, 1)], [part(2, 0), part(2, 1)]]
}

// `backward` has the cell at the other end of each passage.
pub data Ways<lanes, rows> { forward: Passages<lanes, rows>, backward: Passages<lanes, rows> }

pub inline fn Ways.new<lanes, rows>(forward: Passages<lanes, rows>) -> Ways<lanes, rows> {
  backward = passages<lanes, rows>((axis, color) => behind(forward[axis][1 - color], color, axis))
  Ways { forward, backward }
}

// Returns a word's ways along x, y and z, forward and then backward.
pub inline fn Ways.at<lanes, rows>(self, color: Int, r: Int, k: Int) -> Six {
  (
    @forward[0][color][r][k],
    @forward[1][color][r][k],
    @forward[2][color][r][k],
    @backward[0][color][r][k],
    @backward[1][color][r][k],
    @backward[2][color][r][k],
  )
}

// Works out each word of this color from its ways to the others, which have the other color.
pub inline fn Ways.toward<lanes, rows>(
  self,
  others: Half<lanes, rows>,
  color: Int,
  word: fn(Int, Int, Six) -> u64,
) -> Half<lanes, rows> {
  (x, y, z) = (ahead(others, color, 0), ahead(others, color, 1), ahead(others, color, 2))
  (back_x, back_y, back_z) =
    (behind(others, color, 0), behind(others, color, 1), behind(others, color, 2))
  half<lanes, rows>((r, k) => {
    (a, b, c, d, e, f) = @at(color, r, k)
    word(
      r,
      k,
      (a & x[r][k], b & y[r][k], c & z[r][k], d & back_x[r][k], e & back_y[r][k], f & back_z[r][k]),
    )
  })
}

// A word for each direction. The functions below are grouped so that they take few instructions.
pub type Six = (u64, u64, u64, u64, u64, u64)

// Returns how many ways one cell has.
spec fn ways_of(six: Six, bit: Int) -> Int {
  (a, b, c, d, e, f) = six
  Int(has_bit(a, bit))
    + Int(has_bit(b, bit))
    + Int(has_bit(c, bit))
    + Int(has_bit(d, bit))
    + Int(has_bit(e, bit))
    + Int(has_bit(f, bit))
}

pub inline fn one_or_more(six: Six, also: u64) -> u64 {
  claim every bit in 0..64 {
    has_bit(result, bit) == (ways_of(six, bit) >= 1 or has_bit(also, bit))
  }

  (a, b, c, d, e, f) = six
  (((also | c) | b) | a) | ((f | e) | d)
}

pub inline fn two_or_more(six: Six, also: u64) -> u64 {
  claim every bit in 0..64 {
    has_bit(result, bit) == (ways_of(six, bit) >= 2 or has_bit(also, bit))
  }

  (a, b, c, d, e, f) = six
  (first_sum, first_carry) = add_bits(c, b, a)
  (second_sum, second_carry) = add_bits(f, e, d)
  (first_carry | second_carry | also) | (first_sum & second_sum)
}

// Each input is used just once, so the AND that made it can be part of the same instruction.
inline fn add_bits(a: u64, b: u64, c: u64) -> (u64, u64) {
  two = a ^ b
  three = two ^ c
  (three, (a | two) ^ (two & three))
}

pub inline fn count(six: Six, among: u64) -> u64 {
  (a, b, c, d, e, f) = six
  (ones(a & among) +% ones(b & among) +% ones(c & among))
    +% (ones(d & among) +% ones(e & among) +% ones(f & among))
}

inline fn majority(a: u64, b: u64, c: u64) -> u64 { (a & b) | (c & (a | b)) }

// Tests whether a flood from the sources reaches all of the targets.
pub inline fn Ways.floods<lanes, rows>(
  self,
  sources: Board<lanes, rows>,
  targets: Board<lanes, rows>,
) -> Bool {
  var wet = copy sources
  while not is_blank<lanes, rows>(
    (r, k) => (targets[0][r][k] & ~wet[0][r][k]) | (targets[1][r][k] & ~wet[1][r][k])
  ) {
    before = wet
    for color in 0..2 {
      wet[color] = @toward(wet[1 - color], color, (r, k, six) => one_or_more(six, wet[color][r][k]))
    }

    if is_blank<lanes, rows>(
      (r, k) => (wet[0][r][k] ^ before[0][r][k]) | (wet[1][r][k] ^ before[1][r][k])
    ) {
      return false
    }
  }

  true
}

// Returns the passages that have both ends among these cells.
pub inline fn among<lanes, rows>(
  open: Passages<lanes, rows>,
  cells: Board<lanes, rows>,
) -> Passages<lanes, rows> {
  passages<lanes, rows>((axis, color) => {
    next = ahead(cells[1 - color], color, axis)
    half<lanes, rows>((r, k) => open[axis][color][r][k] & cells[color][r][k] & next[r][k])
  })
}

pub inline fn has_all<lanes, rows>(
  open: Passages<lanes, rows>,
  wanted: Passages<lanes, rows>,
) -> Bool {
  is_blank<lanes, rows>((r, k) => {
    var missing: u64 = 0
    for axis in 0..3 {
      for color in 0..2 {
        missing |= wanted[axis][color][r][k] & ~open[axis][color][r][k]
      }
    }

    missing
  })
}

// Adds passages between cells that were joined already, by a longer way. Each call gets around
// longer detours than the last.
pub inline fn add_shortcuts<lanes, rows>(edit open: Passages<lanes, rows>) {
  complete_squares(edit open, 0, 1)
  complete_squares(edit open, 1, 2)
  complete_squares(edit open, 2, 0)
}

// Where four cells in a square are joined along three of its sides, this adds the fourth.
inline fn complete_squares<lanes, rows>(edit open: Passages<lanes, rows>, first: Int, second: Int) {
  var squares = board.empty<lanes, rows>()
  for color in 0..2 {
    (a, b) = (open[first][color], ahead(open[first][1 - color], color, second))
    (c, d) = (open[second][color], ahead(open[second][1 - color], color, first))
    squares[color] = half<lanes, rows>((r, k) => {
      (a[r][k] & b[r][k] & c[r][k]) | (majority(a[r][k], b[r][k], c[r][k]) & d[r][k])
    })
  }

  for color in 0..2 {
    (b, d) = (behind(squares[1 - color], color, second), behind(squares[1 - color], color, first))
    open[first][color] =
      half<lanes, rows>((r, k) => open[first][color][r][k] | squares[color][r][k] | b[r][k])
    open[second][color] =
      half<lanes, rows>((r, k) => open[second][color][r][k] | squares[color][r][k] | d[r][k])
  }
}
