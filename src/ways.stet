// The passages between a regular maze's cells, and the steps of a flood through all of them at
// once.
import ./board { Board, Half, ahead, behind, half, is_blank }

// For each axis, the cells that have a passage to the next cell.
pub type Passages<lanes, rows> = [Board<lanes, rows>; 3]

// Builds passages from a function of the axis and the color.
pub inline fn passages<lanes, rows>(
  part: fn(Int, Int) -> Half<lanes, rows>,
) -> Passages<lanes, rows> {
  [[part(0, 0), part(0, 1)], [part(1, 0), part(1, 1)], [part(2, 0), part(2, 1)]]
}

// `backward` has the cell at the other end of each passage.
pub data Ways<lanes, rows> { forward: Passages<lanes, rows>, backward: Passages<lanes, rows> }

pub inline fn Ways.new<lanes, rows>(forward: Passages<lanes, rows>) -> Ways<lanes, rows> {
  backward = passages<lanes, rows>((axis, color) => behind(forward[axis][1 - color], color, axis))
  Ways { forward, backward }
}

// Returns the cells of this color that have a way to any of the others.
pub inline fn Ways.beside<lanes, rows>(
  self,
  others: Half<lanes, rows>,
  color: Int,
) -> Half<lanes, rows> {
  // The side that needs no rotation is ready sooner, so the two sides are kept apart until the end.
  var onward = half<lanes, rows>((_, _) => 0), back = onward
  for axis in reverse 0..3 {
    (next, last) = (ahead(others, color, axis), behind(others, color, axis))
    onward = half<lanes, rows>((r, k) => onward[r][k] | (next[r][k] & @forward[axis][color][r][k]))
    back = half<lanes, rows>((r, k) => back[r][k] | (last[r][k] & @backward[axis][color][r][k]))
  }

  half<lanes, rows>((r, k) => onward[r][k] | back[r][k])
}

// Returns the cells of this color that have ways to at least two of the others.
pub inline fn Ways.between<lanes, rows>(
  self,
  others: Half<lanes, rows>,
  color: Int,
) -> Half<lanes, rows> {
  // A count has reached 2 once it has gone from odd to even.
  var odd = half<lanes, rows>((_, _) => 0), several = odd
  for axis in reverse 0..3 {
    (next, last) = (ahead(others, color, axis), behind(others, color, axis))
    one = half<lanes, rows>((r, k) => odd[r][k] ^ (next[r][k] & @forward[axis][color][r][k]))
    two = half<lanes, rows>((r, k) => one[r][k] ^ (last[r][k] & @backward[axis][color][r][k]))
    several = half<lanes, rows>(
      (r, k) => several[r][k] | ((odd[r][k] & ~one[r][k]) | (one[r][k] & ~two[r][k]))
    )
    odd = two
  }

  several
}

// Returns the cells that have any way out, and those that have more than one.
pub inline fn Ways.any_and_several<lanes, rows>(self) -> (Board<lanes, rows>, Board<lanes, rows>) {
  var joined = board.empty<lanes, rows>(), several = joined
  for axis in 0..3 {
    several = board.of<lanes, rows>((c, r, k) => {
      several[c][r][k]
        | majority(joined[c][r][k], @forward[axis][c][r][k], @backward[axis][c][r][k])
    })

    joined = board.of<lanes, rows>((c, r, k) => {
      joined[c][r][k] | @forward[axis][c][r][k] | @backward[axis][c][r][k]
    })
  }

  (joined, several)
}

inline fn majority(a: u64, b: u64, c: u64) -> u64 { (a & b) | (c & (a | b)) }

// Counts the passages that meet these even cells. Each passage has just one even end.
pub inline fn Ways.count_at<lanes, rows>(self, even: Half<lanes, rows>) -> Int {
  board.total<lanes, rows>((r, k) => {
    var sum: u64 = 0
    for axis in 0..3 {
      sum = sum
        +% board.ones(@forward[axis][0][r][k] & even[r][k])
        +% board.ones(@backward[axis][0][r][k] & even[r][k])
    }

    sum
  })
}

// Tests whether a flood from the sources reaches all of the targets.
pub inline fn Ways.floods<lanes, rows>(
  self,
  sources: Board<lanes, rows>,
  targets: Board<lanes, rows>,
) -> Bool {
  var wet = copy sources
  while not is_blank<lanes, rows>(
    (r, k) => (targets[0][r][k] & ~wet[0][r][k]) | (targets[1][r][k] & ~wet[1][r][k])
  ) {
    before = wet
    for color in 0..2 {
      more = @beside(wet[1 - color], color)
      wet[color] = half<lanes, rows>((r, k) => wet[color][r][k] | more[r][k])
    }

    if is_blank<lanes, rows>(
      (r, k) => (wet[0][r][k] ^ before[0][r][k]) | (wet[1][r][k] ^ before[1][r][k])
    ) {
      return false
    }
  }

  true
}

// Returns the passages that have both ends among these cells.
pub inline fn among<lanes, rows>(
  open: Passages<lanes, rows>,
  cells: Board<lanes, rows>,
) -> Passages<lanes, rows> {
  passages<lanes, rows>((axis, color) => {
    next = ahead(cells[1 - color], color, axis)
    half<lanes, rows>((r, k) => open[axis][color][r][k] & cells[color][r][k] & next[r][k])
  })
}

pub inline fn has_all<lanes, rows>(
  open: Passages<lanes, rows>,
  wanted: Passages<lanes, rows>,
) -> Bool {
  is_blank<lanes, rows>((r, k) => {
    var missing: u64 = 0
    for axis in 0..3 {
      for color in 0..2 {
        missing |= wanted[axis][color][r][k] & ~open[axis][color][r][k]
      }
    }

    missing
  })
}

// Adds passages between cells that were joined already, by a longer way. Each call gets around
// longer detours than the last.
pub inline fn add_shortcuts<lanes, rows>(edit open: Passages<lanes, rows>) {
  complete_squares(edit open, 0, 1)
  complete_squares(edit open, 1, 2)
  complete_squares(edit open, 2, 0)
}

// Where four cells in a square are joined along three of its sides, this adds the fourth.
inline fn complete_squares<lanes, rows>(edit open: Passages<lanes, rows>, first: Int, second: Int) {
  var squares = board.empty<lanes, rows>()
  for color in 0..2 {
    (a, b) = (open[first][color], ahead(open[first][1 - color], color, second))
    (c, d) = (open[second][color], ahead(open[second][1 - color], color, first))
    squares[color] = half<lanes, rows>((r, k) => {
      (a[r][k] & b[r][k] & c[r][k]) | (majority(a[r][k], b[r][k], c[r][k]) & d[r][k])
    })
  }

  for color in 0..2 {
    (b, d) = (behind(squares[1 - color], color, second), behind(squares[1 - color], color, first))
    open[first][color] =
      half<lanes, rows>((r, k) => open[first][color][r][k] | squares[color][r][k] | b[r][k])
    open[second][color] =
      half<lanes, rows>((r, k) => open[second][color][r][k] | squares[color][r][k] | d[r][k])
  }
}
