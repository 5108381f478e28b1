// Slow and obvious versions of the spec's rules, which the tests compare the real code with.
import ./grid { Square, Squares }

// Returns the squares of a plate that pass the test.
pub fn squares_where(size: Int, is_wanted: fn(Square) -> Bool) -> Squares {
  var squares = Squares {}
  for row in 0..size {
    for column in 0..size {
      if is_wanted(Square { column, row }) { squares.add(Square { column, row }) }
    }
  }

  squares
}

// Returns the solid squares that can't be reached from the top left corner.
pub fn loose_squares(size: Int, slots: Squares) -> Squares {
  var loose = squares_where(size, square => not slots.has(square))
  var waiting: List<(Int, Int)> = [(0, 0)]
  while waiting.pop() is some((column, row)) {
    if not loose.has(Square { column, row }) { continue }
    loose.remove(Square { column, row })
    waiting.extend([(column - 1, row), (column + 1, row), (column, row - 1), (column, row + 1)])
  }

  loose
}
