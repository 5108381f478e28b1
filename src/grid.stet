// The grid of a plate, and sets of its squares as bitboards.

// How many squares a plate has along each side. Slots and walls alternate, with a wall at each
// end, so it's odd. A row has to fit in one word.
pub type GridSize = Int where 5 <= it <= 63 and it % 2 == 1, "has to be an odd number from 5 to 63"

// Columns count from the left and rows from the top, both from 0.
pub data Square { column: Int, row: Int }

// Returns the four squares that share an edge with this one.
pub fn Square.neighbors(self) -> [Square; 4] {
  [
    Square { column: @column - 1, row: @row },
    Square { column: @column + 1, row: @row },
    Square { column: @column, row: @row - 1 },
    Square { column: @column, row: @row + 1 },
  ]
}

// The frame is a plate's outermost ring of squares, which is never cut.
pub fn Square.is_inside_frame(self, size: GridSize) -> Bool {
  0 < @column < size - 1 and 0 < @row < size - 1
}

// A set of squares. Each row is a word, in which a square is the bit of its column.
pub data Squares { rows: [u64; 64] = [0; 64] }

pub fn Squares.has(self, square: Square) -> Bool {
  0 <= square.column < 64 and 0 <= square.row < 64 and (@rows[square.row] >> square.column) & 1 == 1
}

pub fn Squares.add(edit self, square: Square) { @rows[square.row] |= u64(1) << square.column }

pub fn Squares.remove(edit self, square: Square) { @rows[square.row] &= ~(u64(1) << square.column) }

pub fn Squares.is_empty(self) -> Bool { @rows.all(bits => bits == 0) }

// Returns the squares in reading order.
pub fn Squares.list(self) -> List<Square> {
  var squares = List<Square>()
  for row, bits in @rows {
    each_bit(bits, column => squares.push(Square { column, row }))
  }

  squares
}

pub inline fn each_bit(bits: u64, visit: fn(Int)) {
  var remaining = bits
  while remaining != 0 {
    visit(remaining.trailing_zeros())
    remaining &= remaining - 1
  }
}
