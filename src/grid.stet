// The grid of a plate, and sets of its squares as bitboards.
import ./rules

// How many squares a plate has along each side. Slots and walls alternate, with a wall at each
// end, so it's odd. A row has to fit in one word.
pub type GridSize = Int where 5 <= it <= 63 and it % 2 == 1, "has to be an odd number from 5 to 63"

// Columns count from the left and rows from the top, both from 0.
pub data Square { column: Int, row: Int }

// Returns the four squares that share an edge with this one.
pub fn Square.neighbors(self) -> [Square; 4] {
  [
    Square { column: @column - 1, row: @row },
    Square { column: @column + 1, row: @row },
    Square { column: @column, row: @row - 1 },
    Square { column: @column, row: @row + 1 },
  ]
}

// The frame is a plate's outermost ring of squares, which is never cut.
pub fn Square.is_inside_frame(self, size: GridSize) -> Bool {
  0 < @column < size - 1 and 0 < @row < size - 1
}

// A cell is a junction, where an odd column crosses an odd row.
pub fn Square.is_cell(self) -> Bool { @column % 2 == 1 and @row % 2 == 1 }

// A post is off both the odd columns and the odd rows, so only a decoration can cut it.
pub fn Square.is_post(self) -> Bool { @column % 2 == 0 and @row % 2 == 0 }

// A gate is any other square, so it lies between two cells.
pub fn Square.is_gate(self) -> Bool { (@column + @row) % 2 == 1 }

// A set of squares. Each row is a word, in which a square is the bit of its column.
pub data Squares { rows: [u64; 64] = [0; 64] }

pub fn Squares.has(self, square: Square) -> Bool {
  0 <= square.column < 64 and 0 <= square.row < 64 and (@rows[square.row] >> square.column) & 1 == 1
}

pub fn Squares.add(edit self, square: Square) {
  claim every row in 0..64 {
    every column in 0..64 {
      rules.is_in(self, column, row)
        == (rules.is_in(old self, column, row) or square == Square { column, row })
    }
  }

  @rows[square.row] |= u64(1) << square.column
}

pub fn Squares.remove(edit self, square: Square) { @rows[square.row] &= ~(u64(1) << square.column) }

pub fn Squares.is_empty(self) -> Bool { @rows.all(bits => bits == 0) }

pub fn Squares.has_all(self, others: Squares) -> Bool {
  claim result == every row in 0..64 {
    every column in 0..64 {
      if rules.is_in(others, column, row) { rules.is_in(self, column, row) }
    }
  }

  for row in 0..64 {
    if others.rows[row] & ~@rows[row] != 0 { return false }
  }

  true
}

// Returns the squares of a plate that pass the test.
pub fn squares_where(size: GridSize, is_wanted: pure fn(Square) -> Bool) -> Squares {
  claim is_filled_up_to(size, result, 0, size, is_wanted)

  var squares = Squares {}
  for row in 0..size {
    for column in 0..size {
      invariant is_filled_up_to(size, squares, column, row, is_wanted)

      if is_wanted(Square { column, row }) { squares.add(Square { column, row }) }
    }
  }

  squares
}

// True if it has just the wanted squares that come before this one in reading order.
spec fn is_filled_up_to(
  size: Int,
  squares: Squares,
  end_column: Int,
  end_row: Int,
  is_wanted: fn(Square) -> Bool,
) -> Bool {
  every row in 0..64 {
    every column in 0..64 {
      rules.is_in(squares, column, row)
        == (column < size
          and (row < end_row or (row == end_row and column < end_column))
          and is_wanted(Square { column, row }))
    }
  }
}

// Returns the squares in reading order.
pub fn Squares.list(self) -> List<Square> {
  var squares = List<Square>()
  for row, bits in @rows {
    each_bit(bits, column => squares.push(Square { column, row }))
  }

  squares
}

// Some of a plate's squares, divided into the parts that are joined edge to edge.
pub type Parts { size: GridSize, numbers: List<u16>, pub readonly count: u16 }

pub fn Parts.new(size: GridSize, is_included: fn(Square) -> Bool) -> Parts {
  var numbers = List.filled(size * size, u16(0)), count: u16 = 0, waiting = List<Square>()
  for index in 0..numbers.size {
    first = Square { column: index % size, row: index / size }
    if numbers[index] != 0 or not is_included(first) { continue }
    count += 1
    numbers[index] = count
    waiting.push(first)
    while waiting.pop() is some(square) {
      for next in square.neighbors() {
        if not (0 <= next.column < size and 0 <= next.row < size and is_included(next)) { continue }
        if replace(edit numbers[next.row * size + next.column], count) == 0 { waiting.push(next) }
      }
    }
  }

  Parts { size, numbers, count }
}

// Returns the number of the square's part, counting from 1 in reading order, or 0 if it's in none.
pub fn Parts.at(self, square: Square) -> u16 { @numbers[square.row * @size + square.column] }

pub inline fn each_bit(bits: u64, visit: fn(Int)) {
  var remaining = bits
  while remaining != 0 {
    visit(remaining.trailing_zeros())
    remaining &= remaining - 1
  }
}

// Entry `8 * byte + n` is the place of that byte's nth set bit.
const nth_bit_of_byte: List<u8> = List.filled_by(256 * 8, index => {
  var bits = u8(index / 8)
  for _ in 0..index % 8 { bits &= bits -% 1 }
  u8(bits.trailing_zeros())
})

// Returns the place of the set bit that has n others below it, which has to exist.
pub inline fn nth_bit(bits: u64, n: Int) -> Int {
  require 0 <= n < 64

  // Each byte of `totals` counts the bits up to the end of that byte.
  ones: u64 = 0x0101_0101_0101_0101
  pairs = bits -% ((bits >> 1) & (0x55 * ones))
  nibbles = (pairs & (0x33 * ones)) + ((pairs >> 2) & (0x33 * ones))
  totals = ((nibbles + (nibbles >> 4)) & (0x0f * ones)) *% ones
  skipped = 8 * ((((u64(n) | 0x80) * ones) -% totals) & (0x80 * ones)).count_ones()
  below = Int(((totals <<% 8) >> skipped) & 0xff)
  skipped + nth_bit_of_byte[8 * Int((bits >> skipped) & 0xff) + n - below]
}

test "it finds each bit of a word" (drawn: u64) {
  bits = each(drawn, ~drawn)
  var places = List<Int>()
  each_bit(bits, place => places.push(place))
  expect List.filled_by(places.size, n => nth_bit(bits, n)) == places
}

test "a gate is a square that's neither a cell nor a post" (column: u8, row: u8) {
  square = Square { column, row }
  expect square.is_gate() != (square.is_cell() or square.is_post())
}
