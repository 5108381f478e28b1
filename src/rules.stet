// The spec's rules, a square at a time. The claims are written in these terms. They share no code
// with the program, so a slip in the program can't change them too.
import ./grid { Squares }
import ./pins { Decoration }

pub spec fn is_in(squares: Squares, column: Int, row: Int) -> Bool {
  0 <= row < 64 and has_bit(squares.rows[row], column)
}

pub spec fn is_solid(size: Int, slots: Squares, column: Int, row: Int) -> Bool {
  0 <= column < size and 0 <= row < size and not is_in(slots, column, row)
}

// True if this many steps lead from the square to the top left corner, edge to edge and all on
// solid material.
pub spec fn is_joined(size: Int, slots: Squares, column: Int, row: Int, steps: Int) -> Bool {
  if not is_solid(size, slots, column, row) { return false }
  if steps <= 0 { return column == 0 and row == 0 }
  is_joined(size, slots, column - 1, row, steps - 1)
    or is_joined(size, slots, column + 1, row, steps - 1)
    or is_joined(size, slots, column, row - 1, steps - 1)
    or is_joined(size, slots, column, row + 1, steps - 1)
}

pub spec fn is_one_piece(size: Int, slots: Squares) -> Bool {
  every row in 0..size {
    every column in 0..size {
      if is_solid(size, slots, column, row) {
        any steps: Int { is_joined(size, slots, column, row, steps) }
      }
    }
  }
}

// Nothing is cut in the plate's outermost squares, or beyond them.
pub spec fn keeps_frame(size: Int, slots: Squares) -> Bool {
  every row in 0..64 {
    every column in 0..64 {
      if is_in(slots, column, row) { 0 < column < size - 1 and 0 < row < size - 1 }
    }
  }
}

pub spec fn keeps_decoration(decoration: Decoration, slots: Squares) -> Bool {
  every row in 0..64 {
    every column in 0..64 {
      not is_in(
        if is_in(slots, column, row) { decoration.solid } else { decoration.cut },
        column,
        row,
      )
    }
  }
}

pub spec fn is_sound_plate(size: Int, decoration: Decoration, slots: Squares) -> Bool {
  is_one_piece(size, slots) and keeps_frame(size, slots) and keeps_decoration(decoration, slots)
}
