// The last word on whether a plate may be cut. It runs once, so it's plain, and it's proved.
import ./grid { GridSize, Square, Squares }
import ./pins { Decoration }
import ./rules

pub fn is_sound(size: GridSize, decoration: Decoration, slots: Squares) -> Bool {
  claim if result { rules.is_sound_plate(size, decoration, slots) }

  first_loose_square(size, slots) is none and cuts_only_what_it_should(size, decoration, slots)
}

fn cuts_only_what_it_should(size: GridSize, decoration: Decoration, slots: Squares) -> Bool {
  claim result == (rules.keeps_frame(size, slots) and rules.keeps_decoration(decoration, slots))

  for row in 0..64 {
    for column in 0..64 {
      square = Square { column, row }
      if slots.has(square) {
        if decoration.solid.has(square) or not square.is_inside_frame(size) { return false }
      } else if decoration.cut.has(square) {
        return false
      }
    }
  }

  true
}

// Returns the first square in reading order that would fall out.
pub fn first_loose_square(size: GridSize, slots: Squares) -> Square? {
  claim if result is none { rules.is_one_piece(size, slots) }

  joined = joined_to_corner(size, slots)
  for row in 0..size {
    for column in 0..size {
      square = Square { column, row }
      if not slots.has(square) and not joined.has(square) { return square }
    }
  }

  none
}

// Returns the solid squares that are joined to the top left corner, and by how many steps.
fn joined_to_corner(size: GridSize, slots: Squares) -> Map<Square, Int> {
  claim every square, steps in result {
    rules.is_joined(size, slots, square.column, square.row, steps)
  }

  var joined = Map<Square, Int>(), waiting = List<(Square, Size)>()
  corner = Square { column: 0, row: 0 }
  if not slots.has(corner) { waiting.push((corner, 0)) }
  while waiting.pop() is some((square, steps)) {
    invariant every entry in waiting {
      rules.is_joined(size, slots, entry.0.column, entry.0.row, entry.1)
    }

    if joined.has(square) { continue }
    joined[square] = steps
    for next in square.neighbors() {
      if 0 <= next.column < size and 0 <= next.row < size and not slots.has(next) {
        waiting.push((next, steps + 1))
      }
    }
  }

  joined
}
