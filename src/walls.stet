// The last word on how long a plate's walls are. It runs once, so it's plain, and it's proved.
import ./grid { GridSize, Square, Squares }
import ./rules

// Returns the greatest distance of any solid square. The plate has to be in one piece.
pub fn longest(size: GridSize, slots: Squares) -> Steps {
  claim rules.is_longest_wall(size, slots, result)

  greatest_distance(size, slots, grid.squares_where(size, square => not slots.has(square)))
}

// No way through a plate takes more steps than it has squares.
pub type Steps = Int where 0 <= it <= 63 * 63

fn greatest_distance(size: GridSize, slots: Squares, measured: Squares) -> Steps {
  proved require every row in 0..64 {
    every column in 0..64 {
      if rules.is_in(measured, column, row) { column < size and row < size }
    }
  }

  claim rules.is_greatest_distance(
    size,
    slots,
    result,
    (column, row) => rules.is_in(measured, column, row),
  )

  var near = Squares {}
  for steps in 0..size * size {
    invariant every row in 0..size {
      every column in 0..size {
        rules.is_in(near, column, row) == rules.is_near_frame(size, slots, column, row, steps - 1)
      }
    }

    invariant every fewer in 0..steps {
      not rules.are_all_near(
        size,
        slots,
        fewer,
        (column, row) => rules.is_in(measured, column, row),
      )
    }

    near = grid.squares_where(size, square => {
      not slots.has(square)
        and (not square.is_inside_frame(size) or square.neighbors().any(next => near.has(next)))
    })

    if near.has_all(measured) { return steps }
  }

  panic("the plate is in one piece")
}
