// What a panel's outlines have to cut, counted in squares. It shares no code with the program.
import ./grid { GridSize, Squares }
import ./panel { Corner, Outline }
import ./rules

// A panel is its plate, and a ring of fingers in columns and rows -1 and `size`.
pub spec fn is_material(face: Int, size: Int, slots: Squares, column: Int, row: Int) -> Bool {
  (is_beside, is_above_or_below) = (column == -1 or column == size, row == -1 or row == size)
  rules.is_solid(size, slots, column, row)
    or (is_beside and is_above_or_below and face == 1)
    or (is_beside and 0 <= row < size and row % 2 == Int(face == 2))
    or (is_above_or_below and 0 <= column < size and column % 2 == Int(face != 1))
}

// A side is the left one of its square if it's upright, and otherwise the top one.
pub spec fn is_edge(
  face: Int,
  size: Int,
  slots: Squares,
  column: Int,
  row: Int,
  is_upright: Bool,
) -> Bool {
  is_material(face, size, slots, column, row)
    != is_material(face, size, slots, column - Int(is_upright), row - Int(not is_upright))
}

pub spec fn runs_along(from: Corner, to: Corner, column: Int, row: Int, is_upright: Bool) -> Bool {
  if is_upright {
    from.column == column
      and to.column == column
      and min(from.row, to.row) <= row < max(from.row, to.row)
  } else {
    from.row == row
      and to.row == row
      and min(from.column, to.column) <= column < max(from.column, to.column)
  }
}

pub spec fn corner_after(outline: [Corner], i: Int) -> Corner {
  require 0 <= i < outline.size

  outline[if i + 1 < outline.size { i + 1 } else { 0 }]
}

pub spec fn cuts_side(outline: [Corner], column: Int, row: Int, is_upright: Bool) -> Bool {
  any i in 0..outline.size {
    runs_along(outline[i], corner_after(outline, i), column, row, is_upright)
  }
}

// True if the outline stays on its panel, and never crosses a square.
pub spec fn follows_grid(size: Int, outline: [Corner]) -> Bool {
  every i, from in outline {
    -1 <= from.column <= size + 1
      and -1 <= from.row <= size + 1
      and (from.column == corner_after(outline, i).column
        or from.row == corner_after(outline, i).row)
  }
}

// True if the laser goes wherever material meets empty space, and nowhere else. Enclosing the right
// squares wouldn't be enough, since a cut that doubles back encloses nothing and can free a piece.
pub spec fn cuts_out(face: Int, size: Int, slots: Squares, outlines: [Outline]) -> Bool {
  every outline in outlines { follows_grid(size, outline) } and every row in -1..size + 2 {
    every column in -1..size + 2 {
      every is_upright: Bool {
        is_edge(face, size, slots, column, row, is_upright)
          == any outline in outlines { cuts_side(outline, column, row, is_upright) }
      }
    }
  }
}

// No finger falls off. One step across and one up or down, all on material, lead to the frame.
pub proof fn fingers_are_held(face: Int, size: GridSize, slots: Squares, column: Int, row: Int) {
  require rules.keeps_frame(size, slots), is_material(face, size, slots, column, row)

  spec near_column = min(max(column, 0), size - 1)
  spec near_row = min(max(row, 0), size - 1)
  claim -1 <= column - near_column <= 1 and -1 <= row - near_row <= 1
  claim is_material(face, size, slots, near_column, row)
  claim rules.is_solid(size, slots, near_column, near_row)
}

// Along the cube's edges, each place has the finger of exactly one panel.
pub proof fn fingers_interlock(size: GridSize, plates: [Squares; 3], x: Int, y: Int, z: Int) {
  require -1 <= x <= size, -1 <= y <= size, -1 <= z <= size

  spec on_x = x == -1 or x == size
  spec on_y = y == -1 or y == size
  spec on_z = z == -1 or z == size
  claim if Int(on_x) + Int(on_y) + Int(on_z) >= 2 {
    Int(on_z and is_material(0, size, plates[0], x, y))
        + Int(on_y and is_material(1, size, plates[1], x, z))
        + Int(on_x and is_material(2, size, plates[2], z, y))
      == 1
  }
}
