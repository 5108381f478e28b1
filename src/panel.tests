import ./cube { Position }
import ./samples { Percent, SmallSize, scattered_cube, small_cube }

// A square is material if a line from its middle to the far left crosses an odd number of cuts.
fn is_enclosed(outlines: [Outline], square: Square) -> Bool {
  var crossings = 0
  for outline in outlines {
    for i, from in outline {
      to = outline[(i + 1) % outline.size]
      spans_row = min(from.row, to.row) <= square.row < max(from.row, to.row)
      crossings += Int(spans_row and from.column <= square.column)
    }
  }

  crossings % 2 == 1
}

test "an L-shaped slot has six corners, and is cut before the panel's edge" {
  [slot, _] = Panel(small_cube(), :left).outlines() else panic("expected two outlines")
  expect slot.map(corner => (corner.column, corner.row))
    == [(4, 4), (4, 3), (2, 3), (2, 1), (1, 1), (1, 4)]
}

test "the outlines enclose just the solid squares" (
  size: SmallSize,
  density: Percent,
  seed: u32,
  face: Face,
) {
  panel = Panel(scattered_cube(size, density, seed), face)
  outlines = panel.outlines()
  for row in -2..size + 2 {
    for column in -2..size + 2 {
      square = Square { column, row }
      expect is_enclosed(outlines, square) == panel.is_solid(square)
    }
  }
}

test "the six panels close the box, with no gap or overlap" (size: SmallSize) {
  uncut = scattered_cube(size, 0, 0)
  (front, top, left) = (Panel(uncut, :front), Panel(uncut, :top), Panel(uncut, :left))
  for x in -1..=size {
    for y in -1..=size {
      for z in -1..=size {
        at = Position { x, y, z }
        (on_x, on_y, on_z) = (x == -1 or x == size, y == -1 or y == size, z == -1 or z == size)
        owners = Int(on_z and front.is_solid(at.on(:front)))
          + Int(on_y and top.is_solid(at.on(:top)))
          + Int(on_x and left.is_solid(at.on(:left)))
        expect owners == Int(on_x or on_y or on_z)
      }
    }
  }
}

test "the fingers are part of the panel" (size: GridSize, face: Face) {
  expect Panel { face, size, slots: Squares {} }.outlines().size == 1
}
