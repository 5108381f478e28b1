fn only<lanes, rows>(cell: Position) -> Half<lanes, rows> {
  var cells = empty<lanes, rows>()
  add(edit cells, cell)
  cells[color_of(cell)]
}

fn expect_true_steps<lanes, rows>(place: [u8; 3]) {
  [x, y, z] = place.map(n => 2 * (Int(n) % width(rows)) + 1) else panic("there are three")
  cell = Position { x, y, z }
  color = color_of(cell)
  here = only<lanes, rows>(cell)
  expect any_cell(here, color) == cell
  expect total<lanes, rows>((r, k) => ones(here[r][k])) == 1
  expect not is_blank<lanes, rows>((r, k) => here[r][k])

  nexts = [Position { x: x + 2, y, z }, Position { x, y: y + 2, z }, Position { x, y, z: z + 2 }]
  for axis, next in nexts {
    if max(next.x, max(next.y, next.z)) > 2 * width(rows) { continue }
    expect ahead(only<lanes, rows>(next), color, axis) == here
    expect behind(here, 1 - color, axis) == only<lanes, rows>(next)
  }
}

fn expect_true_steps_in_each_layout(place: [u8; 3]) {
  expect_true_steps<4, 1>(place)
  expect_true_steps<8, 2>(place)
  expect_true_steps<8, 4>(place)
}

test "each cell has a bit of its own, which shifts to its neighbors'" (place: [u8; 3]) {
  expect_true_steps_in_each_layout(place)
}

test "so does each corner of the widest cubes" {
  last: u8 = 159  // This is one less than a multiple of every width.
  expect_true_steps_in_each_layout([each(0, last), each(0, last), each(0, last)])
}
