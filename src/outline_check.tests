import ./samples { small_cube }

fn outline_through(corners: [(Int, Int)]) -> Outline {
  corners.map(((column, row)) => Corner { column, row })
}

// Checks the left panel's outer edge with these, in place of its L-shaped slot.
fn passes(slots: [Outline]) -> Bool {
  left = Panel(small_cube(), :left)
  [_, outer] = left.outlines() else panic("expected two outlines")
  cuts_out(left, copy slots + [outer])
}

const slot = outline_through([(1, 1), (2, 1), (2, 3), (4, 3), (4, 4), (1, 4)])

test "a true outline passes, whichever way it goes" {
  expect passes([slot]) and passes([slot.reversed()])
}

test "it refuses a slot that's missing, short or slanted" {
  expect not passes([])
  expect not passes([outline_through([(1, 1), (2, 1), (2, 3), (3, 3), (3, 4), (1, 4)])])
  expect not passes([outline_through([(1, 1), (2, 1), (2, 3), (4, 3), (4, 4)])])
}

test "it refuses a stray cut, even one that encloses nothing or is off the panel" {
  from_and_to = each([(2, 1), (3, 1)], [(2, 1), (3, 2)], [(7, 0), (7, 1)])
  expect not passes([slot, outline_through(from_and_to)])
}

test "it refuses another face's fingers" {
  left = Panel(small_cube(), :left)
  var cube = small_cube()
  cube.plates[0] = cube.plates[2]
  expect not cuts_out(left, Panel(cube, :front).outlines())
}
