import random
import ./pins { Pins }
import ./plain
import ./plain_space { Space }
import ./samples { Percent, SmallSize, at, drawn, gated_cube, small_cube }

fn region_in(drawing: Str, position: Position) -> Region? {
  pins = Pins.parse(9, drawing)
  Region.around(Face.all.map(face => Lattice(9, pins.on(face))), position)
}

test "a wall across a plate makes two regions" {
  wall = "top 1 4\n#######"
  expect region_in(wall, at(1, 1, 1)) is not none
  expect region_in(wall, at(1, 1, 1)) == region_in(wall, at(7, 6, 3))
  expect region_in(wall, at(1, 1, 1)) != region_in(wall, at(1, 1, 5))
  expect region_in(wall, at(1, 1, 4)) is none
}

test "a cut post or a half-cut passage is in no region, nor is any slot that could join it" {
  expect region_in(each("top 2 2\no", "top 2 1\no#"), at(7, 7, 7)) is none
  bordered = "top 1 1\noo#\noo#\n###"
  expect region_in(bordered, at(1, 1, 1)) is none
  expect region_in(bordered, at(7, 7, 7)) is not none
}

fn sides_tie(cube: Cube, start: Position) -> Bool {
  cells = plain.distances(cube, start).filter((cell, _) => (cell.x & cell.y & cell.z) % 2 == 1)
  most = cells.values().max()
  [0, 1].all(color => cells.any((cell, steps) => steps == most and board.color_of(cell) == color))
}

test "it chooses the plain flood's goal, from a cell or a gate" (
  size: SmallSize,
  density: Percent,
  seed: u32,
) {
  cube = gated_cube(size, density, seed)
  var space = Space(size), flood = Flood(size), rng = random.new(seed)
  space.load(cube)
  for start in rng.sample(space.positions(), 8) {
    expected = if sides_tie(cube, start) { none } else { space.survey(start)?.goal }
    expect flood.farthest(cube, start) == expected
  }
}

test "it gives no goal from a gate in a ring, where the farthest position is another gate" {
  var flood = Flood(5)
  (ring, bar) = (drawn("##### #ooo# #o#o# #ooo# #####"), drawn("##### #ooo# ##### ##### #####"))
  cube = Cube { size: 5, plates: [ring, bar, drawn("##### #o### #o### #o### #####")] }
  expect flood.farthest(cube, at(2, 3, 1)) is none
  expect flood.farthest(cube, at(1, 1, 1)) == at(3, 3, 1)
}

test "it doesn't pass a blocked cell" {
  var flood = Flood(5)
  expect flood.farthest(small_cube(), at(1, 1, 1), at(3, 1, 1)) == at(1, 3, 1)
}

test "it crosses the largest cube" {
  var flood = Flood(63)
  expect flood.farthest(gated_cube(63, 100, 0), at(61, 61, 61)) == at(1, 1, 1)
}
