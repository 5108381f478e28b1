import ./plain
import ./samples { Percent, SmallSize, drawn, gated_cube, small_cube }

const corner = Position { x: 1, y: 1, z: 1 }

test "the rod gets to a dead end, but not to a slot that another plate keeps it from" {
  var cube = small_cube()
  cube.plates[2] = drawn("##### #o#o# #o#o# #ooo# #####")
  expect visited(cube, corner) == cube.plates

  cube.plates[1] = drawn("##### #ooo# ###o# ##### #####")
  expect visited(cube, corner)
    == [cube.plates[0], cube.plates[1], drawn("##### #o### #o### #oo## #####")]
}

test "it gets to the squares that the plain flood does" (
  size: SmallSize,
  density: Percent,
  seed: u32,
) {
  cube = gated_cube(size, density, seed)
  expect visited(cube, corner) == plain.visited(cube, corner)
}
