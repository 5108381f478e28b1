import ./plain
import ./samples { Percent, SmallSize, corner, drawn, gated_cube, pinned, small_cube }

test "the rod gets to a dead end, but not to a slot that another plate keeps it from" {
  var cube = small_cube()
  cube.plates[2] = drawn("##### #o#o# #o#o# #ooo# #####")
  expect visited(cube, corner) == cube.plates

  cube.plates[1] = drawn("##### #ooo# ###o# ##### #####")
  expect visited(cube, corner)
    == [cube.plates[0], cube.plates[1], drawn("##### #o### #o### #oo## #####")]
}

test "it gets to the squares that the plain flood does" (
  size: SmallSize,
  density: Percent,
  seed: u32,
) {
  cube = gated_cube(size, density, seed)
  expect visited(cube, corner) == plain.visited(cube, corner)
}

const cross = drawn("####### ###o### ###o### #ooooo# ###o### ###o### #######")

test "a slot that the rod doesn't use is left solid, unless it's pinned" {
  used = drawn("####### ####### ####### #ooo### ####### ####### #######")
  expect plate(7, cross, used, Decoration {}, none) == used
  expect plate(7, cross, used, pinned(7, "..o.. ..... ..... ..... ....."), none)
    == drawn("####### ###o### ####### #ooo### ####### ####### #######")
}

test "an unused square stays cut if it would fall out" {
  used = drawn("####### ####### ####### #oo#### ####### ####### #######")
  expect plate(7, cross, used, pinned(7, ".o. ..o .o."), none)
    == drawn("####### ####### ###o### #oooo## ###o### ####### #######")
}

test "an unused square stays cut just if it would be over the limit" {
  expect plate(7, cross, Squares {}, Decoration {}, WallLimit { length: 12, pitch: 4 }).is_empty()
  expect plate(7, cross, Squares {}, Decoration {}, WallLimit { length: 11.9999, pitch: 4 })
    == drawn("####### ####### ####### ###o### ####### ####### #######")
}
