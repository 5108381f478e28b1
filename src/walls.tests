import ./plain
import ./plain_walls
import ./samples { Percent, SmallSize, drawn, scattered }

test "the frame is at 0, and each step is to a square that shares a side" {
  expect longest(5, drawn("##### #ooo# #ooo# #ooo# #####")) == 0
  expect longest(5, drawn("##### #ooo# #o#o# #o#o# #####")) == 2
  expect longest(5, drawn("##### #ooo# #o#o# ###o# #####")) == 2
  expect longest(7, drawn("####### #o#ooo# #o###o# #ooo#o# #o###o# #ooooo# #######")) == 8
}

test "a wall that meets the frame twice is measured from its nearer end" {
  expect longest(7, drawn("####### #o#ooo# #o#ooo# #o#ooo# #o#ooo# #o#ooo# #######")) == 3
}

test "it measures what the plain walk does" (size: SmallSize, density: Percent, seed: u32) {
  var slots = scattered(size, density, seed)
  for square in plain.loose_squares(size, slots).list() { slots.add(square) }
  expect plain_walls.distances(size, slots).values().max() == longest(size, slots)
}

test "a square is held if it's joined to the frame, and no farther than any limit" (
  size: SmallSize,
  density: Percent,
  seed: u32,
) {
  slots = scattered(size, density, seed)
  distances = plain_walls.distances(size, slots)
  expect held(size, slots, none) == plain.squares_where(size, square => distances.has(square))

  length: Length = each(3.9999, 4, 11.9999, 12, 1000)
  expect held(size, slots, WallLimit { length, pitch: 4 }) == plain.squares_where(size, square => {
    distances.get(square) is some(steps) and steps * 40_000 <= length.units
  })
}

fn need(size: GridSize, pins: Str, length: Length) -> Need? {
  WallLimit { length, pitch: 4 }.unmet_need(Pins.parse(size, pins))
}

test "a blank plate needs enough for its middle posts, and not for the junction between them" {
  expect need(15, "", 23.9999) == Need { face: :front, length: 24 }
  expect need(15, "", 24) is none
}

test "a square that's pinned solid counts, and a post that's pinned as cut doesn't" {
  expect need(15, "left\n#", 24) == Need { face: :left, length: 28 }
  expect need(5, "front\no\ntop\no\nleft\no", 0.0001) is none
}

test "the way to a square goes around the pinned cuts" {
  expect need(7, "top 1 1\nooo\no#o\no.o", 4) == Need { face: :top, length: 16 }
}

test "the plate that needs the most is named, and ties go to the front and then the top" {
  expect need(15, "left\n#\ntop\n#", 4) == Need { face: :top, length: 28 }
  expect need(15, "left\n#\ntop\n#\nfront\n#", 4) == Need { face: :front, length: 28 }
}
