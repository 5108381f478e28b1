import ./plain
import ./plain_walls
import ./samples { Percent, SmallSize, drawn, scattered }

test "the frame is at 0, and each step is to a square that shares a side" {
  expect longest(5, drawn("##### #ooo# #ooo# #ooo# #####")) == 0
  expect longest(5, drawn("##### #ooo# #o#o# #o#o# #####")) == 2
  expect longest(5, drawn("##### #ooo# #o#o# ###o# #####")) == 2
  expect longest(7, drawn("####### #o#ooo# #o###o# #ooo#o# #o###o# #ooooo# #######")) == 8
}

test "a wall that meets the frame twice is measured from its nearer end" {
  expect longest(7, drawn("####### #o#ooo# #o#ooo# #o#ooo# #o#ooo# #o#ooo# #######")) == 3
}

test "it measures what the plain walk does" (size: SmallSize, density: Percent, seed: u32) {
  var slots = scattered(size, density, seed)
  for square in plain.loose_squares(size, slots).list() { slots.add(square) }
  expect plain_walls.distances(size, slots).values().max() == longest(size, slots)
}
