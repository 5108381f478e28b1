import ./grid { Square }
import ./plain
import ./plain_walls
import ./samples { Percent, drawn, scattered }

const middle = Square { column: 2, row: 2 }

test "a ring of slots drops its middle, and one bridge holds it" {
  expect find(5, drawn("##### #ooo# #o#o# #ooo# #####")).list() == [middle]
  expect find(5, drawn("##### #ooo# #o#o# #o#o# #####")).is_empty()
}

test "corners don't hold a square" {
  expect find(5, drawn("##### ##o## #o#o# ##o## #####")).list() == [middle]
}

test "a finger as wide as the largest plate is held from either end" {
  gap = each(1, 61)
  slots = plain.squares_where(63, square => {
    square.is_inside_frame(63) and (square.row != 60 or square.column == gap)
  })

  expect find(63, slots).is_empty()
}

test "it finds the same islands as the plain flood" (size: GridSize, density: Percent, seed: u32) {
  slots = scattered(size, density, seed)
  expect find(size, slots) == plain.loose_squares(size, slots)
}

test "it finds the squares that the plain walk takes too many steps to" (
  size: GridSize,
  density: Percent,
  most_steps: u8,
  seed: u32,
) {
  slots = scattered(size, density, seed)
  distances = plain_walls.distances(size, slots)
  expect find_beyond(size, slots, most_steps) == plain.squares_where(size, square => {
    not slots.has(square) and not (distances.get(square) is some(steps) and steps <= most_steps)
  })
}
