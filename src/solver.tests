import ./plain
import ./samples { Percent, SmallSize, at, corner, gated_cube, scattered_cube, small_cube }

test "a maze that was solved by hand" {
  expect shortest_route(small_cube(), corner, at(3, 3, 3))
    == [corner, at(2, 1, 1), at(3, 1, 1), at(3, 2, 1), at(3, 3, 1), at(3, 3, 2), at(3, 3, 3)]
}

test "there's no route to or from a position that one plate blocks" {
  expect shortest_route(small_cube(), corner, at(3, 1, 2)) is none
  expect shortest_route(small_cube(), at(3, 1, 2), corner) is none
}

test "it finds a route just when the plain flood does, and as short" (
  size: SmallSize,
  density: Percent,
  seed: u32,
) {
  cube = scattered_cube(size, density, seed)
  goal = at(3, 2, 3)
  expected = if plain.is_possible(cube, corner) {
    plain.distances(cube, corner).get(goal)
  } else {
    none
  }

  expect shortest_route(cube, corner, goal).map(route => route.size - 1) == expected
}

test "the checks refuse a jump, a blocked step and a count that's too high" {
  cube = small_cube()
  expect not is_walkable(cube, corner, at(3, 1, 1), [corner, at(3, 1, 1)])
  expect not is_walkable(cube, corner, at(1, 1, 2), [corner, at(1, 1, 2)])
  var steps_left = steps_to(cube, corner)
  steps_left[at(3, 3, 3)] = 7
  expect not is_complete_flood(cube, corner, steps_left)
}

test "neither the start nor the goal is a dead end" {
  (stub, far) = (at(1, 3, 1), at(3, 3, 3))
  expect explore(small_cube(), corner, far) == Reach { depth: 6, dead_ends: Set.of([stub]) }
  expect explore(small_cube(), stub, far) == Reach { depth: 8, dead_ends: Set() }
}

test "it finds the plain flood's depth and dead ends, even among loops" (
  size: SmallSize,
  density: Percent,
  seed: u32,
) {
  (cube, goal) = (gated_cube(size, density, seed), at(3, 3, 3))
  reach = explore(cube, corner, goal)
  expect reach.depth == plain.distances(cube, corner).values().max()
  expect reach.dead_ends.size == plain.dead_ends(cube, corner, goal)
}

test "the check refuses a route that has the wrong start or goal" {
  route = [corner, at(2, 1, 1)]
  expect is_walkable(small_cube(), corner, at(2, 1, 1), route)
  expect not is_walkable(small_cube(), at(1, 2, 1), at(2, 1, 1), route)
  expect not is_walkable(small_cube(), corner, at(3, 1, 1), route)
}
