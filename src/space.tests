import ./plain
import ./samples { Percent, SmallSize, corner, scattered_cube, small_cube }

// Returns every possible position, whether or not the rod can get there.
fn Space.positions(self) -> List<Position> {
  var positions = List<Position>()
  for row, bits in @possible { grid.each_bit(bits, x => positions.push(@position(row, x))) }
  positions
}

fn loaded(cube: Cube) -> Space {
  var space = Space(cube.size)
  space.load(cube)
  space
}

fn expect_plain_survey(edit space: Space, cube: Cube, start: Position) {
  survey = space.survey(start) else panic("the start is possible")
  distances = plain.distances(cube, start)
  expect distances.values().max() == survey.length
  expect distances.get(survey.goal) == survey.length
  expect survey.reachable == distances.size
  expect survey.dead_ends == plain.dead_ends(cube, start, survey.goal)
}

test "a maze that was worked out by hand" {
  var space = loaded(small_cube())
  expect space.survey(corner)
    == Survey { goal: Position { x: 3, y: 3, z: 3 }, length: 6, dead_ends: 1, reachable: 9 }
  expect space.survey(Position { x: 3, y: 1, z: 3 }) is none
}

test "a position is possible just when all three plates allow it" (
  size: SmallSize,
  density: Percent,
  seed: u32,
) {
  cube = scattered_cube(size, density, seed)
  listed = Set.of(loaded(cube).positions())
  for index in 0..size * size * size {
    position = Position { x: index % size, y: index / size % size, z: index / size / size }
    expect listed.has(position) == plain.is_possible(cube, position)
    expect cube.allows(position) == plain.is_possible(cube, position)
  }
}

test "it agrees with the plain flood, even after other cubes" (
  size: SmallSize,
  densities: [Percent; 2],
  seed: u32,
) {
  var space = Space(size)
  for density in densities {
    cube = scattered_cube(size, density, seed)
    space.load(cube)
    positions = space.positions()
    if not positions.is_empty() {
      expect_plain_survey(edit space, cube, positions[Int(seed) % positions.size])
    }
  }
}

test "the largest cube can be flooded to its far corner" {
  var space = loaded(scattered_cube(63, 100, 0))
  expect space.survey(corner) == Survey {
    goal: Position { x: 61, y: 61, z: 61 },
    length: 180,
    dead_ends: 0,
    reachable: 61 * 61 * 61,
  }
}

test "the shadows are where the rod can go on each plate" (
  size: SmallSize,
  density: Percent,
  seed: u32,
) {
  cube = scattered_cube(size, density, seed)
  var space = Space(size), rng = random.new(seed)
  start = space.random_position(cube, edit rng) else return
  _ = space.survey(start)
  expect space.shadows() == plain.visited(cube, start)
}
