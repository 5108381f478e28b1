import random
import ./plain
import ./plain_space { Space }
import ./samples { Percent, SmallSize, gated_cube }

fn has_loop(cube: Cube, start: Position) -> Bool {
  reached = plain.distances(cube, start).keys()
  reached.sum(at => plain.ways_out(cube, at).size) >= 2 * reached.size
}

// Returns whether the maze was counted and kept.
fn expect_plain_measure<lanes, rows>(cube: Cube, start: Position) -> Bool {
  var maze = CellMaze.new<lanes, rows>()
  expect maze.load(cube, cube)
  expect_measure(edit maze, cube, start)
}

fn expect_measure<lanes, rows>(
  edit maze: CellMaze<lanes, rows>,
  cube: Cube,
  start: Position,
) -> Bool {
  var space = Space(cube.size), flood = Flood(cube.size)
  space.load(cube)
  survey = space.survey(start) else panic("the rod fits in every cell")
  maze.start_at(start)
  measure = maze.measure(survey.score())
  expect measure is not :too_weak
  :counted(counts) = measure else {
    expect space.positions().any(at => has_loop(cube, at))
    return false
  }

  expect counts.score() >= survey.score()
  if maze.any_goal() is some(goal) {
    expect plain.distances(cube, start).get(goal) == survey.length
  }

  if not maze.keep() {
    expect space.positions().any(at => has_loop(cube, at))
    return false
  }

  expect counts
    == Counts { length: survey.length, dead_ends: survey.dead_ends, reachable: survey.reachable }
  expect maze.goal(cube, start, edit flood) == survey.goal
  true
}

fn random_cell(size: Int, seed: u32) -> Position {
  var rng = random.new(seed)
  Position { x: rng.below(size - 1) | 1, y: rng.below(size - 1) | 1, z: rng.below(size - 1) | 1 }
}

test "it agrees with the plain flood, or there's a loop" (
  size: SmallSize,
  density: Percent,
  seed: u32,
) {
  _ = expect_plain_measure<4, 1>(gated_cube(size, density, seed), random_cell(size, seed))
}

test "it does so in many small cubes, where loops are often out of reach" {
  for seed in 0..400 {
    _ = expect_plain_measure<4, 1>(gated_cube(7, 55, u32(seed)), random_cell(7, u32(seed)))
  }
}

test "it does so in the widest cube of each layout" {
  expect expect_plain_measure<4, 1>(samples.slotted_cube(17), random_cell(17, 1))
  expect expect_plain_measure<8, 2>(samples.slotted_cube(21), random_cell(21, 1))
  expect expect_plain_measure<8, 4>(samples.slotted_cube(33), random_cell(33, 1))
  expect expect_plain_measure<16, 16>(samples.slotted_cube(63), random_cell(63, 1))
}

test "what it kept of one maze never misleads it about the next" {
  set_time_limit(120s)
  var cube = gated_cube(7, 45, 1), rng = random.new(1), maze = CellMaze.new<4, 1>(), kept = 0
  expect maze.load(cube, cube)
  gates =
    plain.squares_where(7, at => at.is_inside_frame(7) and (at.column + at.row) % 2 == 1).list()
  for turn in 0..3000 {
    (face, gate) = (rng.below(3), gates[rng.below(gates.size)])
    cube.plates[face].flip(gate)
    maze.flip(face, gate)
    kept += Int(expect_measure(edit maze, cube, random_cell(7, u32(turn / 20))))
  }

  expect 500 < kept < 2900
}
