import random
import ./cell_maze { CellMaze }
import ./forest { Forest }
import ./lattice { Change }
import ./plain
import ./plain_space { Space }
import ./samples { Percent, SmallSize, gated_cube, slotted_cube }

fn has_loop(cube: Cube, start: Position) -> Bool {
  reached = plain.distances(cube, start).keys()
  reached.sum(at => plain.ways_out(cube, at).size) >= 2 * reached.size
}

fn loaded(cube: Cube) -> Space {
  var space = Space(cube.size)
  space.load(cube)
  space
}

fn expect_loop(cube: Cube) {
  expect loaded(cube).positions().any(at => has_loop(cube, at))
}

// Returns whether the maze was counted and kept.
fn expect_plain_measure<G: Gauge>(take gauge: G, cube: Cube, start: Position) -> Bool {
  gauge.start_at(start)
  if gauge.load(cube, cube) { return expect_measure(edit gauge, cube, start) }
  expect_loop(cube)
  false
}

fn expect_measure<G: Gauge>(edit gauge: G, cube: Cube, start: Position) -> Bool {
  var space = loaded(cube), flood = Flood(cube.size)
  survey = space.survey(start) else panic("the rod fits in every cell")
  gauge.start_at(start)
  measure = gauge.measure(survey.score())
  expect measure is not :too_weak
  :counted(counts) = measure else {
    expect_loop(cube)
    return false
  }

  expect counts.score() >= survey.score()
  if gauge.any_goal() is some(goal) {
    expect plain.distances(cube, start).get(goal) == survey.length
  }

  if not gauge.keep() {
    expect_loop(cube)
    return false
  }

  expect counts
    == Counts { length: survey.length, dead_ends: survey.dead_ends, reachable: survey.reachable }
  expect gauge.goal(cube, start, edit flood) == survey.goal
  true
}

fn random_cell(size: Int, seed: u32) -> Position {
  var rng = random.new(seed)
  Position { x: rng.below(size - 1) | 1, y: rng.below(size - 1) | 1, z: rng.below(size - 1) | 1 }
}

fn expect_plain_measures(size: SmallSize, density: Percent, seed: u32) {
  (cube, start) = (gated_cube(size, density, seed), random_cell(size, seed))
  _ = expect_plain_measure(CellMaze.new<4, 1>(), cube, start)
  _ = expect_plain_measure(Forest(size), cube, start)
}

test "each gauge agrees with the plain flood, or there's a loop" (
  size: SmallSize,
  density: Percent,
  seed: u32,
) {
  expect_plain_measures(size, density, seed)
}

test "they do so in many small cubes, where loops are often out of reach" {
  for seed in 0..400 { expect_plain_measures(7, 55, u32(seed)) }
}

test "they do so in the widest cube that each can hold" {
  expect expect_plain_measure(CellMaze.new<4, 1>(), slotted_cube(17), random_cell(17, 1))
  expect expect_plain_measure(CellMaze.new<8, 2>(), slotted_cube(21), random_cell(21, 1))
  expect expect_plain_measure(CellMaze.new<8, 4>(), slotted_cube(33), random_cell(33, 1))
  expect expect_plain_measure(Forest(63), slotted_cube(63), random_cell(63, 1))
}

// Swaps any closed gate for any open one, and undoes that if the gauge finds a loop.
fn expect_true_changes<G: Gauge>(take gauge: G) {
  var cube = slotted_cube(7), rng = random.new(1), kept = 0
  gauge.start_at(random_cell(7, 0))
  expect gauge.load(cube, cube)
  gates =
    plain.squares_where(7, at => at.is_inside_frame(7) and (at.column + at.row) % 2 == 1).list()
  for turn in 0..3000 {
    face = rng.below(3)
    opened =
      rng.choice(gates.filter(gate => not cube.plates[face].has(gate))) else panic("4 are closed")
    closed = rng.choice(gates.filter(gate => cube.plates[face].has(gate))) else panic("8 are open")
    var changed = cube
    Change { opened, closed }.apply(edit changed.plates[face])
    gauge.change(face, opened, closed)
    if expect_measure(edit gauge, changed, random_cell(7, u32(turn / 20))) {
      (cube, kept) = (changed, kept + 1)
    } else {
      gauge.undo(face, opened, closed)
    }
  }

  expect 500 < kept < 2900
}

test "what a gauge kept of one maze never misleads it about the next" {
  set_time_limit(120s)
  expect_true_changes(CellMaze.new<4, 1>())
  expect_true_changes(Forest(7))
}
