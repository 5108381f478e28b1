import ./millimeters { Length }
import ./plain
import ./samples { Percent, Slack, TinySize, drawn, random_pins, small_candidate }
import ./space { Survey }

test "a true candidate becomes a maze" {
  expect Maze(Pins.blank(5), small_candidate()).length() == 6
}

test "a candidate that alters any plate's decoration doesn't" {
  pins = Pins.parse(5, "{each(cube.Face.all).name} 1 1\n#")
  expect Maze(pins, small_candidate()) fails :unsound_plate
}

test "nor does one of another size than its pins" {
  expect Maze(Pins.blank(7), small_candidate()) fails :wrong_size
}

test "nor does one with an island" {
  var candidate = small_candidate()
  candidate.cube.plates[0] = drawn("##### #ooo# #o#o# #ooo# #####")
  expect Maze(Pins.blank(5), candidate) fails :unsound_plate
}

test "nor does one with a wall that's over the limit, by however little" {
  limit = WallLimit { length: 6.35, pitch: 3.175 }
  expect Maze(Pins.blank(5), small_candidate(), limit).walls == Walls { limit, longest: [2, 2, 2] }
  expect Maze(Pins.blank(5), small_candidate(), WallLimit {
    ..limit,
    length: 6.3499,
  }) fails :long_wall
}

test "nor does one with the wrong length" {
  var candidate = small_candidate()
  candidate.survey.length = each(5, 7)
  expect Maze(Pins.blank(5), candidate) fails :wrong_length
}

test "nor does one whose goal is out of reach" {
  var candidate = small_candidate()
  candidate.survey.goal = Position { x: 1, y: 1, z: 3 }
  expect Maze(Pins.blank(5), candidate) fails :no_route
}

test "nor does one in which the rod can't move" {
  var candidate = small_candidate()
  candidate.cube.plates = [drawn("##### #o### ##### ##### #####"); 3]
  candidate.survey = Survey { goal: candidate.start, length: 0, dead_ends: 0, reachable: 1 }
  expect Maze(Pins.blank(5), candidate) fails :no_route
}

test "nor does one whose goal is nearer than another position" {
  var candidate = small_candidate()
  candidate.survey = Survey {
    goal: Position { x: 3, y: 3, z: 2 },
    length: 5,
    dead_ends: 2,
    reachable: 9,
  }

  expect Maze(Pins.blank(5), candidate) fails :near_goal
}

test "nor does one with the wrong count of dead ends" {
  var candidate = small_candidate()
  candidate.survey.dead_ends = each(0, 2)
  expect Maze(Pins.blank(5), candidate) fails :wrong_dead_ends
}

test "trimming leaves a maze alone if the rod gets to all of its slots" {
  maze = Maze(Pins.blank(5), small_candidate())
  expect maze.trimmed() == maze
}

test "a trimmed maze has the plain trimming's plates, plays the same, and is measured again" (
  size: TinySize,
  density: Percent,
  slack: Slack?,
  seed: u32,
) {
  set_time_limit(120s)
  pins = random_pins(size, density / 2, seed)
  most_steps = slack.map(more => plain.least_limit(pins) + more / 2)
  limit =
    most_steps.map(steps => WallLimit { length: Length.units(10_000 * steps + 9999), pitch: 1 })
  found = search.best_maze(pins, 8, seed, most_steps) else return
  trimmed = Maze(pins, found, limit).trimmed()
  expect trimmed.cube == plain.trimmed(found.cube, found.start, pins, most_steps)
  expect plain.distances(trimmed.cube, found.start) == plain.distances(found.cube, found.start)
  expect trimmed == Maze(pins, Candidate { ..found, cube: trimmed.cube }, limit)
  expect trimmed.trimmed() == trimmed
}
