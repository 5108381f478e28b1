// A finished maze. The search only proposes one, and nothing is written until it's passed here.
import ./cube { Cube, Face, Position }
import ./pins { Pins }
import ./plate_check
import ./rules
import ./search { Candidate }
import ./solver { Reach }
import ./trim
import ./walls { WallLimit, Walls }

pub type Maze {
  pub readonly pins: Pins,
  pub readonly cube: Cube,
  pub readonly start: Position,
  pub readonly goal: Position,
  pub readonly route: List<Position>,
  pub readonly dead_ends: Set<Position>,
  pub readonly walls: Walls?,  // These are only measured if there's a limit on them.
}
  claim @cube.size == @pins.size
  // Every plate is in one piece, with its frame and its decoration as they were.
  claim every face in 0..3 {
    rules.is_sound_plate(@cube.size, @pins.decorations[face], @cube.plates[face])
  }
  // All three plates allow each step of the route, and there's no shorter one.
  claim rules.is_shortest_route(@cube, @start, @goal, @route)
  // There's something to solve.
  claim @start != @goal
  // The goal is as far from the start as any position that the rod can reach.
  claim rules.has_nothing_beyond(@cube, @start, @route.size - 1)
  // No dead end is missed, and nothing else is counted as one.
  claim every at: Position {
    @dead_ends.has(at) == rules.is_dead_end(@cube, @start, @goal, at)
  }
  // No wall is over the limit, and each plate's longest is known exactly.
  claim if @walls is some(walls) { rules.are_walls_of(@cube, walls) }

// Only a bug in the search could cause one of these.
pub type Flaw =
  | wrong_size
  | unsound_plate
  | long_wall
  | no_route
  | wrong_length
  | near_goal
  | wrong_dead_ends

pub fn Maze.new(pins: Pins, candidate: Candidate, limit: WallLimit? = none) -> Maze {
  claim if succeeds { result.pins == pins and result.cube == candidate.cube }
  claim if succeeds { result.walls?.limit == limit }

  Candidate { cube, start, survey } = candidate
  if cube.size != pins.size { fail Flaw.wrong_size }
  walls = check_plates(pins, cube, limit)
  if start == survey.goal { fail Flaw.no_route }
  route = solver.shortest_route(cube, start, survey.goal) else fail Flaw.no_route
  if route.size - 1 != survey.length { fail Flaw.wrong_length }
  Reach { depth, dead_ends } = solver.explore(cube, start, survey.goal)
  if depth > survey.length { fail Flaw.near_goal }
  if dead_ends.size != survey.dead_ends { fail Flaw.wrong_dead_ends }
  Maze { pins, cube, start, goal: survey.goal, route, dead_ends, walls }
}

// Returns the plates' longest walls, if there's a limit on them.
fn check_plates(pins: Pins, cube: Cube, limit: WallLimit?) -> Walls? {
  claim if succeeds {
    every face in 0..3 {
      rules.is_sound_plate(cube.size, pins.decorations[face], cube.plates[face])
    }
  }

  claim if succeeds { result?.limit == limit }
  claim if succeeds and result is some(walls) { rules.are_walls_of(cube, walls) }

  for face in 0..3 {
    if not plate_check.is_sound(cube.size, pins.decorations[face], cube.plates[face]) {
      fail Flaw.unsound_plate
    }
  }

  given = limit else return none
  given.measure(cube) else fail Flaw.long_wall
}

// Returns the same maze, with the slots that the rod never gets to left solid where they can be.
pub fn Maze.trimmed(self) -> Maze {
  claim rules.is_trimming_of(result, self)

  (size, limit) = (@cube.size, @walls?.limit)
  used = trim.visited(@cube, @start)
  cube = Cube {
    size,
    plates: [
      trim.plate(size, @cube.plates[0], used[0], @pins.decorations[0], limit),
      trim.plate(size, @cube.plates[1], used[1], @pins.decorations[1], limit),
      trim.plate(size, @cube.plates[2], used[2], @pins.decorations[2], limit),
    ],
  }

  walls = check_plates(@pins, cube, limit) catch flaw { panic("trimming spoiled a plate: {flaw}") }
  proof trim.keeps_routes(@cube, cube, @start)
  Maze { ..self, cube, walls }
}

// Returns the number of steps in the route.
pub fn Maze.length(self) -> Int {
  claim result == @route.size - 1

  // No player can do it in fewer.
  claim every played: List<Position> {
    if rules.is_route(@cube, @start, @goal, played) { played.size - 1 >= result }
  }

  @route.size - 1
}
