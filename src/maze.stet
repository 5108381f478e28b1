// A finished maze. The search only proposes one, and nothing is written until it's passed here.
import ./cube { Cube, Face, Position }
import ./pins { Pins }
import ./plate_check
import ./rules
import ./search { Candidate }
import ./solver

pub type Maze {
  pub readonly pins: Pins,
  pub readonly cube: Cube,
  pub readonly start: Position,
  pub readonly goal: Position,
  pub readonly route: List<Position>,
  pub readonly dead_ends: Int,
}
  // Every plate is in one piece, with its frame and its decoration as they were.
  claim every face in 0..3 {
    rules.is_sound_plate(@cube.size, @pins.decorations[face], @cube.plates[face])
  }
  // All three plates allow each step of the route, and there's no shorter one.
  claim rules.is_shortest_route(@cube, @start, @goal, @route)

// Only a bug in the search could cause one of these.
pub type Flaw = unsound_plate | no_route | wrong_length

pub fn Maze.new(pins: Pins, candidate: Candidate) -> Maze {
  claim if succeeds { result.pins == pins and result.cube == candidate.cube }

  Candidate { cube, start, survey } = candidate
  for face in 0..3 {
    if not plate_check.is_sound(cube.size, pins.decorations[face], cube.plates[face]) {
      fail Flaw.unsound_plate
    }
  }

  route = solver.shortest_route(cube, start, survey.goal) else fail Flaw.no_route
  if route.size - 1 != survey.length { fail Flaw.wrong_length }
  Maze { pins, cube, start, goal: survey.goal, route, dead_ends: survey.dead_ends }
}

// Returns the number of steps in the route.
pub fn Maze.length(self) -> Int {
  claim result == @route.size - 1

  // No player can do it in fewer.
  claim every played: List<Position> {
    if rules.is_route(@cube, @start, @goal, played) { played.size - 1 >= result }
  }

  @route.size - 1
}
