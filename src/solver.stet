// Solves the finished cube from its plates alone, without the search's bitboard flood.
import ./cube { Cube, Direction, Position }
import ./rules { is_one_step, is_possible, is_route, is_shortest_route }

// Returns none if the rod can't get from the start to the goal.
pub fn shortest_route(cube: Cube, start: Position, goal: Position) -> List<Position>? {
  claim if result is some(route) { is_shortest_route(cube, start, goal, route) }

  steps_left = steps_to(cube, goal)
  length = try steps_left.get(start)
  var route: List<Position> = [start], at = start
  for left in reverse 0..length {
    at = ways_out(cube, at).first_where(next => steps_left.get(next) == left)
      else panic("each position was reached from a nearer one")
    route.push(at)
  }

  if not (is_walkable(cube, start, goal, route) and is_lower_bound(cube, goal, steps_left)) {
    panic("the route isn't a shortest one")
  }

  prove every other: List<Position> {
    if is_route(cube, start, goal, other) { route.size <= other.size }
  } by {
    no_route_beats(cube, start, goal, steps_left, other)
  }

  route
}

fn ways_out(cube: Cube, from: Position) -> List<Position> {
  claim every to: Position {
    result.has(to) == (is_one_step(from, to) and is_possible(cube, to))
  }

  Direction.all.map(direction => from.step(direction)).filter(to => cube.allows(to))
}

// Searches breadth first, outward from the goal.
fn steps_to(cube: Cube, goal: Position) -> Map<Position, Size> {
  var found = Map<Position, Size>(), waiting = Deque<(Position, Size)>()
  if cube.allows(goal) { waiting.push_back((goal, 0)) }
  while waiting.pop_front() is some((at, steps)) {
    if found.has(at) { continue }
    found[at] = steps
    for next in ways_out(cube, at) { waiting.push_back((next, steps + 1)) }
  }

  found
}

fn is_walkable(cube: Cube, start: Position, goal: Position, route: [Position]) -> Bool {
  claim result == is_route(cube, start, goal, route)

  if route.first() != start or route.last() != goal or not cube.allows(start) { return false }
  for i in 1..route.size {
    if not ways_out(cube, route[i - 1]).has(route[i]) { return false }
  }

  true
}

// A route to the goal can't be shorter than its start's number, if the goal's number is 0 and no
// step lowers the number by more than 1.
fn is_lower_bound(cube: Cube, goal: Position, steps_left: Map<Position, Size>) -> Bool {
  claim if result { has_no_shortcut(cube, goal, steps_left) }

  steps_left.get(goal) == 0 and steps_left.all((at, steps) => {
    ways_out(cube, at).all(next => steps_left.get(next) is some(more) and more <= steps + 1)
  })
}

spec fn has_no_shortcut(cube: Cube, goal: Position, steps_left: Map<Position, Size>) -> Bool {
  steps_left.get(goal) == 0 and every at, steps in steps_left {
    every next: Position {
      if is_one_step(at, next) and is_possible(cube, next) {
        steps_left.get(next) is some(more) and more <= steps + 1
      }
    }
  }
}

proof fn no_route_beats(
  cube: Cube,
  start: Position,
  goal: Position,
  steps_left: Map<Position, Size>,
  route: [Position],
) {
  require has_no_shortcut(cube, goal, steps_left)
  claim if is_route(cube, start, goal, route) {
    steps_left.get(start) is some(steps) and steps < route.size
  }

  if route.size > 1 { no_route_beats(cube, route[1], goal, steps_left, route[1..]) }
}
