// Solves the finished cube from its plates alone, without the search's bitboard flood.
import ./cube { Cube, Direction, Position }
import ./rules { is_one_step, is_possible, is_reachable, is_route, is_shortest_route, is_within }

// Returns none if the rod can't get from the start to the goal.
pub fn shortest_route(cube: Cube, start: Position, goal: Position) -> List<Position>? {
  claim if result is some(route) { is_shortest_route(cube, start, goal, route) }

  steps_left = steps_to(cube, goal)
  length = try steps_left.get(start)
  var route: List<Position> = [start], at = start
  for left in reverse 0..length {
    at = ways_out(cube, at).first_where(next => steps_left.get(next) == left)
      else panic("each position was reached from a nearer one")
    route.push(at)
  }

  if not (is_walkable(cube, start, goal, route) and is_complete_flood(cube, goal, steps_left)) {
    panic("the route isn't a shortest one")
  }

  prove every other: List<Position> {
    if is_route(cube, start, goal, other) { route.size <= other.size }
  } by {
    no_route_beats(cube, start, goal, steps_left, other)
  }

  route
}

// What the rod can reach: the most steps that any of it takes, and the dead ends.
pub data Reach { depth: Int, dead_ends: Set<Position> }

// The rod has to fit at the start.
pub fn explore(cube: Cube, start: Position, goal: Position) -> Reach {
  claim rules.has_nothing_beyond(cube, start, result.depth)
  claim every at: Position {
    result.dead_ends.has(at) == rules.is_dead_end(cube, start, goal, at)
  }

  found = reachable(cube, start)
  var depth = 0, dead_ends = Set<Position>()
  for at, steps in found {
    invariant every done, its_steps in found { _rest.has(done) or its_steps <= depth }
    invariant every done: Position {
      dead_ends.has(done) == (rules.is_dead_end(cube, start, goal, done) and not _rest.has(done))
    }

    depth = max(depth, steps)
    if at != start and at != goal and has_one_way_out(cube, at) { dead_ends.add(at) }
  }

  Reach { depth, dead_ends }
}

// Returns the steps to each position that the rod can reach. The rod has to fit at the start.
pub fn reachable(cube: Cube, start: Position) -> Map<Position, Size> {
  claim every at: Position { result.has(at) == is_reachable(cube, start, at) }
  claim every at, steps in result { is_within(cube, start, at, steps) }
  claim reaches_every_neighbor(cube, start)

  found = steps_to(cube, start)
  if not is_complete_flood(cube, start, found) { panic("the flood stopped too soon") }
  prove every at: Position { found.has(at) == is_reachable(cube, start, at) } by {
    prove every route: List<Position> {
      if is_route(cube, start, at, route) { found.has(at) }
    } by {
      no_route_leaves(cube, start, at, found, route)
    }
  }

  found
}

// This takes a flood to prove, since a route that's as long as a List can be has no room for a
// step.
pub spec fn reaches_every_neighbor(cube: Cube, start: Position) -> Bool {
  every at: Position {
    every next: Position {
      if is_reachable(cube, start, at) and is_one_step(at, next) and is_possible(cube, next) {
        is_reachable(cube, start, next)
      }
    }
  }
}

fn has_one_way_out(cube: Cube, at: Position) -> Bool {
  claim result == rules.has_one_way_out(cube, at)

  ways = ways_out(cube, at)
  ways.first() is some(first) and ways.all(way => way == first)
}

fn ways_out(cube: Cube, from: Position) -> List<Position> {
  claim every to: Position {
    result.has(to) == (is_one_step(from, to) and is_possible(cube, to))
  }

  Direction.all.map(direction => from.step(direction)).filter(to => cube.allows(to))
}

// Searches breadth first, outward from one end of the routes. A step can always be taken back, so
// either end will do.
fn steps_to(cube: Cube, end: Position) -> Map<Position, Size> {
  claim every at, steps in result { is_within(cube, end, at, steps) }

  var found = Map<Position, Size>(), waiting = Deque<(Position, Size)>()
  if cube.allows(end) {
    prove is_route(cube, end, end, [end])
    waiting.push_back((end, 0))
  }

  while waiting.pop_front() is some((at, steps)) {
    invariant every entry in waiting {
      entry.1 <= found.size and is_within(cube, end, entry.0, entry.1)
    }

    if found.has(at) { continue }
    found[at] = steps
    for next in ways_out(cube, at) {
      proof one_more_step(cube, end, at, next, steps)
      waiting.push_back((next, steps + 1))
    }
  }

  found
}

fn is_walkable(cube: Cube, start: Position, goal: Position, route: [Position]) -> Bool {
  claim result == is_route(cube, start, goal, route)

  if route.first() != start or route.last() != goal or not cube.allows(start) { return false }
  for i in 1..route.size {
    if not ways_out(cube, route[i - 1]).has(route[i]) { return false }
  }

  true
}

// True if the end's number is 0, and each step from a position in the flood leads to another, whose
// number is at most 1 higher. Then no route from the end leaves the flood, and no route to the end
// is shorter than its start's number.
fn is_complete_flood(cube: Cube, end: Position, found: Map<Position, Size>) -> Bool {
  claim if result { covers_every_step(cube, end, found) }

  found.get(end) == 0 and found.all((at, steps) => {
    ways_out(cube, at).all(next => found.get(next) is some(more) and more <= steps + 1)
  })
}

spec fn covers_every_step(cube: Cube, end: Position, found: Map<Position, Size>) -> Bool {
  found.get(end) == 0 and every at, steps in found {
    every next: Position {
      if is_one_step(at, next) and is_possible(cube, next) {
        found.get(next) is some(more) and more <= steps + 1
      }
    }
  }
}

proof fn no_route_beats(
  cube: Cube,
  start: Position,
  goal: Position,
  steps_left: Map<Position, Size>,
  route: [Position],
) {
  require covers_every_step(cube, goal, steps_left)
  claim if is_route(cube, start, goal, route) {
    steps_left.get(start) is some(steps) and steps < route.size
  }

  if route.size > 1 { no_route_beats(cube, route[1], goal, steps_left, route[1..]) }
}

proof fn no_route_leaves(
  cube: Cube,
  start: Position,
  end: Position,
  found: Map<Position, Size>,
  route: [Position],
) {
  require covers_every_step(cube, start, found)
  claim if is_route(cube, start, end, route) { found.has(end) }

  if route.size > 1 {
    no_route_leaves(cube, start, route[route.size - 2], found, route[..route.size - 1])
  }
}

proof fn one_more_step(cube: Cube, start: Position, at: Position, next: Position, steps: Int) {
  require is_within(cube, start, at, steps), steps < 1 << 40
  require is_one_step(at, next), is_possible(cube, next)
  claim is_within(cube, start, next, steps + 1)

  prove every route: List<Position> {
    if is_route(cube, start, at, route) and route.size - 1 <= steps {
      is_within(cube, start, next, steps + 1)
    }
  } by {
    prove is_route(cube, start, next, route + [next])
  }
}
