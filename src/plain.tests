// Slow and obvious versions of the spec's rules, which the tests compare the real code with.
import ./cube { Cube, Position }
import ./grid { GridSize, Square, Squares }
import ./pins { Decoration, Pins }
import ./plain_walls

// Returns the squares of a plate that pass the test.
pub fn squares_where(size: Int, is_wanted: fn(Square) -> Bool) -> Squares {
  var squares = Squares {}
  for row in 0..size {
    for column in 0..size {
      if is_wanted(Square { column, row }) { squares.add(Square { column, row }) }
    }
  }

  squares
}

// Returns the solid squares that can't be reached from the top left corner.
pub fn loose_squares(size: Int, slots: Squares) -> Squares {
  var loose = squares_where(size, square => not slots.has(square))
  var waiting: List<(Int, Int)> = [(0, 0)]
  while waiting.pop() is some((column, row)) {
    if not loose.has(Square { column, row }) { continue }
    loose.remove(Square { column, row })
    waiting.extend([(column - 1, row), (column + 1, row), (column, row - 1), (column, row + 1)])
  }

  loose
}

// Returns the greatest distance of a square that's never cut, with nothing cut but the pins.
pub fn needed_steps(size: GridSize, decoration: Decoration) -> Int {
  var most = 0
  for at, steps in plain_walls.distances(size, decoration.cut) {
    if decoration.solid.has(at) or (at.column % 2 == 0 and at.row % 2 == 0) {
      most = max(most, steps)
    }
  }

  most
}

// Returns the steps that the neediest of the three plates needs.
pub fn least_limit(pins: Pins) -> Size {
  pins.decorations.map(decoration => needed_steps(pins.size, decoration)).max() else 0
}

pub fn is_possible(cube: Cube, position: Position) -> Bool {
  Position { x, y, z } = position
  cube.plates[0].has(Square { column: x, row: y })
    and cube.plates[1].has(Square { column: x, row: z })
    and cube.plates[2].has(Square { column: z, row: y })
}

pub fn ways_out(cube: Cube, position: Position) -> List<Position> {
  Position { x, y, z } = position
  [-1, 1]
    .flat_map(by => [
      Position { x: x + by, y, z },
      Position { x, y: y + by, z },
      Position { x, y, z: z + by },
    ])
    .filter(next => is_possible(cube, next))
}

// Returns the fewest steps to each position that the rod can reach.
pub fn distances(cube: Cube, start: Position) -> Map<Position, Int> {
  var found = Map<Position, Int>(), front: List<Position> = [start], steps = 0
  while not front.is_empty() {
    var next = List<Position>()
    for position in front {
      if found.has(position) { continue }
      found[position] = steps
      next.append(ways_out(cube, position))
    }

    front = next
    steps += 1
  }

  found
}

pub fn dead_ends(cube: Cube, start: Position, goal: Position) -> Int {
  distances(cube, start)
    .count((at, _) => at != start and at != goal and ways_out(cube, at).size == 1)
}

// Returns the squares of each plate that the rod passes through, anywhere that it can reach.
pub fn visited(cube: Cube, start: Position) -> [Squares; 3] {
  var plates = [Squares {}; 3]
  for at, _ in distances(cube, start) {
    plates[0].add(Square { column: at.x, row: at.y })
    plates[1].add(Square { column: at.x, row: at.z })
    plates[2].add(Square { column: at.z, row: at.y })
  }

  plates
}

// Makes one unused square solid at a time, for as long as any can be without breaking a rule.
pub fn trimmed(cube: Cube, start: Position, pins: Pins, most_steps: Size?) -> Cube {
  var smaller = cube
  for face, used in visited(cube, start) {
    edit slots = smaller.plates[face]
    while slots.list().first_where(square => {
      not used.has(square)
        and not pins.decorations[face].cut.has(square)
        and can_be_solid(cube.size, slots, square, most_steps)
    }) is some(square) {
      slots.remove(square)
    }
  }

  smaller
}

fn can_be_solid(size: GridSize, take slots: Squares, square: Square, most_steps: Size?) -> Bool {
  slots.remove(square)
  steps = plain_walls.distances(size, slots).get(square) else return false
  not (most_steps is some(most) and steps > most)
}

pub fn expect_sound_plate(size: GridSize, decoration: Decoration, slots: Squares) {
  expect loose_squares(size, slots).is_empty()
  expect slots.list().all(square => 0 < square.column < size - 1 and 0 < square.row < size - 1)
  expect decoration.cut.list().all(square => slots.has(square))
  expect decoration.solid.list().all(square => not slots.has(square))
}
