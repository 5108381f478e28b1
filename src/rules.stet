// The spec's rules, a square at a time. The claims are written in these terms. They share no code
// with the program, so a slip in the program can't change them too.
import ./cube { Cube, Position }
import ./grid { Squares }
import ./maze { Maze }
import ./pins { Decoration }
import ./walls { WallLimit, Walls }

pub spec fn is_in(squares: Squares, column: Int, row: Int) -> Bool {
  0 <= row < 64 and has_bit(squares.rows[row], column)
}

pub spec fn is_subset(part: Squares, whole: Squares) -> Bool {
  every row in 0..64 {
    every column in 0..64 {
      if is_in(part, column, row) { is_in(whole, column, row) }
    }
  }
}

pub spec fn is_solid(size: Int, slots: Squares, column: Int, row: Int) -> Bool {
  0 <= column < size and 0 <= row < size and not is_in(slots, column, row)
}

// True if this many steps lead from the square to the top left corner, edge to edge and all on
// solid material.
pub spec fn is_joined(size: Int, slots: Squares, column: Int, row: Int, steps: Int) -> Bool {
  if not is_solid(size, slots, column, row) { return false }
  if steps <= 0 { return column == 0 and row == 0 }
  is_joined(size, slots, column - 1, row, steps - 1)
    or is_joined(size, slots, column + 1, row, steps - 1)
    or is_joined(size, slots, column, row - 1, steps - 1)
    or is_joined(size, slots, column, row + 1, steps - 1)
}

pub spec fn is_one_piece(size: Int, slots: Squares) -> Bool {
  every row in 0..size {
    every column in 0..size {
      if is_solid(size, slots, column, row) {
        any steps: Int { is_joined(size, slots, column, row, steps) }
      }
    }
  }
}

// Nothing is cut in the plate's outermost squares, or beyond them.
pub spec fn keeps_frame(size: Int, slots: Squares) -> Bool {
  every row in 0..64 {
    every column in 0..64 {
      if is_in(slots, column, row) { 0 < column < size - 1 and 0 < row < size - 1 }
    }
  }
}

pub spec fn keeps_decoration(decoration: Decoration, slots: Squares) -> Bool {
  every row in 0..64 {
    every column in 0..64 {
      not is_in(
        if is_in(slots, column, row) { decoration.solid } else { decoration.cut },
        column,
        row,
      )
    }
  }
}

pub spec fn pins_nothing_both_ways(decoration: Decoration) -> Bool {
  every row in 0..64 {
    every column in 0..64 {
      not (is_in(decoration.solid, column, row) and is_in(decoration.cut, column, row))
    }
  }
}

pub spec fn is_sound_plate(size: Int, decoration: Decoration, slots: Squares) -> Bool {
  is_one_piece(size, slots) and keeps_frame(size, slots) and keeps_decoration(decoration, slots)
}

// True if this many steps or fewer lead to the square from the frame, edge to edge and all on solid
// material.
pub spec fn is_near_frame(size: Int, slots: Squares, column: Int, row: Int, steps: Int) -> Bool {
  if steps < 0 or not is_solid(size, slots, column, row) { return false }
  if column == 0 or row == 0 or column == size - 1 or row == size - 1 { return true }
  is_near_frame(size, slots, column - 1, row, steps - 1)
    or is_near_frame(size, slots, column + 1, row, steps - 1)
    or is_near_frame(size, slots, column, row - 1, steps - 1)
    or is_near_frame(size, slots, column, row + 1, steps - 1)
}

pub spec fn are_all_near(
  size: Int,
  slots: Squares,
  steps: Int,
  counts: fn(Int, Int) -> Bool,
) -> Bool {
  every row in 0..size {
    every column in 0..size {
      if counts(column, row) { is_near_frame(size, slots, column, row, steps) }
    }
  }
}

// True if this many steps from the frame reach every square that counts, and no fewer do.
pub spec fn is_greatest_distance(
  size: Int,
  slots: Squares,
  steps: Int,
  counts: fn(Int, Int) -> Bool,
) -> Bool {
  are_all_near(size, slots, steps, counts)
    and every fewer in 0..steps { not are_all_near(size, slots, fewer, counts) }
}

pub spec fn is_longest_wall(size: Int, slots: Squares, steps: Int) -> Bool {
  is_greatest_distance(size, slots, steps, (column, row) => is_solid(size, slots, column, row))
}

// True if these are the plates' longest walls, and none is over their limit.
pub spec fn are_walls_of(cube: Cube, walls: Walls) -> Bool {
  every face in 0..3 {
    is_longest_wall(cube.size, cube.plates[face], walls.longest[face])
      and walls.longest[face] * walls.limit.pitch.units <= walls.limit.length.units
  }
}

// True for a solid square that's joined to the frame, within the limit if there is one.
pub spec fn is_held(size: Int, slots: Squares, limit: WallLimit?, column: Int, row: Int) -> Bool {
  any steps: Int {
    is_near_frame(size, slots, column, row, steps)
      and if limit is some(given) { steps * given.pitch.units <= given.length.units }
  }
}

// True for a square that's pinned solid, and for an unpinned one in an even column and row.
pub spec fn is_never_cut(decoration: Decoration, column: Int, row: Int) -> Bool {
  is_in(decoration.solid, column, row)
    or (column % 2 == 0 and row % 2 == 0 and not is_in(decoration.cut, column, row))
}

pub spec fn is_possible(cube: Cube, at: Position) -> Bool {
  is_in(cube.plates[0], at.x, at.y)
    and is_in(cube.plates[1], at.x, at.z)
    and is_in(cube.plates[2], at.z, at.y)
}

// Returns the column and the row where a rod passes through a plate.
pub spec fn crossing(face: Int, at: Position) -> (Int, Int) {
  if face == 0 { (at.x, at.y) } else if face == 1 { (at.x, at.z) } else { (at.z, at.y) }
}

pub spec fn is_one_step(from: Position, to: Position) -> Bool {
  gap(from.x, to.x) + gap(from.y, to.y) + gap(from.z, to.z) == 1
}

spec fn gap(a: Int, b: Int) -> Int {
  if a < b { b - a } else { a - b }
}

// A route lists every position that the rod is in, so it has one more item than it has steps.
pub spec fn is_route(cube: Cube, start: Position, goal: Position, route: [Position]) -> Bool {
  route.size > 0
    and route[0] == start
    and route[route.size - 1] == goal
    and every i in 0..route.size { is_possible(cube, route[i]) }
    and every i in 1..route.size { is_one_step(route[i - 1], route[i]) }
}

pub spec fn is_shortest_route(
  cube: Cube,
  start: Position,
  goal: Position,
  route: [Position],
) -> Bool {
  is_route(cube, start, goal, route) and every other: List<Position> {
    if is_route(cube, start, goal, other) { route.size <= other.size }
  }
}

pub spec fn is_reachable(cube: Cube, start: Position, at: Position) -> Bool {
  any route: List<Position> { is_route(cube, start, at, route) }
}

// True if the rod can get there in this many steps or fewer.
pub spec fn is_within(cube: Cube, start: Position, at: Position, steps: Int) -> Bool {
  any route: List<Position> { is_route(cube, start, at, route) and route.size - 1 <= steps }
}

pub spec fn has_nothing_beyond(cube: Cube, start: Position, steps: Int) -> Bool {
  every at: Position {
    if is_reachable(cube, start, at) { is_within(cube, start, at, steps) }
  }
}

pub spec fn has_one_way_out(cube: Cube, at: Position) -> Bool {
  any way_out: Position {
    is_one_step(at, way_out) and is_possible(cube, way_out) and every next: Position {
      if is_one_step(at, next) and is_possible(cube, next) { next == way_out }
    }
  }
}

pub spec fn is_dead_end(cube: Cube, start: Position, goal: Position, at: Position) -> Bool {
  is_reachable(cube, start, at) and has_one_way_out(cube, at) and at != start and at != goal
}

// True if the rod passes through this square at some position that it can reach.
pub spec fn is_visited(cube: Cube, start: Position, face: Int, column: Int, row: Int) -> Bool {
  any at: Position {
    is_reachable(cube, start, at) and crossing(face, at) == (column, row)
  }
}

// True if the rod can make just the same journeys from the start in both cubes.
pub spec fn plays_alike(a: Cube, b: Cube, start: Position) -> Bool {
  every end: Position {
    every route: List<Position> {
      is_route(a, start, end, route) == is_route(b, start, end, route)
    }
  }
}

// True if no square is cut that could be held in some plate, as long as that cuts the needed ones.
pub spec fn spares_all_it_can(
  size: Int,
  slots: Squares,
  limit: WallLimit?,
  is_needed: fn(Int, Int) -> Bool,
) -> Bool {
  every other: Squares {
    if every row in 0..size {
      every column in 0..size {
        if is_needed(column, row) { is_in(other, column, row) }
      }
    } {
      every row in 0..size {
        every column in 0..size {
          if is_held(size, other, limit, column, row) { not is_in(slots, column, row) }
        }
      }
    }
  }
}

pub spec fn is_trimming_of(trimmed: Maze, whole: Maze) -> Bool {
  plays_alike(whole.cube, trimmed.cube, whole.start)
    and trimmed.start == whole.start
    and trimmed.goal == whole.goal
    and trimmed.route == whole.route
    and trimmed.dead_ends == whole.dead_ends
    and trimmed.pins == whole.pins
    and trimmed.walls?.limit == whole.walls?.limit
    and every face in 0..3 {
      is_subset(trimmed.cube.plates[face], whole.cube.plates[face])
        and spares_all_it_can(
          whole.cube.size,
          trimmed.cube.plates[face],
          whole.walls?.limit,
          (column, row) => {
            is_visited(whole.cube, whole.start, face, column, row)
              or is_in(whole.pins.decorations[face].cut, column, row)
          },
        )
    }
}

// Counts the squares of the three plates that are cut in the first cube and solid in the second.
pub spec fn spared_count(whole: Cube, trimmed: Cube) -> Int {
  range_list(0, 3).sum(face => range_list(0, whole.size).sum(row => {
    range_list(0, whole.size).count(column => {
      is_in(whole.plates[face], column, row) and not is_in(trimmed.plates[face], column, row)
    })
  }))
}
