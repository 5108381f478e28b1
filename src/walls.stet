// The last word on how long a plate's walls are. It runs once, so it's plain, and it's proved.
import ./cube { Cube, Face }
import ./grid { GridSize, Square, Squares }
import ./millimeters { Length, Millimeters }
import ./pins { Decoration, Pins }
import ./rules

// No way through a plate takes more steps than it has squares.
pub type Steps = Int where 0 <= it <= 63 * 63

// How long a wall may be, and how long each of its steps is.
pub data WallLimit { length: Length, pitch: Length }

pub fn WallLimit.most_steps(self) -> Size {
  claim every steps: Steps { (steps <= result) == (@pitch * steps <= @length) }

  @length.units / @pitch.units
}

pub data Need { face: Face, length: Millimeters }

// Returns the plate that needs the longest wall, unless the limit allows that.
pub fn WallLimit.unmet_need(self, pins: Pins) -> Need? {
  claim (result is none) == every face in 0..3 {
    @pitch * needed_steps(pins.size, pins.decorations[face]) <= @length
  }

  // No plate needs more, and none that comes before it needs as much.
  claim if result is some(need) {
    need.length == @pitch * needed_steps(pins.size, pins.on(need.face)) and every other in 0..3 {
      length = @pitch * needed_steps(pins.size, pins.decorations[other])
      if other < Int(need.face) { length < need.length } else { length <= need.length }
    }
  }

  needs =
    Face.all.map(face => Need { face, length: @pitch * needed_steps(pins.size, pins.on(face)) })
  needs.filter(need => need.length > @length).max_by(need => need.length)
}

// Returns the least that the longest wall can be, whatever the search cuts around this decoration.
fn needed_steps(size: GridSize, decoration: Decoration) -> Steps {
  claim rules.is_greatest_distance(
    size,
    decoration.cut,
    result,
    (column, row) => rules.is_never_cut(decoration, column, row),
  )

  never_cut = grid.squares_where(size, square => {
    decoration.solid.has(square) or (square.is_post() and not decoration.cut.has(square))
  })

  greatest_distance(size, decoration.cut, never_cut)
}

// The longest wall of each plate, in the order of the faces.
pub data Walls { limit: WallLimit, longest: [Steps; 3] }

// Returns none if a wall is over the limit. The plates have to be in one piece.
pub fn WallLimit.measure(self, cube: Cube) -> Walls? {
  claim if result is some(walls) { walls.limit == self and rules.are_walls_of(cube, walls) }

  [front, top, left] = cube.plates
  steps = [longest(cube.size, front), longest(cube.size, top), longest(cube.size, left)]
  if steps.any(its_steps => @pitch * its_steps > @length) { return none }
  Walls { limit: self, longest: steps }
}

// Returns the greatest distance of any solid square.
fn longest(size: GridSize, slots: Squares) -> Steps {
  claim rules.is_longest_wall(size, slots, result)

  greatest_distance(size, slots, grid.squares_where(size, square => not slots.has(square)))
}

fn greatest_distance(size: GridSize, slots: Squares, measured: Squares) -> Steps {
  proved require is_on_plate(size, measured)
  claim rules.is_greatest_distance(
    size,
    slots,
    result,
    (column, row) => rules.is_in(measured, column, row),
  )

  Flood { near, steps } = flood(size, slots, measured, none)
  if not near.has_all(measured) { panic("the plate is in one piece") }
  steps
}

// Returns the solid squares that are joined to the frame, within the limit if there is one.
pub fn held(size: GridSize, slots: Squares, limit: WallLimit?) -> Squares {
  claim every row in 0..size {
    every column in 0..size {
      rules.is_in(result, column, row) == rules.is_held(size, slots, limit, column, row)
    }
  }

  solid = grid.squares_where(size, square => not slots.has(square))
  Flood { near, steps } = flood(size, slots, solid, limit?.most_steps())
  prove every row in 0..size {
    every column in 0..size {
      every other: Int {
        if rules.is_near_frame(size, slots, column, row, other)
            and (other <= steps or is_spent(size, slots, steps)) {
          rules.is_in(near, column, row)
        }
      }
    }
  } by {
    if other <= steps {
      stays_near(size, slots, slots, column, row, other, steps)
    } else {
      no_step_helps(size, slots, steps, column, row, other)
    }
  }

  near
}

// The solid squares that this many steps from the frame reach.
data Flood { near: Squares, steps: Size }

// Floods inward from the frame, until it has all that's wanted, runs out of steps or stops growing.
fn flood(size: GridSize, slots: Squares, wanted: Squares, most_steps: Size?) -> Flood {
  proved require is_on_plate(size, wanted)
  claim is_within_steps(size, slots, result.near, result.steps)
  claim takes_at_least(size, slots, wanted, result.steps)
  claim if most_steps is some(most) { result.steps <= most }
  claim result.near.has_all(wanted)
    or result.steps == most_steps
    or is_spent(size, slots, result.steps)

  var near = one_step_farther(size, slots, Squares {}), steps: Size = 0
  while not near.has_all(wanted) and steps != most_steps {
    invariant is_within_steps(size, slots, near, steps)

    farther = one_step_farther(size, slots, near)
    prove is_within_steps(size, slots, farther, steps + 1)
    if farther == near { break }
    (near, steps) = (farther, steps + 1)
  }

  Flood { near, steps }
}

spec fn is_on_plate(size: Int, squares: Squares) -> Bool {
  every row in 0..64 {
    every column in 0..64 {
      if rules.is_in(squares, column, row) { column < size and row < size }
    }
  }
}

// True if `near` has just the squares that this many steps from the frame reach.
spec fn is_within_steps(size: Int, slots: Squares, near: Squares, steps: Int) -> Bool {
  every row in 0..size {
    every column in 0..size {
      rules.is_in(near, column, row) == rules.is_near_frame(size, slots, column, row, steps)
    }
  }
}

// True if no fewer steps reach all that's wanted.
spec fn takes_at_least(size: Int, slots: Squares, wanted: Squares, steps: Int) -> Bool {
  every fewer in 0..steps {
    not rules.are_all_near(size, slots, fewer, (column, row) => rules.is_in(wanted, column, row))
  }
}

// True if one more step reaches nothing new.
spec fn is_spent(size: Int, slots: Squares, steps: Int) -> Bool {
  rules.are_all_near(
    size,
    slots,
    steps,
    (x, y) => rules.is_near_frame(size, slots, x, y, steps + 1),
  )
}

// A square is still near the frame if less is cut, or more steps are allowed.
pub proof fn stays_near(
  size: GridSize,
  slots: Squares,
  fewer_slots: Squares,
  column: Int,
  row: Int,
  steps: Int,
  more_steps: Int,
) {
  require rules.is_subset(fewer_slots, slots), steps <= more_steps
  claim if rules.is_near_frame(size, slots, column, row, steps) {
    rules.is_near_frame(size, fewer_slots, column, row, more_steps)
  }

  if steps > 0 {
    stays_near(size, slots, fewer_slots, column - 1, row, steps - 1, more_steps - 1)
    stays_near(size, slots, fewer_slots, column + 1, row, steps - 1, more_steps - 1)
    stays_near(size, slots, fewer_slots, column, row - 1, steps - 1, more_steps - 1)
    stays_near(size, slots, fewer_slots, column, row + 1, steps - 1, more_steps - 1)
  }
}

// If one more step than `enough` reaches nothing new, then no number of steps does.
proof fn no_step_helps(
  size: GridSize,
  slots: Squares,
  enough: Int,
  column: Int,
  row: Int,
  steps: Int,
) {
  require is_spent(size, slots, enough)
  require enough >= -1
  claim if rules.is_near_frame(size, slots, column, row, steps) {
    rules.is_near_frame(size, slots, column, row, enough)
  }

  if steps > 0 {
    no_step_helps(size, slots, enough, column - 1, row, steps - 1)
    no_step_helps(size, slots, enough, column + 1, row, steps - 1)
    no_step_helps(size, slots, enough, column, row - 1, steps - 1)
    no_step_helps(size, slots, enough, column, row + 1, steps - 1)
  }
}

// Returns the solid squares that are on the frame, or beside one of these.
fn one_step_farther(size: GridSize, slots: Squares, near: Squares) -> Squares {
  grid.squares_where(size, square => {
    not slots.has(square)
      and (not square.is_inside_frame(size) or square.neighbors().any(next => near.has(next)))
  })
}
