// The last word on how long a plate's walls are. It runs once, so it's plain, and it's proved.
import ./cube { Cube, Face }
import ./grid { GridSize, Square, Squares }
import ./pins { Decoration, Pins }
import ./rules
import ./sheet { Length, Millimeters }

// No way through a plate takes more steps than it has squares.
pub type Steps = Int where 0 <= it <= 63 * 63

// How long a wall may be, and how long each of its steps is.
pub data WallLimit { length: Length, pitch: Length }

pub fn WallLimit.most_steps(self) -> Size {
  claim every steps: Steps { (steps <= result) == (@pitch * steps <= @length) }

  @length.units / @pitch.units
}

pub data Need { face: Face, length: Millimeters }

// Returns the plate that needs the longest wall, unless the limit allows that.
pub fn WallLimit.unmet_need(self, pins: Pins) -> Need? {
  claim (result is none) == every face in 0..3 {
    @pitch * needed(pins.size, pins.decorations[face]) <= @length
  }

  // No plate needs more, and none that comes before it needs as much.
  claim if result is some(need) {
    need.length == @pitch * needed(pins.size, pins.on(need.face)) and every other in 0..3 {
      length = @pitch * needed(pins.size, pins.decorations[other])
      if other < Int(need.face) { length < need.length } else { length <= need.length }
    }
  }

  needs = Face.all.map(face => Need { face, length: @pitch * needed(pins.size, pins.on(face)) })
  needs.filter(need => need.length > @length).max_by(need => need.length)
}

// Returns the least that the longest wall can be, whatever the search cuts around this decoration.
fn needed(size: GridSize, decoration: Decoration) -> Steps {
  claim rules.is_greatest_distance(
    size,
    decoration.cut,
    result,
    (column, row) => rules.is_never_cut(decoration, column, row),
  )

  never_cut = grid.squares_where(size, square => {
    decoration.solid.has(square) or (square.is_post() and not decoration.cut.has(square))
  })

  greatest_distance(size, decoration.cut, never_cut)
}

// The longest wall of each plate, in the order of the faces.
pub data Walls { limit: WallLimit, longest: [Steps; 3] }

// Returns none if a wall is over the limit. The plates have to be in one piece.
pub fn WallLimit.measure(self, cube: Cube) -> Walls? {
  claim if result is some(walls) { walls.limit == self and rules.are_walls_of(cube, walls) }

  [front, top, left] = cube.plates
  steps = [longest(cube.size, front), longest(cube.size, top), longest(cube.size, left)]
  if steps.any(its_steps => @pitch * its_steps > @length) { return none }
  Walls { limit: self, longest: steps }
}

// Returns the greatest distance of any solid square.
fn longest(size: GridSize, slots: Squares) -> Steps {
  claim rules.is_longest_wall(size, slots, result)

  greatest_distance(size, slots, grid.squares_where(size, square => not slots.has(square)))
}

fn greatest_distance(size: GridSize, slots: Squares, measured: Squares) -> Steps {
  proved require every row in 0..64 {
    every column in 0..64 {
      if rules.is_in(measured, column, row) { column < size and row < size }
    }
  }

  claim rules.is_greatest_distance(
    size,
    slots,
    result,
    (column, row) => rules.is_in(measured, column, row),
  )

  var near = Squares {}
  for steps in 0..size * size {
    invariant every row in 0..size {
      every column in 0..size {
        rules.is_in(near, column, row) == rules.is_near_frame(size, slots, column, row, steps - 1)
      }
    }

    invariant every fewer in 0..steps {
      not rules.are_all_near(
        size,
        slots,
        fewer,
        (column, row) => rules.is_in(measured, column, row),
      )
    }

    near = grid.squares_where(size, square => {
      not slots.has(square)
        and (not square.is_inside_frame(size) or square.neighbors().any(next => near.has(next)))
    })

    if near.has_all(measured) { return steps }
  }

  panic("the plate is in one piece")
}
