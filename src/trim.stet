// Works out which squares of a maze's slots needn't be cut. It runs once, so it's plain, and it's
// proved.
import ./cube { Cube, Face, Position }
import ./grid { GridSize, Square, Squares }
import ./pins { Decoration }
import ./rules
import ./solver
import ./walls { WallLimit }

// Returns the squares of a plate that have to stay cut: those that the rod uses or that are pinned,
// and any that would fall out or be over the limit if they were solid.
pub fn plate(
  size: GridSize,
  slots: Squares,
  used: Squares,
  decoration: Decoration,
  limit: WallLimit?,
) -> Squares {
  claim rules.is_subset(result, slots)
  claim every row in 0..size {
    every column in 0..size {
      if rules.is_in(slots, column, row) and rules.is_in(used, column, row) {
        rules.is_in(result, column, row)
      }
    }
  }

  claim rules.spares_all_it_can(size, result, limit, (column, row) => {
    rules.is_in(used, column, row) or rules.is_in(decoration.cut, column, row)
  })

  // The shortest way to a held square crosses only held squares, so the rest can stay cut.
  required_cuts = grid.squares_where(size, square => used.has(square) or decoration.cut.has(square))
  held = walls.held(size, required_cuts, limit)
  prove every other: Squares {
    every row in 0..size {
      every column in 0..size {
        every steps: Int {
          if rules.is_subset(required_cuts, other)
              and rules.is_near_frame(size, other, column, row, steps) {
            rules.is_near_frame(size, required_cuts, column, row, steps)
          }
        }
      }
    }
  } by {
    walls.stays_near(size, other, required_cuts, column, row, steps, steps)
  }

  grid.squares_where(size, square => slots.has(square) and not held.has(square))
}

// A route can only pass through positions that the rod can reach, so no other square matters.
pub proof fn keeps_routes(cube: Cube, trimmed: Cube, start: Position) {
  require solver.reaches_every_neighbor(cube, start)
  require every face in 0..3 { rules.is_subset(trimmed.plates[face], cube.plates[face]) }
  require every at: Position {
    if rules.is_reachable(cube, start, at) { rules.is_possible(trimmed, at) }
  }

  claim rules.plays_alike(cube, trimmed, start)
  claim every at: Position {
    if rules.is_reachable(cube, start, at) {
      rules.has_one_way_out(cube, at) == rules.has_one_way_out(trimmed, at)
    }
  }

  prove every end: Position {
    every route: List<Position> {
      every i in 0..route.size {
        if rules.is_route(cube, start, end, route) { rules.is_possible(trimmed, route[i]) }
      }
    }
  } by {
    prove rules.is_route(cube, start, route[i], route[..i + 1])
  }
}

// Returns the squares of each plate that the rod gets to. The rod has to fit at the start.
pub fn visited(cube: Cube, start: Position) -> [Squares; 3] {
  claim solver.reaches_every_neighbor(cube, start)
  claim every face in 0..3 {
    every row in 0..64 {
      every column in 0..64 {
        rules.is_in(result[face], column, row) == rules.is_visited(cube, start, face, column, row)
      }
    }
  }

  positions = solver.reachable(cube, start).keys()
  [crossed(positions, :front), crossed(positions, :top), crossed(positions, :left)]
}

fn crossed(positions: [Position], face: Face) -> Squares {
  claim every row in 0..64 {
    every column in 0..64 {
      rules.is_in(result, column, row)
        == any at in positions { rules.crossing(Int(face), at) == (column, row) }
    }
  }

  var squares = Squares {}
  for at in positions { squares.add(at.on(face)) }
  squares
}

pub fn spared_count(whole: Cube, trimmed: Cube) -> Int {
  claim result == rules.spared_count(whole, trimmed)

  var count = 0
  for face in 0..3 {
    for row in 0..whole.size {
      for column in 0..whole.size {
        square = Square { column, row }
        if whole.plates[face].has(square) and not trimmed.plates[face].has(square) { count += 1 }
      }
    }
  }

  count
}
