// Works out which squares of a maze's slots needn't be cut. It runs once, so it's plain, and it's
// proved.
import ./cube { Cube, Face, Position }
import ./grid { Squares }
import ./rules
import ./solver

// Returns the squares of each plate that the rod gets to. The rod has to fit at the start.
pub fn visited(cube: Cube, start: Position) -> [Squares; 3] {
  claim every face in 0..3 {
    every row in 0..64 {
      every column in 0..64 {
        rules.is_in(result[face], column, row) == rules.is_visited(cube, start, face, column, row)
      }
    }
  }

  positions = solver.reachable(cube, start).keys()
  [crossed(positions, :front), crossed(positions, :top), crossed(positions, :left)]
}

fn crossed(positions: [Position], face: Face) -> Squares {
  claim every row in 0..64 {
    every column in 0..64 {
      rules.is_in(result, column, row)
        == any at in positions { rules.crossing(Int(face), at) == (column, row) }
    }
  }

  var squares = Squares {}
  for at in positions { squares.add(at.on(face)) }
  squares
}
