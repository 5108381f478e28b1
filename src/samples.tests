// Inputs that several modules' tests share.
import random
import ./grid { GridSize, Squares }
import ./plain

pub type Percent = Int where 0 <= it <= 100

// Reads the rows of a whole plate, with spaces between them. An o is a slot.
pub fn drawn(drawing: Str) -> Squares {
  rows = drawing.words().list()
  plain.squares_where(rows.size, square => rows[square.row][square.column] == 'o')
}

// Cuts squares inside the frame at random, with no care for what falls out.
pub fn scattered(size: GridSize, density: Percent, seed: i128) -> Squares {
  var rng = random.new(seed)
  plain.squares_where(size, square => square.is_inside_frame(size) and rng.below(100) < density)
}
