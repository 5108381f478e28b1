// Inputs that several modules' tests share.
import random
import ./cube { Cube, Face, Position }
import ./grid { GridSize, Square, Squares }
import ./islands
import ./lattice { Lattice }
import ./pins { Decoration, Pins }
import ./plain
import ./search { Candidate }
import ./slots
import ./space { Survey }

pub type Percent = Int where 0 <= it <= 100
pub type SmallSize = GridSize where it <= 13
pub type TinySize = GridSize where it <= 9

// How many more steps a limit on walls allows than the pins need.
pub type Slack = Int where 0 <= it <= 6

pub fn at(x: Int, y: Int, z: Int) -> Position { Position { x, y, z } }

// The cell at the top left, at the back.
pub const corner = at(1, 1, 1)

// These fix every square of size 5, so the longest route is known: it has 8 steps, and no side
// turns.
pub const corridor_pins = "front\nooo\no#o\no#o\ntop\nooo\n##o\n##o\nleft\no##\no##\nooo\n"

// Reads the rows of a whole plate, with spaces between them. An o is a slot.
pub fn drawn(drawing: Str) -> Squares {
  rows = drawing.words().list()
  plain.squares_where(rows.size, square => rows[square.row][square.column] == 'o')
}

// Reads the rows of a centered decoration, with spaces between them.
pub fn pinned(size: GridSize, drawing: Str) -> Decoration {
  Pins.parse(size, "front\n{drawing.replace(" ", "\n")}").on(:front)
}

// Cuts squares inside the frame at random, with no care for what falls out.
pub fn scattered(size: GridSize, density: Percent, seed: i128) -> Squares {
  var rng = random.new(seed)
  plain.squares_where(size, square => square.is_inside_frame(size) and rng.below(100) < density)
}

pub fn scattered_cube(size: GridSize, density: Percent, seed: u32) -> Cube {
  var cube = Cube { size, plates: [Squares {}; 3] }
  for face in 0..3 {
    cube.plates[face] = scattered(size, density, 3 * Int(seed) + face)
  }

  cube
}

// Cuts every cell and some of the gates, with no care for what falls out. So the maze is regular,
// and may have any number of loops.
pub fn gated_cube(size: GridSize, density: Percent, seed: u32) -> Cube {
  var cube = scattered_cube(size, density, seed)
  for edit plate in cube.plates {
    plate = plain.squares_where(size, square => {
      odd_count = square.column % 2 + square.row % 2
      odd_count == 2 or (odd_count == 1 and plate.has(square))
    })
  }

  cube
}

// Has the slots that a search of blank plates could begin with.
pub fn slotted_cube(size: GridSize) -> Cube {
  var cube = Cube { size, plates: [Squares {}; 3] }, rng = random.new(1)
  lattice = Lattice(size, Decoration {})
  for edit plate in cube.plates { plate = slots.random_slots(lattice, edit rng).0 }
  cube
}

// From (1, 1, 1), the rod can go right, down and to the front, two steps each, to (3, 3, 3). Its
// only other choice is to go down at once, into a dead end.
pub fn small_cube() -> Cube {
  front = drawn("##### #ooo# #o#o# #o#o# #####")
  top = drawn("##### #ooo# ###o# ###o# #####")
  left = drawn("##### #o### #o### #ooo# #####")
  Cube { size: 5, plates: [front, top, left] }
}

// Pins random squares of each plate, and leaves out any cut that would make an island.
pub fn random_pins(size: GridSize, density: Percent, seed: u32) -> Pins {
  var rng = random.new(seed), text = ""
  for face in Face.all {
    var cut = Squares {}
    text.add("\n{face.name}")
    for row in 1..size - 1 {
      text.add("\n")
      for column in 1..size - 1 {
        var more = cut
        more.add(Square { column, row })
        if rng.below(100) >= density {
          text.add(".")
        } else if rng.chance(0.6) and islands.find(size, more).is_empty() {
          text.add("o")
          cut = more
        } else {
          text.add("#")
        }
      }
    }
  }

  Pins.parse(size, text)
}

pub fn small_candidate() -> Candidate {
  survey = Survey { goal: at(3, 3, 3), length: 6, dead_ends: 1, reachable: 9 }
  Candidate { cube: small_cube(), start: corner, survey }
}
