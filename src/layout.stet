// The slots that a climber starts from.
import random { Rng }
import ./cube { Cube, Face, Position }
import ./grid { Squares }
import ./pins { Pins }
import ./slots { Lattice, Loops }
import ./space { Space }

// The rod fits at `start`. The lists are in the order of the faces.
pub data Layout { cube: Cube, start: Position, lattices: List<Lattice>, loops: List<Loops> }

// Starts from random slots. While the rod fits nowhere in them, it spends tries on random changes,
// and returns none if those run out.
pub fn Layout.unlimited(pins: Pins, edit tries: Int, edit rng: Rng) -> Layout? {
  lattices = Face.all.map(face => Lattice(pins.size, pins.on(face)))
  var cube = Cube { size: pins.size, plates: [Squares {}; 3] }, loops = List<Loops>()
  for face, lattice in lattices {
    (plate, its_loops) = lattice.random_slots(edit rng)
    cube.plates[face] = plate
    loops.push(its_loops)
  }

  var space = Space(pins.size), found = space.random_position(cube, edit rng)
  while found is none and tries > 0 {
    tries -= 1
    face = rng.below(3)
    gates = loops[face].random_change(edit rng) else continue
    cube.plates[face].flip(gates.opened)
    cube.plates[face].flip(gates.closed)
    loops[face].make(gates)
    found = space.random_position(cube, edit rng)
  }

  Layout { cube, start: try found, lattices, loops }
}
