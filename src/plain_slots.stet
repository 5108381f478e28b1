// Lays out and reroutes slots for plain_search, by looking for islands after each cut.
import random { Rng }
import ./grid { GridSize, Square, Squares }
import ./islands
import ./pins { Decoration }

// What stays the same about a plate, whichever gates are open.
pub type Lattice { size: GridSize, always_cut: Squares, gates: Squares }

// The decoration has to leave the plate in one piece, as those of a Pins do.
pub fn Lattice.new(size: GridSize, decoration: Decoration) -> Lattice {
  var always_cut = decoration.cut, gates = Squares {}
  for row in 1..size - 1 by 2 {
    for column in 1..size - 1 by 2 {
      cell = Square { column, row }
      if not decoration.has(cell) { cut_if_safe(size, edit always_cut, cell) }
    }
  }

  for row in 1..size - 1 {
    for column in 1 + row % 2..size - 1 by 2 {
      gate = Square { column, row }
      [left, right, above, below] = gate.neighbors()
      cells = if row % 2 == 1 { [left, right] } else { [above, below] }
      if not decoration.has(gate) and cells.all(cell => always_cut.has(cell)) { gates.add(gate) }
    }
  }

  Lattice { size, always_cut, gates }
}

// Opens gates in a random order, until one more would let a piece fall out.
pub fn Lattice.random_slots(self, edit rng: Rng) -> Squares {
  var slots = @always_cut, order = @gates.list()
  rng.shuffle(edit order)
  for gate in order { cut_if_safe(@size, edit slots, gate) }
  slots
}

// Opens a closed gate. That makes a loop of slots around an island, so it then closes another gate
// of the loop as a bridge. Returns none if there's no gate to open, or none to close.
pub fn Lattice.rerouted(self, slots: Squares, edit rng: Rng) -> Squares? {
  opened = try pick(@size, edit rng, row => @gates.rows[row] & ~slots.rows[row])
  var changed = slots
  changed.add(opened)
  island = islands.find(@size, changed).rows

  // A bridge has a post of the island on just one of its sides.
  bridge = try pick(@size, edit rng, row => {
    across = island[row - 1] ^ island[row + 1]
    along = (island[row] <<% 1) ^ (island[row] >> 1)
    lacks_post_across = slots.rows[row - 1] | slots.rows[row + 1]
    lacks_post_along = (slots.rows[row] <<% 1) | (slots.rows[row] >> 1)
    @gates.rows[row]
      & slots.rows[row]
      & ((across & ~lacks_post_across) | (along & ~lacks_post_along))
  })

  changed.remove(bridge)
  changed
}

fn cut_if_safe(size: GridSize, edit slots: Squares, square: Square) {
  slots.add(square)
  if not islands.find(size, slots).is_empty() { slots.remove(square) }
}

// Chooses evenly among the squares that `choices` gives for the rows inside the frame.
inline fn pick(size: GridSize, edit rng: Rng, choices: fn(Int) -> u64) -> Square? {
  var count = 0
  for row in 1..size - 1 { count += choices(row).count_ones() }
  if count == 0 { return none }

  var skipped = rng.below(count), row = 1
  while skipped >= choices(row).count_ones() {
    skipped -= choices(row).count_ones()
    row += 1
  }

  var bits = choices(row)
  for _ in 0..skipped { bits &= bits - 1 }
  Square { column: bits.trailing_zeros(), row }
}
