// The lines that a plate's slots follow, and the small changes that the search makes along them.
//
// Outside the decoration, slots follow a lattice. A square in an odd column and an odd row is a
// cell, which is cut. One between two cells is a gate, which may be open or closed. The rest are
// posts, which stay solid. So slots and walls are each one square wide.
import ./grid { GridSize, Parts, Square, Squares }
import ./islands
import ./pins { Decoration }

// What the search tries on a plate: one gate opens, and another closes.
pub data Change { opened: Square, closed: Square }

pub inline fn Change.apply(self, edit slots: Squares) {
  slots.add(@opened)
  slots.remove(@closed)
}

pub inline fn Change.undo(self, edit slots: Squares) {
  slots.remove(@opened)
  slots.add(@closed)
}

// What stays the same about a plate, whichever gates are open. The gates are numbered in reading
// order. A network is a set of slots that would be joined if every gate were open.
pub type Lattice {
  pub readonly size: GridSize,
  pub readonly always_cut: Squares,
  pub readonly gates: List<Square>,
  networks: Parts,
  is_regular: List<Bool>,
}

// Cuts every cell that can be, and frees every gate between two of those.
// The decoration has to leave the plate in one piece, as those of a Pins do.
pub fn Lattice.new(size: GridSize, decoration: Decoration) -> Lattice {
  var always_cut = decoration.cut
  for row in 1..size - 1 by 2 {
    for column in 1..size - 1 by 2 {
      cell = Square { column, row }
      if decoration.has(cell) { continue }
      always_cut.add(cell)
      if touches(always_cut, cell) and not islands.find(size, always_cut).is_empty() {
        always_cut.remove(cell)
      }
    }
  }

  gates = grid.squares_where(size, square => {
    square.is_gate() and not decoration.has(square) and cells(square).all(at => always_cut.has(at))
  })

  Lattice.with_gates(size, always_cut, gates.list())
}

// The cells at both ends of each gate have to be among those that are always cut.
pub fn Lattice.with_gates(
  size: GridSize,
  always_cut: Squares,
  take gates: List<Square>,
) -> Lattice {
  var slots = copy always_cut
  for gate in gates { slots.add(gate) }
  networks = Parts(size, square => slots.has(square))
  var is_regular = List.filled_by(networks.count + 1, network => network > 0)
  for square in always_cut.list() {
    if square.is_post() or (square.is_gate() and not cells(square).all(cell => slots.has(cell))) {
      is_regular[networks.at(square)] = false
    }
  }

  Lattice { size, always_cut, gates, networks, is_regular }
}

// Returns the number of the square's network, if that's regular: it has only cells, and gates with
// a cell at each end. A decoration can make one that isn't.
pub fn Lattice.regular_network(self, square: Square) -> u16? {
  network = @networks.at(square)
  if @is_regular[network] { network } else { none }
}

// A cut can only free a piece if it meets another, at an edge or a corner.
fn touches(slots: Squares, square: Square) -> Bool {
  Square { column, row } = square
  around = slots.rows[row - 1] | slots.rows[row + 1] | (slots.rows[row] & ~(u64(1) << column))
  (around >> (column - 1)) & 0b111 != 0
}

pub fn cells(gate: Square) -> [Square; 2] {
  [left, right, above, below] = gate.neighbors()
  if gate.row % 2 == 1 { [left, right] } else { [above, below] }
}

pub fn posts(gate: Square) -> [Square; 2] {
  [left, right, above, below] = gate.neighbors()
  if gate.row % 2 == 1 { [above, below] } else { [left, right] }
}
