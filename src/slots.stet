// Lays out a plate's slots around its decoration, and makes the small changes that the search
// tries.
//
// Outside the decoration, slots follow a lattice. A square in an odd column and an odd row is a
// cell, which is cut. One between two cells is a gate, which may be open or closed. The rest are
// posts, which stay solid. So slots and walls are each one square wide.
import random { Rng }
import ./grid { GridSize, Parts, Square, Squares }
import ./islands
import ./pins { Decoration }

// What stays the same about a plate, whichever gates are open. The gates are numbered in reading
// order. A network is a set of slots that would be joined if every gate were open.
pub type Lattice {
  size: GridSize,
  always_cut: Squares,
  gates: List<Square>,
  networks: Parts,
  is_regular: List<Bool>,
}

// The decoration has to leave the plate in one piece, as those of a Pins do.
pub fn Lattice.new(size: GridSize, decoration: Decoration) -> Lattice {
  var always_cut = decoration.cut, gates = List<Square>()
  for row in 1..size - 1 by 2 {
    for column in 1..size - 1 by 2 {
      cell = Square { column, row }
      if decoration.has(cell) { continue }
      always_cut.add(cell)
      if touches(always_cut, cell) and not islands.find(size, always_cut).is_empty() {
        always_cut.remove(cell)
      }
    }
  }

  for row in 1..size - 1 {
    for column in 1 + row % 2..size - 1 by 2 {
      gate = Square { column, row }
      if not decoration.has(gate) and cells(gate).all(cell => always_cut.has(cell)) {
        gates.push(gate)
      }
    }
  }

  var slots = copy always_cut
  for gate in gates { slots.add(gate) }
  networks = Parts(size, square => slots.has(square))
  var is_regular = List.filled_by(networks.count + 1, network => network > 0)
  for square in decoration.cut.list() {
    odd_count = square.column % 2 + square.row % 2
    if odd_count == 0 or (odd_count == 1 and not cells(square).all(cell => slots.has(cell))) {
      is_regular[networks.at(square)] = false
    }
  }

  Lattice { size, always_cut, gates, networks, is_regular }
}

// Returns the number of the square's network, if that's regular: it has only cells, and gates with
// a cell at each end. A decoration can make one that isn't.
pub fn Lattice.regular_network(self, square: Square) -> u16? {
  network = @networks.at(square)
  if @is_regular[network] { network } else { none }
}

// A cut can only free a piece if it meets another, at an edge or a corner.
fn touches(slots: Squares, square: Square) -> Bool {
  Square { column, row } = square
  around = slots.rows[row - 1] | slots.rows[row + 1] | (slots.rows[row] & ~(u64(1) << column))
  (around >> (column - 1)) & 0b111 != 0
}

fn cells(gate: Square) -> [Square; 2] {
  [left, right, above, below] = gate.neighbors()
  if gate.row % 2 == 1 { [left, right] } else { [above, below] }
}

fn posts(gate: Square) -> [Square; 2] {
  [left, right, above, below] = gate.neighbors()
  if gate.row % 2 == 1 { [above, below] } else { [left, right] }
}

// Opens gates in a random order, until one more would let a piece fall out. That's the same as
// opening them all, and then going backward to close each one that joins two pieces.
pub fn Lattice.random_slots(self, edit rng: Rng) -> (Squares, Loops) {
  var slots = @always_cut, order = List.filled_by(@gates.size, gate => gate)
  rng.shuffle(edit order)
  for gate in @gates { slots.add(gate) }
  var loops = Loops.around_pieces(@size, slots, @gates)
  var unclosed = List.filled_by(loops.count, index => index)
  for gate in reverse order {
    found = unclosed.find_where(index => loops.has(index, gate)) else continue
    loops.close(unclosed.swap_remove(found), gate)
    slots.remove(@gates[gate])
  }

  (slots, loops)
}

// Opening a closed gate makes a loop of slots around an island, so another gate of that loop has to
// close, as a bridge. This keeps each closed gate's loop, as a bit for each of its open gates.
//
// `words` has the first word of every loop, then the second of every loop, and so on. A loop is
// mostly zeros, so a change then rewrites only one or two runs of it. `closed` is in reading order.
pub type Loops {
  gates: List<Square>,
  count: u16,
  word_count: u8,
  words: List<u64>,
  closed: List<ClosedGate>,
}

data ClosedGate { gate: u16, loop_index: u16 }

// `rank` is the opened gate's place among the closed ones, and `bridge` is the closed one's number.
pub type Change { pub readonly opened: Square, pub readonly closed: Square, rank: u16, bridge: u16 }

// Makes a loop around each piece that's loose while every gate is open.
fn Loops.around_pieces(size: GridSize, slots: Squares, gates: [Square]) -> Loops {
  pieces = Parts(size, square => not slots.has(square))
  count = pieces.count - 1  // The first piece is the frame's.
  word_count = gates.size.ceil_div(64)
  words = List.filled(word_count * count, u64(0))
  var loops = Loops { gates, count, word_count: u8(word_count), words, closed: [] }
  for gate, square in gates {
    // A gate with a post missing can't hold anything.
    if posts(square).any(post => slots.has(post)) { continue }
    for post in posts(square) {
      piece = pieces.at(post)
      if piece > 1 { loops.flip(piece - 2, gate) }
    }
  }

  loops
}

// Chooses evenly among the closed gates, and then among the bridges for that one. Returns none if
// there's no gate to open, or none to close.
pub inline fn Loops.random_change(self, edit rng: Rng) -> Change? {
  if @closed.is_empty() { return none }
  rank = rng.below(@closed.size)
  ClosedGate { gate, loop_index } = @closed[rank]
  var total = 0
  for word in 0..@word_count { total += @word(loop_index, word).count_ones() }
  if total == 0 { return none }

  // Leaving this loop at the right word would be a branch that can't be predicted.
  chosen = rng.below(total)
  var seen = 0, words_before = 0, bits_before = 0
  for word in 0..@word_count - 1 {
    bits = @word(loop_index, word).count_ones()
    seen += bits
    words_before += Int(seen <= chosen)
    bits_before += bits & -Int(seen <= chosen)
  }

  bridge = 64 * words_before + grid.nth_bit(@word(loop_index, words_before), chosen - bits_before)
  Change { opened: @gates[gate], closed: @gates[bridge], rank: u16(rank), bridge: u16(bridge) }
}

// The change has to have been chosen since the last one was made.
pub fn Loops.make(edit self, change: Change) {
  ClosedGate { gate, loop_index } = @closed.remove(change.rank)
  @flip(loop_index, gate)
  @close(loop_index, change.bridge)
}

// Closes one gate of a loop that's all open. Every other loop through that gate now has to go
// around the rest of this one.
simd fn Loops.close(edit self, loop_index: Size, gate: Size) {
  (count, home, bit) = (Int(@count), gate / 64, gate % 64)
  for word in 0..@word_count {
    detour = @word(loop_index, word)
    if detour == 0 or word == home { continue }
    for index in 0..count {
      @words[word * count + index] ^= detour & (0 -% ((@words[home * count + index] >> bit) & 1))
    }

    @word(loop_index, word) = detour
  }

  // The gate's own word is last, since it says which loops to change.
  detour = @word(loop_index, home)
  for edit bits in @words[home * count..][..count] { bits ^= detour & (0 -% ((bits >> bit) & 1)) }
  @word(loop_index, home) = detour
  @flip(loop_index, gate)
  entry = ClosedGate { gate: u16(gate), loop_index: u16(loop_index) }
  @closed.insert(@closed.count(other => other.gate < entry.gate), entry)
}

inline fn Loops.word(self, loop_index: Size, word: Int) -> edit u64 {
  @words[word * @count + loop_index]
}

fn Loops.has(self, loop_index: Size, gate: Size) -> Bool {
  (@word(loop_index, gate / 64) >> (gate % 64)) & 1 == 1
}

fn Loops.flip(edit self, loop_index: Size, gate: Size) {
  @word(loop_index, gate / 64) ^= u64(1) << (gate % 64)
}
