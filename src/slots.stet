// Lays out a plate's slots with no limit on its walls, and makes small changes that leave it in one
// piece.
import random { Rng }
import cpu/simd512
import ./grid { GridSize, Parts, Square, Squares }
import ./lattice { Change, Lattice, posts }

// Opens gates in a random order, until one more would let a piece fall out. That's the same as
// opening them all, and then going backward to close each one that joins two pieces.
pub fn random_slots(lattice: Lattice, edit rng: Rng) -> (Squares, Loops) {
  var slots = lattice.always_cut, order = List.filled_by(lattice.gates.size, gate => gate)
  rng.shuffle(edit order)
  for gate in lattice.gates { slots.add(gate) }
  var loops = Loops.around_pieces(lattice.size, slots, lattice.gates)
  var unclosed = List.filled_by(loops.count, index => index)
  for gate in reverse order {
    found = unclosed.find_where(index => loops.has(index, gate)) else continue
    loops.close(unclosed.swap_remove(found), gate, no_entry)
    slots.remove(lattice.gates[gate])
  }

  (slots, loops)
}

// Opening a closed gate makes a loop of slots around an island, so another gate of that loop has to
// close, as a bridge. This keeps each closed gate's loop, as a bit for each of its open gates.
//
// `words` has the first word of every loop, then the second of every loop, and so on. A loop is
// mostly zeros, so a change then rewrites only one or two runs of it.
//
// `closed` has an entry for each closed gate, in reading order, after a 0. Both are padded to whole
// vectors.
pub type Loops {
  gates: List<PackedSquare>,
  count: u16,
  stride: u16,
  word_count: u8,
  words: List<u64>,
  closed: List<Entry>,
  spare: List<Entry>,
}

// A square in two bytes, so that a plate's gates take little of the cache.
data PackedSquare { column: u8, row: u8 }

inline fn PackedSquare.unpacked(self) -> Square { Square { column: @column, row: @row } }

// A closed gate's number and its loop's index. The gate is the upper half, so that entries sort by
// it.
type Entry = u32
const loop_bits = 16

inline fn entry(gate: Int, loop_index: Int) -> Entry { u32(gate * (1 << loop_bits) + loop_index) }
inline fn gate_of(packed: Entry) -> u32 { packed >> loop_bits }
inline fn loop_of(packed: Entry) -> u32 { packed & ((1 << loop_bits) - 1) }

// This sorts last, and its gate is past the end of every loop's words.
const no_entry = u32.max_value()

// A change that Loops chose. It remembers the opened gate's entry and the closed one's number.
pub type LoopChange { pub readonly change: Change, opened: Entry, bridge: u16 }

// Makes a loop around each piece that's loose while every gate is open.
fn Loops.around_pieces(size: GridSize, slots: Squares, gates: [Square]) -> Loops {
  pieces = Parts(size, square => not slots.has(square))
  count = pieces.count - 1  // The first piece is the frame's.
  word_count = gates.size.ceil_div(64)
  stride = count.round_up(8)
  words = List.filled(word_count * stride, u64(0))
  closed = [0] + List.filled(count.round_up(16) + 1, no_entry)
  var loops = Loops {
    gates: gates.map(at => PackedSquare { column: u8(at.column), row: u8(at.row) }),
    count,
    stride,
    word_count: u8(word_count),
    words,
    closed,
    spare: closed,
  }

  for gate, square in gates {
    // A gate with a post missing can't hold anything.
    if posts(square).any(post => slots.has(post)) { continue }
    for post in posts(square) {
      piece = pieces.at(post)
      if piece > 1 { loops.flip(piece - 2, gate) }
    }
  }

  loops
}

// Chooses evenly among the closed gates, and then among the bridges for that one. Returns none if
// there's no gate to open, or none to close.
pub inline fn Loops.random_change(self, edit rng: Rng) -> LoopChange? {
  if @count == 0 { return none }
  found = @closed[1 + rng.below(@count)]
  (gate, loop_index) = (gate_of(found), loop_of(found))
  var total = 0
  for word in 0..@word_count { total += @word(loop_index, word).count_ones() }
  if total == 0 { return none }

  // Leaving this loop at the right word would be a branch that can't be predicted.
  chosen = rng.below(total)
  var seen = 0, words_before = 0, bits_before = 0
  for word in 0..@word_count - 1 {
    bits = @word(loop_index, word).count_ones()
    seen += bits
    words_before += Int(seen <= chosen)
    bits_before += bits & -Int(seen <= chosen)
  }

  bridge = 64 * words_before + grid.nth_bit(@word(loop_index, words_before), chosen - bits_before)
  change = Change { opened: @gates[gate].unpacked(), closed: @gates[bridge].unpacked() }
  LoopChange { change, opened: found, bridge: u16(bridge) }
}

// The change has to have been chosen since the last one was made.
pub inline fn Loops.make(edit self, chosen: LoopChange) {
  @close(loop_of(chosen.opened), chosen.bridge, chosen.opened)
}

// Closes one gate of a loop, in place of the one whose entry is `opened`. Every other loop through
// that gate now has to go around the rest of this one.
simd fn Loops.close(edit self, loop_index: Size, gate: Size, opened: Entry) {
  simd512.enable()
  (stride, home, bit) = (Int(@stride), gate / 64, u64(1) << (gate % 64))
  var others: u64 = 0
  for word in 0..@word_count {
    others |= u64(@whole_word(loop_index, word, opened) != 0) << word
  }

  // The gate's own word is last, since it says which loops to change.
  grid.each_bit(others & ~(u64(1) << home), word => {
    detour = @whole_word(loop_index, word, opened)
    for at in 0..stride by 8 {
      @reroute(word * stride + at, home * stride + at, bit, detour)
    }

    @word(loop_index, word) = detour
  })

  detour = @whole_word(loop_index, home, opened)
  for at in home * stride..(home + 1) * stride by 8 { @reroute(at, at, bit, detour) }
  @word(loop_index, home) = detour ^ bit
  replace_sorted(@closed, edit @spare, opened, entry(gate, loop_index))
  swap(edit @closed, edit @spare)
}

// Returns one word of a loop, with a bit for its own gate too, now that it's been opened.
inline fn Loops.whole_word(self, loop_index: Size, word: Int, opened: Entry) -> u64 {
  gate = gate_of(opened)
  @word(loop_index, word) | (u64(gate / 64 == word) << (gate % 64))
}

// Adds a detour to one word of eight loops, for each that has this bit in its word at `tested`.
inline fn Loops.reroute(edit self, changed: Int, tested: Int, bit: u64, detour: u64) {
  var detours = [u64(0); 8]
  from = @words[tested..][..8]
  for k in 0..8 {
    detours[k] = if from[k] & bit != 0 { detour } else { 0 }
  }

  edit to = @words[changed..][..8]
  for k in 0..8 { to[k] ^= detours[k] }
}

// Copies the entries, with one taken out and another put in order. It has no branch to mispredict.
inline fn replace_sorted(entries: [Entry], edit out: [Entry], removed: Entry, added: Entry) {
  for at in 0..entries.size - 2 by 16 {
    from = entries[at..][..18]
    var merged = [u32(0); 16]
    for k in 0..16 {
      before = if from[k] < removed { from[k] } else { from[k + 1] }
      here = if from[k + 1] < removed { from[k + 1] } else { from[k + 2] }
      merged[k] = max(before, min(here, added))
    }

    edit to = out[at + 1..][..16]
    for k in 0..16 { to[k] = merged[k] }
  }
}

inline fn Loops.word(self, loop_index: Size, word: Int) -> edit u64 {
  @words[word * @stride + loop_index]
}

fn Loops.has(self, loop_index: Size, gate: Size) -> Bool {
  (@word(loop_index, gate / 64) >> (gate % 64)) & 1 == 1
}

fn Loops.flip(edit self, loop_index: Size, gate: Size) {
  @word(loop_index, gate / 64) ^= u64(1) << (gate % 64)
}
