// Lays out a plate's slots within a limit on its walls, and makes small changes that keep it.
//
// A decoration may then need several bridges to the frame, which split the slots, or one that
// crosses a cell. So unlike in slots.stet, any cell may be left solid and any gate closed.
import random { Rng }
import ./grid { GridSize, Square, Squares, squares_where }
import ./islands
import ./lattice { Change, Lattice, cells }
import ./pins { Decoration }

// A tidy plate has every cell cut that can be, and a slot ends between cells only where the limit
// leaves no choice, so a Gauge can nearly always measure it. A ragged one may be any plate in which
// nothing more could be cut.
pub type Style = tidy | ragged

// Chooses a plate's changes, among the gates that its layout has left free to open and close.
pub type LimitedRouter { size: GridSize, most_steps: Size, gates: Squares }

// The limit has to be one that the decoration can keep.
pub fn random_slots(
  size: GridSize,
  decoration: Decoration,
  most_steps: Size,
  style: Style,
  edit rng: Rng,
) -> (Squares, LimitedRouter) {
  free = squares_where(size, square => {
    square.is_inside_frame(size) and not square.is_post() and not decoration.has(square)
  })

  var slots = decoration.cut
  first = free.list().filter(square => style is :ragged or square.is_cell())
  cut_in_random_order(size, most_steps, edit slots, first, free, edit rng)
  for square in islands.find_beyond(size, slots, most_steps).list() { slots.add(square) }

  gates = squares_where(size, square => {
    free.has(square) and square.is_gate() and cells(square).all(cell => slots.has(cell))
  })

  cut_in_random_order(size, most_steps, edit slots, gates.list(), gates, edit rng)
  (slots, LimitedRouter { size, most_steps, gates })
}

// Cuts each square, unless that would put one beyond the limit that isn't free to be cut too.
fn cut_in_random_order(
  size: GridSize,
  most_steps: Size,
  edit slots: Squares,
  take order: List<Square>,
  free: Squares,
  edit rng: Rng,
) {
  rng.shuffle(edit order)
  for square in order {
    slots.add(square)
    if not free.has_all(islands.find_beyond(size, slots, most_steps)) { slots.remove(square) }
  }
}

// Returns the lattice in which all but these gates stay as they are.
pub fn LimitedRouter.lattice(self, slots: Squares) -> Lattice {
  always_cut = squares_where(@size, square => slots.has(square) and not @gates.has(square))
  Lattice.with_gates(@size, always_cut, @gates.list())
}

// Opens a closed gate, and closes another as a bridge to whatever that puts beyond the limit. If it
// puts nothing there, the gate was a spare bridge, which may go anywhere. Returns none if there's
// no gate to open or to close, or if the new bridge isn't enough.
pub simd fn LimitedRouter.random_change(self, slots: Squares, edit rng: Rng) -> Change? {
  opened = try @choose(edit rng, row => ~slots.rows[row])
  var changed = slots
  changed.add(opened)
  beyond = islands.find_beyond(@size, changed, @most_steps)
  is_spare = beyond.is_empty()
  closed = try @choose(edit rng, row => {
    slots.rows[row] & if is_spare { u64.max_value() } else { bridges(slots, beyond, row) }
  })

  changed.remove(closed)
  if islands.find_beyond(@size, changed, @most_steps).is_empty() {
    Change { opened, closed }
  } else {
    none
  }
}

// A bridge has a post on each side, and just one of them is beyond the limit.
inline fn bridges(slots: Squares, beyond: Squares, row: Int) -> u64 {
  (cut, far) = (slots.rows, beyond.rows)
  if row % 2 == 1 {
    return (far[row - 1] ^ far[row + 1]) & ~(cut[row - 1] | cut[row + 1])
  }

  ((far[row] <<% 1) ^ (far[row] >> 1)) & ~((cut[row] <<% 1) | (cut[row] >> 1))
}

// Chooses evenly among the gates that `choices` gives for the rows inside the frame.
inline fn LimitedRouter.choose(self, edit rng: Rng, choices: fn(Int) -> u64) -> Square? {
  var chosen = [u64(0); 64], count = 0
  for row in 1..@size - 1 {
    chosen[row] = @gates.rows[row] & choices(row)
    count += chosen[row].count_ones()
  }

  if count == 0 { return none }
  var skipped = rng.below(count), row = 1
  while skipped >= chosen[row].count_ones() {
    skipped -= chosen[row].count_ones()
    row += 1
  }

  Square { column: grid.nth_bit(chosen[row], skipped), row }
}
