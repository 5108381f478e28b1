// Lays out and reroutes slots within a limit for plain_search, by measuring the walls after each
// cut.
import random { Rng }
import ./grid { GridSize, Square, Squares }
import ./pins { Decoration }
import ./plain_walls

pub type LimitedRouter { size: GridSize, most_steps: Size, gates: List<Square> }

// Cuts the cells of a tidy plate, or any free squares of another, and then what's left of the
// gates.
pub fn random_slots(
  size: GridSize,
  decoration: Decoration,
  most_steps: Size,
  is_tidy: Bool,
  edit rng: Rng,
) -> (Squares, LimitedRouter) {
  free = grid
    .squares_where(size, square => {
      square.is_inside_frame(size) and odd_count(square) > 0 and not decoration.has(square)
    })
    .list()

  var slots = decoration.cut, first = free.filter(square => not is_tidy or odd_count(square) == 2)
  rng.shuffle(edit first)
  for square in first { cut_if_safe(size, most_steps, edit slots, square, free) }
  for square in beyond(size, slots, most_steps) { slots.add(square) }

  gates = free.filter(
    square => odd_count(square) == 1
      and square.neighbors().all(next => { odd_count(next) == 0 or slots.has(next) })
  )

  var order = copy gates
  rng.shuffle(edit order)
  for gate in order { cut_if_safe(size, most_steps, edit slots, gate, gates) }
  (slots, LimitedRouter { size, most_steps, gates })
}

// Opens a closed gate, and closes one that leads to what's then beyond the limit, or any one if
// nothing is. Returns none if there's no such pair, or the one that it chose breaks the limit.
pub fn LimitedRouter.rerouted(self, slots: Squares, edit rng: Rng) -> Squares? {
  opened = try rng.choice(@gates.filter(gate => not slots.has(gate)))
  var changed = slots
  changed.add(opened)
  far = beyond(@size, changed, @most_steps)
  bridges = @gates.filter(gate => slots.has(gate)).filter(gate => {
    posts = gate.neighbors().filter(next => odd_count(next) == 0 and not slots.has(next))
    far.is_empty() or (posts.size == 2 and posts.count(post => far.has(post)) == 1)
  })

  changed.remove(try rng.choice(bridges))
  if beyond(@size, changed, @most_steps).is_empty() { changed } else { none }
}

// Returns the solid squares that are loose or over the limit.
pub fn beyond(size: GridSize, slots: Squares, most_steps: Size) -> List<Square> {
  distances = plain_walls.distances(size, slots)
  grid
    .squares_where(size, square => {
      not slots.has(square) and not (distances.get(square) is some(steps) and steps <= most_steps)
    })
    .list()
}

fn cut_if_safe(
  size: GridSize,
  most_steps: Size,
  edit slots: Squares,
  square: Square,
  free: [Square],
) {
  slots.add(square)
  if beyond(size, slots, most_steps).any(far => not free.has(far)) { slots.remove(square) }
}

fn odd_count(square: Square) -> Int { square.column % 2 + square.row % 2 }
