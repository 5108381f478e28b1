// Finds the material that would fall out of a plate, by flooding inward from its frame.
import ./grid { GridSize, Squares }

// Returns the solid squares that aren't joined to the frame. Touching at a corner isn't a join.
// The slots have to be inside the frame.
pub fn find(size: GridSize, slots: Squares) -> Squares {
  whole_row = (u64(1) << size) - 1
  row_ends = 1 | (u64(1) << (size - 1))
  var held = [whole_row; 64], loose = Squares {}
  for row in 1..size - 1 {
    solid = whole_row & ~slots.rows[row]
    held[row] = spread(row_ends, solid)
    loose.rows[row] = solid & ~held[row]
  }

  // This has a bit for each row that may have more to gain from the row above or below it.
  var pending = whole_row & ~row_ends
  while pending != 0 {
    row = pending.trailing_zeros()
    pending &= pending - 1
    touching = loose.rows[row] & (held[row - 1] | held[row + 1])
    if touching == 0 { continue }
    joined = spread(touching, loose.rows[row])
    held[row] |= joined
    loose.rows[row] &= ~joined
    pending |= (u64(0b101) << (row - 1)) & ~row_ends
  }

  loose
}

// Returns each run of bits in `solid` that has a seed. The seeds have to be solid.
inline fn spread(seeds: u64, solid: u64) -> u64 {
  // A carry runs from each seed up to the end of its run.
  var reached = seeds | (solid & ~(solid +% seeds))

  // Nothing carries downward, so that way goes by leaps that double.
  var clear = solid
  for doubling in 0..6 {
    reached |= clear & (reached >> (1 << doubling))
    clear &= clear >> (1 << doubling)
  }

  reached
}
