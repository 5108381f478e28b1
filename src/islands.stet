// Finds the material that would fall out of a plate, or is too far from its frame, by flooding
// inward from that.
import ./grid { GridSize, Squares }

// Returns the solid squares that aren't joined to the frame. Touching at a corner isn't a join.
// The slots have to be inside the frame.
pub fn find(size: GridSize, slots: Squares) -> Squares {
  whole_row = (u64(1) << size) - 1
  row_ends = 1 | (u64(1) << (size - 1))
  var held = [whole_row; 64], loose = Squares {}
  for row in 1..size - 1 {
    solid = whole_row & ~slots.rows[row]
    held[row] = spread(row_ends, solid)
    loose.rows[row] = solid & ~held[row]
  }

  // This has a bit for each row that may have more to gain from the row above or below it.
  var pending = whole_row & ~row_ends
  while pending != 0 {
    row = pending.trailing_zeros()
    pending &= pending - 1
    touching = loose.rows[row] & (held[row - 1] | held[row + 1])
    if touching == 0 { continue }
    joined = spread(touching, loose.rows[row])
    held[row] |= joined
    loose.rows[row] &= ~joined
    pending |= (u64(0b101) << (row - 1)) & ~row_ends
  }

  loose
}

// Returns the solid squares that this many steps from the frame don't reach, loose ones included.
// The slots have to be inside the frame.
pub simd fn find_beyond(size: GridSize, slots: Squares, most_steps: Size) -> Squares {
  whole_row = (u64(1) << size) - 1
  row_ends = 1 | (u64(1) << (size - 1))
  var near = [whole_row; 64], beyond = Squares {}
  for row in 1..size - 1 {
    near[row] = row_ends
    beyond.rows[row] = whole_row & ~row_ends & ~slots.rows[row]
  }

  for _ in 0..most_steps {
    var gained: u64 = 0
    for row in 1..size - 1 {
      touching = (near[row] <<% 1) | (near[row] >> 1) | near[row - 1] | near[row + 1]
      gained |= beyond.rows[row] & touching
      beyond.rows[row] &= ~touching
    }

    if gained == 0 { break }
    for row in 1..size - 1 { near[row] = whole_row & ~slots.rows[row] & ~beyond.rows[row] }
  }

  beyond
}

// Returns each run of bits in `solid` that has a seed. The seeds have to be solid.
inline fn spread(seeds: u64, solid: u64) -> u64 {
  claim every bit in 0..64 {
    if has_bit(result, bit) { has_bit(seeds | solid, bit) }
  }

  // A carry runs from each seed up to the end of its run.
  var reached = seeds | (solid & ~(solid +% seeds))

  // Nothing carries downward, so that way goes by leaps that double.
  var clear = solid
  for doubling in 0..6 {
    invariant every bit in 0..64 {
      if has_bit(reached | clear, bit) { has_bit(seeds | solid, bit) }
    }

    reached |= clear & (reached >> (1 << doubling))
    clear &= clear >> (1 << doubling)
  }

  reached
}

// It keeps the seeds, and never stops partway through a run.
pub proof fn spread_fills_runs(seeds: u64, solid: u64) {
  require seeds & ~solid == 0
  claim seeds & ~spread(seeds, solid) == 0 by bits
  claim is_whole_runs(spread(seeds, solid), solid) by bits
}

// It never enters a run that has no seed.
pub proof fn spread_leaps_no_gap(seeds: u64, solid: u64, low: Int, high: Int) {
  require seeds & ~solid == 0, 0 <= low <= high < 64

  spec run = (u64.max_value() <<% low) & (u64.max_value() >> (63 - high))
  claim if is_whole_runs(run, solid) and run & seeds == 0 {
    spread(seeds, solid) & run == 0
  } by bits
}

spec fn is_whole_runs(bits: u64, solid: u64) -> Bool {
  every bit in 0..63 {
    if has_bit(solid, bit) and has_bit(solid, bit + 1) {
      has_bit(bits, bit) == has_bit(bits, bit + 1)
    }
  }
}
