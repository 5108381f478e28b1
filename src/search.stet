// Searches for a hard maze by simulated annealing, with several climbers side by side.
import parallel
import random { Rng }
import cpu/simd512
import ./board
import ./climber { Climber }
import ./cube { Cube, Face, Position }
import ./grid { GridSize }
import ./pins { Pins }
import ./slots { Lattice }
import ./space { Space, Survey }

// This doesn't depend on the number of cores, so neither does the maze that a seed gives.
const climber_count = 4

pub data Candidate { cube: Cube, start: Position, survey: Survey }

data Peak { cube: Cube, start: Position, score: F64 }

// Returns the best maze that it saw in this many tries, or none if the rod couldn't move in any.
pub fn best_maze(pins: Pins, tries: Size, seed: Int) -> Candidate? {
  lattices = Face.all.map(face => Lattice(pins.size, pins.on(face)))
  peaks = parallel.filled_by(climber_count, index => {
    share = tries / climber_count + Int(index < tries % climber_count)
    climb_on_smallest_board(pins.size, lattices, share, random.stream(seed, index))
  })

  playable = peaks.filter_map(peak => peak).filter(peak => peak.score > 0.0)
  Peak { cube, start, .. } = try playable.max_by(peak => peak.score)
  var space = Space(pins.size)
  space.load(cube)
  Candidate { cube, start, survey: space.survey(start) else panic("the rod fits at the start") }
}

// Returns the share of its score that a change may lose, on average, and still be kept. Progress
// runs from 0 to 1. One gate matters less on a larger plate. The numbers were found by trial.
fn temperature(size: GridSize, progress: F64) -> F64 { (4.0 - 3.5 * progress) / F64(size * size) }

fn climb_on_smallest_board(
  size: GridSize,
  lattices: [Lattice],
  tries: Int,
  take rng: Rng,
) -> Peak? {
  if size / 2 <= board.width(1) { return climb<4, 1>(size, lattices, tries, rng) }
  if size / 2 <= board.width(2) { return climb<8, 2>(size, lattices, tries, rng) }
  if size / 2 <= board.width(4) { return climb<8, 4>(size, lattices, tries, rng) }
  climb<16, 16>(size, lattices, tries, rng)
}

simd fn climb<lanes, rows>(
  size: GridSize,
  lattices: [Lattice],
  tries: Int,
  take rng: Rng,
) -> Peak? {
  simd512.enable()
  var climber = try Climber.new<lanes, rows>(size, lattices, rng)
  var best = Peak { cube: climber.cube, start: climber.start, score: climber.score }
  for done in 0..tries {
    climber.try_change(lattices, temperature(size, F64(done) / F64(tries)))
    if climber.score > best.score {
      best = Peak { cube: climber.cube, start: climber.start, score: climber.score }
    }
  }

  best
}
