// Searches for a hard maze by simulated annealing, with several climbers side by side.
import parallel
import random { Rng }
import cpu/simd512
import ./board
import ./cell_maze { CellMaze }
import ./climber { Climber }
import ./cube { Cube, Face, Position }
import ./forest { Forest }
import ./gauge { Gauge }
import ./grid { GridSize }
import ./islands
import ./layout { Layout }
import ./pins { Pins }
import ./plain_search
import ./space { Space, Survey }

// This doesn't depend on the number of cores, so neither does the maze that a seed gives.
const climber_count = 4

pub data Candidate { cube: Cube, start: Position, survey: Survey }

data Peak { cube: Cube, start: Position, score: F64 }

// Returns the best maze that it saw in this many tries, or none if the rod couldn't move in any.
//
// `most_steps` is a limit on the walls, which the pins have to be able to keep. It only searches
// within that, with as many tries again, if it hasn't already found a maze that keeps it.
pub fn best_maze(pins: Pins, tries: Size, seed: Int, most_steps: Size? = none) -> Candidate? {
  tested claim same as plain_search.best_maze

  unlimited = best_of_climbers(pins, tries, seed, none)
  limit = most_steps else return unlimited
  if unlimited is some(found) and keeps_limit(found.cube, limit) { return unlimited }
  best_of_climbers(pins, tries, seed, limit)
}

fn keeps_limit(cube: Cube, most_steps: Size) -> Bool {
  cube.plates.all(slots => islands.find_beyond(cube.size, slots, most_steps).is_empty())
}

fn best_of_climbers(pins: Pins, tries: Size, seed: Int, most_steps: Size?) -> Candidate? {
  peaks = parallel.filled_by(climber_count, index => {
    var share = tries / climber_count + Int(index < tries % climber_count)
    var rng = random.stream(seed, index)
    layout = match most_steps {
      some(limit) => Layout.limited(pins, limit, edit share, edit rng)
      none => Layout.unlimited(pins, edit share, edit rng)
    }

    layout.map(first => climb_with_fastest_gauge(first, share, rng))
  })

  playable = peaks.filter_map(peak => peak).filter(peak => peak.score > 0.0)
  Peak { cube, start, .. } = try playable.max_by(peak => peak.score)
  var space = Space(pins.size)
  space.load(cube)
  Candidate { cube, start, survey: space.survey(start) else panic("the rod fits at the start") }
}

// Returns the share of its score that a change may lose, on average, and still be kept. Progress
// runs from 0 to 1. One gate matters less on a larger plate. The numbers were found by trial.
fn temperature(size: GridSize, progress: F64) -> F64 { (4.0 - 3.5 * progress) / F64(size * size) }

fn climb_with_fastest_gauge(layout: Layout, tries: Int, take rng: Rng) -> Peak {
  size = layout.cube.size
  if size / 2 <= board.width(1) {
    climb(layout, CellMaze.new<4, 1>(), tries, rng)
  } else if size / 2 <= board.width(2) {
    climb(layout, CellMaze.new<8, 2>(), tries, rng)
  } else if size / 2 <= board.width(4) {
    climb(layout, CellMaze.new<8, 4>(), tries, rng)
  } else {
    climb(layout, Forest(size), tries, rng)
  }
}

simd fn climb<G: Gauge>(layout: Layout, take gauge: G, tries: Int, take rng: Rng) -> Peak {
  simd512.enable()
  size = layout.cube.size
  var climber = Climber(layout, gauge, rng)
  var best = Peak { cube: climber.cube, start: climber.start, score: climber.score }
  for done in 0..tries {
    climber.try_change(layout.lattices, temperature(size, F64(done) / F64(tries)))
    if climber.score > best.score {
      best = Peak { cube: climber.cube, start: climber.start, score: climber.score }
    }
  }

  best
}
