// Searches for a hard maze by simulated annealing, with several climbers side by side.
import parallel
import random { Rng }
import ./cube { Cube, Face, Position }
import ./grid { GridSize, Squares }
import ./pins { Pins }
import ./slots { Lattice, Loops }
import ./space { Space, Survey }

// This doesn't depend on the number of cores, so neither does the maze that a seed gives.
const climber_count = 4

pub data Candidate { cube: Cube, start: Position, survey: Survey }

// Returns the best maze that it saw in this many tries, or none if the rod couldn't move in any.
pub fn best_maze(pins: Pins, tries: Size, seed: Int) -> Candidate? {
  lattices = Face.all.map(face => Lattice(pins.size, pins.on(face)))
  results = parallel.filled_by(climber_count, index => {
    share = tries / climber_count + Int(index < tries % climber_count)
    climb(pins.size, lattices, share, random.stream(seed, index))
  })

  playable = results.filter_map(found => found).filter(found => found.survey.length > 0)
  playable.max_by(found => found.survey.score())
}

// Returns the share of its score that a change may lose, on average, and still be kept. Progress
// runs from 0 to 1. One gate matters less on a larger plate. The numbers were found by trial.
fn temperature(size: GridSize, progress: F64) -> F64 { (4.0 - 3.5 * progress) / F64(size * size) }

fn climb(size: GridSize, lattices: [Lattice], tries: Int, take rng: Rng) -> Candidate? {
  var climber = try Climber(size, lattices, rng), best = climber.current
  for done in 0..tries {
    climber.try_change(temperature(size, F64(done) / F64(tries)))
    if climber.current.survey.score() > best.survey.score() { best = climber.current }
  }

  best
}

type Climber { rng: Rng, loops: List<Loops>, space: Space, current: Candidate }

// Starts from random slots. Returns none if the rod fits nowhere in them.
fn Climber.new(size: GridSize, lattices: [Lattice], take rng: Rng) -> Climber? {
  var cube = Cube { size, plates: [Squares {}; 3] }
  var loops = List<Loops>()
  for face, lattice in lattices {
    (plate, its_loops) = lattice.random_slots(edit rng)
    cube.plates[face] = plate
    loops.push(its_loops)
  }

  var space = Space(size)
  space.load(cube)
  start = try random_start(edit space, edit rng)
  survey = space.survey(start) else panic("the start is one of the possible positions")
  Climber { rng, loops, space, current: Candidate { cube, start, survey } }
}

fn Climber.try_change(edit self, temperature: F64) {
  var cube = @current.cube
  face = @rng.below(3)
  change = @loops[face].random_change(edit @rng)
  if change is some(gates) {
    cube.plates[face].flip(gates.opened)
    cube.plates[face].flip(gates.closed)
  }

  @space.load(cube)
  start = @next_start() else return
  survey = @space.survey(start) else return
  allowed_loss = -temperature * (1.0 - @rng.float()).ln()
  if survey.score() >= @current.survey.score() * (1.0 - allowed_loss) {
    @current = Candidate { cube, start, survey }
    if change is some(gates) { @loops[face].make(gates) }
  }
}

// The start mostly stays put. A jump gets it out of a pocket that a decoration has walled in, and
// starting from the goal lets the route grow at its other end.
fn Climber.next_start(edit self) -> Position? {
  match @rng.below(256) {
    0 => random_start(edit @space, edit @rng)
    1..=8 => @current.survey.goal
    else => @current.start
  }
}

// Returns a far end of some part of the maze. If a start could be just anywhere, the best one would
// be a step inside a corridor, where the square behind it would score as a dead end.
fn random_start(edit space: Space, edit rng: Rng) -> Position? {
  somewhere = try rng.choice(space.positions())
  space.survey(somewhere)?.goal
}
