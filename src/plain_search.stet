// The search with no shortcuts: each try builds a whole cube and floods it. The real search has to
// return the same maze for every seed.
import random { Rng }
import ./cube { Cube, Face, Position }
import ./grid { GridSize, Squares }
import ./pins { Pins }
import ./plain_slots { Lattice }
import ./plain_space { Space }
import ./search { Candidate }
import ./space { Survey }

const climber_count = 4

// Returns the best maze that it saw in this many tries, or none if the rod couldn't move in any.
pub fn best_maze(pins: Pins, tries: Size, seed: Int) -> Candidate? {
  lattices = Face.all.map(face => Lattice(pins.size, pins.on(face)))
  results = List.filled_by(climber_count, index => {
    share = tries / climber_count + Int(index < tries % climber_count)
    climb(pins.size, lattices, share, random.stream(seed, index))
  })

  playable = results.filter_map(found => found).filter(found => found.survey.length > 0)
  playable.max_by(found => score(found.survey))
}

// A product favors a maze that has every quality. With only length and dead ends in it, the winner
// is one corridor lined with stubs, where nobody can get lost. So it also counts the passages that
// lead to dead ends: the positions that are neither on the route nor in a dead end's last two
// steps.
fn score(survey: Survey) -> F64 {
  passages = max(survey.reachable - (survey.length + 1) - 2 * survey.dead_ends, 0)
  F64(survey.length) * F64(survey.dead_ends + 1) * F64(passages + 1).sqrt()
}

// Returns the share of its score that a change may lose, on average, and still be kept. Progress
// runs from 0 to 1. One gate matters less on a larger plate. The numbers were found by trial.
fn temperature(size: GridSize, progress: F64) -> F64 { (4.0 - 3.5 * progress) / F64(size * size) }

fn climb(size: GridSize, lattices: [Lattice], take tries: Int, take rng: Rng) -> Candidate? {
  var climber = try Climber(size, lattices, edit tries, rng), best = climber.current
  for done in 0..tries {
    climber.try_change(lattices, temperature(size, F64(done) / F64(tries)))
    if score(climber.current.survey) > score(best.survey) { best = climber.current }
  }

  best
}

type Climber { rng: Rng, space: Space, current: Candidate }

// Starts from random slots. While the rod fits nowhere in them, it spends tries on random changes,
// and returns none if those run out.
fn Climber.new(size: GridSize, lattices: [Lattice], edit tries: Int, take rng: Rng) -> Climber? {
  var cube = Cube { size, plates: [Squares {}; 3] }
  for face, lattice in lattices { cube.plates[face] = lattice.random_slots(edit rng) }
  var space = Space(size)
  space.load(cube)
  while space.positions().is_empty() and tries > 0 {
    tries -= 1
    cube = changed(cube, lattices, edit rng)
    space.load(cube)
  }

  start = try random_start(edit space, edit rng)
  survey = space.survey(start) else panic("the start is one of the possible positions")
  Climber { rng, space, current: Candidate { cube, start, survey } }
}

fn changed(take cube: Cube, lattices: [Lattice], edit rng: Rng) -> Cube {
  face = rng.below(lattices.size)
  if lattices[face].rerouted(cube.plates[face], edit rng) is some(slots) {
    cube.plates[face] = slots
  }

  cube
}

fn Climber.try_change(edit self, lattices: [Lattice], temperature: F64) {
  cube = changed(@current.cube, lattices, edit @rng)
  @space.load(cube)
  start = @next_start() else return
  survey = @space.survey(start) else return
  allowed_loss = -temperature * (1.0 - @rng.float()).ln()
  if score(survey) >= score(@current.survey) * (1.0 - allowed_loss) {
    @current = Candidate { cube, start, survey }
  }
}

// The start mostly stays put. A jump gets it out of a pocket that a decoration has walled in, and
// starting from the goal lets the route grow at its other end.
fn Climber.next_start(edit self) -> Position? {
  match @rng.below(256) {
    0 => random_start(edit @space, edit @rng)
    1..=8 => @current.survey.goal
    else => @current.start
  }
}

// Returns a far end of some part of the maze. If a start could be just anywhere, the best one would
// be a step inside a corridor, where the square behind it would score as a dead end.
fn random_start(edit space: Space, edit rng: Rng) -> Position? {
  somewhere = try rng.choice(space.positions())
  space.survey(somewhere)?.goal
}
