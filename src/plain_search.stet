// The search with no shortcuts: each try builds a whole cube and floods it. The real search has to
// return the same maze for every seed.
import random { Rng }
import ./cube { Cube, Direction, Position }
import ./grid { GridSize, Squares }
import ./pins { Pins }
import ./plain_limited_slots { LimitedRouter }
import ./plain_slots { Lattice }
import ./plain_space { Space }
import ./search { Candidate }
import ./space { Survey }

const climber_count = 4

// Returns the best maze that it saw in this many tries, or none if the rod couldn't move in any.
// With a limit on the walls, that's the maze that it would return without one, if that keeps it.
pub fn best_maze(pins: Pins, tries: Size, seed: Int, most_steps: Size?) -> Candidate? {
  unlimited = best_of_climbers(pins, tries, seed, none)
  limit = most_steps else return unlimited
  if unlimited is some(found) and found.cube.plates.all(slots => {
    plain_limited_slots.beyond(pins.size, slots, limit).is_empty()
  }) {
    return unlimited
  }

  best_of_climbers(pins, tries, seed, limit)
}

fn best_of_climbers(pins: Pins, tries: Size, seed: Int, most_steps: Size?) -> Candidate? {
  results = List.filled_by(climber_count, index => {
    share = tries / climber_count + Int(index < tries % climber_count)
    climb(pins, most_steps, share, random.stream(seed, index))
  })

  playable = results.filter_map(found => found).filter(found => found.survey.length > 0)
  playable.max_by(found => score(found.survey))
}

// A product favors a maze that has every quality. With only length and dead ends in it, the winner
// is one corridor lined with stubs, where nobody can get lost. So it also counts the passages that
// lead to dead ends: the positions that are neither on the route nor in a dead end's last two
// steps.
fn score(survey: Survey) -> F64 {
  passages = max(survey.reachable - (survey.length + 1) - 2 * survey.dead_ends, 0)
  F64(survey.length) * F64(survey.dead_ends + 1) * F64(passages + 1).sqrt()
}

// Returns the share of its score that a change may lose, on average, and still be kept. Progress
// runs from 0 to 1. One gate matters less on a larger plate. The numbers were found by trial.
fn temperature(size: GridSize, progress: F64) -> F64 { (4.0 - 3.5 * progress) / F64(size * size) }

fn climb(pins: Pins, most_steps: Size?, take tries: Int, take rng: Rng) -> Candidate? {
  Layout { cube, somewhere, routers } = try match most_steps {
    some(limit) => limited_layout(pins, limit, edit tries, edit rng)
    none => unlimited_layout(pins, edit tries, edit rng)
  }

  start = survey_of(cube, somewhere).goal
  var best = Candidate { cube, start, survey: survey_of(cube, start) }
  var climber = Climber { rng, space: Space(pins.size), current: best }
  for done in 0..tries {
    climber.try_change(routers, temperature(pins.size, F64(done) / F64(tries)))
    if score(climber.current.survey) > score(best.survey) { best = climber.current }
  }

  best
}

type Router = unlimited(Lattice) | limited(LimitedRouter)
data Layout { cube: Cube, somewhere: Position, routers: List<Router> }

fn loaded(cube: Cube) -> Space {
  var space = Space(cube.size)
  space.load(cube)
  space
}

fn survey_of(cube: Cube, start: Position) -> Survey {
  var space = loaded(cube)
  space.survey(start) else panic("the start is one of the possible positions")
}

// Starts from random slots. While the rod fits nowhere in them, it spends tries on random changes,
// and returns none if those run out.
fn unlimited_layout(pins: Pins, edit tries: Int, edit rng: Rng) -> Layout? {
  var cube = Cube { size: pins.size, plates: [Squares {}; 3] }, routers = List<Router>()
  for face, decoration in pins.decorations {
    lattice = Lattice(pins.size, decoration)
    cube.plates[face] = lattice.random_slots(edit rng)
    routers.push(:unlimited(lattice))
  }

  var space = loaded(cube)
  while space.positions().is_empty() and tries > 0 {
    tries -= 1
    cube = changed(cube, routers, edit rng)
    space.load(cube)
  }

  Layout { cube, somewhere: try rng.choice(space.positions()), routers }
}

// Starts from the best of the drafts that a sixteenth of the tries pay for, or else from the first
// in which the rod can move. The drafts are tidy until half of the tries are gone.
fn limited_layout(pins: Pins, most_steps: Size, edit tries: Int, edit rng: Rng) -> Layout? {
  (all_tries, cost) = (tries, pins.size * pins.size)
  var drafts = [draft(pins, most_steps, true, edit rng)].filter_map(found => found)
  while tries >= cost and (drafts.is_empty() or all_tries - tries + cost <= all_tries / 16) {
    tries -= cost
    if draft(pins, most_steps, tries >= all_tries / 2, edit rng) is some(found) {
      drafts.push(found)
    }
  }

  drafts.max_by(found => score(survey_of(found.cube, found.somewhere)))
}

fn draft(pins: Pins, most_steps: Size, is_tidy: Bool, edit rng: Rng) -> Layout? {
  var cube = Cube { size: pins.size, plates: [Squares {}; 3] }, routers = List<Router>()
  for face, decoration in pins.decorations {
    (slots, router) =
      plain_limited_slots.random_slots(pins.size, decoration, most_steps, is_tidy, edit rng)
    cube.plates[face] = slots
    routers.push(:limited(router))
  }

  movable =
    loaded(cube).positions().filter(at => Direction.all.any(way => cube.allows(at.step(way))))
  Layout { cube, somewhere: try rng.choice(movable), routers }
}

fn changed(take cube: Cube, routers: [Router], edit rng: Rng) -> Cube {
  face = rng.below(routers.size)
  rerouted = match routers[face] {
    :unlimited(lattice) => lattice.rerouted(cube.plates[face], edit rng)
    :limited(router) => router.rerouted(cube.plates[face], edit rng)
  }

  if rerouted is some(slots) { cube.plates[face] = slots }
  cube
}

type Climber { rng: Rng, space: Space, current: Candidate }

fn Climber.try_change(edit self, routers: [Router], temperature: F64) {
  cube = changed(@current.cube, routers, edit @rng)
  @space.load(cube)
  start = @next_start() else return
  survey = @space.survey(start) else return
  allowed_loss = -temperature * (1.0 - @rng.float()).ln()
  if score(survey) >= score(@current.survey) * (1.0 - allowed_loss) {
    @current = Candidate { cube, start, survey }
  }
}

// The start mostly stays put. A jump gets it out of a pocket that a decoration has walled in, and
// starting from the goal lets the route grow at its other end.
fn Climber.next_start(edit self) -> Position? {
  match @rng.below(256) {
    0 => random_start(edit @space, edit @rng)
    1..=8 => @current.survey.goal
    else => @current.start
  }
}

// Returns a far end of some part of the maze. If a start could be just anywhere, the best one would
// be a step inside a corridor, where the square behind it would score as a dead end.
fn random_start(edit space: Space, edit rng: Rng) -> Position? {
  somewhere = try rng.choice(space.positions())
  space.survey(somewhere)?.goal
}
