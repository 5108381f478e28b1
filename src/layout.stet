// The slots that a climber starts from, and how it may change them.
import random { Rng }
import ./cube { Cube, Face, Position }
import ./grid { Squares }
import ./lattice { Change, Lattice }
import ./limited_slots { LimitedRouter, Style }
import ./pins { Pins }
import ./slots { LoopChange, Loops }
import ./space { Space }

// The rod fits at `start`. The lists are in the order of the faces.
pub data Layout { cube: Cube, start: Position, lattices: List<Lattice>, routers: List<Router> }

// Chooses the changes to one plate.
pub type Router = unlimited(Loops) | limited(LimitedRouter)

// A change, with whatever its router will need if the plate keeps it.
pub type Proposal = unlimited(LoopChange) | limited(Change)

pub inline fn Proposal.change(self) -> Change {
  match self {
    :unlimited(chosen) => chosen.change
    :limited(change) => change
  }
}

pub inline fn Router.propose(self, slots: Squares, edit rng: Rng) -> Proposal? {
  match self {
    :unlimited(loops) => :unlimited(try loops.random_change(edit rng))
    :limited(router) => :limited(try router.random_change(slots, edit rng))
  }
}

// The proposal has to be this router's latest. Within a limit, there's nothing to bring up to date.
pub inline fn Router.make(edit self, proposal: Proposal) {
  if edit self is :unlimited(loops) and proposal is :unlimited(chosen) { loops.make(chosen) }
}

// Starts from random slots. While the rod fits nowhere in them, it spends tries on random changes,
// and returns none if those run out.
pub fn Layout.unlimited(pins: Pins, edit tries: Int, edit rng: Rng) -> Layout? {
  lattices = Face.all.map(face => Lattice(pins.size, pins.on(face)))
  var cube = Cube { size: pins.size, plates: [Squares {}; 3] }, loops = List<Loops>()
  for face, lattice in lattices {
    (plate, its_loops) = slots.random_slots(lattice, edit rng)
    cube.plates[face] = plate
    loops.push(its_loops)
  }

  var space = Space(pins.size), found = space.random_position(cube, edit rng)
  while found is none and tries > 0 {
    tries -= 1
    face = rng.below(3)
    chosen = loops[face].random_change(edit rng) else continue
    chosen.change.apply(edit cube.plates[face])
    loops[face].make(chosen)
    found = space.random_position(cube, edit rng)
  }

  Layout {
    cube,
    start: try found,
    lattices,
    routers: loops.map(its_loops => Router.unlimited(its_loops)),
  }
}

// A climber can't change which cells are solid, or how many gates are closed. So this spends a
// sixteenth of the tries on more drafts, at one try for each square of a plate, and starts from the
// best. While the rod can't move in any, it goes on, and returns none if the tries run out.
//
// Without `inline`, small cubes take 5% longer. It seems to matter where on the stack
// islands.find_beyond's rows then fall, so time size 15 within 32 mm after a change here.
pub inline fn Layout.limited(
  pins: Pins,
  most_steps: Size,
  edit tries: Int,
  edit rng: Rng,
) -> Layout? {
  (all_tries, cost) = (tries, pins.size * pins.size)
  var best = random_draft(pins, most_steps, :tidy, edit rng)
  while tries - cost >= (if best is none { 0 } else { all_tries - all_tries / 16 }) {
    tries -= cost
    style: Style = if tries >= all_tries / 2 { :tidy } else { :ragged }
    draft = random_draft(pins, most_steps, style, edit rng) else continue
    if draft.score > (best?.score else 0.0) { best = draft }
  }

  Draft { cube, start, routers, .. } = try best
  Layout {
    cube,
    start,
    lattices: List.filled_by(3, face => routers[face].lattice(cube.plates[face])),
    routers: routers.map(router => Router.limited(router)),
  }
}

data Draft { cube: Cube, start: Position, score: F64, routers: List<LimitedRouter> }

// Returns none if the rod can't move anywhere in it. That's never so of tidy blank plates, since
// the front and the top each have an open gate between any two columns of cells.
fn random_draft(pins: Pins, most_steps: Size, style: Style, edit rng: Rng) -> Draft? {
  var cube = Cube { size: pins.size, plates: [Squares {}; 3] }, routers = List<LimitedRouter>()
  for face, decoration in pins.decorations {
    (plate, router) = limited_slots.random_slots(pins.size, decoration, most_steps, style, edit rng)
    cube.plates[face] = plate
    routers.push(router)
  }

  var space = Space(pins.size)
  start = try space.random_movable_position(cube, edit rng)
  survey = space.survey(start) else panic("it's one of the possible positions")
  Draft { cube, start, score: survey.score(), routers }
}
