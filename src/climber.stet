// One climber of the search. It changes its cube in place, and undoes a change that scores too
// little.
//
// A Gauge measures nearly every try. A Space floods the rest: a start that's outside the
// Gauge's region, or a maze with a loop. Both give the same score and the same goal.
import random { Rng }
import ./cube { Cube, Position }
import ./gauge { Gauge }
import ./grid { Squares }
import ./lattice { Change, Lattice }
import ./layout { Layout, Proposal, Router }
import ./region { Flood, Region }
import ./score { Bar }
import ./space { Space }

// `region` is the one that's loaded in the gauge, if that's up to date, and the start is then one
// of its cells. The goal is seldom needed, so it's none until it is, if the gauge measured the
// maze.
pub type Climber<G> {
  gauge: G,
  pub readonly cube: Cube,
  pub readonly start: Position,
  pub readonly score: F64,
  goal: Position?,
  region: Region?,
  shadows: [Squares; 3],  // These are up to date while there's no region.
  rng: Rng,
  routers: List<Router>,
  space: Space,
  flood: Flood,
}

pub fn Climber.new<G: Gauge>(layout: Layout, take gauge: G, take rng: Rng) -> Climber<G> {
  Layout { cube, start, lattices, routers } = layout
  var climber = Climber {
    gauge,
    cube,
    start,
    score: 0.0,
    goal: none,
    region: none,
    shadows: [Squares {}; 3],
    rng,
    routers,
    space: Space(cube.size),
    flood: Flood(cube.size),
  }

  _ = climber.try_far_end(lattices, start, Bar.lowest())
  climber
}

pub inline fn Climber.try_change<G: Gauge>(edit self, lattices: [Lattice], temperature: F64) {
  draw = @draw()
  if draw.next_start is not :same or @region is none {
    return @try_unusual(lattices, draw, temperature)
  }

  proposal = draw.proposal else return @try_unusual(lattices, draw, temperature)
  change = proposal.change()

  // This is `try_unusual` cut down to the usual case, in which the cube can wait for the verdict.
  bar = Bar(@score, temperature, @rng.float())
  @gauge.change(draw.face, change.opened, change.closed)
  verdict = @judge(bar)
  if verdict is not :refused {
    change.apply(edit @cube.plates[draw.face])
    if verdict is :kept or @try_flood(lattices, @start, bar) {
      return @routers[draw.face].make(proposal)
    }

    change.undo(edit @cube.plates[draw.face])
  }

  @gauge.undo(draw.face, change.opened, change.closed)
}

// The start mostly stays put. A jump to anywhere gets it out of a pocket that a decoration has
// walled in, and starting from the goal lets the route grow at its other end.
type NextStart = anywhere | goal | same

// Of every 256 tries, one jumps and eight start from the goal. The usual case is quickest if it's
// tested first.
inline fn random_next_start(edit rng: Rng) -> NextStart {
  roll = rng.below(256)
  if roll > 8 { :same } else if roll > 0 { :goal } else { :anywhere }
}

data Draw { face: Int, proposal: Proposal?, next_start: NextStart }

inline fn Climber.draw<G>(edit self) -> Draw {
  face = @rng.below(3)
  proposal = @routers[face].propose(@cube.plates[face], edit @rng)
  Draw { face, proposal, next_start: random_next_start(edit @rng) }
}

fn Climber.try_unusual<G: Gauge>(edit self, lattices: [Lattice], draw: Draw, temperature: F64) {
  Draw { face, proposal, next_start } = draw
  if next_start is :goal and @goal is none { @goal = @gauge.goal(@cube, @start, edit @flood) }
  if proposal?.change() is some(change) {
    change.apply(edit @cube.plates[face])
    if @region is not none { @gauge.change(face, change.opened, change.closed) }
  }

  is_unchanged = next_start is :same
    and @region is none
    and not (proposal?.change() is some(change) and @is_in_reach(face, change))
  if is_unchanged { _ = @rng.float() }  // The same score meets any bar, but one is still drawn.
  is_kept = is_unchanged or @try_next_start(lattices, next_start, temperature)
  tried = proposal else return
  if is_kept { return @routers[face].make(tried) }
  change = tried.change()
  change.undo(edit @cube.plates[face])
  if @region is not none { @gauge.undo(face, change.opened, change.closed) }
}

fn Climber.is_in_reach<G>(self, face: Int, change: Change) -> Bool {
  shadow = @shadows[face]
  shadow.has(change.closed) or change.opened.neighbors().any(square => shadow.has(square))
}

// This and the other tries return whether they kept the maze.
fn Climber.try_next_start<G: Gauge>(
  edit self,
  lattices: [Lattice],
  next_start: NextStart,
  temperature: F64,
) -> Bool {
  if next_start is :anywhere {
    somewhere = @space.random_position(@cube, edit @rng) else return false
    return @try_far_end(lattices, somewhere, Bar(@score, temperature, @rng.float()))
  }

  start = if next_start is :goal {
    @goal else panic("it was found before the change")
  } else {
    @start
  }

  @cube.allows(start) and @try_start(lattices, start, Bar(@score, temperature, @rng.float()))
}

// Tries a far end of some part of the maze. If a start could be just anywhere, the best one would
// be a step inside a corridor, where the square behind it would score as a dead end.
fn Climber.try_far_end<G: Gauge>(
  edit self,
  lattices: [Lattice],
  somewhere: Position,
  bar: Bar,
) -> Bool {
  if Region.around(lattices, somewhere) is some(region) {
    if @region == region and @far_ends_fall_short(somewhere, bar) { return false }
    if @flood.farthest(@cube, somewhere) is some(end) { return @try_start(lattices, end, bar) }
  }

  @space.load(@cube)
  survey = @space.survey(somewhere) else panic("it's one of the possible positions")
  @try_start(lattices, survey.goal, bar)
}

// With no loop, every far end of a part begins one of its longest routes, so they all score the
// same. That's quicker to find out than which of them a flood would choose.
fn Climber.far_ends_fall_short<G: Gauge>(edit self, somewhere: Position, bar: Bar) -> Bool {
  var falls_short = false
  @gauge.start_at(Position { x: somewhere.x | 1, y: somewhere.y | 1, z: somewhere.z | 1 })
  if @gauge.measure(0.0) is :counted(_) and @gauge.any_goal() is some(end) {
    @gauge.start_at(end)
    falls_short = match @gauge.measure(bar.estimate) {
      :too_weak => true
      :has_loop => false
      :counted(counts) => not bar.is_met_by(counts.score())
    }
  }

  @gauge.start_at(@start)
  falls_short
}

fn Climber.try_start<G: Gauge>(edit self, lattices: [Lattice], start: Position, bar: Bar) -> Bool {
  if @region is none or region_of_cell(lattices, start) != @region {
    return @try_flood(lattices, start, bar)
  }

  @gauge.start_at(start)
  verdict = @judge(bar)
  if verdict is :kept { @start = start }
  is_kept = verdict is :kept or (verdict is :unsure and @try_flood(lattices, start, bar))
  if not is_kept { @gauge.start_at(@start) }
  is_kept
}

type Verdict = kept | refused | unsure

inline fn Climber.judge<G: Gauge>(edit self, bar: Bar) -> Verdict {
  match @gauge.measure(bar.estimate) {
    :too_weak => :refused
    :has_loop => :unsure
    :counted(counts) => {
      if not bar.is_met_by(counts.score()) { return :refused }
      if not @gauge.keep() { return :unsure }
      (@score, @goal) = (counts.score(), none)
      :kept
    }
  }
}

fn Climber.try_flood<G: Gauge>(edit self, lattices: [Lattice], start: Position, bar: Bar) -> Bool {
  @space.load(@cube)
  survey = @space.survey(start) else panic("the rod fits at the start")
  if not bar.is_met_by(survey.score()) { return false }

  // Loading is slow and a loop may last, so the gauge is only tried again when the start moves.
  @region = none
  if start != @start and region_of_cell(lattices, start) is some(region) {
    @gauge.start_at(start)
    if @gauge.load(@cube, region.cube(@cube.size, lattices)) { @region = region }
  }

  if @region is none { @shadows = @space.shadows() }
  (@start, @score, @goal) = (start, survey.score(), survey.goal)
  true
}

fn region_of_cell(lattices: [Lattice], position: Position) -> Region? {
  if position.is_cell() { Region.around(lattices, position) } else { none }
}
