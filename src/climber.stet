// One climber of the search. It changes its cube in place, and undoes a change that scores too
// little.
//
// A CellMaze measures nearly every try. A Space floods the rest: a start that's outside the
// CellMaze's region, or a maze with a loop. Both give the same score and the same goal.
import random { Rng }
import ./cell_maze { CellMaze }
import ./cube { Cube, Position }
import ./grid { GridSize, Squares }
import ./region { Flood, Region }
import ./score { Bar }
import ./slots { Change, Lattice, Loops }
import ./space { Space }

// `region` is the start's, if it's a cell in one, and `cells` is up to date only then. The goal is
// seldom needed, so it's none until then if `cells` measured the maze.
pub type Climber<lanes, rows> {
  cells: CellMaze<lanes, rows>,
  pub readonly cube: Cube,
  pub readonly start: Position,
  pub readonly score: F64,
  goal: Position?,
  region: Region?,
  rng: Rng,
  loops: List<Loops>,
  space: Space,
  flood: Flood,
}

// Starts from random slots. Returns none if the rod fits nowhere in them.
pub fn Climber.new<lanes, rows>(
  size: GridSize,
  lattices: [Lattice],
  take rng: Rng,
) -> Climber<lanes, rows>? {
  var cube = Cube { size, plates: [Squares {}; 3] }, loops = List<Loops>()
  for face, lattice in lattices {
    (plate, its_loops) = lattice.random_slots(edit rng)
    cube.plates[face] = plate
    loops.push(its_loops)
  }

  var space = Space(size)
  start = try space.random_position(cube, edit rng)
  var climber = Climber {
    cells: CellMaze.new<lanes, rows>(),
    cube,
    start,
    score: 0.0,
    goal: none,
    region: none,
    rng,
    loops,
    space,
    flood: Flood(size),
  }

  _ = climber.try_far_end(lattices, start, Bar.lowest())
  climber
}

// The start mostly stays put. A jump gets it out of a pocket that a decoration has walled in, and
// starting from the goal lets the route grow at its other end.
pub inline fn Climber.try_change<lanes, rows>(edit self, lattices: [Lattice], temperature: F64) {
  face = @rng.below(3)
  change = @loops[face].random_change(edit @rng)
  roll = @rng.below(256)
  if roll is 1..=8 and @goal is none { @goal = @cells.goal(@cube, @start, edit @flood) }
  @flip(face, change)
  is_kept = if roll > 8 and @region is not none {
    @try_cell(lattices, @start, Bar(@score, temperature, @rng.float()))
  } else {
    @try_unusual_start(lattices, roll, temperature)
  }

  if not is_kept { @flip(face, change) } else if change is some(gates) { @loops[face].make(gates) }
}

inline fn Climber.flip<lanes, rows>(edit self, face: Int, change: Change?) {
  gates = change else return
  @cube.plates[face].flip(gates.opened)
  @cube.plates[face].flip(gates.closed)
  if @region is not none {
    @cells.flip(face, gates.opened)
    @cells.flip(face, gates.closed)
  }
}

// This and the other tries return whether they kept the maze.
fn Climber.try_unusual_start<lanes, rows>(
  edit self,
  lattices: [Lattice],
  roll: Int,
  temperature: F64,
) -> Bool {
  if roll == 0 {
    somewhere = @space.random_position(@cube, edit @rng) else return false
    return @try_far_end(lattices, somewhere, Bar(@score, temperature, @rng.float()))
  }

  start = if roll <= 8 { @goal else panic("it was found before the change") } else { @start }
  @cube.allows(start) and @try_start(lattices, start, Bar(@score, temperature, @rng.float()))
}

// Tries a far end of some part of the maze. If a start could be just anywhere, the best one would
// be a step inside a corridor, where the square behind it would score as a dead end.
fn Climber.try_far_end<lanes, rows>(
  edit self,
  lattices: [Lattice],
  somewhere: Position,
  bar: Bar,
) -> Bool {
  if Region.around(lattices, somewhere) is not none
      and @flood.farthest(@cube, somewhere) is some(end) {
    return @try_start(lattices, end, bar)
  }

  @space.load(@cube)
  survey = @space.survey(somewhere) else panic("it's one of the possible positions")
  @try_start(lattices, survey.goal, bar)
}

fn Climber.try_start<lanes, rows>(
  edit self,
  lattices: [Lattice],
  start: Position,
  bar: Bar,
) -> Bool {
  if @region is none or region_of_cell(lattices, start) != @region {
    return @try_flood(lattices, start, bar)
  }

  @cells.start_at(start)
  is_kept = @try_cell(lattices, start, bar)
  if not is_kept { @cells.start_at(@start) }
  is_kept
}

// The start has to be the one that `cells` has.
inline fn Climber.try_cell<lanes, rows>(
  edit self,
  lattices: [Lattice],
  start: Position,
  bar: Bar,
) -> Bool {
  match @cells.measure(bar.estimate) {
    :too_weak => false
    :has_loop => @try_flood(lattices, start, bar)
    :counted(counts) => {
      if not bar.is_met_by(counts.score()) { return false }
      if not @cells.keep() { return @try_flood(lattices, start, bar) }
      (@start, @score, @goal) = (start, counts.score(), none)
      true
    }
  }
}

fn Climber.try_flood<lanes, rows>(
  edit self,
  lattices: [Lattice],
  start: Position,
  bar: Bar,
) -> Bool {
  @space.load(@cube)
  survey = @space.survey(start) else panic("the rod fits at the start")
  if not bar.is_met_by(survey.score()) { return false }
  (@start, @score, @goal) = (start, survey.score(), survey.goal)
  entered = region_of_cell(lattices, start)
  if entered is some(region) {
    if entered != @region { @cells.load(@cube, region.cube(@cube.size, lattices)) }
    @cells.start_at(start)
  }

  @region = entered
  true
}

fn region_of_cell(lattices: [Lattice], position: Position) -> Region? {
  if position.is_cell() { Region.around(lattices, position) } else { none }
}
