import ./plain
import ./plain_search
import ./plain_walls
import ./samples { Percent, Slack, TinySize, corridor_pins, random_pins }

fn survey_after(pins: Pins, tries: Size) -> Survey {
  (best_maze(pins, tries, 1) else panic("there's room for a maze")).survey
}

test "more tries find a longer route and more dead ends" {
  before = survey_after(Pins.blank(11), 0)
  after = survey_after(Pins.blank(11), 8000)
  expect after.length > before.length and after.dead_ends > before.dead_ends
  expect after.length >= 80 and after.dead_ends >= 40
}

test "a seed always gives the same maze, and another seed gives another" {
  pins = Pins.blank(9)
  expect best_maze(pins, 100, 1) == best_maze(pins, 100, 1)
  expect best_maze(pins, 100, 1) != best_maze(pins, 100, 2)
}

test "there's no maze if the rod can't fit, or can't move" {
  expect best_maze(Pins.parse(5, "top\n###\n###\n###"), 100, 1) is none
  expect best_maze(Pins.parse(5, "top\no##\n###\n###\nleft\no##\n###\n###"), 100, 1) is none
}

test "a route is found when only the decorations have one" {
  pins = Pins.parse(5, "front\n###\nooo\n###\ntop\n###\nooo\n###\nleft\n###\n#o#\n###")
  expect survey_after(pins, 1000).length == 2
}

test "a route is found even if the rod fits nowhere in the first slots" {
  // The rod has to be in the gate at column 4, row 3 of the front, which often starts out closed.
  (wall, slot) = ("#######\n", "###o###\n")
  pins = Pins.parse(9, "top\n{slot.repeat(7)}left\n{wall.repeat(2)}ooooooo\n{wall.repeat(4)}")
  for seed in 0..100 { expect best_maze(pins, 400, seed)?.survey.length == 6 }
}

// Pins all of a plate solid, except where the rod passes through it in these positions.
fn drawing_around(size: GridSize, face: Face, positions: [Position]) -> Text {
  var text = Text(face.name)
  for row in 0..size {
    text.add("\n")
    for column in 0..size {
      text.add(
        if positions.any(at => at.on(face) == grid.Square { column, row }) { "o" } else { "#" }
      )
    }
  }

  text + "\n"
}

// The claims would let the search refuse every set of pins, so this says when it has to succeed.
test "if two plates allow just one step, the third is cut to allow it too" {
  set_time_limit(120s)
  from = Position { x: each(1..6), y: each(1..6), z: each(1..6) }
  step = [from, from.step(each(cube.Direction.right, :down, :front))]
  free = each(Face.all)
  needs_post = step.any(at => at.on(free).column % 2 == 0 and at.on(free).row % 2 == 0)
  if needs_post or max(step[1].x, max(step[1].y, step[1].z)) == 6 { return }

  drawings = Face.all.filter(face => face != free).map(face => drawing_around(7, face, step))
  seed = 100 * from.x + 10 * from.y + from.z
  pins = Pins.parse(7, drawings.join(""))
  expect best_maze(pins, 400, seed)?.survey.length == 1
  expect_plain_maze(pins, 400, seed)
}

test "a plain corridor is used from end to end" {
  pins = Pins.parse(5, corridor_pins)
  survey = survey_after(pins, 800)
  expect survey.length == 8 and survey.dead_ends == 0
}

test "the maze that it returns is sound, and measured truly" (
  size: TinySize,
  density: Percent,
  seed: u32,
) {
  pins = random_pins(size, density, seed)
  Candidate { cube, start, survey } = best_maze(pins, 40, seed) else return
  for face in Face.all {
    plain.expect_sound_plate(size, pins.on(face), cube.slots(face))
  }

  expect plain.is_possible(cube, start)
  expect plain.distances(cube, start).get(survey.goal) == survey.length
  expect plain.dead_ends(cube, start, survey.goal) == survey.dead_ends
}

fn expect_plain_maze(pins: Pins, tries: Size, seed: Int) {
  expect best_maze(pins, tries, seed) == plain_search.best_maze(pins, tries, seed, none)
}

test "it finds the plain search's maze on blank plates" (size: TinySize, seed: Int) {
  expect_plain_maze(Pins.blank(size), 203, seed)
}

test "it finds the plain search's maze around any pins" (
  size: TinySize,
  density: Percent,
  seed: u32,
) {
  expect_plain_maze(random_pins(size, density, seed), 203, seed)
}

test "it finds the plain search's maze at each end of each board's sizes" {
  set_time_limit(120s)
  expect_plain_maze(Pins.blank(each(17, 19, 21, 23, 33, 35, 63)), 400, 1)
}

test "it finds the plain search's maze while the start jumps between regions" {
  set_time_limit(120s)
  pins = Pins.parse(9, "top 1 4\n#######\nfront 1 1\nooo#\nooo#\noo.#\n####")
  expect_plain_maze(pins, 6000, each(1..4))
}

// Each plate is in one piece, and yet the rod can go around in a loop. The search may open the
// top's one free gate, or close it.
const loop_pins = "front 1 1\nooooo\no###o\no#o#o\n##o#o\nooooo\n"
  + "top 1 1\no#ooo\no#o##\nooo#o\no###o\no.ooo\n"
  + "left 1 1\nooo#o\no###o\nooooo\no#o##\no#ooo"

test "it finds the plain search's maze where a regular maze may have a loop" {
  set_time_limit(120s)
  (size, tries) = each((7, 2000), (9, 6000), (11, 6000), (35, 1200))
  expect_plain_maze(Pins.parse(size, loop_pins), tries, 1)
}

test "there's no maze if the rod fits only in a gate, which the search opens and closes" {
  set_time_limit(120s)
  expect best_maze(Pins.parse(5, "top\n#o#\n###\n###\nleft\no##\n###\n###"), 8000, 1) is none
}

fn longest_wall(cube: Cube) -> Size {
  cube.plates.flat_map(slots => plain_walls.distances(cube.size, slots).values()).max() else 0
}

test "a maze within a limit keeps it, is sound, and is the plain search's" (
  size: TinySize,
  density: Percent,
  slack: Slack,
  seed: u32,
) {
  set_time_limit(120s)
  pins = random_pins(size, density, seed)
  most_steps = plain.least_limit(pins) + slack / 2
  found = best_maze(pins, 123, seed, most_steps)
  expect found == plain_search.best_maze(pins, 123, seed, most_steps)
  Candidate { cube, .. } = found else return
  expect longest_wall(cube) <= most_steps
  for face in Face.all {
    plain.expect_sound_plate(size, pins.on(face), cube.slots(face))
  }
}

test "a maze that just keeps the limit is left as it is, and one step less gives another" {
  (pins, seed) = (Pins.blank(9), each(0..5))
  unlimited = best_maze(pins, 40, seed) else panic("there's room for a maze")
  longest = longest_wall(unlimited.cube)
  expect best_maze(pins, 40, seed, longest) == unlimited
  expect best_maze(pins, 40, seed, longest - 1) is some(other)
    and longest_wall(other.cube) < longest
}

test "with no pins the rod can move within any limit, even with no tries" (
  size: TinySize,
  slack: Slack,
  seed: Int,
) {
  pins = Pins.blank(size)
  expect best_maze(pins, 0, seed, plain.least_limit(pins) + slack) is some(found)
    and found.survey.length > 0
}

// The top's middle square can hang from the back or from the front, by the cell on that side. The
// other plates only let the rod move in one of those cells.
test "the cell that's left solid is one that the rod doesn't need" {
  set_time_limit(120s)
  row = each(1, 5)
  step = [Position { x: 3, y: 1, z: row }, Position { x: 3, y: 2, z: row }]
  top = "top\noo.oo\noo.oo\noo#oo\noo.oo\noo.oo\n"
  pins = Pins.parse(7, top + drawing_around(7, :front, step) + drawing_around(7, :left, step))
  expect best_maze(pins, 2000, each(0..10), 3)?.survey.length == 1
}

// The gate at column 3, row 2 of the top leads to a solid cell, so a tidy plate leaves it solid.
test "as a last resort, a slot may end between two cells" {
  set_time_limit(120s)
  step = [Position { x: 3, y: 1, z: 1 }, Position { x: 3, y: 1, z: 2 }]
  pins =
    Pins.parse(7, "top\n#\n" + drawing_around(7, :front, step) + drawing_around(7, :left, step))
  expect best_maze(pins, 2000, 1, 5)?.survey.length == 1
}
