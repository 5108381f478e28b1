// The solution, as a page of text for the puzzle's maker.
import ./cube { Direction, Face, Position }
import ./grid { Square }
import ./maze { Maze }
import ./millimeters { in_millimeters }
import ./solution_rules
import ./trim
import ./walls { Walls }

// A slide in one direction, for a number of steps. `end` is how far along the route it stops.
pub data Move { direction: Direction, steps: Size, end: Size }

pub const legend = """
  A step is one square. A position (x, y, z) is where the rods cross, in squares from the left,
  from the top and from the back, with the frame as 0. Each move is toward the side that it names.
  """

pub fn summary(maze: Maze) -> Text {
  claim result == solution_rules.summary(maze)

  "The shortest route takes {maze.length().with_noun("step", "steps")}, "
    + "and the maze has {maze.dead_ends.size.with_noun("dead end", "dead ends")}."
}

pub fn longest_walls(walls: Walls) -> Text {
  claim result == solution_rules.longest_walls(walls)

  front = in_millimeters(walls.limit.pitch * walls.longest[0])
  top = in_millimeters(walls.limit.pitch * walls.longest[1])
  left = in_millimeters(walls.limit.pitch * walls.longest[2])
  "The longest walls are {front} on the front plate, {top} on the top and {left} on the left."
}

pub fn spared(whole: Maze, trimmed: Maze) -> Text {
  claim result == solution_rules.spared(whole, trimmed)

  "Trimming spared {trim.spared_count(whole.cube, trimmed.cube).with_noun("square", "squares")}."
}

pub fn page(maze: Maze) -> Text {
  claim solution_rules.is_solution(maze, result)

  wall_line = if maze.walls is some(walls) { "\n{longest_walls(walls)}" } else { "" }
  "{summary(maze)}{wall_line}\n\n{legend}\n\nStart at {coordinates(maze.start)}.\n"
    + move_lines(maze.route, moves(maze.route))
    + "The goal is {coordinates(maze.goal)}.\n"
    + drawing(maze, :front)
    + drawing(maze, :top)
    + drawing(maze, :left)
}

fn coordinates(at: Position) -> Text { "({at.x}, {at.y}, {at.z})" }

fn moves(route: [Position]) -> List<Move> {
  require route.size > 0
  claim solution_rules.follows(route, result)

  var found = List<Move>()
  for i in 1..route.size {
    direction = direction_of(route[i - 1], route[i])
    if edit found.last() is some(move) and move.direction == direction {
      (move.steps, move.end) = (move.steps + 1, i)
    } else {
      found.push(Move { direction, steps: 1, end: i })
    }
  }

  found
}

fn direction_of(from: Position, to: Position) -> Direction {
  claim result.name == solution_rules.side_toward(from, to)

  Direction.all.first_where(way => from.step(way) == to)
    else panic("a route goes one step at a time")
}

fn move_lines(route: [Position], slides: [Move]) -> Text {
  claim result
    == range_list(0, slides.size).flat_map(k => solution_rules.move_line(route, slides, k))

  var text = ""
  for index, move in slides {
    invariant text == range_list(0, index).flat_map(k => solution_rules.move_line(route, slides, k))

    number = "{index + 1}".pad_start(5)
    slide = "{move.direction.name} {move.steps}".pad_end(8)
    text.add("{number}. {slide} to {coordinates(route[move.end])}\n")
  }

  text
}

fn drawing(maze: Maze, face: Face) -> Text {
  claim result == solution_rules.plate(maze, Int(face), face.name)

  var rows = ""
  for row in 0..maze.cube.size { rows.add(drawn_row(maze, face, row)) }

  "\nThe {face.name} plate from outside, with S for the start and G for the goal:\n{rows}"
}

// Each square is two characters wide, so that it looks square and has room for both marks.
fn drawn_row(maze: Maze, face: Face, row: Int) -> Text {
  claim result == solution_rules.plate_row(maze, Int(face), row)

  var text = ""
  for column in 0..maze.cube.size {
    invariant text
      == range_list(0, column).flat_map(done => solution_rules.square(maze, Int(face), done, row))

    square = Square { column, row }
    if maze.cube.slots(face).has(square) {
      text.add(if square == maze.start.on(face) { "S" } else { " " })
      text.add(if square == maze.goal.on(face) { "G" } else { " " })
    } else {
      text.add("##")
    }
  }

  text + "\n"
}
