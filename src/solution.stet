// The solution, as a page of text for the puzzle's maker.
import ./cube { Direction, Face, Position }
import ./grid { Square }
import ./maze { Maze }

// A slide in one direction, for a number of steps.
data Move { direction: Direction, steps: Int }

pub fn summary(maze: Maze) -> Text {
  "The shortest route takes {maze.length().with_noun("step", "steps")}, "
    + "and the maze has {maze.dead_ends.size.with_noun("dead end", "dead ends")}."
}

pub fn page(maze: Maze) -> Text {
  var text = """
    {summary(maze)}

    A step is one square. A position (x, y, z) is where the rods cross, in squares from the left,
    from the top and from the back, with the frame as 0. Each move is toward the side that it names.

    Start at {coordinates(maze.start)}.

    """
  var steps_taken = 0
  for index, move in moves(maze.route) {
    steps_taken += move.steps
    number = "{index + 1}".pad_start(5)
    slide = "{move.direction.name} {move.steps}".pad_end(8)
    text.add("{number}. {slide} to {coordinates(maze.route[steps_taken])}\n")
  }

  text.add("The goal is {coordinates(maze.goal)}.\n")
  for face in Face.all {
    text.add("\nThe {face.name} plate from outside, with S for the start and G for the goal:\n")
    text.add(drawing(maze, face))
  }

  text
}

fn coordinates(at: Position) -> Text { "({at.x}, {at.y}, {at.z})" }

fn moves(route: [Position]) -> List<Move> {
  var found = List<Move>()
  for i in 1..route.size {
    direction = Direction.all.first_where(way => route[i - 1].step(way) == route[i])
      else panic("a route goes one step at a time")
    if edit found.last() is some(move) and move.direction == direction {
      move.steps += 1
    } else {
      found.push(Move { direction, steps: 1 })
    }
  }

  found
}

// Each square is two characters wide, so that it looks square and has room for both marks.
fn drawing(maze: Maze, face: Face) -> Text {
  var text = ""
  for row in 0..maze.cube.size {
    for column in 0..maze.cube.size {
      square = Square { column, row }
      if maze.cube.slots(face).has(square) {
        text.add(if square == maze.start.on(face) { "S" } else { " " })
        text.add(if square == maze.goal.on(face) { "G" } else { " " })
      } else {
        text.add("##")
      }
    }

    text.add("\n")
  }

  text
}
