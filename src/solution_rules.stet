// What solution.txt has to say about a maze. It takes only the legend's words from the program.
import ./cube { Position }
import ./maze { Maze }
import ./rules
import ./solution { Move, legend }
import ./walls { Walls }

pub spec fn is_solution(maze: Maze, text: [u8]) -> Bool {
  any moves: List<Move> { follows(maze.route, moves) and text == page(maze, moves) }
}

// True if the moves, one after another, make each step of the route and no other.
pub spec fn follows(route: [Position], moves: [Move]) -> Bool {
  steps_before(moves, moves.size) == route.size - 1 and every k, move in moves {
    0 < move.steps
      and move.end == steps_before(moves, k) + move.steps
      and move.end < route.size
      and every i in steps_before(moves, k)..move.end {
        side_toward(route[i], route[i + 1]) == move.direction.name
      }
  }
}

pub spec fn steps_before(moves: [Move], k: Int) -> Int {
  if 0 < k <= moves.size { moves[k - 1].end } else { 0 }
}

// As the legend says, x counts from the left, y from the top and z from the back.
pub spec fn side_toward(from: Position, to: Position) -> [u8] {
  match (to.x - from.x, to.y - from.y, to.z - from.z) {
    (-1, 0, 0) => "left"
    (1, 0, 0) => "right"
    (0, -1, 0) => "up"
    (0, 1, 0) => "down"
    (0, 0, -1) => "back"
    (0, 0, 1) => "front"
    else => "not a step"
  }
}

pub spec fn page(maze: Maze, moves: [Move]) -> [u8] {
  summary(maze)
    + (if maze.walls is some(walls) { "\n" + longest_walls(walls) } else { "" })
    + "\n\n"
    + legend
    + "\n\nStart at "
    + coordinates(maze.start)
    + ".\n"
    + range_list(0, moves.size).flat_map(k => move_line(maze.route, moves, k))
    + "The goal is "
    + coordinates(maze.goal)
    + ".\n"
    + plate(maze, 0, "front")
    + plate(maze, 1, "top")
    + plate(maze, 2, "left")
}

pub spec fn summary(maze: Maze) -> [u8] {
  "The shortest route takes "
    + counted(maze.route.size - 1, "step")
    + ", and the maze has "
    + counted(maze.dead_ends.size, "dead end")
    + "."
}

pub spec fn longest_walls(walls: Walls) -> [u8] {
  "The longest walls are "
    + wall_length(walls, 0)
    + " on the front plate, "
    + wall_length(walls, 1)
    + " on the top and "
    + wall_length(walls, 2)
    + " on the left."
}

spec fn wall_length(walls: Walls, face: Int) -> [u8] {
  require 0 <= face < 3

  (walls.limit.pitch * walls.longest[face]).text().without_trailing_zeros().bytes + " mm"
}

// This is only printed.
pub spec fn spared(whole: Maze, trimmed: Maze) -> [u8] {
  "Trimming spared " + counted(rules.spared_count(whole.cube, trimmed.cube), "square") + "."
}

spec fn counted(count: Int, noun: [u8]) -> [u8] {
  decimal_with_commas(count) + " " + noun + (if count == 1 { "" } else { "s" })
}

pub spec fn coordinates(at: Position) -> [u8] { "({at.x}, {at.y}, {at.z})" }

pub spec fn move_line(route: [Position], moves: [Move], k: Int) -> [u8] {
  move = moves.get(k) else return []
  to = route.get(move.end) else return []
  signed_decimal(k + 1).pad_start(5, ' ')
    + ". "
    + (move.direction.name.bytes + " " + signed_decimal(move.steps)).pad_end(8, ' ')
    + " to "
    + coordinates(to)
    + "\n"
}

pub spec fn plate(maze: Maze, face: Int, name: [u8]) -> [u8] {
  require 0 <= face < 3

  "\nThe "
    + name
    + " plate from outside, with S for the start and G for the goal:\n"
    + range_list(0, maze.cube.size).flat_map(row => plate_row(maze, face, row))
}

pub spec fn plate_row(maze: Maze, face: Int, row: Int) -> [u8] {
  require 0 <= face < 3

  range_list(0, maze.cube.size).flat_map(column => square(maze, face, column, row)) + "\n"
}

pub spec fn square(maze: Maze, face: Int, column: Int, row: Int) -> [u8] {
  require 0 <= face < 3

  if not rules.is_in(maze.cube.plates[face], column, row) { return "##" }
  [
    if rules.crossing(face, maze.start) == (column, row) { 'S' } else { ' ' },
    if rules.crossing(face, maze.goal) == (column, row) { 'G' } else { ' ' },
  ]
}
