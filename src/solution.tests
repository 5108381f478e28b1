import ./pins { Pins }
import ./samples { small_candidate }

test "the page for a maze that was solved by hand" {
  expect page(Maze(Pins.blank(5), small_candidate())) == """
    The shortest route takes 6 steps, and the maze has 1 dead end.

    A step is one square. A position (x, y, z) is where the rods cross, in squares from the left,
    from the top and from the back, with the frame as 0. Each move is toward the side that it names.

    Start at (1, 1, 1).
        1. right 2  to (3, 1, 1)
        2. down 2   to (3, 3, 1)
        3. front 2  to (3, 3, 3)
    The goal is (3, 3, 3).

    The front plate from outside, with S for the start and G for the goal:
    ##########
    ##S     ##
    ##  ##  ##
    ##  ## G##
    ##########

    The top plate from outside, with S for the start and G for the goal:
    ##########
    ##S     ##
    ######  ##
    ###### G##
    ##########

    The left plate from outside, with S for the start and G for the goal:
    ##########
    ##S ######
    ##  ######
    ##     G##
    ##########

    """
}

test "with a limit, the longest walls are the second line, and nothing else changes" {
  limit = walls.WallLimit { length: 100, pitch: 3.175 }
  var lines = page(Maze(Pins.blank(5), small_candidate(), limit)).lines()
  expect lines.remove(1)
    == "The longest walls are 6.35 mm on the front plate, 6.35 mm on the top and 6.35 mm on the left."
  expect lines == page(Maze(Pins.blank(5), small_candidate())).lines()
}

test "each plate's wall is given exactly, with no trailing zeros" {
  limit = walls.WallLimit { length: 1000, pitch: 1.5625 }
  expect longest_walls(Walls { limit, longest: [640, 0, 3] })
    == "The longest walls are 1000 mm on the front plate, 0 mm on the top and 4.6875 mm on the left."
}

test "the moves spell out the route's steps" (directions: List<Direction>) {
  var route: List<Position> = [Position { x: 0, y: 0, z: 0 }]
  for i, direction in directions { route.push(route[i].step(direction)) }
  expect moves(route).flat_map(move => List.filled(move.steps, move.direction)) == directions
}
