test "deep dead ends score more than stubs" {
  stubs = Counts { length: 20, dead_ends: 5, reachable: 31 }
  expect Counts { ..stubs, reachable: 41 }.score() > stubs.score()
}

test "no limits rule out a maze that's within them" (
  length: u8,
  dead_ends: u8,
  passages: u8,
  slack: [u8; 3],
) {
  maze = Counts { length, dead_ends, reachable: Int(length) + 1 + 2 * Int(dead_ends) + passages }
  limits = Counts {
    length: maze.length + each(0, slack[0]),
    dead_ends: maze.dead_ends + each(0, slack[1]),
    reachable: maze.reachable + each(0, slack[2]),
  }

  expect could_reach(limits, maze.score()) and could_reach(limits, -1.0e9)
}

test "a score that's just out of reach is ruled out" {
  best = Counts { length: 400, dead_ends: 199, reachable: 998 }
  expect not could_reach(Counts { ..best, length: 900, dead_ends: 400 }, best.score() * 1.0001)
  short = Counts { ..best, length: 300 }
  expect not could_reach(short, short.score() * 1.0001)
}
