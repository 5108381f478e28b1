test "deep dead ends score more than stubs" {
  stubs = Counts { length: 20, dead_ends: 5, reachable: 31 }
  expect Counts { ..stubs, reachable: 41 }.score() > stubs.score()
}

test "no limits rule out a maze that's within them" (
  length: u8,
  dead_ends: u8,
  passages: u8,
  slack: [u8; 3],
) {
  maze = Counts { length, dead_ends, reachable: Int(length) + 1 + 2 * Int(dead_ends) + passages }
  limits = Counts {
    length: maze.length + each(0, slack[0]),
    dead_ends: maze.dead_ends + each(0, slack[1]),
    reachable: maze.reachable + each(0, slack[2]),
  }

  expect could_reach(limits, maze.score()) and could_reach(limits, -1.0e9)
}

test "a score that's just out of reach is ruled out" {
  best = Counts { length: 400, dead_ends: 199, reachable: 998 }
  expect not could_reach(Counts { ..best, length: 900, dead_ends: 400 }, best.score() * 1.0001)
  short = Counts { ..best, length: 300 }
  expect not could_reach(short, short.score() * 1.0001)
}

test "a bar's estimates decide as its logarithm would" (
  current: u32,
  size: u8,
  draw: u32,
  tiny: Bool,
) {
  luck = F64(draw) / (if tiny { 9007199254740992.0 } else { 4294967296.0 })
  bar = Bar(F64(current), 4.0 / (25.0 + F64(size) * F64(size)), luck)
  for share in [-1.0e-3, -1.0e-8, -1.0e-15, 0.0, 1.0e-15, 1.0e-8, 1.0e-3] {
    score = bar.exact() * (1.0 + share)
    expect bar.is_met_by(score) == (score >= bar.exact())
  }
}
