// Compares the search with the plain one, in runs that are too long for unoptimized tests. Unlike
// a digest, this outlives a change to what the search does: make that change in both.
//
// With the argument `full`, every run with no limit on its walls has the default million tries.
// slow/full_length.sh does that.
import parallel
import random
import /src/cube { Face }
import /src/grid { GridSize }
import /src/pins { Pins }
import /src/plain_search
import /src/search

const heart: Str = embed "../examples/heart.txt"

// Pins one square in 30. Only gates are cut, so most of the maze stays regular.
fn sprinkled(size: GridSize, seed: Int) -> Text {
  var rng = random.new(seed), text = ""
  for face in Face.all {
    for _ in 0..size * size / 30 {
      (column, row) = (1 + rng.below(size - 2), 1 + rng.below(size - 2))
      symbol = if (column + row) % 2 == 1 and rng.chance(0.5) { "o" } else { "#" }
      more = "{text}{face.name} {column} {row}\n{symbol}\n"
      _ = Pins.parse(size, more) catch _ { continue }
      text = more
    }
  }

  text
}

type Kind = blank | heart | walled | sprinkled

fn compare(kind: Kind, size: GridSize, tries: Size, most_steps: Size? = none) {
  seed = 4 * size + Int(kind)
  text = match kind {
    :blank => ""
    :heart => Text(heart)
    // The wall makes two regions, between which the start jumps.
    :walled => "top 0 {size / 2}\n{"#".repeat(size)}"
    :sprinkled => sprinkled(size, seed)
  }

  pins = Pins.parse(size, text) catch e { panic("{e}") }
  found = search.best_maze(pins, tries, seed, most_steps)
  if found != plain_search.best_maze(pins, tries, seed, most_steps) {
    limit = if most_steps is some(steps) { ", within {steps} steps" } else { "" }
    panic("the {kind.name} mazes differ at size {size}, with {tries} tries and seed {seed}{limit}")
  }
}

// These are the smallest and the largest sizes of each gauge, and of each layout of its boards.
const runs: List<(GridSize, Size)> = [
  (13, 200_000),
  (17, 200_000),
  (19, 100_000),
  (21, 100_000),
  (23, 60_000),
  (33, 40_000),
  (35, 40_000),
  (63, 12_000),
]

// These have a limit on the walls, in steps, with a size for each gauge and layout. The plain
// search is far slower within one, so `full` leaves them as they are.
const limited_runs: List<(GridSize, Size, Size)> = [
  (15, 20_000, 8),
  (21, 10_000, 11),
  (23, 6_000, 14),
  (35, 3_000, 18),
]

fn main() {
  is_full = Env.args() is [_]
  for (size, short) in runs {
    tries = if is_full { 1_000_000 } else { short }
    _ = parallel.filled_by(Kind.all.size, index => compare(Kind.all[index], size, tries))
  }

  for (size, tries, most_steps) in limited_runs {
    _ = parallel.filled_by(
      Kind.all.size,
      index => compare(Kind.all[index], size, tries, most_steps),
    )
  }
}
