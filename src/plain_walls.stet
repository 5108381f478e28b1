// Measures walls for plain_search and the tests, by walking from the frame a square at a time.
import ./grid { GridSize, Square, Squares }

// Returns the fewest steps from the frame to each solid square that's joined to it.
pub fn distances(size: GridSize, slots: Squares) -> Map<Square, Int> {
  var found = Map<Square, Int>(), waiting = Deque<(Square, Int)>()
  for square in grid.squares_where(size, at => not at.is_inside_frame(size)).list() {
    found[square] = 0
    waiting.push_back((square, 0))
  }

  while waiting.pop_front() is some((square, steps)) {
    for next in square.neighbors() {
      if not next.is_inside_frame(size) or slots.has(next) or found.has(next) { continue }
      found[next] = steps + 1
      waiting.push_back((next, steps + 1))
    }
  }

  found
}
