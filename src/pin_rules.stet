// What a pins file says, as README.md describes it. Like rules.stet, this shares no code with the
// program.
import ./cube { Cube }
import ./maze { Maze }
import ./pins { Decoration, Pins }
import ./rules { is_in }

// A line may begin with one byte order mark, which isn't part of it. The CR of a CR LF stays, and
// is trimmed like a space.
pub spec fn lines_of(text: [u8]) -> [[u8]] {
  text.parts('\n').map(line => if line.starts_with([0xef, 0xbb, 0xbf]) { line[3..] } else { line })
}

// The lines are split only at LF and CR LF, but an editor may show any of Unicode's other breaks as
// a new line too. A comment would run on past one of those, and hide what's drawn after it.
pub spec fn hides_no_line(lines: [[u8]]) -> Bool {
  every line in lines {
    every other_break in ["\r", "\u{b}", "\u{c}", "\u{85}", "\u{2028}", "\u{2029}"] {
      not line.trim().contains(other_break)
    }
  }
}

// Leaves out comments, indents and blank lines.
pub spec fn written_lines(lines: [[u8]]) -> [[u8]] {
  lines.map(without_comment).filter(line => line.size > 0)
}

pub spec fn without_comment(line: [u8]) -> [u8] {
  end = first_split_index(line, "//", 0)
  (if end < 0 { line } else { line[..end] }).trim()
}

// Any other line is a heading.
pub spec fn is_row(line: [u8]) -> Bool { line.size > 0 and line[0] is '#' | 'o' | '.' }

pub spec fn rows_below(lines: [[u8]], heading: Int) -> [[u8]] {
  require 0 <= heading < lines.size

  rest = lines[heading + 1..]
  rest[..rest.find_where(line => not is_row(line)) else rest.size]
}

// Returns where each of the written lines is in the file.
pub spec fn written_indexes(lines: [[u8]]) -> [Int] {
  claim result.size == written_lines(lines).size
  claim every k, index in result {
    0 <= index < lines.size and without_comment(lines[index]) == written_lines(lines)[k]
  }

  last = lines.last() else return []
  earlier = written_indexes(lines[..lines.size - 1])
  if without_comment(last).size > 0 { earlier + [lines.size - 1] } else { earlier }
}

pub spec fn indent_of(line: [u8]) -> [u8] {
  line[..line.find_where(byte => not byte.is_space()) else line.size]
}

// The rules below go by the written lines alone. This is true if leaving out the rest moves no
// square of a drawing, relative to its first. Tabs have no set width, so two rows only begin in the
// same column if they have the very same indent.
pub spec fn keeps_places(lines: [[u8]]) -> Bool {
  opaque

  (written, indexes) = (written_lines(lines), written_indexes(lines))
  every heading in 0..written.size {
    is_row(written[heading]) or every down in 0..rows_below(written, heading).size {
      (first, other) = (indexes[heading + 1], indexes[heading + 1 + down])
      other - first == down and indent_of(lines[other]) == indent_of(lines[first])
    }
  }
}

// A drawing's plate, and its top left square.
pub spec data Place { face: Int, left: Int, top: Int }

pub spec fn face_named(name: [u8]) -> Int? {
  if name == "front" { 0 } else if name == "top" { 1 } else if name == "left" { 2 } else { none }
}

pub spec fn place_of(size: Int, heading: [u8], rows: [[u8]]) -> Place? {
  words = heading.word_list()
  if rows.size == 0 or not (words.size == 1 or words.size == 3) { return none }
  face = try face_named(words[0])
  if words.size == 3 {
    Place { face, left: try parsed_int(words[1]), top: try parsed_int(words[2]) }
  } else {
    Place { face, left: (size - rows[0].size) / 2, top: (size - rows.size) / 2 }
  }
}

// True if the drawing is a rectangle of known symbols, and all of it is on the plate.
pub spec fn is_legible(size: Int, heading: [u8], rows: [[u8]]) -> Bool {
  place_of(size, heading, rows) is some(place)
    and 0 <= place.left <= size - rows[0].size
    and 0 <= place.top <= size - rows.size
    and every row in rows {
      row.size == rows[0].size and every symbol in row { symbol is '#' | 'o' | '.' }
    }
}

// True if every line belongs to a legible drawing, so that none can be passed over.
pub spec fn is_all_legible(size: Int, lines: [[u8]]) -> Bool {
  every i in 0..lines.size {
    if is_row(lines[i]) { i > 0 } else { is_legible(size, lines[i], rows_below(lines, i)) }
  }
}

// Returns what one drawing has in a square. Where it doesn't reach, the square is free.
pub spec fn symbol_at(
  size: Int,
  heading: [u8],
  rows: [[u8]],
  face: Int,
  column: Int,
  row: Int,
) -> u8 {
  place = place_of(size, heading, rows) else return '.'
  if face != place.face or not (0 <= row - place.top < rows.size) { return '.' }
  rows[row - place.top].get(column - place.left) else '.'
}

// True if a drawing that's headed before line `end` has the symbol in this square.
pub spec fn draws(
  size: Int,
  lines: [[u8]],
  end: Int,
  face: Int,
  column: Int,
  row: Int,
  symbol: u8,
) -> Bool {
  require end <= lines.size

  any i in 0..end {
    not is_row(lines[i])
      and symbol_at(size, lines[i], rows_below(lines, i), face, column, row) == symbol
  }
}

// True if just those squares are pinned that the drawings before line `end` pin.
pub spec fn is_as_drawn(size: Int, lines: [[u8]], end: Int, decorations: [Decoration; 3]) -> Bool {
  require end <= lines.size

  every face in 0..3 {
    every row in 0..64 {
      every column in 0..64 {
        is_in(decorations[face].cut, column, row) == draws(size, lines, end, face, column, row, 'o')
          and is_in(decorations[face].solid, column, row)
            == draws(size, lines, end, face, column, row, '#')
      }
    }
  }
}

// True if the pins are just what this pins file draws.
pub spec fn is_reading_of(pins: Pins, file: [u8]) -> Bool {
  opaque

  lines = written_lines(lines_of(file))
  is_all_legible(pins.size, lines) and is_as_drawn(pins.size, lines, lines.size, pins.decorations)
}

// True if the cube is cut wherever this pins file draws an o, and solid wherever it draws a #.
pub spec fn keeps_drawings(cube: Cube, file: [u8]) -> Bool {
  opaque

  lines = written_lines(lines_of(file))
  is_all_legible(cube.size, lines) and every face in 0..3 {
    every row in 0..cube.size {
      every column in 0..cube.size {
        not draws(
          cube.size,
          lines,
          lines.size,
          face,
          column,
          row,
          if is_in(cube.plates[face], column, row) { '#' } else { 'o' },
        )
      }
    }
  }
}

pub proof fn maze_keeps_drawings(maze: Maze) {
  claim every file: Text {
    if is_reading_of(maze.pins, file) { keeps_drawings(maze.cube, file) }
  }
}
