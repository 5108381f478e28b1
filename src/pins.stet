// Decorations: the squares that the user has pinned as solid or as cut, and the file that draws
// them.
import ./cube { Face }
import ./grid { GridSize, Square, Squares }
import ./pin_rules
import ./plate_check
import ./rules { is_in }

pub data Decoration { solid: Squares = Squares {}, cut: Squares = Squares {} }

pub fn Decoration.has(self, square: Square) -> Bool { @solid.has(square) or @cut.has(square) }

// Decorations that can be made.
pub type Pins { pub readonly size: GridSize, pub readonly decorations: [Decoration; 3] }
  claim every face in 0..3 { rules.pins_nothing_both_ways(@decorations[face]) }
  claim every face in 0..3 { rules.keeps_frame(@size, @decorations[face].cut) }
  // Each plate is in one piece if nothing else is cut.
  claim every face in 0..3 { rules.is_one_piece(@size, @decorations[face].cut) }

pub fn Pins.blank(size: GridSize) -> Pins {
  proof uncut_plate_is_one_piece(size)
  Pins { size, decorations: [Decoration {}; 3] }
}

proof fn uncut_plate_is_one_piece(size: GridSize) {
  claim rules.is_one_piece(size, Squares {})

  prove every row in 0..size {
    every column in 0..size { rules.is_joined(size, Squares {}, column, row, column + row) }
  }
}

pub fn Pins.on(self, face: Face) -> read Decoration { @decorations[Int(face)] }

pub table Mistake | message: LogLine {
  odd_line_break  | "this line has a line break in it, so save the file with LF or CR LF endings"
  bad_heading     | "expected front, top or left, and then either nothing or a column and a row"
  unknown_symbol  | "draw a solid square as #, a cut one as o and a free one as a period"
  no_drawing      | "this heading has no drawing below it"
  ragged          | "this row isn't as wide as the first one of its drawing"
  uneven_indent   | "this row isn't indented like the first one of its drawing, so draw free squares as periods"
  gap             | "there's a gap above this row, so give it a heading or take the gap out"
  off_plate       | "this drawing doesn't fit on the plate"
  cuts_frame      | "the plate's outermost squares are its frame, and can't be cut"
  conflict        | "an earlier drawing pins one of these squares the other way"
}

pub type PinError = on_line(Int, Mistake) | island(Face, Square)

pub PinError is Shown {
  fn text(self) -> LogLine {
    match self {
      :on_line(number, mistake) => "line {number}: {mistake.message}"
      :island(face, square) => "column {square.column}, row {square.row} of the {face.name} plate would fall out, so give it a bridge"
    }
  }
}

type Line { number: Int, indent: Str, text: Str }

fn Line.error(self, mistake: Mistake) -> PinError { :on_line(@number, mistake) }

fn Line.is_row(self) -> Bool { @text.get(0) is some('#' | 'o' | '.') }

spec fn texts(lines: [Line]) -> [[u8]] { lines.map(line => line.text.bytes) }

// True if the lines have the numbers and the indents that they have in the file.
spec fn are_placed_as_in(lines: [Line], whole_lines: [[u8]]) -> Bool {
  indexes = pin_rules.written_indexes(whole_lines)
  lines.size == indexes.size and every k, line in lines {
    line.number == indexes[k] + 1 and line.indent == pin_rules.indent_of(whole_lines[indexes[k]])
  }
}

spec fn is_aligned(row: Line, first: Line, down: Int) -> Bool {
  row.number == first.number + down and row.indent == first.indent
}

// True of the drawings that are headed before line `end`.
spec fn are_drawings_aligned(lines: [Line], end: Int) -> Bool {
  require end <= lines.size

  written = texts(lines)
  every heading in 0..end {
    pin_rules.is_row(written[heading])
      or every down in 0..pin_rules.rows_below(written, heading).size {
        is_aligned(lines[heading + 1 + down], lines[heading + 1], down)
      }
  }
}

pub fn Pins.parse(size: GridSize, text: Str) -> Pins {
  spec written = pin_rules.written_lines(pin_rules.lines_of(text))
  claim if succeeds { pin_rules.hides_no_line(pin_rules.lines_of(text)) }
  claim if succeeds { pin_rules.keeps_places(pin_rules.lines_of(text)) }
  claim if succeeds {
    result.size == size and pin_rules.is_all_legible(size, written)
  }

  claim if succeeds {
    pin_rules.is_as_drawn(size, written, written.size, result.decorations)
  }

  decorations = stamp_all(size, written_lines(unmarked_lines(text)))
  for index, face in Face.all {
    if plate_check.first_loose_square(size, decorations[index].cut) is some(square) {
      fail PinError.island(face, square)
    }
  }

  Pins { size, decorations }
}

spec fn is_consistent(size: Int, decoration: Decoration) -> Bool {
  rules.pins_nothing_both_ways(decoration) and rules.keeps_frame(size, decoration.cut)
}

// Joining files leaves their byte order marks at the starts of lines. This doesn't use lines(),
// which drops the first line's mark, since that line could then lose two.
fn unmarked_lines(text: Str) -> List<Str> {
  claim result == pin_rules.lines_of(text)

  text.split('\n').map(line => line.trim_prefix("\u{feff}"))
}

const odd_line_breaks: [Str; 6] = ["\r", "\u{b}", "\u{c}", "\u{85}", "\u{2028}", "\u{2029}"]

fn written_lines(whole_lines: [Str]) -> List<Line> {
  claim succeeds == pin_rules.hides_no_line(whole_lines)
  claim if succeeds { texts(result) == pin_rules.written_lines(whole_lines) }
  claim if succeeds { are_placed_as_in(result, whole_lines) }

  var lines = List<Line>()
  for index, whole_line in whole_lines {
    invariant texts(lines) == pin_rules.written_lines(whole_lines[..index])
    invariant are_placed_as_in(lines, whole_lines[..index])

    if odd_line_breaks.any(odd => whole_line.trim().contains(odd)) {
      fail PinError.on_line(index + 1, :odd_line_break)
    }

    text = whole_line.cut_text("//").0.trim()
    prove text == pin_rules.without_comment(whole_line)
    indent = whole_line[..whole_line.size - whole_line.trim_start().size]
    if not text.is_empty() { lines.push(Line { number: index + 1, indent, text }) }
  }

  lines
}

fn stamp_all(size: GridSize, lines: [Line]) -> [Decoration; 3] {
  spec written = texts(lines)
  claim if succeeds {
    every face in 0..3 { is_consistent(size, result[face]) }
  }

  claim if succeeds { pin_rules.is_all_legible(size, written) }
  claim if succeeds { pin_rules.is_as_drawn(size, written, written.size, result) }
  claim if succeeds { are_drawings_aligned(lines, lines.size) }

  var decorations = [Decoration {}; 3]
  for index, line in lines {
    invariant pin_rules.is_as_drawn(size, written, index, decorations)

    if not line.is_row() {
      rows = rows_below(lines, index)
      check_alignment(rows)

      // Without this step, the proof needs a long search.
      prove every down in 0..rows.size {
        is_aligned(lines[index + 1 + down], lines[index + 1], down)
      }

      stamp(size, edit decorations, line, rows)
    } else if index == 0 {
      fail line.error(:bad_heading)
    }
  }

  decorations
}

fn rows_below(lines: [Line], heading: Size) -> [Line] {
  require heading < lines.size
  claim texts(result) == pin_rules.rows_below(texts(lines), heading)

  rest = lines[heading + 1..]
  rest[..rest.find_where(line => not line.is_row()) else rest.size]
}

// A drawing is stamped as a block, so its rows have to form one in the file.
fn check_alignment(rows: [Line]) {
  claim succeeds == every down, row in rows { is_aligned(row, rows[0], down) }

  for down, row in rows {
    if row.number != rows[0].number + down { fail row.error(:gap) }
    if row.indent != rows[0].indent { fail row.error(:uneven_indent) }
  }
}

// Returns the face that a heading names, and the drawing's top left square if it gives one.
fn parse_heading(heading: Str) -> (Face, Square?)? {
  match heading.words().list() {
    [name] => (try Face.from_name(name), none)
    [name, column, row] =>
      (try Face.from_name(name), Square { column: try column.to_int(), row: try row.to_int() })
    else => none
  }
}

// Returns a drawing's face and its top left square.
fn place(size: GridSize, heading: Line, rows: [Line]) -> (Face, Square) {
  claim if succeeds {
    pin_rules.place_of(size, heading.text, texts(rows))
      == pin_rules.Place { face: Int(result.0), left: result.1.column, top: result.1.row }
  }

  claim if succeeds {
    rows.size > 0
      and 0 <= result.1.column <= size - rows[0].text.size
      and 0 <= result.1.row <= size - rows.size
  }

  (face, given) = parse_heading(heading.text) else fail heading.error(:bad_heading)
  width = rows.first()?.text.size else fail heading.error(:no_drawing)
  corner = given else Square { column: (size - width) / 2, row: (size - rows.size) / 2 }
  if not (0 <= corner.column <= size - width and 0 <= corner.row <= size - rows.size) {
    fail heading.error(:off_plate)
  }

  (face, corner)
}

// True if the decoration has gained the pins for these symbols, and no others.
spec fn gained(before: Decoration, after: Decoration, symbol_at: fn(Int, Int) -> u8) -> Bool {
  every row in 0..64 {
    every column in 0..64 {
      is_in(after.cut, column, row)
          == (is_in(before.cut, column, row) or symbol_at(column, row) == 'o')
        and is_in(after.solid, column, row)
          == (is_in(before.solid, column, row) or symbol_at(column, row) == '#')
    }
  }
}

fn stamp(size: GridSize, edit decorations: [Decoration; 3], heading: Line, rows: [Line]) {
  proved require every face in 0..3 { is_consistent(size, decorations[face]) }
  claim if succeeds {
    every face in 0..3 { is_consistent(size, decorations[face]) }
  }

  claim if succeeds { pin_rules.is_legible(size, heading.text, texts(rows)) }
  claim if succeeds {
    every face in 0..3 {
      gained(
        (old decorations)[face],
        decorations[face],
        (column, row) => pin_rules.symbol_at(size, heading.text, texts(rows), face, column, row),
      )
    }
  }

  (face, corner) = place(size, heading, rows)
  var decoration = decorations[Int(face)]
  for down, line in rows {
    invariant gained(
      decorations[Int(face)],
      decoration,
      (column, row) => if 0 <= row - corner.row < down {
        rows[row - corner.row].text.bytes.get(column - corner.column) else '.'
      } else {
        '.'
      },
    )

    if not line.text.bytes.all(symbol => symbol is '#' | 'o' | '.') {
      fail line.error(:unknown_symbol)
    }

    if line.text.size != rows[0].text.size { fail line.error(:ragged) }
    decoration.stamp_row(size, Square { column: corner.column, row: corner.row + down }, line)
  }

  decorations[Int(face)] = decoration
}

fn Decoration.stamp_row(edit self, size: GridSize, first: Square, line: Line) {
  proved require is_consistent(size, self)
  claim if succeeds { is_consistent(size, self) }
  claim if succeeds {
    gained(old self, self, (column, row) => if row == first.row {
      line.text.bytes.get(column - first.column) else '.'
    } else {
      '.'
    })
  }

  for across, symbol in line.text.bytes {
    invariant gained(old self, self, (column, row) => if row == first.row {
      line.text.bytes[..across].get(column - first.column) else '.'
    } else {
      '.'
    })

    square = Square { column: first.column + across, row: first.row }
    if symbol == 'o' {
      if not square.is_inside_frame(size) { fail line.error(:cuts_frame) }
      if @solid.has(square) { fail line.error(:conflict) }
      @cut.add(square)
    } else if symbol == '#' {
      if @cut.has(square) { fail line.error(:conflict) }
      @solid.add(square)
    }
  }
}
