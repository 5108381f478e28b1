// Decorations: the squares that the user has pinned as solid or as cut, and the file that draws
// them.
import ./cube { Face }
import ./grid { GridSize, Square, Squares }
import ./plate_check
import ./rules

pub data Decoration { solid: Squares = Squares {}, cut: Squares = Squares {} }

pub fn Decoration.has(self, square: Square) -> Bool { @solid.has(square) or @cut.has(square) }

// Decorations that can be made.
pub type Pins { pub readonly size: GridSize, pub readonly decorations: [Decoration; 3] }
  claim every face in 0..3 { rules.pins_nothing_both_ways(@decorations[face]) }
  claim every face in 0..3 { rules.keeps_frame(@size, @decorations[face].cut) }
  // Each plate is in one piece if nothing else is cut.
  claim every face in 0..3 { rules.is_one_piece(@size, @decorations[face].cut) }

pub fn Pins.blank(size: GridSize) -> Pins {
  proof uncut_plate_is_one_piece(size)
  Pins { size, decorations: [Decoration {}; 3] }
}

proof fn uncut_plate_is_one_piece(size: GridSize) {
  claim rules.is_one_piece(size, Squares {})

  prove every row in 0..size {
    every column in 0..size { rules.is_joined(size, Squares {}, column, row, column + row) }
  } by {
    uncut_square_is_joined(size, column, row)
  }
}

proof fn uncut_square_is_joined(size: GridSize, column: Int, row: Int) {
  require 0 <= column < size, 0 <= row < size
  decreases column + row
  claim rules.is_joined(size, Squares {}, column, row, column + row)

  if column > 0 {
    uncut_square_is_joined(size, column - 1, row)
  } else if row > 0 {
    uncut_square_is_joined(size, column, row - 1)
  }
}

pub fn Pins.on(self, face: Face) -> read Decoration { @decorations[Int(face)] }

pub table Mistake | message: LogLine {
  bad_heading     | "expected front, top or left, and then either nothing or a column and a row"
  unknown_symbol  | "draw a solid square as #, a cut one as o and a free one as a period"
  no_drawing      | "this heading has no drawing below it"
  ragged          | "this row isn't as wide as the first one of its drawing"
  off_plate       | "this drawing doesn't fit on the plate"
  cuts_frame      | "the plate's outermost squares are its frame, and can't be cut"
  conflict        | "an earlier drawing pins one of these squares the other way"
}

pub type PinError = on_line(Int, Mistake) | island(Face, Square)

pub PinError is Shown {
  fn text(self) -> LogLine {
    match self {
      :on_line(number, mistake) => "line {number}: {mistake.message}"
      :island(face, square) => "column {square.column}, row {square.row} of the {face.name} plate would fall out, so give it a bridge"
    }
  }
}

type Line { number: Int, text: Str }
type Drawing { heading: Line, rows: List<Line> }

fn Line.error(self, mistake: Mistake) -> PinError { :on_line(@number, mistake) }

pub fn Pins.parse(size: GridSize, text: Str) -> Pins {
  var decorations = [Decoration {}; 3]
  for drawing in split_drawings(text) {
    invariant every face in 0..3 { is_consistent(size, decorations[face]) }

    stamp(size, edit decorations, drawing)
  }

  for index, face in Face.all {
    if plate_check.first_loose_square(size, decorations[index].cut) is some(square) {
      fail PinError.island(face, square)
    }
  }

  Pins { size, decorations }
}

spec fn is_consistent(size: Int, decoration: Decoration) -> Bool {
  rules.pins_nothing_both_ways(decoration) and rules.keeps_frame(size, decoration.cut)
}

fn split_drawings(text: Str) -> List<Drawing> {
  var drawings = List<Drawing>()
  for index, whole_line in text.trim_prefix("\u{feff}").lines() {
    line = Line { number: index + 1, text: whole_line.cut_text("//").0.trim() }
    if line.text.is_empty() { continue }
    if line.text[0] is '#' | 'o' | '.' {
      edit drawing = drawings.last() else fail line.error(:bad_heading)
      drawing.rows.push(line)
    } else {
      drawings.push(Drawing { heading: line, rows: [] })
    }
  }

  drawings
}

// Returns the face that a heading names, and the drawing's top left square if it gives one.
fn parse_heading(heading: Str) -> (Face, Square?)? {
  match heading.words().list() {
    [name] => (try Face.from_name(name), none)
    [name, column, row] =>
      (try Face.from_name(name), Square { column: try column.to_int(), row: try row.to_int() })
    else => none
  }
}

fn stamp(size: GridSize, edit decorations: [Decoration; 3], drawing: Drawing) {
  proved require every face in 0..3 { is_consistent(size, decorations[face]) }
  claim if succeeds {
    every face in 0..3 { is_consistent(size, decorations[face]) }
  }

  Drawing { heading, rows } = drawing
  (face, place) = parse_heading(heading.text) else fail heading.error(:bad_heading)
  width = rows.first()?.text.size else fail heading.error(:no_drawing)
  corner = place else Square { column: (size - width) / 2, row: (size - rows.size) / 2 }
  if not (0 <= corner.column <= size - width and 0 <= corner.row <= size - rows.size) {
    fail heading.error(:off_plate)
  }

  edit decoration = decorations[Int(face)]
  for down, line in rows {
    if not line.text.bytes.all(symbol => symbol is '#' | 'o' | '.') {
      fail line.error(:unknown_symbol)
    }

    if line.text.size != width { fail line.error(:ragged) }
    for across, symbol in line.text.bytes {
      square = Square { column: corner.column + across, row: corner.row + down }
      if decoration.pin(size, square, symbol) is some(mistake) { fail line.error(mistake) }
    }
  }
}

// Pins a square as its symbol says, or else returns why it can't.
fn Decoration.pin(edit self, size: GridSize, square: Square, symbol: u8) -> Mistake? {
  claim if is_consistent(size, old self) { is_consistent(size, self) }

  if symbol == 'o' {
    if not square.is_inside_frame(size) { return :cuts_frame }
    if @solid.has(square) { return :conflict }
    @cut.add(square)
  } else if symbol == '#' {
    if @cut.has(square) { return :conflict }
    @solid.add(square)
  }

  none
}
