import ./plain
import ./samples { Percent, SmallSize, drawn, scattered }

// ---- Drawings and their places

test "a drawing is centered, or put where its heading says" {
  pins = Pins.parse(5, "front\no#.\n\nleft 3 1\no\no\n")
  expect pins.on(:front).cut == drawn("..... ..... .o... ..... .....")
  expect pins.on(:front).solid.list() == [Square { column: 2, row: 2 }]
  expect pins.on(:top) == Decoration {}
  expect pins.on(:left) == Decoration { cut: drawn("..... ...o. ...o. ..... .....") }
}

test "a drawing that can't be centered goes half a square up and to the left" {
  expect Pins.parse(7, "top\noo\n#o") == Pins.parse(7, "top 2 2\noo\n#o")
}

test "drawings may overlap where they agree" {
  expect Pins.parse(5, "top\no#.\ntop\n.#o") == Pins.parse(5, "top\no#o")
}

test "a drawing can't leave the plate" {
  place = each("-1 1", "1 -1", "5 1", "1 5", "9223372036854775807 1")
  expect Pins.parse(5, "top {place}\n#") fails :on_line(1, :off_plate)
}

test "the frame can be pinned solid, but not cut" {
  place = each("0 2", "4 2", "2 0", "2 4")
  expect Pins.parse(5, "top {place}\n#").on(:top).solid.list().size == 1
  expect Pins.parse(5, "top {place}\no") fails :on_line(2, :cuts_frame)
}

test "a letter O needs a bridge, even if it's drawn in two parts" {
  expect Pins.parse(5, "left\nooo\no#o\nooo") fails :island(:left, Square { column: 2, row: 2 })
  expect Pins.parse(5, "top\nooo\no.o\no.o\ntop 2 3\no") fails :island(:top, _)
}

test "a whole plate reads back, unless it has an island" (
  size: SmallSize,
  density: Percent,
  seed: u32,
) {
  slots = scattered(size, density, seed)
  var text = "front"
  for row in 0..size {
    text.add("\n")
    for column in 0..size {
      text.add(if slots.has(Square { column, row }) { "o" } else { "#" })
    }
  }

  if plain.loose_squares(size, slots).is_empty() {
    solid = plain.squares_where(size, square => not slots.has(square))
    expect Pins.parse(size, text).on(:front) == Decoration { solid, cut: slots }
  } else {
    expect Pins.parse(size, text) fails :island(:front, _)
  }
}

// ---- Mistakes

test "each mistake is reported with its line" {
  expect Pins.parse(5, "ooo") fails :on_line(1, :bad_heading)
  expect Pins.parse(5, "\n{each("roof", "top 1", "top a 1", "top 1 1 1")}\no") fails :on_line(
    2,
    :bad_heading,
  )
  expect Pins.parse(5, "top\noxo") fails :on_line(2, :unknown_symbol)
  expect Pins.parse(5, "top\nleft\no") fails :on_line(1, :no_drawing)
  expect Pins.parse(5, "top\noo\no") fails :on_line(3, :ragged)
  expect Pins.parse(5, "top\n######") fails :on_line(1, :off_plate)
  expect Pins.parse(5, "top\no\ntop\n#") fails :on_line(4, :conflict)
  expect Pins.parse(5, "top\n#\ntop\no") fails :on_line(4, :conflict)
}

test "rows with no heading are still told that they need one" {
  expect Pins.parse(5, each("o\n\no", "o\n o")) fails :on_line(1, :bad_heading)
}

test "a damaged file is read or refused, and never panics" (at: u8, junk: Text) {
  valid = "front 1 1 // a hook\noo\n#o\n\ntop\n.o.\n"
  index = Int(at) % valid.size
  _ = Pins.parse(7, valid[..index] + junk + valid[index + 1..]) catch _ {}
}

// ---- Comments and line breaks

test "comments, indents and a Windows editor's marks are ignored" {
  expect Pins.parse(5, "\u{feff}// A dot\r\ntop // here\r\n  o \r\n") == Pins.parse(5, "top\no")
  expect Pins.parse(5, "") == Pins.blank(5)
}

test "a comment doesn't swallow the drawings of a file that has other line breaks" {
  end = each("\r", "\u{b}", "\u{c}", "\u{85}", "\u{2028}", "\u{2029}")
  expect Pins.parse(5, "// A dot{end}top{end}o{end}") fails :on_line(1, :odd_line_break)
  expect Pins.parse(5, "top\no // A bar{end}o\n") fails :on_line(2, :odd_line_break)
}

test "an extra CR or a page break between lines hides nothing, and is ignored" {
  end = each("\r\r\n", "\n\r", "\n\u{c}\n")
  expect Pins.parse(5, "// A dot{end}top{end}o{end}") == Pins.parse(5, "top\no")
}

// ---- Byte order marks

test "files that each begin with a byte order mark can be joined" {
  joined =
    "\u{feff}front\r\no\r\n\u{feff}top\r\n\u{feff}#\r\n\u{feff}\r\n\u{feff}// Last\r\nleft\r\no"
  expect Pins.parse(5, joined) == Pins.parse(5, "front\no\ntop\n#\nleft\no")
}

test "a byte order mark is refused if it isn't its line's first character" {
  heading = each("t\u{feff}op", "top\u{feff}", " \u{feff}top", "\u{feff}\u{feff}top")
  expect Pins.parse(7, "{heading}\no") fails :on_line(1, :bad_heading)
  expect Pins.parse(7, "front\no\n{heading}\no") fails :on_line(3, :bad_heading)
  expect Pins.parse(7, "front\no\n\u{feff}top\no\u{feff}o\n") fails :on_line(4, :unknown_symbol)
}

test "a byte order mark within a comment is accepted" {
  expect Pins.parse(5, "top // The end.\u{feff}left\no") == Pins.parse(5, "top\no")
}

test "a byte order mark isn't part of an indent, and spaces after a row are ignored" {
  expect Pins.parse(5, "\ttop\n  o# \r\n\u{feff}  oo\t\n") == Pins.parse(5, "top\no#\noo")
}

table SampleLine | text: Str {
  drawing        | "top\no"
  heading        | "left 1 1"
  row            | "#"
  indented_row   | "  o"
  comment        | "// A dot"
  blank          | ""
  page_break     | "\u{c}"
  typo           | "frnt"
  hiding_comment | "// A\rtop"
  marked_within  | "o\u{feff}"
}

fn outcome(text: Str) -> (Pins?, PinError?) {
  (Pins.parse(7, text), none) catch e { (none, e) }
}

test "byte order marks before any lines change neither the pins, nor a mistake and its line" (
  lines: [(SampleLine, Bool)],
  ends_with_cr: Bool,
) {
  var plain_text = "", marked_text = ""
  for (line, is_marked) in lines {
    whole_line = if ends_with_cr { "{line.text}\r\n" } else { "{line.text}\n" }
    plain_text.add(whole_line)
    marked_text.add(if is_marked { "\u{feff}{whole_line}" } else { whole_line })
    expect outcome(marked_text) == outcome(plain_text)
  }
}

// ---- Indents and gaps

test "a drawing that's shaped with spaces is refused at the first row that differs" {
  slash = "front\n    #o#\n   #o#\n  #o#\n #o#\n#o#\n"
  expect Pins.parse(11, slash) fails :on_line(3, :uneven_indent)
  expect Pins.parse(9, "top\n o\n o\nleft\n #o#\n #o#\n\t#o#\n") fails :on_line(7, :uneven_indent)
}

test "an indent is named before the width or the place that it seems to give a drawing" {
  expect Pins.parse(7, "top\n o\nooo\n o") fails :on_line(3, :uneven_indent)
  expect Pins.parse(5, "top 0 1\n o\no") fails :on_line(3, :uneven_indent)
}

test "a gap between rows is refused at the row after it" {
  expect Pins.parse(11, "front\n#ooo#\n     \n#ooo#\n") fails :on_line(4, :gap)
}

test "a heading that's run into a comment line doesn't put its drawing on another plate" {
  expect Pins.parse(9, "front\n###\n// The end" + "top\n#o#\n") fails :on_line(4, :gap)
}

test "a gap is named before what's wrong with the two drawings as one" {
  expect Pins.parse(5, "top\n#\n#\n#\n// The endleft\n#\n#\n#") fails :on_line(6, :gap)
  expect Pins.parse(5, "top\no\n\n ##") fails :on_line(4, :gap)
}

table Indent | text: Str | columns: Int {
  flush      | ""        | 0
  space      | " "       | 1
  spaces     | "  "      | 2
  tab        | "\t"      | 8
  space_tab  | " \t"     | 8
  tab_space  | "\t "     | 9
}

// What may come before a line, and draws nothing.
table Filler | text: Str {
  nothing    | ""
  empty      | "\n"
  spaces     | "  \r\n"
  page_break | "\u{c}\n"
  mark       | "\u{feff}\n"
  comment    | "// top\n"
  several    | "\n\t// o\n\n"
}

data TypedRow { filler: Filler, indent: Indent, is_marked: Bool, has_comment: Bool }

type TypedRows = List<TypedRow> where 1 <= it.size <= 4

// Returns where each square is from the first one.
fn shape(squares: [Square]) -> List<(Int, Int)> {
  squares.map(square => (square.column - squares[0].column, square.row - squares[0].row))
}

test "a drawing that's accepted has the shape that an editor shows" (rows: TypedRows) {
  var text = "front\n", shown = List<Square>()
  for TypedRow { filler, indent, is_marked, has_comment } in rows {
    text.add(filler.text)
    shown.push(Square { column: indent.columns, row: text.count("\n") })
    if is_marked { text.add("\u{feff}") }
    text.add(if has_comment { "{indent.text}#. // A row.\n" } else { "{indent.text}#.\n" })
    pins = Pins.parse(15, text) catch _ { return }
    expect shape(pins.on(:front).solid.list()) == shape(shown)
  }
}

// ---- Whole files of several drawings

table Symbol | text: Str {
  free       | "."
  solid      | "#"
  cut        | "o"
}

type Side = Int where 1 <= it <= 3
type Offset = Int where 0 <= it <= 4

data Sketch {
  face: Face,
  corner: (Offset, Offset)?,
  width: Side,
  height: Side,
  symbols: [Symbol; 9],
  heading_indent: Indent,
  row_indent: Indent,
  filler: Filler,
}

type Sketches = List<Sketch> where it.size <= 4

// The claims would let the parser refuse a good file, so this says when it may.
test "several drawings are refused only for a conflict, a cut frame or an island" (
  sketches: Sketches,
) {
  var text = "", expected = [Decoration {}; 3]
  for sketch in sketches {
    Sketch { face, corner, width, height, symbols, heading_indent, row_indent, filler } = sketch
    (left, top) = corner else (Offset((7 - width) / 2), Offset((7 - height) / 2))
    text.add(filler.text + heading_indent.text)
    text.add(if corner is none { "{face.name}\n" } else { "{face.name} {left} {top}\n" })
    text.add(filler.text)
    for down in 0..height {
      text.add(row_indent.text)
      for across in 0..width {
        (symbol, square) =
          (symbols[3 * down + across], Square { column: left + across, row: top + down })
        text.add(symbol.text)
        if symbol is :cut { expected[Int(face)].cut.add(square) }
        if symbol is :solid { expected[Int(face)].solid.add(square) }
      }

      text.add(" // A row.\n")
    }

    text.add(filler.text)
  }

  can_be_made = expected.all(decoration => {
    plain.loose_squares(7, decoration.cut).is_empty() and decoration.cut.list().all(square => {
      0 < square.column < 6 and 0 < square.row < 6 and not decoration.solid.has(square)
    })
  })

  if can_be_made {
    expect Pins.parse(7, text).decorations == expected
  } else {
    expect Pins.parse(7, text) fails (:on_line(_, :conflict | :cuts_frame) | :island(_, _))
  }
}
