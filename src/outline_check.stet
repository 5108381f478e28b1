// The last word on whether a panel's outlines may be cut. It follows them as the laser would.
import ./grid { GridSize, Square }
import ./panel { Corner, Outline, Panel }
import ./panel_rules { corner_after, cuts_side, follows_grid, is_edge, runs_along }

// The left side of a square if it's upright, and otherwise the top one.
data Side { column: Int, row: Int, is_upright: Bool }

pub fn cuts_out(panel: Panel, outlines: [Outline]) -> Bool {
  claim result == panel_rules.cuts_out(Int(panel.face), panel.size, panel.slots, outlines)

  outlines.all(outline => is_on_grid(panel.size, outline))
    and are_its_edges(panel, sides_cut(outlines))
}

fn are_its_edges(panel: Panel, cut: Set<Side>) -> Bool {
  claim result == every row in -1..panel.size + 2 {
    every column in -1..panel.size + 2 {
      every is_upright: Bool {
        cut.has(Side { column, row, is_upright })
          == is_edge(Int(panel.face), panel.size, panel.slots, column, row, is_upright)
      }
    }
  }

  for row in -1..panel.size + 2 {
    for column in -1..panel.size + 2 {
      if not (is_right(panel, cut, Side { column, row, is_upright: true })
          and is_right(panel, cut, Side { column, row, is_upright: false })) {
        return false
      }
    }
  }

  true
}

fn is_right(panel: Panel, cut: Set<Side>, side: Side) -> Bool {
  claim result
    == (cut.has(side)
      == is_edge(Int(panel.face), panel.size, panel.slots, side.column, side.row, side.is_upright))

  Side { column, row, is_upright } = side
  other = if is_upright {
    Square { column: column - 1, row }
  } else {
    Square { column, row: row - 1 }
  }

  cut.has(side) == (panel.is_solid(Square { column, row }) != panel.is_solid(other))
}

fn is_on_grid(size: GridSize, outline: [Corner]) -> Bool {
  claim result == follows_grid(size, outline)

  for i, from in outline {
    to = outline[(i + 1) % outline.size]
    if not (-1 <= from.column <= size + 1 and -1 <= from.row <= size + 1) { return false }
    if from.column != to.column and from.row != to.row { return false }
  }

  true
}

fn sides_cut(outlines: [Outline]) -> Set<Side> {
  claim every side: Side {
    result.has(side)
      == any outline in outlines { cuts_side(outline, side.column, side.row, side.is_upright) }
  }

  var cut = Set<Side>()
  for outline in outlines { follow(outline, edit cut) }

  cut
}

fn follow(outline: [Corner], edit cut: Set<Side>) {
  claim every side: Side {
    cut.has(side)
      == ((old cut).has(side) or cuts_side(outline, side.column, side.row, side.is_upright))
  }

  for i, from in outline {
    invariant every side: Side {
      cut.has(side)
        == ((old cut).has(side) or any k in 0..i {
          runs_along(outline[k], corner_after(outline, k), side.column, side.row, side.is_upright)
        })
    }

    cut_straight(from, outline[(i + 1) % outline.size], edit cut)
  }
}

fn cut_straight(from: Corner, to: Corner, edit cut: Set<Side>) {
  claim every side: Side {
    cut.has(side)
      == ((old cut).has(side) or runs_along(from, to, side.column, side.row, side.is_upright))
  }

  if from.column == to.column {
    for row in min(from.row, to.row)..max(from.row, to.row) {
      cut.add(Side { column: from.column, row, is_upright: true })
    }
  } else if from.row == to.row {
    for column in min(from.column, to.column)..max(from.column, to.column) {
      cut.add(Side { column, row: from.row, is_upright: false })
    }
  }
}
