import ./pins { Pins }
import ./samples { small_candidate }

const small = Dimensions { pitch: 10, thickness: 2.5 }

fn small_sheet() -> Text { svg(Maze(Pins.blank(5), small_candidate()), small) }

test "the sheet has six panels, at their true size" {
  expect small.cube_width(5) == 55
  expect small_sheet().contains(`width="181.00mm" height="122.00mm"`)
  expect small_sheet().contains(`viewBox="0 0 181.00 122.00"`)
  name = each("front", "back", "top", "bottom", "left", "right")
  expect small_sheet().count("<g id=\"{name}\">") == 1
}

test "the left plate's slot is mirrored on the right panel" {
  expect small_sheet().contains("164.50,46.50 164.50,36.50 144.50,36.50 144.50,16.50 134.50,16.50")
  expect small_sheet().contains("134.50,105.50 134.50,95.50 154.50,95.50 154.50,75.50 164.50,75.50")
}

test "the frame marks the columns of the start and the goal" {
  expect small_sheet().contains(`"21.50,8.50 24.50,14.50 18.50,14.50 21.50,8.50"`)
  expect small_sheet().contains(`"38.50,48.50 44.50,54.50 41.50,51.50 44.50,48.50 38.50,54.50"`)
}

test "half a rod reaches from the near edge of square 1 through the far panel" {
  expect small.shortest_rod(5) == 85  // That's 4 squares and one thickness, each way.
}

test "a thin rod stays in the far panel when it's pushed to the end of a slot" {
  // Square 1 begins 12.5 mm into this cube of 55 mm, so rods that are 3 mm thick cross at 14 mm.
  expect small.shortest_rod(5) >= 2 * (55 - 14)
}
