import ./plain
import ./samples { Percent, SmallSize, drawn, scattered }

test "it passes just the plates that are in one piece" (
  size: SmallSize,
  density: Percent,
  seed: u32,
) {
  slots = scattered(size, density, seed)
  expect is_sound(size, Decoration {}, slots) == plain.loose_squares(size, slots).is_empty()
}

test "it refuses a square that hangs by its corners, and a notch in the frame" {
  expect not is_sound(5, Decoration {}, drawn("##### ##o## #o#o# ##o## #####"))
  expect not is_sound(5, Decoration {}, drawn("##### ##### ####o ##### #####"))
}

test "it refuses a decoration that's altered either way" {
  dot = drawn("..... ..... ..o.. ..... .....")
  expect is_sound(5, Decoration { cut: dot }, dot)
  expect is_sound(5, Decoration { solid: dot }, Squares {})
  expect not is_sound(5, Decoration { cut: dot }, Squares {})
  expect not is_sound(5, Decoration { solid: dot }, dot)
}
