import ./plain
import ./plain_limited_slots
import ./plain_walls
import ./samples { Percent, Slack, SmallSize, TinySize, drawn, pinned, random_pins }

fn expect_within(size: GridSize, decoration: Decoration, most_steps: Size, slots: Squares) {
  plain.expect_sound_plate(size, decoration, slots)
  expect plain_walls.distances(size, slots).all((_, steps) => steps <= most_steps)
  expect slots.list().all(at => decoration.cut.has(at) or at.column % 2 == 1 or at.row % 2 == 1)
}

fn reroute(edit slots: Squares, router: LimitedRouter, edit rng: Rng) {
  change = router.random_change(slots, edit rng) else return
  change.apply(edit slots)
}

test "any limit that isn't refused is kept, and no change breaks it" (
  size: SmallSize,
  density: Percent,
  slack: Slack,
  style: Style,
  seed: u32,
) {
  decoration = copy random_pins(size, density, seed).on(:front)
  most_steps = plain.needed_steps(size, decoration) + slack
  var rng = random.new(seed)
  var (slots, router) = random_slots(size, decoration, most_steps, style, edit rng)
  for _ in 0..8 {
    expect_within(size, decoration, most_steps, slots)
    reroute(edit slots, router, edit rng)
  }
}

test "it lays out the slots and makes the changes that measuring every wall does" (
  size: TinySize,
  density: Percent,
  slack: Slack,
  style: Style,
  seed: u32,
) {
  decoration = copy random_pins(size, density, seed).on(:front)
  most_steps = plain.needed_steps(size, decoration) + slack
  var rng = random.new(seed), model_rng = random.new(seed)
  var (slots, router) = random_slots(size, decoration, most_steps, style, edit rng)
  (first, model) =
    plain_limited_slots.random_slots(size, decoration, most_steps, style is :tidy, edit model_rng)
  expect slots == first
  for _ in 0..20 {
    expected = model.rerouted(slots, edit model_rng) else slots
    reroute(edit slots, router, edit rng)
    expect slots == expected
  }
}

test "a bridge moves just to the gates that keep the limit" {
  // Each of the two free posts hangs from the frame at 2, or from its neighbor at 4.
  (most_steps, plate_count) = each((2, 4), (4, 8))
  var rng = random.new(1), seen = Set<List<Square>>()
  decoration = pinned(7, "..... ..... ooooo ooooo ooooo")
  var (slots, router) = random_slots(7, decoration, most_steps, :tidy, edit rng)
  for _ in 0..300 {
    reroute(edit slots, router, edit rng)
    seen.add(slots.list())
  }

  expect seen.size == plate_count
}

test "a tidy blank plate has all of its cells joined" (size: SmallSize, slack: Slack, seed: u32) {
  var rng = random.new(seed)
  most_steps = plain.needed_steps(size, Decoration {}) + slack
  (slots, _) = random_slots(size, Decoration {}, most_steps, :tidy, edit rng)
  expect grid.Parts(size, square => slots.has(square)).count == 1
  expect slots.list().size == 2 * (size / 2) * (size / 2) - 1
}

fn tidy_slots(drawing: Str, most_steps: Size) -> Squares {
  var rng = random.new(each(0..5))
  random_slots(7, pinned(7, drawing), most_steps, :tidy, edit rng).0
}

test "a gate is left closed if a wall needs it, even though that splits the slots" {
  drawing = "o#o.o o###o ooooo o#o## o#ooo"
  expect tidy_slots(drawing, 4) == drawn("####### #o#ooo# #o###o# #ooooo# #o#o### #o#ooo# #######")
  expect tidy_slots(drawing, 3) == drawn("####### #o#o#o# #o###o# #ooooo# #o#o### #o#ooo# #######")
}

test "a cell is left solid if a wall needs it" {
  expect tidy_slots("o#.#o o#.#o oo#oo ooo## ooooo", 3)
    == drawn("####### #o###o# #o###o# #oo#oo# #ooo### #ooooo# #######")
}

test "a square that would be beyond the limit is cut, even if the slot then ends there" {
  drawing = "ooooo oo.oo oo#oo oo#oo oo#oo"
  expect not tidy_slots(drawing, 4).has(Square { column: 3, row: 2 })
  expect tidy_slots(drawing, 3).has(Square { column: 3, row: 2 })
}
