import ./pins { Decoration }
import ./plain
import ./plain_slots
import ./samples { Percent, SmallSize, drawn, random_pins }

fn reroute(edit slots: Squares, edit loops: Loops, edit rng: Rng) {
  chosen = loops.random_change(edit rng) else return
  chosen.change.apply(edit slots)
  loops.make(chosen)
}

test "a blank plate starts with all of its cells joined" (size: SmallSize, seed: u32) {
  var rng = random.new(seed)
  cells = (size / 2) * (size / 2)
  expect random_slots(Lattice(size, Decoration {}), edit rng).0.list().size == cells + (cells - 1)
}

test "a change moves the bridge to any other gate of the loop" {
  var rng = random.new(1), bridges = Set<Square>()
  lattice = Lattice(5, Decoration {})
  var (slots, loops) = random_slots(lattice, edit rng)
  while slots != drawn("##### #ooo# #o#o# #o#o# #####") {
    reroute(edit slots, edit loops, edit rng)
  }

  for _ in 0..50 {
    change = loops.random_change(edit rng)?.change else panic("there's a loop")
    change.apply(edit slots)
    expect slots.list().size == 7
    bridges.extend(lattice.gates.filter(gate => not slots.has(gate)))
    change.undo(edit slots)
  }

  expect bridges == Set.of(drawn("..... ..o.. .o.o. ..... .....").list())
}

test "no change frees a piece or alters a decoration" (
  size: SmallSize,
  density: Percent,
  seed: u32,
) {
  decoration = copy random_pins(size, density, seed).on(:front)
  lattice = Lattice(size, decoration)
  var rng = random.new(seed)
  var (slots, loops) = random_slots(lattice, edit rng)
  for _ in 0..12 {
    plain.expect_sound_plate(size, decoration, slots)
    reroute(edit slots, edit loops, edit rng)
  }
}

fn expect_plain_changes(size: GridSize, decoration: Decoration, seed: u32) {
  model = plain_slots.Lattice(size, decoration)
  var rng = random.new(seed), model_rng = random.new(seed)
  var (slots, loops) = random_slots(Lattice(size, decoration), edit rng)
  expect slots == model.random_slots(edit model_rng)
  for _ in 0..60 {
    expected = model.rerouted(slots, edit model_rng) else slots
    reroute(edit slots, edit loops, edit rng)
    expect slots == expected
  }
}

test "it makes the changes that looking for islands does" (
  size: SmallSize,
  density: Percent,
  seed: u32,
) {
  expect_plain_changes(size, random_pins(size, density, seed).on(:front), seed)
}

test "it does so where a loop takes many words" {
  size = each(21, 63)
  expect_plain_changes(size, random_pins(size, each(0, 10), 1).on(:front), 1)
}
