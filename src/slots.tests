import ./plain
import ./samples { Percent, SmallSize, drawn, random_pins }

test "a blank plate starts with all of its cells joined" (size: SmallSize, seed: u32) {
  var rng = random.new(seed)
  cells = (size / 2) * (size / 2)
  expect Lattice(size, Decoration {}).random_slots(edit rng).list().size == cells + (cells - 1)
}

test "a change moves the bridge to any other gate of the loop" {
  var rng = random.new(1), bridges = Set<Square>()
  lattice = Lattice(5, Decoration {})
  for _ in 0..50 {
    changed = lattice.rerouted(drawn("##### #ooo# #o#o# #o#o# #####"), edit rng)
      else panic("there's a loop")
    expect changed.list().size == 7
    bridges.extend(lattice.gates.list().filter(gate => not changed.has(gate)))
  }

  expect bridges == Set.of(drawn("..... ..o.. .o.o. ..... .....").list())
}

test "no change frees a piece or alters a decoration" (
  size: SmallSize,
  density: Percent,
  seed: u32,
) {
  decoration = copy random_pins(size, density, seed).on(:front)
  lattice = Lattice(size, decoration)
  var rng = random.new(seed), slots = lattice.random_slots(edit rng)
  for _ in 0..12 {
    plain.expect_sound_plate(size, decoration, slots)
    if lattice.rerouted(slots, edit rng) is some(changed) { slots = changed }
  }
}
