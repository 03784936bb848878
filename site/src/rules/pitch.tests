import ./setup { Putty, PuttyGrams, Place }

// The textbook's exact answer for a bare cantilever, in SI units.
fn textbook_hertz(modulus: F64, density: F64, thickness: F64, length: F64) -> F64 {
  0.16154 * thickness / (length * length) * (modulus / density).sqrt()
}

test "a bare strip is within 2% of the textbook, at each of its lengths" {
  blade = Setup { strip: :hacksaw_blade, overhang: 100.0, hold: 50.0 }
  expect (frequency(blade, :down) / textbook_hertz(2.1e11, 7850.0, 0.00065, 0.1)).is_near(1.0, 0.02)
  expect (frequency(blade, :up) / textbook_hertz(2.1e11, 7850.0, 0.00065, 0.15)).is_near(1.0, 0.02)

  ruler = Setup { strip: :wooden_ruler, overhang: 200.0 }
  expect (frequency(ruler, :down) / textbook_hertz(1.1e10, 720.0, 0.0024, 0.2)).is_near(1.0, 0.02)
}

// Rayleigh's method done the long way, in SI units, with figures that the program doesn't supply.
fn plain_hertz(setup: Setup, millimeters: F64) -> F64 {
  (modulus, density, width, thickness, bowl_kilograms) = match setup.strip {
    :plastic_ruler => (3.2e9, 1190.0, 0.03, 0.0025, 0.0)
    :wooden_ruler => (1.1e10, 720.0, 0.028, 0.0024, 0.0)
    :spoon => (1.93e11, 7900.0, 0.009, 0.0018, 0.012)
    :hacksaw_blade => (2.1e11, 7850.0, 0.0125, 0.00065, 0.0)
  }

  // Each mass is its kilograms, and its meters from the tip.
  length = millimeters / 1000.0
  slice = density * width * thickness * length / 1000.0
  var masses = List.filled_by(1000, i => (slice, (F64(i) + 0.5) / 1000.0 * length))
  masses.push((bowl_kilograms, 0.025))
  if setup.putty is some(putty) { masses.push((putty.grams / 1000.0, putty.place / 1000.0)) }
  if setup.coin is some(place) { masses.push((0.005, place / 1000.0)) }

  var swinging = 0.0
  for (kilograms, from_tip) in masses {
    x = max(length - from_tip, 0.0)
    swinging += kilograms * (x * x * (3.0 * length - x) / (2.0 * length.powi(3))).powi(2)
  }

  (modulus * width * thickness.powi(3) / (4.0 * length.powi(3)) / swinging).sqrt() / tau
}

test "every strip, with any load, has the pitch that a plain sum gives" (setup: Setup) {
  (down, up) = (plain_hertz(setup, setup.overhang), plain_hertz(setup, setup.overhang + setup.hold))
  expect (pitch(setup) * (0.5 / down + 0.5 / up)).is_near(1.0, 1e-5)
}

test "a cycle takes half a period at each length" {
  // The length doubles on the way up, so that half takes four times as long.
  ruler = Setup { overhang: 60.0, hold: 60.0 }
  expect pitch(ruler).is_near(frequency(ruler, :down) * 2.0 / 5.0, 1e-9)
}

test "sliding in by a hundredth of a millimeter raises the pitch a little" (setup: Setup) {
  outer = setup.slid_to(setup.overhang + 0.01)
  inner = outer.slid_to(outer.overhang - 0.01)

  // That's a fifth of a percent from 30 mm up. Below that, the step is a larger share of the
  // length.
  most = 0.002 * max(30.0 / inner.overhang, 1.0)
  expect pitch(outer) < pitch(inner) < pitch(outer) * (1.0 + most)
}

test "holding farther back lowers the pitch" (setup: Setup) {
  expect pitch(setup.held_at(40.0)) < pitch(setup.held_at(39.0))
}

test "a load lowers the pitch unless it's behind the finger" (
  setup: Setup,
  place: Place,
  grams: PuttyGrams,
) {
  bare = Setup { ..setup, putty: none, coin: none }
  for loaded in [Setup { ..bare, putty: Putty { place, grams } }, Setup { ..bare, coin: place }] {
    expect pitch(loaded) <= pitch(bare)
    if place < bare.reach() - 1.0 { expect pitch(loaded) < pitch(bare) }
    if place >= bare.reach() { expect pitch(loaded) == pitch(bare) }
  }
}

test "every setup has a pitch that the simulation can follow" (setup: Setup) {
  expect 2.0 < frequency(setup, :up) < frequency(setup, :down)
  if setup.overhang >= 30.0 { expect frequency(setup, :down) < 2000.0 }

  // A dip can be over within a tick, but a lift can't, so no tick has two slaps.
  expect frequency(setup, :up) < 24_000.0
}

test "a spoon's bowl counts as 12 grams, 25 mm from the tip" {
  // This was worked out apart from the program, in SI units.
  expect pitch(Setup { strip: :spoon, overhang: 100.0, hold: 30.0 }).is_near(67.56, 0.01)
}
