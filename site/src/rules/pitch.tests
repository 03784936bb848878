import ./setup { Putty, PuttyGrams, Place }

// The textbook's exact answer for a bare cantilever, in SI units.
fn textbook_hertz(modulus: F64, density: F64, thickness: F64, length: F64) -> F64 {
  0.16154 * thickness / (length * length) * (modulus / density).sqrt()
}

test "a bare strip is within 2% of the textbook, at each of its lengths" {
  blade = Setup { strip: :hacksaw_blade, overhang: 100.0, hold: 50.0 }
  expect (frequency(blade, :down) / textbook_hertz(2.1e11, 7850.0, 0.00065, 0.1)).is_near(1.0, 0.02)
  expect (frequency(blade, :up) / textbook_hertz(2.1e11, 7850.0, 0.00065, 0.15)).is_near(1.0, 0.02)

  ruler = Setup { strip: :wooden_ruler, overhang: 200.0 }
  expect (frequency(ruler, :down) / textbook_hertz(1.1e10, 720.0, 0.0024, 0.2)).is_near(1.0, 0.02)
}

test "a cycle takes half a period at each length" {
  // The length doubles on the way up, so that half takes four times as long.
  ruler = Setup { overhang: 60.0, hold: 60.0 }
  expect pitch(ruler).is_near(frequency(ruler, :down) * 2.0 / 5.0, 1e-9)
}

test "sliding in by a hundredth of a millimeter raises the pitch a little" (setup: Setup) {
  outer = setup.slid_to(setup.overhang + 0.01)
  inner = outer.slid_to(outer.overhang - 0.01)
  expect pitch(outer) < pitch(inner) < pitch(outer) * 1.002
}

test "holding farther back lowers the pitch" (setup: Setup) {
  expect pitch(setup.held_at(40.0)) < pitch(setup.held_at(39.0))
}

test "a load lowers the pitch unless it's behind the finger" (
  setup: Setup,
  place: Place,
  grams: PuttyGrams,
) {
  bare = Setup { ..setup, putty: none, coin: none }
  for loaded in [Setup { ..bare, putty: Putty { place, grams } }, Setup { ..bare, coin: place }] {
    expect pitch(loaded) <= pitch(bare)
    if place < bare.reach() - 1.0 { expect pitch(loaded) < pitch(bare) }
    if place >= bare.reach() { expect pitch(loaded) == pitch(bare) }
  }
}

test "every setup has a pitch that the simulation can follow" (setup: Setup) {
  expect 2.0 < frequency(setup, :up) < frequency(setup, :down) < 2000.0
}

test "a spoon's bowl counts as 12 grams, 25 mm from the tip" {
  // This was worked out apart from the program, in SI units.
  expect pitch(Setup { strip: :spoon, overhang: 100.0, hold: 30.0 }).is_near(67.56, 0.01)
}
