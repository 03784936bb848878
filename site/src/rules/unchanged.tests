// Takes and links hold only what the player did, so they sound the same only while the physics
// does. These figures come from the last release in which 30 mm was the shortest overhang.
import crc
import ./helpers { twanged }
import ./instrument { Instrument }
import ./setup { Putty, Setup }
import ./tricks { Trick }

const heavy_putty = Putty { place: 12.0, grams: 30.0 }

// The slaps, the clinks and a checksum of the 16-bit sound, for half a second of a twang that's
// slid to `goal`.
fn fingerprint(setup: Setup, goal: F64) -> (Int, Int, u32) {
  var instrument = Instrument(twanged(setup))
  instrument.obey([:order(:arrange(setup.slid_to(goal)))])
  var block = List.filled(24_000, F32(0.0))
  instrument.fill(edit block)
  wave = block.map(sample => (F64(sample) * 32_767.0).to_fixed(0)).join(" ")
  (instrument.motion.contacts, instrument.motion.clinks, crc.crc32(0, wave))
}

// Each trick's shortest and longest overhang.
fn trick_lengths(setup: Setup) -> Text {
  Trick.all
    .map(trick => {
      lengths = List.filled_by(101, i => trick.overhang_at(trick.seconds * F64(i) / 100.0, setup))
      "{(lengths.min() else 0.0).to_fixed(6)}-{(lengths.max() else 0.0).to_fixed(6)}"
    })
    .join(" ")
}

test "from 30 mm up, a twang sounds and counts as it always has" {
  expect fingerprint(Setup {}, 30.0) == (166, 0, 2_730_421_443)
  fastest = Setup { strip: :wooden_ruler, overhang: 30.0, hold: 4.0 }
  expect fingerprint(fastest, 30.0) == (748, 0, 2_702_625_233)
  rattling = Setup { strip: :hacksaw_blade, overhang: 30.0, hold: 60.0, coin: 12.0 }
  expect fingerprint(rattling, 90.0) == (11, 12, 3_424_739_752)
  laden = Setup { strip: :spoon, putty: heavy_putty, coin: 40.0 }
  expect fingerprint(laden, 0.0) == (47, 72, 1_076_253_765)
}

test "the tricks use the lengths that they always have" {
  expect trick_lengths(Setup {})
    == "35.000000-135.000000 42.855632-135.000000 61.709752-87.634393 45.309067-69.930822"
  expect trick_lengths(Setup { strip: :spoon })
    == "60.000000-135.000000 67.760816-135.000000 84.352982-104.136465 56.761423-83.605909"

  // This is too heavy to reach the tune's top note, so the tune is played lower.
  expect trick_lengths(Setup { strip: :hacksaw_blade, hold: 60.0, putty: heavy_putty })
    == "35.000000-135.000000 42.855632-135.000000 61.709752-87.634393 30.000000-62.273865"
}
