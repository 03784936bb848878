// The pitch of a strip, from the physics of a beam that's clamped at one end.
import math { tau }
import ./setup { Setup, coin_grams }

// Going down, the strip bends over the desk's edge. Coming up, it lifts from under the finger.
pub type Half = down | up

pub fn free_length(setup: Setup, half: Half) -> F64 {
  claim result == setup.overhang + (if half == :up { setup.hold } else { 0.0 })
  claim 5.0 <= result <= 280.0

  match half {
    :down => setup.overhang
    :up => setup.reach()
  }
}

// How far a point of a bent beam moves, as a share of how far its tip does. A point that's behind
// the clamp doesn't move at all.
pub fn share_of_bend(from_tip: F64, length: F64) -> F64 {
  along = 1.0 - from_tip / length
  if along > 0.0 { along * along * (3.0 - along) / 2.0 } else { 0.0 }
}

// How much a gram at this point adds to the mass that swings.
pub fn leverage(from_tip: F64, length: F64) -> F64 {
  claim if 0.0 <= from_tip <= 120.0 and 5.0 <= length <= 280.0 { 0.0 <= result <= 1.01 }

  share = share_of_bend(from_tip, length)
  share * share
}

// The mass that would swing in the same way if it were all at the tip, by Rayleigh's method.
fn swinging_grams(setup: Setup, length: F64) -> F64 {
  claim if 5.0 <= length <= 280.0 { 0.04 <= result <= 100.0 }

  strip = setup.strip
  var grams = 33.0 / 140.0 * strip.grams_a_millimeter() * length
  grams += strip.bowl_grams() * leverage(strip.bowl / 2.0, length)
  if setup.putty is some(putty) { grams += putty.grams * leverage(putty.place, length) }
  if setup.coin is some(place) { grams += coin_grams * leverage(place, length) }
  grams
}

// The frequency, in hertz, that the strip would have if both halves of its cycle were like this
// one.
pub fn frequency(setup: Setup, half: Half) -> F64 {
  // Nothing comes between the beam's equation and the pitch, so it can't be pulled toward a note.
  spec free = free_length(setup, half)
  claim solves_beam(result, setup.strip.rigidity(), swinging_grams(setup, free), free)
  claim 0.5 <= result <= 130_000.0

  // A lift lasts longer than a sample of sound, though a dip may not.
  claim if half == :up { result <= 23_000.0 }

  length = free_length(setup, half)
  beam_hertz(setup.strip.rigidity(), swinging_grams(setup, length), length)
}

// A mass on the end of a beam swings so that ω² m L³ = 3 EI. This allows only for the floats'
// error.
spec fn solves_beam(hertz: F64, rigidity: F64, grams: F64, length: F64) -> Bool {
  omega = tau * hertz
  (omega * omega * grams * length * length * length - 3.0 * rigidity).abs() <= 1e-12 * rigidity
}

fn beam_hertz(rigidity: F64, grams: F64, length: F64) -> F64 {
  proved require 5e10 <= rigidity <= 1e12 and 0.04 <= grams <= 100.0 and 5.0 <= length <= 280.0
  claim solves_beam(result, rigidity, grams, length)
  claim 0.5 <= result <= 130_000.0

  stiffness = 3.0 * rigidity / (length * length * length)
  (stiffness / grams).sqrt() / tau
}

// Cycles a second, where a cycle is half a swing at each of the two lengths.
pub fn pitch(setup: Setup) -> F64 {
  spec seconds = 0.5 / frequency(setup, :down) + 0.5 / frequency(setup, :up)
  claim (result * seconds - 1.0).abs() <= 1e-12

  1.0 / (0.5 / frequency(setup, :down) + 0.5 / frequency(setup, :up))
}
