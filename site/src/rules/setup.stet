// How a strip has been laid on the desk, and what's been put on it.
import ./strips { Strip }

pub const nearest_hold = 4.0
pub const farthest_hold = 60.0
pub const nearest_place = 12.0
pub const farthest_place = 120.0
pub const lightest_putty = 1.0
pub const heaviest_putty = 30.0
pub const coin_grams = 5.0

// How far behind the desk's edge the finger presses.
pub type Hold = F64 where nearest_hold <= it <= farthest_hold

// How far from the strip's tip a load sits. It travels with the strip when that slides.
pub type Place = F64 where nearest_place <= it <= farthest_place

pub type PuttyGrams = F64 where lightest_putty <= it <= heaviest_putty

pub data Putty { place: Place, grams: PuttyGrams }

pub data Setup {
  strip: Strip = :plastic_ruler,
  overhang: F64 = 120.0,
  hold: Hold = 24.0,
  putty: Putty? = none,
  coin: Place? = none,
} where strip.shortest() <= overhang <= strip.longest()

// The length that's free to lift off the desk, from the finger to the tip.
pub fn Setup.reach(self) -> F64 { @overhang + @hold }

// The strip stops just where it's put, unless that's past the end of its travel.
pub fn Setup.slid_to(self, overhang: F64) -> Setup {
  claim if @strip.shortest() <= overhang <= @strip.longest() { result.overhang == overhang }
  claim if overhang < @strip.shortest() { result.overhang == @strip.shortest() }
  claim result == Setup { ..self, overhang: result.overhang }

  Setup { ..self, overhang: within(overhang, @strip.shortest(), @strip.longest()) }
}

pub fn Setup.held_at(self, hold: F64) -> Setup {
  claim if nearest_hold <= hold <= farthest_hold { result.hold == hold }
  claim result == Setup { ..self, hold: result.hold }

  Setup { ..self, hold: within(hold, nearest_hold, farthest_hold) }
}

pub fn Setup.with_strip(self, strip: Strip) -> Setup {
  claim if strip.shortest() <= @overhang <= strip.longest() { result.overhang == @overhang }

  Setup { ..self, strip, overhang: within(@overhang, strip.shortest(), strip.longest()) }
}

pub fn nearest_place_to(from_tip: F64) -> Place {
  claim if nearest_place <= from_tip <= farthest_place { result == from_tip }

  within(from_tip, nearest_place, farthest_place)
}

// Like `clamp`, but even a NaN ends up in the range.
pub fn within(value: F64, low: F64, high: F64) -> F64 {
  require low <= high
  claim low <= result <= high
  claim if low <= value <= high { result == value }

  if value > high { high } else if value >= low { value } else { low }
}
