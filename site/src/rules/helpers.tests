import ./motion { Motion }
import ./setup { Setup }
import ./shape { Bend }

pub const full_pull = Bend { half: :down, amount: 1.0 }

pub fn twanged(setup: Setup, bend: Bend = full_pull) -> Motion {
  var strip = Motion(setup)
  strip.obey(:pull(bend))
  strip.obey(:release)
  strip
}
