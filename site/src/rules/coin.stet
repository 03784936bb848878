// A coin that bounces on top of the strip.
import ./motion { tick }
import ./setup { within }
import ./shape { Fraction, fraction }

const earth_gravity = 9810.0
const bounciness = 0.5

// A landing is a clink only if it's this hard, beside the strip's top speed under the coin.
const softest_clink = 0.12

// The gap between the coin and the strip, which keeps it from falling through.
pub type Hop = F64 where 0.0 <= it <= 200.0

pub type Coin {
  pub readonly hop: Hop = 0.0,
  speed: F64 = 0.0,
  // It doesn't weaken during a hop. A coin that was thrown by a lively strip would otherwise sail
  // away if it was then moved to a calmer place, or if the strip was slowed down.
  gravity: F64 = earth_gravity,
}

// How the strip moves just under the coin. Speeds are upward.
pub data Shaking { speed: F64, top_speed: F64, hertz: F64 }

pub fn Coin.new() -> Coin { Coin {} }

// Moves on by a tick. If the coin clinks on the strip, this returns how hard.
pub fn Coin.step(edit self, shaking: Shaking) -> Fraction? {
  was_in_air = @hop > 0.0
  @gravity = max(@gravity, gravity(shaking))
  @speed -= @gravity * tick
  @hop = within(@hop + (@speed - shaking.speed) * tick, 0.0, 200.0)
  if @hop > 0.0 { return none }

  impact = shaking.speed - @speed
  (@speed, @gravity) = (shaking.speed, gravity(shaking))
  if not was_in_air or impact <= softest_clink * shaking.top_speed + 5.0 { return none }

  // Without a limit, a run of lucky bounces would throw the coin out of the picture.
  @speed += min(bounciness * impact, max(shaking.top_speed - @speed, 0.0))
  fraction(impact / (2.0 * shaking.top_speed + 5.0))
}

// A real twang would fling the coin across the room, and that would be the end of the rattle. So
// while the strip is lively, gravity is turned up until a hop lasts about a cycle.
fn gravity(shaking: Shaking) -> F64 { max(earth_gravity, 2.5 * shaking.top_speed * shaking.hertz) }
