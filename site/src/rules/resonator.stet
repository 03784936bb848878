// One way in which a struck object rings: a sine wave that dies away.
import math { tau }
import ./motion { tick }

const highest_hertz = 16_000.0
const inaudible = 1e-7

// Whatever strikes an object also presses on it, which soaks up some of the last blow. That stops
// a run of blows from piling up when they're in time with the ringing.
const left_after_blow = 0.6

// The wave is the height of a point that spirals in toward the origin.
pub type Resonator { x: F64 = 0.0, y: F64 = 0.0, turn_cosine: F64 = 0.0, turn_sine: F64 = 0.0 }

// `fade` is the time in which a ring falls to about a third.
pub data Tone { hertz: F64, fade: F64, level: F64 }

pub fn Resonator.new() -> Resonator { Resonator {} }

// A blow that was rounded to the nearest tick would make a fast buzz sound gritty, so this takes
// the fraction of a tick that has passed since it landed.
pub fn Resonator.strike(edit self, tone: Tone, force: F64, ticks_ago: F64) {
  if tone.hertz > highest_hertz { return }
  angle = tau * tone.hertz * tick
  shrink = (-tick / tone.fade).exp()
  @turn_cosine = shrink * angle.cos()
  @turn_sine = shrink * angle.sin()
  @x = @x * left_after_blow + force * tone.level * (angle * ticks_ago).cos()
  @y = @y * left_after_blow + force * tone.level * (angle * ticks_ago).sin()
}

pub fn Resonator.next_sample(edit self) -> F64 {
  if @x.abs() + @y.abs() < inaudible { return 0.0 }
  sample = @y
  @y = @x * @turn_sine + sample * @turn_cosine
  @x = @x * @turn_cosine - sample * @turn_sine
  sample
}
