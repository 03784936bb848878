// The record of one twang. It keeps the strip's state from each time that the page looked, and each
// time that it was given an order. Any tick in between can be worked out again exactly, so the slow
// motion shows what was heard and not an imitation of it.
import ./motion { Motion, tick }
import ./pitch { frequency, pitch }
import ./setup { Setup }
import ./shape { Bend, fraction }

// The most ticks between two frames, which limits the work of showing any moment.
const longest_gap = 2400

pub type Film {
  pub readonly frames: List<Motion>,
  // How long the twang has lasted.
  pub readonly ticks: Int,
}
  claim not @frames.is_empty()

pub fn Film.new(first: Motion) -> Film { Film { frames: [first], ticks: first.ticks } }

// Adds a later look at the same twang. Once that's over, the film takes no notice of the desk.
pub fn Film.add(edit self, frame: Motion) {
  if frame.twangs != @frames[0].twangs { return }

  // A hidden tab doesn't look at all, so the frames that it missed are worked out now.
  var missed = copy @frames[@frames.size - 1]
  for _ in 0..(frame.ticks - missed.ticks - 1) / longest_gap {
    for _ in 0..longest_gap { _ = missed.step() }
    @frames.push(missed)
  }

  @ticks = frame.ticks
  if frame.state == :swinging { @frames.push(frame) }
}

// The strip as it was at a tick of the twang.
pub fn Film.at(self, wanted: Int) -> Motion {
  moment = min(wanted, @ticks)
  var strip = @frames.last_where(frame => frame.ticks <= moment) else @frames[0]
  for _ in strip.ticks..moment { _ = strip.step() }
  strip
}

// The same for a moment between two ticks. A squeak's whole cycle can take less than two.
pub fn Film.between(self, wanted: F64) -> Motion {
  moment = min(wanted, F64(@ticks))
  whole = moment.to_int_clamped(0, @ticks)
  @at(whole).partway(fraction(moment - F64(whole)))
}

// The moment that shows the first slap after this one, if there's another. That's the end of its
// tick, unless the dip would be well on its way by then.
pub fn Film.next_slap(self, after: F64) -> F64? {
  slaps = @between(after).contacts
  var low = after.to_int_clamped(0, @ticks), high = @ticks
  if @at(high).contacts == slaps { return none }
  while high - low > 1 {
    middle = (low + high) / 2
    if @at(middle).contacts > slaps { high = middle } else { low = middle }
  }

  var strip = @at(low)
  contact = strip.step().contact else return F64(high)
  dip_ticks = 0.5 / frequency(strip.setup, :down) / tick
  F64(high) - max(contact.ticks_ago - 0.1 * dip_ticks, 0.0)
}

// The latest moment at which the strip was at this phase. Showing that, while the phase creeps
// forward, slows the strip down as a strobe light does.
pub fn Film.latest_at_phase(self, phase: F64) -> F64 {
  latest = @frames[@frames.size - 1]
  seconds_ago = (phase_of(latest) - phase).floor_mod(1.0) / pitch(latest.setup)
  max(F64(latest.ticks) - seconds_ago / tick, 0.0)
}

// The share of a cycle's time that the strip spends down.
pub fn dip_share(setup: Setup) -> F64 { pitch(setup) / (2.0 * frequency(setup, :down)) }

// The share of a cycle's time that has passed since the last slap.
pub fn phase_of(strip: Motion) -> F64 {
  down = dip_share(strip.setup)
  match strip.half {
    :down => down * strip.progress
    :up => down + (1.0 - down) * strip.progress
  }
}

// A classic swoop, for the camera to show until the player has made a twang of their own.
pub fn sample() -> Film {
  setup = Setup { overhang: 100.0, hold: 50.0 }
  var strip = Motion(setup)
  strip.obey(:pull(Bend { amount: 1.0 }))
  strip.obey(:release)
  var film = Film(strip)
  while strip.state == :swinging {
    for _ in 0..1600 { _ = strip.step() }
    strip.obey(:arrange(setup.slid_to(setup.overhang - 35.0 * strip.seconds())))
    film.add(strip)
  }

  film
}
