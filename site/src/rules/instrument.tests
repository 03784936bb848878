// These tests listen to the samples, and know nothing of how they were made.
import ./helpers { full_pull, twanged }
import ./motion { ticks_a_second }
import ./pitch { pitch }
import ./setup { Putty, Setup }
import ./strips { Strip }
import ./tape { Cue, Tape }

fn record(edit instrument: Instrument, seconds: F64) -> List<F64> {
  var block = List.filled((seconds * F64(ticks_a_second)).to_int_clamped(0, 1_000_000), F32(0.0))
  instrument.fill(edit block)
  block.map(sample => F64(sample))
}

fn loudest(samples: [F64]) -> F64 { samples.map(sample => sample.abs()).max() else 0.0 }

// A slap is a sharp corner in the wave, far sharper than any in the few milliseconds before it.
fn slaps_heard(samples: [F64]) -> Int {
  var corners = List<F64>()
  for i in 2..samples.size {
    corners.push(samples[i] - 2.0 * samples[i - 1] + samples[i - 2])
  }

  peaks = corners.chunks(48).map(millisecond => loudest(millisecond))
  var count = 0, last = 0
  for i in 4..peaks.size {
    if i > last + 4 and peaks[i] > 1e-4 and peaks[i] > 2.0 * loudest(peaks[i - 4..i]) {
      count += 1
      last = i
    }
  }

  count
}

// The delay, within a fifth of the expected one, after which the wave is most like itself.
fn period_heard(samples: [F64], near: F64) -> Int {
  var best = 0, best_likeness = 0.0
  for delay in (near * 0.8).to_int_clamped()..(near * 1.2).to_int_clamped() {
    var likeness = 0.0
    for i in 0..6000 { likeness += samples[i] * samples[i + delay] }
    if likeness > best_likeness { (best, best_likeness) = (delay, likeness) }
  }

  best
}

test "through a whole twang, as many slaps are heard as contacts are counted" {
  setup = Setup { hold: each(8.0, 60.0) }.with_strip(each(Strip.all)).slid_to(each(130.0, 220.0))
  var instrument = Instrument(twanged(setup))
  samples = record(edit instrument, 10.0)
  expect instrument.motion.state == :still and instrument.motion.contacts > 20
  expect slaps_heard(samples) == instrument.motion.contacts
}

test "while the strip slides, as many slaps are heard as contacts are counted" {
  var instrument = Instrument(twanged(Setup { overhang: 200.0 }))
  var samples = List<F64>()
  for step in 0..100 {
    instrument.obey([:order(:arrange(Setup { overhang: 200.0 - F64(step) }))])
    samples.append(record(edit instrument, 0.02))
  }

  instrument.obey([:order(:hush)])
  samples.append(record(edit instrument, 0.1))
  expect slaps_heard(samples) == instrument.motion.contacts > 30
}

test "the pitch that's heard is the one that's worked out" {
  setup = Setup { strip: each(Strip.all), overhang: each(56.0, 83.1) }
  var instrument = Instrument(twanged(setup))
  period = F64(ticks_a_second) / pitch(setup)
  expect F64(period_heard(record(edit instrument, 0.3)[4800..], period)).is_near(period, 1.0)
}

test "bending the strip makes no sound until it's let go" {
  var instrument = Instrument(Motion(Setup {}))
  instrument.obey([:order(:pull(full_pull))])
  expect loudest(record(edit instrument, 0.1)) == 0.0
  instrument.obey([:order(:release)])
  expect loudest(record(edit instrument, 0.1)) > 0.2
}

test "any twang can be heard, isn't clipped, and falls silent when it's stopped" (setup: Setup) {
  var instrument = Instrument(twanged(setup))
  expect 0.1 < loudest(record(edit instrument, 0.25)) < 0.95
  instrument.obey([:order(:hush)])
  _ = record(edit instrument, 0.5)
  expect loudest(record(edit instrument, 0.02)) < 0.002
}

// How much of a sound is made of high frequencies.
fn brightness(setup: Setup) -> F64 {
  var instrument = Instrument(twanged(setup))
  samples = record(edit instrument, 0.5)
  var change = 0.0, size = 0.0
  for i in 1..samples.size {
    change += (samples[i] - samples[i - 1]).powi(2)
    size += samples[i].powi(2)
  }

  change / size
}

test "a coin makes the buzz brighter, and putty makes it duller" {
  bare = Setup { strip: each(Strip.all) }
  expect brightness(Setup { ..bare, coin: 50.0 }) > brightness(bare) * 1.5
  expect brightness(Setup { ..bare, putty: Putty { place: 20.0, grams: 15.0 } })
    < brightness(bare) / 1.5
}

fn twang(edit instrument: Instrument) {
  instrument.obey([:order(:pull(full_pull)), :order(:release)])
}

// A slide, a pause and a second twang, with a coin. None of its cues is at the edge of a block.
const rattle = Tape {
  setup: Setup { coin: 20.0 },
  first_pull: full_pull,
  cues: [
    Cue { tick: 1001, move: :slide(61.7) },
    Cue { tick: 5003, move: :order(:hush) },
    Cue { tick: 7005, move: :order(:pull(full_pull)) },
    Cue { tick: 7005, move: :order(:release) },
  ],
  ticks: 12_007,
}

test "a take sounds just as it did when it was played by hand, to the last bit of every sample" {
  var by_hand = Instrument(Motion(rattle.setup))
  var played = List.filled(14_400, F32(0.0))
  twang(edit by_hand)
  by_hand.fill(edit played[..1001])
  by_hand.obey([:order(:arrange(rattle.setup.slid_to(61.7)))])
  by_hand.fill(edit played[1001..5003])
  by_hand.obey([:order(:hush)])
  by_hand.fill(edit played[5003..7005])
  twang(edit by_hand)
  by_hand.fill(edit played[7005..12_007])
  by_hand.obey([:order(:hush)])
  by_hand.fill(edit played[12_007..])

  var instrument = Instrument(Motion(Setup { strip: :spoon }))
  instrument.obey([:play(rattle)])
  expect record(edit instrument, 0.3) == played.map(sample => F64(sample))
  expect instrument.motion == by_hand.motion and by_hand.motion.clinks > 0
}

test "the page can take over a take at any tick, and hand it back, and it ends the same" {
  var whole = Instrument(Motion(Setup {}))
  whole.obey([:play(rattle)])
  _ = record(edit whole, 0.3)

  var instrument = Instrument(Motion(Setup {})), strip = Motion(Setup {}), deck = Deck()
  instrument.obey([:play(rattle)])
  deck.obey(:play(rattle), edit strip)
  var block = List.filled(each(0, 1000, 1001, 6000, 7005, 12_006, 12_007, 13_000), F32(0.0))
  instrument.fill(edit block)
  look = instrument.hand_back()
  strip = copy look.strip
  deck.catch_up(look.elapsed)
  expect (deck.mode == :playing) == (block.size < 12_007)
  expect look.cued.size == [1001, 5003, 7005].count(tick => tick <= block.size)
  for _ in 0..1500 {
    _ = strip.step()
    deck.advance(edit strip)
  }

  // Meanwhile, the audio thread doesn't play on.
  _ = record(edit instrument, 0.3)
  expect instrument.motion.total_contacts == look.strip.total_contacts
  instrument.take_up(strip, deck)
  _ = record(edit instrument, 0.3)
  expect instrument.motion == whole.motion
}
