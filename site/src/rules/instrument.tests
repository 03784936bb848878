// These tests listen to the samples, and know nothing of how they were made.
import ./helpers { full_pull, twanged }
import ./motion { ticks_a_second }
import ./pitch { pitch }
import ./setup { Putty, Setup }
import ./strips { Strip }

fn record(edit instrument: Instrument, seconds: F64) -> List<F64> {
  var block = List.filled((seconds * F64(ticks_a_second)).to_int_clamped(0, 1_000_000), F32(0.0))
  instrument.fill(edit block)
  block.map(sample => F64(sample))
}

fn loudest(samples: [F64]) -> F64 { samples.map(sample => sample.abs()).max() else 0.0 }

// A slap is a sharp corner in the wave, far sharper than any in the few milliseconds before it.
fn slaps_heard(samples: [F64]) -> Int {
  var corners = List<F64>()
  for i in 2..samples.size {
    corners.push(samples[i] - 2.0 * samples[i - 1] + samples[i - 2])
  }

  peaks = corners.chunks(48).map(millisecond => loudest(millisecond))
  var count = 0, last = 0
  for i in 4..peaks.size {
    if i > last + 4 and peaks[i] > 1e-4 and peaks[i] > 2.0 * loudest(peaks[i - 4..i]) {
      count += 1
      last = i
    }
  }

  count
}

// The delay, within a fifth of the expected one, after which the wave is most like itself.
fn period_heard(samples: [F64], near: F64) -> Int {
  var best = 0, best_likeness = 0.0
  for delay in (near * 0.8).to_int_clamped()..(near * 1.2).to_int_clamped() {
    var likeness = 0.0
    for i in 0..6000 { likeness += samples[i] * samples[i + delay] }
    if likeness > best_likeness { (best, best_likeness) = (delay, likeness) }
  }

  best
}

test "through a whole twang, as many slaps are heard as contacts are counted" {
  setup = Setup { hold: each(8.0, 60.0) }.with_strip(each(Strip.all)).slid_to(each(130.0, 220.0))
  var instrument = Instrument(twanged(setup))
  samples = record(edit instrument, 10.0)
  expect instrument.motion.state == :still and instrument.motion.contacts > 20
  expect slaps_heard(samples) == instrument.motion.contacts
}

test "that holds while the strip slides" {
  var instrument = Instrument(twanged(Setup { overhang: 200.0 }))
  var samples = List<F64>()
  for step in 0..100 {
    instrument.obey([:arrange(Setup { overhang: 200.0 - F64(step) })])
    samples.append(record(edit instrument, 0.02))
  }

  instrument.obey([:hush])
  samples.append(record(edit instrument, 0.1))
  expect slaps_heard(samples) == instrument.motion.contacts > 30
}

test "the pitch that's heard is the one that's worked out" {
  setup = Setup { strip: each(Strip.all), overhang: each(56.0, 83.1) }
  var instrument = Instrument(twanged(setup))
  period = F64(ticks_a_second) / pitch(setup)
  expect F64(period_heard(record(edit instrument, 0.3)[4800..], period)).is_near(period, 1.0)
}

test "bending the strip makes no sound until it's let go" {
  var instrument = Instrument(Motion(Setup {}))
  instrument.obey([:pull(full_pull)])
  expect loudest(record(edit instrument, 0.1)) == 0.0
  instrument.obey([:release])
  expect loudest(record(edit instrument, 0.1)) > 0.2
}

test "any twang can be heard, isn't clipped, and falls silent when it's stopped" (setup: Setup) {
  var instrument = Instrument(twanged(setup))
  expect 0.1 < loudest(record(edit instrument, 0.25)) < 0.95
  instrument.obey([:hush])
  _ = record(edit instrument, 0.5)
  expect loudest(record(edit instrument, 0.02)) < 0.002
}

// How much of a sound is made of high frequencies.
fn brightness(setup: Setup) -> F64 {
  var instrument = Instrument(twanged(setup))
  samples = record(edit instrument, 0.5)
  var change = 0.0, size = 0.0
  for i in 1..samples.size {
    change += (samples[i] - samples[i - 1]).powi(2)
    size += samples[i].powi(2)
  }

  change / size
}

test "a coin makes the buzz brighter, and putty makes it duller" {
  bare = Setup { strip: each(Strip.all) }
  expect brightness(Setup { ..bare, coin: 50.0 }) > brightness(bare) * 1.5
  expect brightness(Setup { ..bare, putty: Putty { place: 20.0, grams: 15.0 } })
    < brightness(bare) / 1.5
}
