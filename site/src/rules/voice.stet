// Turns a strip's motion into sound. There are no recordings: a slap rings the desk and the
// strip's overtones, and between slaps the swing itself hums through the wood.
import math { pi }
import ./motion { Contact, Motion, least_swing, tick }
import ./pitch { frequency }
import ./resonator { Resonator, Tone }
import ./setup { Hold, Setup, farthest_hold, within }
import ./shape { Fraction, fraction }

// The desk knocks at the same frequencies whatever hits it.
const desk_tones = [
  Tone { hertz: 148.0, fade: 0.016, level: 0.20 },
  Tone { hertz: 251.0, fade: 0.012, level: 0.26 },
  Tone { hertz: 427.0, fade: 0.008, level: 0.26 },
  Tone { hertz: 713.0, fade: 0.005, level: 0.24 },
  Tone { hertz: 1180.0, fade: 0.0035, level: 0.20 },
  Tone { hertz: 1960.0, fade: 0.002, level: 0.17 },
  Tone { hertz: 3300.0, fade: 0.001, level: 0.14 },
  Tone { hertz: 5600.0, fade: 0.0005, level: 0.10 },
]

// A clamped beam's overtones, as multiples of its lowest frequency. They rise as it slides in.
const overtone_ratios = [6.267, 17.55, 34.39, 56.84, 84.91]

const coin_tones = [
  Tone { hertz: 2870.0, fade: 0.003, level: 0.22 },
  Tone { hertz: 5310.0, fade: 0.022, level: 0.2 },
  Tone { hertz: 8140.0, fade: 0.035, level: 0.15 },
  Tone { hertz: 11_900.0, fade: 0.02, level: 0.09 },
]

const hum_level = 0.34
const hum_fade = 0.006

pub type Voice {
  desk: List<Resonator> = List.filled(desk_tones.size, Resonator()),
  overtones: List<Resonator> = List.filled(overtone_ratios.size, Resonator()),
  coin: List<Resonator> = List.filled(coin_tones.size, Resonator()),
  // The hum fades in and out, so that letting go or catching the strip doesn't click like a slap.
  hum_wave: F64 = 0.0,
  hum_volume: F64 = 0.0,
  // A new twang puts the strip somewhere else at once, and a hum that followed it there would
  // thump. So what's left of the old hum fades out while the new one fades in.
  twangs: Int = 0,
  old_hum: F64 = 0.0,
  // It passes through two low-pass filters, or the corner where the strip lifts off would click
  // too.
  filters: [F64; 2] = [0.0, 0.0],
  // The slow drift of the mix, which is taken out to keep it centered on zero.
  drift: F64 = 0.0,
}

pub fn Voice.new() -> Voice { Voice {} }

pub fn Voice.slap(edit self, setup: Setup, contact: Contact) {
  // No slap is let off. Whatever the strip and its load, each of the desk's tones is struck once,
  // with at least a hundredth of full force, and harder for a bigger swing.
  claim every i in 0..desk_tones.size { Resonator.strike(tone: desk_tones[i]) called }
  claim Resonator.strike.calls.size == desk_tones.size + overtone_ratios.size
  claim before Resonator.strike(_, _, force, ticks_ago) {
    force >= 0.01 and force >= 0.3 * contact.swing and ticks_ago == contact.ticks_ago
  }

  // A slap can't pass for a clink.
  claim identical(@coin, old @coin)

  force = slap_force(contact.swing, setup.hold)
  for i, tone in desk_tones { @desk[i].strike(tone, force, contact.ticks_ago) }
  for i in 0..overtone_ratios.size {
    @overtones[i].strike(overtone(setup, i), force, contact.ticks_ago)
  }
}

// It grows as the swing to the power of 3/4. A finger that's close to the edge leaves little to
// slap with.
fn slap_force(swing: Fraction, hold: Hold) -> F64 {
  claim result >= 0.01 and result >= 0.3 * swing

  // The last slap of a twang has less swing than this, and still has to be heard.
  root = max(swing, least_swing).sqrt()
  root * root.sqrt() * (0.12 + 0.88 * (hold / farthest_hold).sqrt())
}

pub fn Voice.clink(edit self, hardness: F64) {
  // A clink can't pass for a slap, since it rings only the coin.
  claim identical(self, Voice { ..old self, coin: @coin })

  // Wherever the coin lands, each of its tones is struck with at least a hundredth of full force.
  claim every i in 0..coin_tones.size { Resonator.strike(tone: coin_tones[i]) called }
  claim before Resonator.strike(_, _, force, _) { force >= 0.01 }

  force = within(hardness.pow(0.6), 0.01, 1.0)
  for i, tone in coin_tones { @coin[i].strike(tone, force, 0.0) }
}

fn overtone(setup: Setup, index: Int) -> Tone {
  material = setup.strip.material
  muffling = 1.0 + shaken_putty_grams(setup) / 6.0

  // A load drags the lowest frequency down, but has much less effect on the overtones.
  bare = Setup { ..setup, putty: none, coin: none }
  Tone {
    hertz: frequency(bare, :down) * overtone_ratios[index],
    fade: material.ring / muffling / (1.0 + 0.3 * F64(index)),
    level: 0.26 * (material.brightness / muffling.sqrt()).powi(index),
  }
}

// The overtones shake all of the free length, except close to the finger.
fn shaken_putty_grams(setup: Setup) -> F64 {
  putty = setup.putty else return 0.0
  putty.grams * fraction((setup.reach() - putty.place) / 20.0)
}

pub fn Voice.next_sample(edit self, motion: Motion) -> F64 {
  claim -1.0 <= result <= 1.0

  var mix = @next_hum(motion)
  for edit resonator in @desk { mix += resonator.next_sample() }
  for edit resonator in @overtones { mix += resonator.next_sample() }
  for edit resonator in @coin { mix += resonator.next_sample() }
  @drift += (mix - @drift) * tick / 0.01
  soften(mix - @drift)
}

pub fn Voice.restart_hum(edit self) { @old_hum += @hum_wave * replace(edit @hum_volume, 0.0) }

// The strip presses on the desk as it dips, and tugs at it more weakly as it lifts.
fn Voice.next_hum(edit self, motion: Motion) -> F64 {
  if replace(edit @twangs, motion.twangs) != motion.twangs { @restart_hum() }
  is_swinging = motion.state == :swinging
  if is_swinging {
    @hum_wave = (pi * motion.progress).sin() * (if motion.half == :down { -1.0 } else { 0.45 })
  }

  target = if is_swinging { hum_level * motion.swing } else { 0.0 }
  @hum_volume += (target - @hum_volume) * tick / hum_fade
  @old_hum -= @old_hum * tick / hum_fade

  var hum = @hum_wave * @hum_volume + @old_hum
  for edit filtered in @filters {
    filtered += (hum - filtered) * tick / 0.0004
    hum = filtered
  }

  hum
}

// Rounds off the loudest peaks, which would otherwise be clipped.
fn soften(sample: F64) -> F64 { within(sample / (1.0 + sample * sample).sqrt(), -1.0, 1.0) }
