test "a blow of any force rings as the sine wave that was asked for" {
  tone = Tone { hertz: each(148.0, 5600.0, 16_000.0), fade: 0.002, level: 0.2 }
  (force, ticks_ago) = (each(0.01, 0.2, 1.0), each(0.0, 0.7))
  var resonator = Resonator()
  resonator.strike(tone, force, ticks_ago)
  for i in 0..200 {
    wave = (tau * tone.hertz * (F64(i) + ticks_ago) / 48_000.0).sin()
    expect resonator.next_sample().is_near(0.2 * force * wave * (-F64(i) / 96.0).exp(), 1e-12)
  }
}

test "a tone that's too high to hear isn't played, since it could fold back to a lower one" {
  var resonator = Resonator()
  resonator.strike(Tone { hertz: 47_000.0, fade: 0.002, level: 0.2 }, 1.0, 0.5)
  for _ in 0..200 { expect resonator.next_sample() == 0.0 }
}
