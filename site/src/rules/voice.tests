import ./helpers { twanged }
import ./setup { Putty }
import ./shape { Bend }
import ./strips { Strip }

// The most that a slap adds to the next 2 ms of sound, while the strip hums with the same swing.
fn loudness(setup: Setup, contact: Contact) -> F64 {
  strip = twanged(setup, bend: Bend { amount: contact.swing })
  var slapped = Voice(), spared = Voice()
  slapped.slap(setup, contact)
  var loudest = 0.0
  for _ in 0..96 {
    loudest = max(loudest, (slapped.next_sample(strip) - spared.next_sample(strip)).abs())
  }

  loudest
}

test "any slap comes out of the speaker, and louder for a bigger swing" (
  setup: Setup,
  contact: Contact,
) {
  expect loudness(setup, contact) > max(0.005, 0.15 * contact.swing)
}

test "as a twang dies, each slap is softer, but none is silent" {
  setup = Setup {
    hold: each(4.0, 60.0),
    putty: each(none, Putty { place: 12.0, grams: 30.0 }),
    coin: each(none, 12.0),
  }.with_strip(each(Strip.all)).slid_to(each(5.0, 30.0, 220.0))

  var before = 1.0
  for swing in [1.0, 0.6, 0.29, 0.1, 0.04, 0.015] {
    now = loudness(setup, Contact { swing, ticks_ago: 0.5 })
    expect 0.005 < now < before
    before = now
  }

  expect loudness(setup, Contact { swing: 0.0, ticks_ago: 0.5 }) > 0.005
}
