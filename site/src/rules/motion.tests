import ./helpers { full_pull, twanged }
import ./pitch { pitch }
import ./setup { Putty }
import ./shape { height, travel }
import ./strips { Strip }

fn run(edit strip: Motion, ticks: Int) {
  for _ in 0..ticks { _ = strip.step() }
}

fn seconds_to_rest(setup: Setup) -> F64 {
  var strip = twanged(setup)
  while strip.state == :swinging { _ = strip.step() }
  strip.seconds()
}

test "the strip slaps the desk once a cycle" {
  setup = Setup { strip: each(Strip.all), overhang: each(60.0, 133.3) }
  var moving = twanged(setup)
  run(edit moving, ticks_a_second)
  expect F64(moving.contacts).is_near(pitch(setup), 1.0)
}

test "with any setup, slaps are a cycle apart to a thousandth of a tick" (setup: Setup) {
  var strip = twanged(setup)
  var moments = List<F64>()
  while moments.size < 2 and strip.state == :swinging {
    if strip.step().contact is some(contact) { moments.push(F64(strip.ticks) - contact.ticks_ago) }
  }

  expect (moments[1] - moments[0]).is_near(48_000.0 / pitch(setup), 0.001)
}

// A twang starts halfway through a dip.
fn expect_slaps_on_time(setup: Setup, most_ticks: Int) {
  cycle = 48_000.0 / pitch(setup)
  first = 12_000.0 / frequency(setup, :down) + 24_000.0 / frequency(setup, :up)
  var strip = twanged(setup)
  while strip.state == :swinging and strip.ticks < most_ticks {
    contact = strip.step().contact else continue
    due = first + F64(strip.contacts - 1) * cycle
    expect (F64(strip.ticks) - contact.ticks_ago).is_near(due, 0.001)
  }

  expect strip.contacts == ((F64(strip.ticks) - first) / cycle).floor().to_int_clamped() + 1
}

test "a squeak keeps time to its last slap, though a dip can be shorter than a tick" {
  setup = Setup { strip: each(Strip.all), hold: each(4.0, 24.0, 60.0) }
  expect_slaps_on_time(setup.slid_to(each(5.0, 5.3, 8.0, 13.0)), 10 * ticks_a_second)
}

test "any short strip, with any load, slaps on time" (setup: Setup, share: Fraction) {
  expect_slaps_on_time(setup.slid_to(5.0 + 25.0 * share * share), 4800)
}

test "a strip slides in to 5 mm and all the way back out, but a spoon's bowl stays off the desk" {
  setup = Setup { strip: each(Strip.all), hold: each(4.0, 60.0) }
  (shortest, longest) = if setup.strip == :spoon { (55.0, 140.0) } else { (5.0, 220.0) }
  var strip = if each(false, true) { twanged(setup) } else { Motion(setup) }
  for (wanted, reached) in [(0.0, shortest), (300.0, longest)] {
    strip.obey(:arrange(strip.setup.slid_to(wanted)))
    run(edit strip, 12_000)
    expect strip.setup.overhang == reached
  }
}

test "a swoop rises smoothly all the way in" {
  strip = each(Strip.plastic_ruler, Strip.wooden_ruler, Strip.hacksaw_blade)
  var moving = twanged(Setup { strip, overhang: 40.0, hold: 60.0 })
  moving.obey(:arrange(moving.setup.slid_to(5.0)))
  while moving.setup.overhang > 5.0 {
    before = pitch(moving.setup)
    _ = moving.step()
    expect moving.state == :swinging and before < pitch(moving.setup) < before * 1.002
  }
}

test "a strip spends four times as long up as down when its lifted length is twice as long" {
  var strip = twanged(Setup { overhang: 60.0, hold: 60.0 })
  var ticks_up = 0
  for _ in 0..ticks_a_second {
    _ = strip.step()
    if strip.half == :up { ticks_up += 1 }
  }

  expect (F64(ticks_up) * tick).is_near(0.8, 0.01)
}

test "someone watching the gap at the desk's edge counts the same contacts" (
  setup: Setup,
  overhangs: [u8; 3],
) {
  var strip = twanged(setup)
  var seen = 0, was_lifted = false
  for overhang in overhangs {
    for _ in 0..1000 {
      // The quickest dip lasts 0.39 of a tick.
      (early, late) = (strip.partway(0.33), strip.partway(0.67))
      _ = strip.step()
      for glimpse in [early, late, strip] {
        is_lifted = height(glimpse.setup, glimpse.bend(), 0.0) > 0.0
        if was_lifted and not is_lifted { seen += 1 }
        was_lifted = is_lifted
      }
    }

    strip.obey(:arrange(setup.slid_to(F64(overhang))))
  }

  expect strip.contacts == seen
}

test "a slide glides to where it's sent, and doesn't jump there" {
  var strip = twanged(Setup { overhang: 120.0 })
  strip.obey(:arrange(Setup { overhang: 61.7 }))
  run(edit strip, 48)
  expect 110.0 < strip.setup.overhang < 120.0
  run(edit strip, 12_000)
  expect strip.setup.overhang == 61.7
}

test "a twang dies away, and sooner with putty on" {
  strip = each(Strip.all)
  bare = seconds_to_rest(Setup { strip })
  expect 2.0 < bare < 10.0
  expect seconds_to_rest(Setup { strip, putty: Putty { place: 12.0, grams: 30.0 } }) < bare
}

test "a strip that's barely pulled, or not pulled at all, isn't twanged" {
  var strip = twanged(Setup {}, bend: Bend { amount: 0.001 })
  strip.obey(:release)
  expect strip.state == :still and strip.twangs == 0
}

test "catching the strip, or swapping it for another, stops it and keeps the count" {
  order = each(Order.pull(Bend {}), Order.hush, Order.arrange(Setup { strip: :spoon }))
  var strip = twanged(Setup {})
  run(edit strip, 4800)
  strip.obey(order)
  run(edit strip, 4800)
  expect strip.state != :swinging and strip.contacts == 4
}

test "the total is the sum of every twang's own count, however soon each is cut short" (
  setup: Setup,
  turns: [(u8, Order, Bool); 6],
) {
  var strip = twanged(setup)
  var counts = Map<Int, Int>()
  for (pause, order, twangs_again) in turns {
    run(edit strip, 8 * Int(pause))
    counts[strip.twangs] = strip.contacts
    strip.obey(order)
    if twangs_again {
      strip.obey(:pull(full_pull))
      strip.obey(:release)
    }

    expect strip.total_contacts == counts.values().sum()
  }
}

test "a coin rattles on the strip, stays near it, and ends up lying on it" {
  setup = Setup { strip: each(Strip.all), overhang: each(60.0, 140.0), coin: each(12.0, 50.0) }
  var strip = twanged(setup)
  var highest_hop = 0.0
  while strip.state == :swinging {
    _ = strip.step()
    highest_hop = max(highest_hop, strip.coin.hop)
  }

  expect strip.contacts / 2 < strip.clinks < strip.contacts * 4
  expect 0.1 < highest_hop < 80.0 and strip.coin.hop == 0.0
}

test "a coin behind the finger lies still" {
  var strip = twanged(Setup { overhang: 60.0, hold: 20.0, coin: 90.0 })
  run(edit strip, ticks_a_second)
  expect strip.clinks == 0 and strip.coin.hop == 0.0
}

test "moving the coin in the middle of a twang doesn't launch it" {
  var strip = twanged(Setup { coin: 120.0 })
  run(edit strip, 700)
  strip.obey(:arrange(Setup { coin: 12.0 }))
  for _ in 0..ticks_a_second {
    _ = strip.step()
    expect strip.coin.hop < 80.0
  }
}

test "moving the coin in from the tip doesn't launch it, at any point of its hop" {
  var strip = twanged(Setup { coin: 12.0 })
  run(edit strip, 2000 + 300 * each(0..6))
  strip.obey(:arrange(Setup { coin: 120.0 }))
  for _ in 0..ticks_a_second / 4 {
    _ = strip.step()
    expect strip.coin.hop < 80.0
  }
}

// The best bounce leaves the top of the tip's swing and rises by about 1.3 times that height again,
// while the tip dips away under it.
fn highest_bounce(setup: Setup) -> F64 { 2.3 * travel(setup, :up) + travel(setup, :down) }

test "whatever is changed in mid-twang, the coin goes no higher than a bounce can take it" (
  first: Setup,
  first_place: Place,
  changes: [(u8, Setup, Place); 3],
) {
  var strip = twanged(Setup { ..first, coin: first_place })
  var ceiling = 0.0
  for (pause, setup, place) in changes {
    for _ in 0..4000 + 8 * Int(pause) {
      _ = strip.step()
      ceiling = max(ceiling, highest_bounce(strip.setup))
      expect strip.coin.hop < ceiling
    }

    strip.obey(:arrange(Setup { ..setup, coin: place }.with_strip(first.strip)))
  }
}

test "a slide passes through the lengths between, and not from step to step" {
  var strip = twanged(Setup { overhang: 120.0 })
  strip.obey(:arrange(Setup { overhang: 119.0 }))
  for _ in 0..2000 {
    before = strip.setup.overhang
    _ = strip.step()
    expect before - 0.002 < strip.setup.overhang < before
  }
}

test "a coin on a strip that's slid right in still rattles, and stays near it" {
  strip = each(Strip.plastic_ruler, Strip.wooden_ruler, Strip.hacksaw_blade)
  setup = Setup { strip, overhang: 5.0, hold: each(10.0, 24.0, 60.0), coin: 12.0 }
  var moving = twanged(setup)
  while moving.state == :swinging {
    _ = moving.step()
    expect moving.coin.hop < highest_bounce(setup)
  }

  expect moving.contacts / 4 < moving.clinks < moving.contacts * 4
}
